// Runs the command on each kind of media: movies, web links, sequences of images and proxies.
import server/scenarios { CommandResult, read_file, run_command }
import ./command { fetched, pulled, with_timeline }
import ./otio_samples {
  Scan, clip, episode, missing_media, movie, proxied_clip, range, time, track, trimmed, trimmed_by,
  untrimmed_clip,
}

test "each file gets a reel of its own, with a `_` for each digit inside its name" with scenarios {
  available = range(0, 1000)
  scan = Scan { folder: "https://store.example/scan/", prefix: "R1_", suffix: "_v2.exr" }
  files = ["/day1/A.mxf", "/day2/A.mxf", "/day1/BL.mxf"].map(url => movie(url, available))
    + [scan.media(available)]
  shots = files.map(file => trimmed(untrimmed_clip("A", file), 100, 24))
  with_timeline(episode([track(shots)]), () => {
    expect run_command("in.otio out").stdout
      == "96 frames at 24 fps, 4 events, 0 effects to rebuild, 4 ranges to fetch\n"
    expect pulled().map(row => copy row.cut(',').0) == ["A", "A_2", "BL_2", "R1______v2"]
  })
}

test "a signed link is named after its file, and is fetched by its whole URL" with scenarios {
  urls = ["https://store.example/cam/A001.mxf?sig=a/b.c", "file:///cam/Take#2.mxf"]
  shots = urls.map(url => trimmed(untrimmed_clip("A", movie(url, range(0, 1000))), 100, 24))
  with_timeline(episode([track(shots)]), () => {
    expect run_command("in.otio out").stdout
      == "48 frames at 24 fps, 2 events, 0 effects to rebuild, 2 ranges to fetch\n"
    expect pulled() == [
      "A001,{urls[0]},24,00:00:03:16,00:00:05:16,88,48,12,12",
      "Take_2,{urls[1]},24,00:00:03:16,00:00:05:16,88,48,12,12",
    ]
    expect (read_file("out/cuts.edl") else "").lines().filter(line => line.starts_with("*"))
      == ["* FROM CLIP NAME: A001.mxf", "* FROM CLIP NAME: Take#2.mxf"]
  })
}

test "two runs of images with one name are two recordings" with scenarios {
  first = trimmed(untrimmed_clip("A", Scan {}.media(range(0, 100))), 0, 10)
  second =
    trimmed(untrimmed_clip("B", Scan { first: 5001 }.media(range(0, each(100, 200)))), 10, 10)
  with_timeline(episode([track([first, second])]), () => {
    expect run_command("in.otio out --handles 0").stdout.contains(" 2 events")
    expect fetched() == "R1@0+10 R1_2@10+10"
  })
}

test "images are counted at their own rate" with scenarios {
  fast = trimmed(untrimmed_clip("A", Scan { rate: 48.0 }.media(range(0, 100))), 10, 5)
  with_timeline(episode([fast]), () => {
    expect run_command("in.otio out --handles 0").exit_code == 0
    expect fetched() == "R1@20+9"
  })
}

// Two shots that run on in the camera's recording, each with a proxy of its own, and then B.
fn edited_with_proxies() -> Text {
  original = movie("/cam/A.mxf", range(1000, 1000))
  first = proxied_clip("Shot 1", movie("/proxies/A.mxf", range(1100, 48)), original)
  second = proxied_clip("Shot 2", movie("/proxies/2.mxf", range(1148, 48)), original)
  episode([track([first, trimmed(second, 1148, 24), clip("B", 110, 24)])])
}

test "--media follows each clip that has that reference to it" with scenarios {
  with_timeline(edited_with_proxies(), () => {
    expect run_command("in.otio out --media original").stdout
      == "96 frames at 24 fps, 2 events, 0 effects to rebuild, 2 ranges to fetch\n"
    expect (read_file("out/cuts.edl") else "").contains(
      "001  A        V     C        00:00:45:20 00:00:48:20 01:00:00:00 01:00:03:00\n"
    )
    expect fetched() == "A@88+96 B@0+46"
    for list in ["cuts.edl", "pulls.csv", "effects.csv"] {
      expect read_file("out/{list}") is some(text) and not text.contains("proxies")
    }
  })
}

const ntsc_24 = 24_000.0 / 1001.0
const ntsc_30 = 30_000.0 / 1001.0

fn proxied_shot(proxy: Str, original: Str, start: Str, length: Str) -> Text {
  trimmed_by(proxied_clip("A", proxy, original), start, length)
}

test "--media keeps a clip's timecode even if its proxy gives no rate" with scenarios {
  original = movie("A.mxf", range(860_000, 10_000, ntsc_24))
  proxies = [movie("q.mxf", "null"), missing_media(), movie("p.mxf", range(860_000, 10_000))]
  shots = proxies.map(proxy => proxied_shot(proxy, original, time(864_000.0), time(48.0)))
  with_timeline(episode([track(shots)]), () => {
    expect run_command("in.otio out --media original --handles 0").stdout
      == "144 frames at 24 fps, 3 events, 3 effects to rebuild, 1 range to fetch\n"
    expect pulled() == ["A,A.mxf,23.976,10:00:00:00,10:00:01:23,4000,47,0,0"]
  })
}

test "--media takes a trim in real time if its proxy gives another rate" with scenarios {
  proxy = movie("p.mxf", range(890_000, 20_000, 25.0))
  original = movie("A.mxf", range(860_000, 10_000, ntsc_24))
  with_timeline(
    episode([track([proxied_shot(proxy, original, time(864_000.0), time(48.0))])]),
    () => {
      expect run_command("in.otio out --media original --handles 0").stdout
        == "48 frames at 24 fps, 1 event, 1 effect to rebuild, 1 range to fetch\n"
      expect pulled() == ["A,A.mxf,23.976,09:59:24:00,09:59:26:00,3136,48,0,0"]
    },
  )
}

test "--media finds a non-drop proxy's timecode in a drop-frame original" with scenarios {
  proxy = movie("p.mxf", range(1_070_000, 20_000, 30.0))
  original = movie("A.mxf", range(1_070_000, 20_000, ntsc_30))
  length = time(60.0, ntsc_30)
  shots = [
    proxied_shot(proxy, original, time(1_080_000.0, 30.0), length),
    proxied_shot(original, original, time(1_078_980.0, ntsc_30), length),
    proxied_shot(proxy, original, time(1_081_800.0, 30.0), length),  // 10:01:00;00 is skipped.
  ]
  with_timeline(episode([track(shots)], 107_892, ntsc_30), () => {
    expect run_command("in.otio out --drop-frame --media original --handles 0").stdout
      == "180 frames at 29.970 fps, 2 events, 0 effects to rebuild, 2 ranges to fetch\n"
    expect pulled() == [
      "A,A.mxf,29.970,10:00:00;00,10:00:04;00,8920,120,0,0",
      "A,A.mxf,29.970,10:01:00;02,10:01:02;02,10720,60,0,0",
    ]
  })
}

test "--media finds a drop-frame proxy's timecode in a non-drop original" with scenarios {
  proxy = movie("p.mxf", range(1_078_920, 750, ntsc_30))
  original = movie("A.mxf", range(864_000, 600, ntsc_24))
  cut = proxied_shot(proxy, original, time(1_078_920.0, ntsc_30), time(60.0, ntsc_30))
  with_timeline(episode([track([cut])], 107_892, ntsc_30), () => {
    expect run_command("in.otio out --drop-frame --media original --handles 0").stdout
      == "60 frames at 29.970 fps, 1 event, 1 effect to rebuild, 1 range to fetch\n"
    expect pulled() == ["A,A.mxf,23.976,10:00:00:00,10:00:02:00,0,48,0,0"]
  })
}

test "--media has to name a reference that a clip has" with scenarios {
  with_timeline(edited_with_proxies(), () => {
    expect run_command("in.otio out --media orignal --alpha shot") == CommandResult {
      exit_code: 1,
      stderr: """
        cutlist: in.otio: --alpha shot: no clip of picture has that name
        cutlist: in.otio: --media orignal: no clip of picture has a media reference with that key

        """,
    }
  })
}
