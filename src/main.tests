// These tests run the real main on a simulated machine. They cover the flat list, its timecodes,
// refusals and saving. Each other subject has a file such as main_layers.tests.
import server/scenarios {
  CommandResult, check_all_or_nothing, check_concurrent, read_file, run_command, write_file,
}
import ./command { fetched, pulled, with_timeline }
import ./otio_samples {
  Scan, at_speed, clip, disabled, effect, episode, gap, generator, media, missing_media, movie,
  named, proxied_clip, range, shot, stack, time, track, track_of, transition, trimmed, trimmed_by,
  untrimmed_clip, with_effects, with_ramp,
}

fn two_tracks() -> Text {
  episode([track([clip("A", 120, 30)]), track([gap(10), clip("B", 150, 5), gap(20)])])
}

test "an episode is flattened into an EDL" with scenarios {
  with_timeline(two_tracks(), () => {
    expect run_command("in.otio out") == CommandResult {
      stdout: "35 frames at 24 fps, 4 events, 0 effects to rebuild, 2 ranges to fetch\n",
    }

    expect read_file("out/cuts.edl") == """
      TITLE: Pilot
      FCM: NON-DROP FRAME

      001  A        V     C        00:00:05:00 00:00:05:10 01:00:00:00 01:00:00:10
      * FROM CLIP NAME: A.mov

      002  B        V     C        00:00:06:06 00:00:06:11 01:00:00:10 01:00:00:15
      * FROM CLIP NAME: B.mov

      003  A        V     C        00:00:05:15 00:00:06:06 01:00:00:15 01:00:01:06
      * FROM CLIP NAME: A.mov

      004  BL       V     C        00:00:00:00 00:00:00:05 01:00:01:06 01:00:01:11

      """
  })
}

test "the pull list has what's seen, with the spare frames that exist" with scenarios {
  lower = track([clip("A", 102, 10), clip("Hidden", 100, 5)])
  with_timeline(episode([lower, track([gap(10), clip("B", 150, 5)])]), () => {
    expect run_command("in.otio out --handles 4").exit_code == 0
    expect read_file("out/pulls.csv") == """
      reel,file,fps,source_in,source_out,offset,frames,spare_head,spare_tail
      A,/media/A.mov,24,00:00:04:04,00:00:04:20,0,16,2,4
      B,/media/B.mov,24,00:00:06:02,00:00:06:15,46,13,4,4

      """
    expect run_command("in.otio other --handles=-1").exit_code == 2
  })
}

test "an effect has a stand-in in the EDL, and its layers are listed and fetched" with scenarios {
  inset = with_effects(clip("B", 150, 5), [effect("Resize"), effect("=Blur")])
  file = episode([
    track([clip("A", 120, 20)]),
    track([gap(10), inset]),
    track([gap(12), generator("=Text", 1)]),
  ])
  with_timeline(file, () => {
    expect run_command("in.otio out --handles 0").exit_code == 0
    expect (read_file("out/cuts.edl") else "").contains("""
      002  FX001    V     C        01:00:00:10 01:00:00:15 01:00:00:10 01:00:00:15
      * EFFECT TO REBUILD: FX001
      """)

    // A row that has anything like a formula in it is quoted.
    expect read_file("out/effects.csv") == """
      effect,record_in,record_out,track,item,work,reel,first_frame,last_frame
      "FX001","01:00:00:10","01:00:00:15","V2","B","Resize; =Blur","B","00:00:06:06","00:00:06:10"
      FX001,01:00:00:10,01:00:00:15,V1,A,,A,00:00:05:10,00:00:05:14
      "FX001","01:00:00:12","01:00:00:13","V3","'=Text","'=Text","","",""

      """
    expect fetched() == "A@20+20 B@50+5"
  })
}

test "what's on top, and what the user says of it, decide what's fetched" with scenarios {
  blurred = with_effects(clip("B", 100, 5), [effect("Blur")])
  (top, options, effects, ranges) = each(
    (blurred, "", 1, "A@0+5 B@0+5"),
    (blurred, "--opaque Blur", 1, "B@0+5"),
    (blurred, "--ignore Blur", 0, "B@0+5"),
    (with_effects(clip("B", 100, 5), [disabled(effect("Blur"))]), "", 0, "B@0+5"),
    (clip("B", 100, 5), "--alpha B", 1, "A@0+5 B@0+5"),
    (generator("Text", 5), "", 1, "A@0+5"),
    (generator("Text", 5), "--opaque Text", 1, ""),
    (generator("Text", 5), "--ignore Text", 0, "A@0+5"),
    (generator("Black", 5), "", 0, ""),
    (with_effects(gap(5), [effect("Blur")]), "--opaque Blur", 1, "A@0+5"),
  )
  with_timeline(episode([clip("A", 100, 5), top]), () => {
    expect run_command("in.otio out --handles 0 {options}".trim()).stdout
      .contains(", {effects} effect")
    expect fetched() == ranges
  })
}

test "--alpha has to name a clip, but --opaque and --ignore may name nothing" with scenarios {
  with_timeline(episode([track([clip("A", 110, 48)]), track([clip("Logo", 110, 48)])]), () => {
    expect run_command("in.otio out --alpha logo --alpha Logo --alpha V2 --alpha logo")
      == CommandResult {
        exit_code: 1,
        stderr: """
          cutlist: in.otio: --alpha logo: no clip of picture has that name
          cutlist: in.otio: --alpha V2: no clip of picture has that name

          """,
      }

    expect run_command("in.otio out --alpha Logo --opaque Unused --ignore Absent").stdout
      == "48 frames at 24 fps, 1 event, 1 effect to rebuild, 2 ranges to fetch\n"
  })
}

test "a dissolve is declared in the EDL, and its overlap is fetched" with scenarios {
  with_timeline(
    episode([track([clip("A", 120, 10), transition(2, 4), clip("B", 146, 10)])]),
    () => {
      expect run_command("in.otio out --handles 1").exit_code == 0
      expect (read_file("out/cuts.edl") else "").ends_with("""
        001  A        V     C        00:00:05:00 00:00:05:08 01:00:00:00 01:00:00:08
        * FROM CLIP NAME: A.mov

        002  A        V     C        00:00:05:08 00:00:05:08 01:00:00:08 01:00:00:08
        002  B        V     D    006 00:00:06:00 00:00:06:12 01:00:00:08 01:00:00:20
        * FROM CLIP NAME: A.mov
        * TO CLIP NAME: B.mov

        """)
      expect fetched() == "A@19+16 B@43+14"
    },
  )
}

test "speed changes are set aside, and the frames that they reach are fetched" with scenarios {
  retimed = track([
    at_speed(clip("A", 150, 5), -2.0),
    at_speed(clip("B", 100, 5), 1.0),
    with_ramp(clip("C", 150, 5)),
    untrimmed_clip("D", media("D", 25.0)),
  ])
  with_timeline(episode([clip("Hidden", 100, 100), retimed]), () => {
    expect run_command("in.otio out --handles 0").exit_code == 0
    expect read_file("out/effects.csv") == """
      effect,record_in,record_out,track,item,work,reel,first_frame,last_frame
      "FX001","01:00:00:00","01:00:00:05","V2","A","speed -200%","A","00:00:06:06","00:00:05:22"
      FX002,01:00:00:10,01:00:00:15,V2,C,"speed ramp, for which the whole recording is fetched",C,00:00:04:04,00:00:08:07
      FX003,01:00:00:15,01:00:04:15,V2,D,convert from 25 fps,D,00:00:04:00,00:00:07:23

      """
    expect fetched() == "A@42+9 B@0+5 C@0+100 D@0+99"
  })
}

test "a speed that's less than a millionth from normal isn't an effect" with scenarios {
  story = track([
    at_speed(shot("A", 1100, 24), 1.0000001),
    transition(4, 4),
    at_speed(shot("B", 1100, 24), 0.99999994),
    at_speed(shot("C", 1100, 24), 1.00001),
  ])
  with_timeline(episode([at_speed(story, 1.0000001)]), () => {
    expect run_command("in.otio out").stdout
      == "72 frames at 24 fps, 3 events, 1 effect to rebuild, 3 ranges to fetch\n"
    expect (read_file("out/cuts.edl") else "").contains("002  B        V     D    008 ")
    expect (read_file("out/effects.csv") else "").contains(",V1,C,speed 100.001%,")
  })
}

test "the frames that a fast nest skips are fetched, unless they're hidden" with scenarios {
  cover = clip("B", 100, 9)
  (upper, ranges) = each(
    (track([gap(1), cover]), "A@0+1 A@10+1"),
    (track([gap(9), clip("B", 100, 1)]), "A@0+1 A@10+1"),
    (track([gap(11), cover]), "A@0+11"),
    (track([gap(1), disabled(cover)]), "A@0+11"),
    (track([gap(1), with_effects(cover, [effect("Key")])]), "A@0+11"),
  )
  nest = stack([track([clip("A", 100, 20)]), upper])
  fast = each(
    at_speed(trimmed(nest, 0, 2), 10.0),
    at_speed(trimmed(nest, 10, 2), -10.0),
    at_speed(trimmed(track([at_speed(trimmed(nest, 0, 4), 5.0)]), 0, 2), 2.0),
  )
  with_timeline(episode([track([fast])]), () => {
    expect run_command("in.otio out --handles 0").exit_code == 0
    expect fetched() == ranges
  })
}

test "a wipe is set aside with both of its sides, and hides what's under it" with scenarios {
  wiped = track([clip("A", 110, 5), transition(2, 3, "Wipe"), clip("B", 110, 5)])
  with_timeline(episode([clip("Hidden", 100, 10), wiped]), () => {
    expect run_command("in.otio out --handles 0").exit_code == 0
    expect read_file("out/effects.csv") == """
      effect,record_in,record_out,track,item,work,reel,first_frame,last_frame
      FX001,01:00:00:03,01:00:00:08,V2,,Wipe: frames 1 to 5 of 5,,,
      FX001,01:00:00:03,01:00:00:08,V2,A,,A,00:00:04:17,00:00:04:21
      FX001,01:00:00:03,01:00:00:08,V2,B,,B,00:00:04:12,00:00:04:16

      """
    expect fetched() == "A@10+8 B@8+7"
  })
}

test "an offline clip may lie under a wipe, but is refused if one frame of it is seen"
    with scenarios {
  lost = track([trimmed(untrimmed_clip("Lost", missing_media()), 0, 96)])
  wiped = track([shot("A", 1100, 48), transition(6, 6, "Wipe"), shot("B", 1100, 48)])
  with_timeline(episode([lost, wiped]), () => {
    expect run_command("in.otio out").stdout
      == "96 frames at 24 fps, 3 events, 1 effect to rebuild, 2 ranges to fetch\n"
    expect (read_file("out/effects.csv") else "").contains("Wipe: frames 1 to 12 of 12")

    write_file("in.otio", episode([lost, track([shot("A", 1100, 95)])]))
    expect run_command("in.otio other") == CommandResult {
      exit_code: 1,
      stderr: "cutlist: in.otio: 01:00:03:23: V1 > Lost: its media is offline\n",
    }
  })
}

test "a wipe of no frames may share its cut with a dissolve" with scenarios {
  story = [shot("A", 1100, 24), transition(0, 0, "Wipe"), transition(4, 4), shot("B", 1100, 24)]
  with_timeline(episode([track(story)]), () => {
    expect run_command("in.otio out").stdout
      == "48 frames at 24 fps, 2 events, 0 effects to rebuild, 2 ranges to fetch\n"
    expect (read_file("out/cuts.edl") else "").count(" D    008 ") == 1
  })
}

test "what's ignored leaves no cut, and sound that runs on is over black" with scenarios {
  graded = [1100, 1124].map(start => with_effects(shot("A", start, 24), [effect("LUT")]))
  sound = track_of("Audio", [shot("W", 1000, 60)])
  with_timeline(episode([track(graded), track([generator("Burn-in", 48)]), sound]), () => {
    expect run_command("in.otio out --ignore LUT --ignore Burn-in").stdout
      == "60 frames at 24 fps, 2 events, 0 effects to rebuild, 1 range to fetch\n"
    expect (read_file("out/cuts.edl") else "").ends_with("""
      001  A        V     C        00:00:45:20 00:00:47:20 01:00:00:00 01:00:02:00
      * FROM CLIP NAME: A.mxf

      002  BL       V     C        00:00:00:00 00:00:00:12 01:00:02:00 01:00:02:12

      """)
  })
}

test "each file gets a reel of its own, with a `_` for each digit inside its name" with scenarios {
  available = range(0, 1000)
  scan = Scan { folder: "https://store.example/scan/", prefix: "R1_", suffix: "_v2.exr" }
  files = ["/day1/A.mxf", "/day2/A.mxf", "/day1/BL.mxf"].map(url => movie(url, available))
    + [scan.media(available)]
  shots = files.map(file => trimmed(untrimmed_clip("A", file), 100, 24))
  with_timeline(episode([track(shots)]), () => {
    expect run_command("in.otio out").stdout
      == "96 frames at 24 fps, 4 events, 0 effects to rebuild, 4 ranges to fetch\n"
    expect pulled().map(row => copy row.cut(',').0) == ["A", "A_2", "BL_2", "R1______v2"]
  })
}

test "two runs of images with one name are two recordings" with scenarios {
  first = trimmed(untrimmed_clip("A", Scan {}.media(range(0, 100))), 0, 10)
  second =
    trimmed(untrimmed_clip("B", Scan { first: 5001 }.media(range(0, each(100, 200)))), 10, 10)
  with_timeline(episode([track([first, second])]), () => {
    expect run_command("in.otio out --handles 0").stdout.contains(" 2 events")
    expect fetched() == "R1@0+10 R1_2@10+10"
  })
}

test "images are counted at their own rate" with scenarios {
  fast = trimmed(untrimmed_clip("A", Scan { rate: 48.0 }.media(range(0, 100))), 10, 5)
  with_timeline(episode([fast]), () => {
    expect run_command("in.otio out --handles 0").exit_code == 0
    expect fetched() == "R1@20+9"
  })
}

// Two shots that run on in the camera's recording, each with a proxy of its own, and then B.
fn edited_with_proxies() -> Text {
  original = movie("/cam/A.mxf", range(1000, 1000))
  first = proxied_clip("Shot 1", movie("/proxies/A.mxf", range(1100, 48)), original)
  second = proxied_clip("Shot 2", movie("/proxies/2.mxf", range(1148, 48)), original)
  episode([track([first, trimmed(second, 1148, 24), clip("B", 110, 24)])])
}

test "--media follows each clip that has that reference to it" with scenarios {
  with_timeline(edited_with_proxies(), () => {
    expect run_command("in.otio out --media original").stdout
      == "96 frames at 24 fps, 2 events, 0 effects to rebuild, 2 ranges to fetch\n"
    expect (read_file("out/cuts.edl") else "").contains(
      "001  A        V     C        00:00:45:20 00:00:48:20 01:00:00:00 01:00:03:00\n"
    )
    expect fetched() == "A@88+96 B@0+46"
    for list in ["cuts.edl", "pulls.csv", "effects.csv"] {
      expect read_file("out/{list}") is some(text) and not text.contains("proxies")
    }
  })
}

const ntsc_24 = 24_000.0 / 1001.0
const ntsc_30 = 30_000.0 / 1001.0

fn proxied_shot(proxy: Str, original: Str, start: Str, length: Str) -> Text {
  trimmed_by(proxied_clip("A", proxy, original), start, length)
}

test "--media keeps a clip's timecode even if its proxy gives no rate" with scenarios {
  original = movie("A.mxf", range(860_000, 10_000, ntsc_24))
  proxies = [movie("q.mxf", "null"), missing_media(), movie("p.mxf", range(860_000, 10_000))]
  shots = proxies.map(proxy => proxied_shot(proxy, original, time(864_000.0), time(48.0)))
  with_timeline(episode([track(shots)]), () => {
    expect run_command("in.otio out --media original --handles 0").stdout
      == "144 frames at 24 fps, 3 events, 3 effects to rebuild, 1 range to fetch\n"
    expect pulled() == ["A,A.mxf,23.976,10:00:00:00,10:00:01:23,4000,47,0,0"]
  })
}

test "--media takes a trim in real time if its proxy gives another rate" with scenarios {
  proxy = movie("p.mxf", range(890_000, 20_000, 25.0))
  original = movie("A.mxf", range(860_000, 10_000, ntsc_24))
  with_timeline(
    episode([track([proxied_shot(proxy, original, time(864_000.0), time(48.0))])]),
    () => {
      expect run_command("in.otio out --media original --handles 0").stdout
        == "48 frames at 24 fps, 1 event, 1 effect to rebuild, 1 range to fetch\n"
      expect pulled() == ["A,A.mxf,23.976,09:59:24:00,09:59:26:00,3136,48,0,0"]
    },
  )
}

test "--media finds a non-drop proxy's timecode in a drop-frame original" with scenarios {
  proxy = movie("p.mxf", range(1_070_000, 20_000, 30.0))
  original = movie("A.mxf", range(1_070_000, 20_000, ntsc_30))
  length = time(60.0, ntsc_30)
  shots = [
    proxied_shot(proxy, original, time(1_080_000.0, 30.0), length),
    proxied_shot(original, original, time(1_078_980.0, ntsc_30), length),
    proxied_shot(proxy, original, time(1_081_800.0, 30.0), length),  // 10:01:00;00 is skipped.
  ]
  with_timeline(episode([track(shots)], 107_892, ntsc_30), () => {
    expect run_command("in.otio out --drop-frame --media original --handles 0").stdout
      == "180 frames at 29.970 fps, 2 events, 0 effects to rebuild, 2 ranges to fetch\n"
    expect pulled() == [
      "A,A.mxf,29.970,10:00:00;00,10:00:04;00,8920,120,0,0",
      "A,A.mxf,29.970,10:01:00;02,10:01:02;02,10720,60,0,0",
    ]
  })
}

test "--media finds a drop-frame proxy's timecode in a non-drop original" with scenarios {
  proxy = movie("p.mxf", range(1_078_920, 750, ntsc_30))
  original = movie("A.mxf", range(864_000, 600, ntsc_24))
  cut = proxied_shot(proxy, original, time(1_078_920.0, ntsc_30), time(60.0, ntsc_30))
  with_timeline(episode([track([cut])], 107_892, ntsc_30), () => {
    expect run_command("in.otio out --drop-frame --media original --handles 0").stdout
      == "60 frames at 29.970 fps, 1 event, 1 effect to rebuild, 1 range to fetch\n"
    expect pulled() == ["A,A.mxf,23.976,10:00:00:00,10:00:02:00,0,48,0,0"]
  })
}

test "--media has to name a reference that a clip has" with scenarios {
  with_timeline(edited_with_proxies(), () => {
    expect run_command("in.otio out --media orignal --alpha shot") == CommandResult {
      exit_code: 1,
      stderr: """
        cutlist: in.otio: --alpha shot: no clip of picture has that name
        cutlist: in.otio: --media orignal: no clip of picture has a media reference with that key

        """,
    }
  })
}

test "drop-frame timecode is written where the rate has it" with scenarios {
  with_timeline(two_tracks(), () => {
    expect run_command("in.otio out --drop-frame") == CommandResult {
      exit_code: 1,
      stderr: "cutlist: in.otio: there's no drop-frame timecode at 24 frames a second\n",
    }

    write_file("in.otio", two_tracks().replace(`"rate":24`, `"rate":29.97`))
    expect run_command("in.otio out --drop-frame").exit_code == 0
    list = read_file("out/cuts.edl") else ""
    expect list.contains("FCM: DROP FRAME\n")
    expect list.contains("00:00:04;00 00:00:04;10 00:48:02;28 00:48:03;08\n")
  })
}

// At 29.97 from 01:00:00;00, A from a non-drop 10:00:00:00, B blurred from 11:00:00:00, and black.
fn non_drop_cameras() -> Text {
  a = trimmed(untrimmed_clip("A", movie("A.mxf", range(1_080_000, 300))), 1_080_000, 30)
  b = trimmed(untrimmed_clip("B", movie("B.mxf", range(1_188_000, 300))), 1_188_000, 30)
  episode([track([a, with_effects(b, [effect("Blur")]), gap(1800)])], 107_892)
    .replace(`"rate":24`, `"rate":29.97`)
}

test "non-drop cameras keep their timecode in a drop-frame episode" with scenarios {
  with_timeline(non_drop_cameras(), () => {
    expect run_command("in.otio out --drop-frame --non-drop-cameras").exit_code == 0
    expect read_file("out/cuts.edl") == """
      TITLE: Pilot
      FCM: DROP FRAME

      FCM: NON-DROP FRAME
      001  A        V     C        10:00:00:00 10:00:01:00 01:00:00;00 01:00:01;00
      * FROM CLIP NAME: A.mxf

      FCM: DROP FRAME
      002  FX001    V     C        01:00:01;00 01:00:02;00 01:00:01;00 01:00:02;00
      * EFFECT TO REBUILD: FX001

      FCM: NON-DROP FRAME
      003  BL       V     C        00:00:00:00 00:01:00:00 01:00:02;00 01:01:02;02

      """
    expect (read_file("out/pulls.csv") else "").contains("A,A.mxf,29.970,10:00:00:00,10:00:01:12,")
    expect (read_file("out/effects.csv") else "").ends_with(
      `"FX001","01:00:01;00","01:00:02;00","V1","B","Blur","B","11:00:00:00","11:00:00:29"` + "\n"
    )
  })
}

test "without --drop-frame, --non-drop-cameras changes nothing" with scenarios {
  with_timeline(non_drop_cameras(), () => {
    expect run_command("in.otio out --non-drop-cameras") == run_command("in.otio plain")
    for list in ["cuts.edl", "pulls.csv", "effects.csv"] {
      expect read_file("out/{list}") is some(text) and read_file("plain/{list}") == text
    }
  })
}

test "a start time in seconds doesn't give the episode its rate" with scenarios {
  with_timeline(episode([track([clip("A", 120, 48)])], 3600, 1.0), () => {
    expect run_command("in.otio out").stdout
      == "48 frames at 24 fps, 1 event, 0 effects to rebuild, 1 range to fetch\n"
    expect (read_file("out/cuts.edl") else "").contains(" 01:00:00:00 01:00:02:00\n")
  })
}

// With 12 spare frames at each end, A's two ranges have 28 frames between them.
fn cutting_back() -> Text {
  episode([track([shot("A", 1100, 48), shot("B", 1100, 48), shot("A", 1200, 48)])])
}

test "--join fetches two ranges as one if at most that many frames lie between them"
    with scenarios {
  with_timeline(cutting_back(), () => {
    expect run_command("in.otio out --join 28") == CommandResult {
      stdout: "144 frames at 24 fps, 3 events, 0 effects to rebuild, 2 ranges to fetch\n",
    }

    expect pulled() == [
      "A,file:///cam/A.mxf,24,00:00:45:08,00:00:52:12,88,172,12,12",
      "B,file:///cam/B.mxf,24,00:00:45:08,00:00:48:08,88,72,12,12",
    ]
    expect run_command("in.otio apart {each("--join 27", "--join 0", "")}".trim()).stdout
      == "144 frames at 24 fps, 3 events, 0 effects to rebuild, 3 ranges to fetch\n"
  })
}

test "a joined range may join the next, wherever each is used in the episode" with scenarios {
  with_timeline(
    episode([track([1300, 1240, 1400, 1270].map(start => shot("A", start, 20)))]),
    () => {
      expect run_command("in.otio out --join 10 --handles 0").stdout
        == "80 frames at 24 fps, 4 events, 0 effects to rebuild, 2 ranges to fetch\n"
      expect fetched() == "A@240+80 A@400+20"
    },
  )
}

test "a range for an effect is joined like any other" with scenarios {
  with_timeline(episode([track([shot("A", 1100, 24), at_speed(shot("A", 1200, 24), 2.0)])]), () => {
    expect run_command("in.otio out --join 52 --layers").stdout
      == "48 frames at 24 fps, 2 events, 1 effect to rebuild, 1 range to fetch, 1 layer with 1 event\n"
    expect fetched() == "A@88+171"
  })
}

test "a joined range has the spare frames of its first and last parts" with scenarios {
  file = episode([track([shot("A", 1002, 10), shot("B", 1100, 10), shot("A", 1990, 5)])])
  with_timeline(file, () => {
    expect run_command("in.otio out --join 1000000000").stdout
      == "25 frames at 24 fps, 3 events, 0 effects to rebuild, 2 ranges to fetch\n"
    expect pulled()[0] == "A,file:///cam/A.mxf,24,00:00:41:16,00:01:23:08,0,1000,2,5"
  })
}

test "--join counts the recording's own frames" with scenarios {
  filmed = untrimmed_clip("H", movie("file:///cam/H.mxf", range(1000, 1000, 48.0)))
  shots = [1100.0, 1200.0, 1299.0].map(start => trimmed_by(filmed, time(start, 48.0), time(24.0)))
  with_timeline(episode([track(shots)]), () => {
    expect run_command("in.otio out --join 52 --handles 0").stdout
      == "72 frames at 24 fps, 3 events, 3 effects to rebuild, 2 ranges to fetch\n"
    expect fetched() == "H@100+47 H@200+146"
  })
}

test "--join has the same limits as --handles" with scenarios {
  with_timeline(cutting_back(), () => {
    refused = run_command("in.otio out --join {each("-1", "1000000001", "1.5")}")
    expect refused.exit_code == 2 and refused.stdout == "" and refused.stderr.contains("--join")
  })
}

test "--join never fetches footage that an opaque clip hides" with scenarios {
  (long, cutaway) = (shot("A", 1100, 148), track([gap(48), shot("B", 1100, 52)]))
  story = track([shot("A", 1100, 48), gap(52), shot("A", 1200, 48)])
  unseen = track([gap(60), shot("A", 1170, 1)])
  ramped = with_ramp(stack([unseen]))
  (lower, options, ranges) = each(
    (long, "", "A@88+72 A@188+72"),
    (long, "--handles 26", "A@74+200"),  // The spare frames meet, as they do without --join.
    (stack([story, unseen]), "", "A@88+72 A@188+72"),
    // Those are spare frames.
    (stack([story, track([gap(60), shot("A", 1150, 10)])]), "", "A@88+172"),
    (stack([story, disabled(unseen)]), "", "A@88+172"),
    (stack([story, track([gap(60), trimmed(ramped, 0, 10)])]), "", "A@88+72 A@188+72"),
  )
  with_timeline(episode([lower, cutaway]), () => {
    expect run_command("in.otio out --join 1000 {options}".trim()).exit_code == 0
    expect fetched().starts_with("{ranges} B")
  })
}

test "--join doesn't join a take across a cutaway that fades in and out" with scenarios {
  cutaway = track([gap(24), transition(6, 6), shot("B", 1100, 48), transition(6, 6), gap(24)])
  with_timeline(episode([track([shot("A", 1100, 96)]), cutaway]), () => {
    expect run_command("in.otio out --join 100").stdout
      == "96 frames at 24 fps, 3 events, 0 effects to rebuild, 3 ranges to fetch\n"
    expect (read_file("out/cuts.edl") else "").count(" D    012 ") == 2
    expect fetched() == "A@88+54 A@154+54 B@82+84"
  })
}

test "--join never fetches what's skipped between a cover inside a nest and one outside it"
    with scenarios {
  fast = at_speed(shot("A", 1000, 4), 10.0)
  (inside, outside, events) = each((1, 2, 3), (2, 1, 4))  // In the first, B runs on unbroken.
  nest = stack([track([fast]), track([gap(inside), shot("B", 1000, 1)])])
  with_timeline(episode([track([nest]), track([gap(outside), shot("B", 1001, 1)])]), () => {
    expect run_command("in.otio out --handles 10 --join 9") == CommandResult {
      stdout: "4 frames at 24 fps, {events} events, 2 effects to rebuild, 3 ranges to fetch\n",
    }

    expect fetched() == "A@0+11 A@20+21 B@0+12"
  })
}

test "--join never fetches hidden images, even if their clip has no available_range"
    with scenarios {
  scan = untrimmed_clip("R", Scan {}.media(range(0, 1000)))
  unmeasured = trimmed(untrimmed_clip("R", Scan {}.media("null")), 150, 20)
  story = track([trimmed(scan, 100, 20), trimmed(scan, 200, 20)])
  with_timeline(episode([track([unmeasured]), story]), () => {
    expect run_command("in.otio out --join 100").stdout
      == "40 frames at 24 fps, 2 events, 0 effects to rebuild, 2 ranges to fetch\n"
    expect fetched() == "R1@88+44 R1@188+44"
  })
}

test "--join takes a movie whose URL has a `#` for each digit to name those images" with scenarios {
  (seen, unmeasured) = each(
    (Scan {}.media(range(0, 1000)), movie("/scans/R1.####.dpx", "null")),
    (movie("/scans/R1.####.dpx", range(0, 1000)), Scan {}.media("null")),
  )
  story = track([100, 200].map(start => trimmed(untrimmed_clip("R", seen), start, 20)))
  with_timeline(episode([trimmed(untrimmed_clip("R", unmeasured), 150, 20), story]), () => {
    expect run_command("in.otio out --join 100").stdout.ends_with(", 2 ranges to fetch\n")
  })
}

test "a signed link is named after its file, and is fetched by its whole URL" with scenarios {
  urls = ["https://store.example/cam/A001.mxf?sig=a/b.c", "file:///cam/Take#2.mxf"]
  shots = urls.map(url => trimmed(untrimmed_clip("A", movie(url, range(0, 1000))), 100, 24))
  with_timeline(episode([track(shots)]), () => {
    expect run_command("in.otio out").stdout
      == "48 frames at 24 fps, 2 events, 0 effects to rebuild, 2 ranges to fetch\n"
    expect pulled() == [
      "A001,{urls[0]},24,00:00:03:16,00:00:05:16,88,48,12,12",
      "Take_2,{urls[1]},24,00:00:03:16,00:00:05:16,88,48,12,12",
    ]
    expect (read_file("out/cuts.edl") else "").lines().filter(line => line.starts_with("*"))
      == ["* FROM CLIP NAME: A001.mxf", "* FROM CLIP NAME: Take#2.mxf"]
  })
}

test "a name can't add a line to the EDL" with scenarios {
  with_timeline(two_tracks().replace("Pilot", `a\nb`).replace("A.mov", "A%0A999.mov"), () => {
    expect run_command("in.otio out").exit_code == 0
    expect (read_file("out/cuts.edl") else "").lines().size == 13
  })
}

test "clips that reach beyond their recordings are listed, and nothing is saved" with scenarios {
  with_timeline(episode([track([clip("A", 99, 5), clip("B", 198, 5)])]), () => {
    expect run_command("in.otio out") == CommandResult {
      exit_code: 1,
      stderr: """
        cutlist: in.otio: 01:00:00:00: V1 > A: it needs frames from before the start of its recording
        cutlist: in.otio: 01:00:00:07: V1 > B: it needs frames from after the end of its recording

        """,
    }

    expect read_file("out/cuts.edl") is none
  })
}

// A nest of 48 frames that plays back from its first one.
fn reversed_flashback() -> Text {
  nest = named(stack([track([clip("A", 110, 48)])]), "Flashback")
  at_speed(trimmed(nest, 0, 48), -1.0)
}

test "a reversed nest that's seen before its first frame is refused" with scenarios {
  with_timeline(episode([track([reversed_flashback()])]), () => {
    expect run_command("in.otio out") == CommandResult {
      exit_code: 1,
      stderr: "cutlist: in.otio: 01:00:00:01: V1 > Flashback: "
        + "it plays backward past its own first frame\n",
    }

    expect read_file("out/cuts.edl") is none
  })
}

test "a nest may run out where it's hidden, or if it plays forward" with scenarios {
  short = trimmed(stack([track([clip("C", 110, 24)])]), 0, 48)
  file = episode([track([reversed_flashback(), short]), track([gap(1), clip("B", 110, 47)])])
  with_timeline(file, () => {
    expect run_command("in.otio out --handles 0").stdout
      == "96 frames at 24 fps, 4 events, 1 effect to rebuild, 3 ranges to fetch\n"
    expect fetched() == "A@10+1 B@10+47 C@10+24"
  })
}

test "a reversed nest hides nothing where fast motion passes over its overrun" with scenarios {
  upper = track([gap(1), trimmed(track([reversed_flashback()]), 1, 9)])
  fast = at_speed(trimmed(stack([clip("B", 100, 20), upper]), 0, 2), 10.0)
  with_timeline(episode([fast]), () => {
    expect run_command("in.otio out --handles 0").exit_code == 0
    expect fetched() == "B@0+11"
  })
}

test "a missing file, a damaged one and a wrong command line" with scenarios {
  with_timeline("[1,", () => {
    expect run_command("x out")
      == CommandResult { exit_code: 2, stderr: "cutlist: \"x\": no such file or folder\n" }
    expect run_command("in.otio out").exit_code == 1
    expect run_command("in.otio").exit_code == 2
    expect run_command("--help").stdout.contains("usage")
  })
}

test "nothing is ever replaced" with scenarios {
  with_timeline(two_tracks(), () => {
    write_file("out/cuts.edl", "earlier")
    expect run_command("in.otio {each("out", "in.otio", "out/cuts.edl")}").exit_code == 3
    expect read_file("out/cuts.edl") == "earlier"
    expect read_file("in.otio") == two_tracks()
  })
}

test "whatever fails, all of the lists are saved or none" with scenarios {
  with_timeline(two_tracks(), () => check_all_or_nothing("in.otio out"))
}

test "two runs at once don't mix their lists" with scenarios {
  with_timeline(two_tracks(), () => {
    write_file("other.otio", episode([clip("C", 100, 5)]))
    check_concurrent("in.otio out", "other.otio out", busy: ["in progress"])
  })
}
