// These tests run the real main on a simulated machine. They cover the flat list, its timecodes,
// refusals and saving. Each other subject has a file such as main_layers.tests.
import server/scenarios {
  CommandResult, check_all_or_nothing, check_concurrent, read_file, run_command, write_file,
}
import ./command { fetched, with_timeline }
import ./otio_samples {
  clip, effect, episode, gap, movie, range, shot, track, transition, trimmed, untrimmed_clip,
  with_effects,
}

fn two_tracks() -> Text {
  episode([track([clip("A", 120, 30)]), track([gap(10), clip("B", 150, 5), gap(20)])])
}

test "an episode is flattened into an EDL" with scenarios {
  with_timeline(two_tracks(), () => {
    expect run_command("in.otio out") == CommandResult {
      stdout: "35 frames at 24 fps, 4 events, 0 effects to rebuild, 2 ranges to fetch\n",
    }

    expect read_file("out/cuts.edl") == """
      TITLE: Pilot
      FCM: NON-DROP FRAME

      001  A        V     C        00:00:05:00 00:00:05:10 01:00:00:00 01:00:00:10
      * FROM CLIP NAME: A.mov

      002  B        V     C        00:00:06:06 00:00:06:11 01:00:00:10 01:00:00:15
      * FROM CLIP NAME: B.mov

      003  A        V     C        00:00:05:15 00:00:06:06 01:00:00:15 01:00:01:06
      * FROM CLIP NAME: A.mov

      004  BL       V     C        00:00:00:00 00:00:00:05 01:00:01:06 01:00:01:11

      """
  })
}

test "the pull list has what's seen, with the spare frames that exist" with scenarios {
  lower = track([clip("A", 102, 10), clip("Hidden", 100, 5)])
  with_timeline(episode([lower, track([gap(10), clip("B", 150, 5)])]), () => {
    expect run_command("in.otio out --handles 4").exit_code == 0
    expect read_file("out/pulls.csv") == """
      reel,file,fps,source_in,source_out,offset,frames,spare_head,spare_tail
      A,/media/A.mov,24,00:00:04:04,00:00:04:20,0,16,2,4
      B,/media/B.mov,24,00:00:06:02,00:00:06:15,46,13,4,4

      """
    expect run_command("in.otio other --handles=-1").exit_code == 2
  })
}

test "a dissolve is declared in the EDL, and its overlap is fetched" with scenarios {
  with_timeline(
    episode([track([clip("A", 120, 10), transition(2, 4), clip("B", 146, 10)])]),
    () => {
      expect run_command("in.otio out --handles 1").exit_code == 0
      expect (read_file("out/cuts.edl") else "").ends_with("""
        001  A        V     C        00:00:05:00 00:00:05:08 01:00:00:00 01:00:00:08
        * FROM CLIP NAME: A.mov

        002  A        V     C        00:00:05:08 00:00:05:08 01:00:00:08 01:00:00:08
        002  B        V     D    006 00:00:06:00 00:00:06:12 01:00:00:08 01:00:00:20
        * FROM CLIP NAME: A.mov
        * TO CLIP NAME: B.mov

        """)
      expect fetched() == "A@19+16 B@43+14"
    },
  )
}

test "a wipe of no frames may share its cut with a dissolve" with scenarios {
  story = [shot("A", 1100, 24), transition(0, 0, "Wipe"), transition(4, 4), shot("B", 1100, 24)]
  with_timeline(episode([track(story)]), () => {
    expect run_command("in.otio out").stdout
      == "48 frames at 24 fps, 2 events, 0 effects to rebuild, 2 ranges to fetch\n"
    expect (read_file("out/cuts.edl") else "").count(" D    008 ") == 1
  })
}

test "drop-frame timecode is written where the rate has it" with scenarios {
  with_timeline(two_tracks(), () => {
    expect run_command("in.otio out --drop-frame") == CommandResult {
      exit_code: 1,
      stderr: "cutlist: in.otio: there's no drop-frame timecode at 24 frames a second\n",
    }

    write_file("in.otio", two_tracks().replace(`"rate":24`, `"rate":29.97`))
    expect run_command("in.otio out --drop-frame").exit_code == 0
    list = read_file("out/cuts.edl") else ""
    expect list.contains("FCM: DROP FRAME\n")
    expect list.contains("00:00:04;00 00:00:04;10 00:48:02;28 00:48:03;08\n")
  })
}

// At 29.97 from 01:00:00;00, A from a non-drop 10:00:00:00, B blurred from 11:00:00:00, and black.
fn non_drop_cameras() -> Text {
  a = trimmed(untrimmed_clip("A", movie("A.mxf", range(1_080_000, 300))), 1_080_000, 30)
  b = trimmed(untrimmed_clip("B", movie("B.mxf", range(1_188_000, 300))), 1_188_000, 30)
  episode([track([a, with_effects(b, [effect("Blur")]), gap(1800)])], 107_892)
    .replace(`"rate":24`, `"rate":29.97`)
}

test "non-drop cameras keep their timecode in a drop-frame episode" with scenarios {
  with_timeline(non_drop_cameras(), () => {
    expect run_command("in.otio out --drop-frame --non-drop-cameras").exit_code == 0
    expect read_file("out/cuts.edl") == """
      TITLE: Pilot
      FCM: DROP FRAME

      FCM: NON-DROP FRAME
      001  A        V     C        10:00:00:00 10:00:01:00 01:00:00;00 01:00:01;00
      * FROM CLIP NAME: A.mxf

      FCM: DROP FRAME
      002  FX001    V     C        01:00:01;00 01:00:02;00 01:00:01;00 01:00:02;00
      * EFFECT TO REBUILD: FX001

      FCM: NON-DROP FRAME
      003  BL       V     C        00:00:00:00 00:01:00:00 01:00:02;00 01:01:02;02

      """
    expect (read_file("out/pulls.csv") else "").contains("A,A.mxf,29.970,10:00:00:00,10:00:01:12,")
    expect (read_file("out/effects.csv") else "").ends_with(
      `"FX001","01:00:01;00","01:00:02;00","V1","B","Blur","B","11:00:00:00","11:00:00:29"` + "\n"
    )
  })
}

test "without --drop-frame, --non-drop-cameras changes nothing" with scenarios {
  with_timeline(non_drop_cameras(), () => {
    expect run_command("in.otio out --non-drop-cameras") == run_command("in.otio plain")
    for list in ["cuts.edl", "pulls.csv", "effects.csv"] {
      expect read_file("out/{list}") is some(text) and read_file("plain/{list}") == text
    }
  })
}

test "a start time in seconds doesn't give the episode its rate" with scenarios {
  with_timeline(episode([track([clip("A", 120, 48)])], 3600, 1.0), () => {
    expect run_command("in.otio out").stdout
      == "48 frames at 24 fps, 1 event, 0 effects to rebuild, 1 range to fetch\n"
    expect (read_file("out/cuts.edl") else "").contains(" 01:00:00:00 01:00:02:00\n")
  })
}

test "a name can't add a line to the EDL" with scenarios {
  with_timeline(two_tracks().replace("Pilot", `a\nb`).replace("A.mov", "A%0A999.mov"), () => {
    expect run_command("in.otio out").exit_code == 0
    expect (read_file("out/cuts.edl") else "").lines().size == 13
  })
}

test "clips that reach beyond their recordings are listed, and nothing is saved" with scenarios {
  with_timeline(episode([track([clip("A", 99, 5), clip("B", 198, 5)])]), () => {
    expect run_command("in.otio out") == CommandResult {
      exit_code: 1,
      stderr: """
        cutlist: in.otio: 01:00:00:00: V1 > A: it needs frames from before the start of its recording
        cutlist: in.otio: 01:00:00:07: V1 > B: it needs frames from after the end of its recording

        """,
    }

    expect read_file("out/cuts.edl") is none
  })
}

test "a missing file, a damaged one and a wrong command line" with scenarios {
  with_timeline("[1,", () => {
    expect run_command("x out")
      == CommandResult { exit_code: 2, stderr: "cutlist: \"x\": no such file or folder\n" }
    expect run_command("in.otio out").exit_code == 1
    expect run_command("in.otio").exit_code == 2
    expect run_command("--help").stdout.contains("usage")
  })
}

test "nothing is ever replaced" with scenarios {
  with_timeline(two_tracks(), () => {
    write_file("out/cuts.edl", "earlier")
    expect run_command("in.otio {each("out", "in.otio", "out/cuts.edl")}").exit_code == 3
    expect read_file("out/cuts.edl") == "earlier"
    expect read_file("in.otio") == two_tracks()
  })
}

test "whatever fails, all of the lists are saved or none" with scenarios {
  with_timeline(two_tracks(), () => check_all_or_nothing("in.otio out"))
}

test "two runs at once don't mix their lists" with scenarios {
  with_timeline(two_tracks(), () => {
    write_file("other.otio", episode([clip("C", 100, 5)]))
    check_concurrent("in.otio out", "other.otio out", busy: ["in progress"])
  })
}
