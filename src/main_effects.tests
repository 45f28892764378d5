// Runs the command on what has to be rebuilt: effects, wipes and speed changes.
import server/scenarios { CommandResult, read_file, run_command, write_file }
import ./command { fetched, with_timeline }
import ./otio_samples {
  at_speed, clip, disabled, effect, episode, gap, generator, media, missing_media, named, shot,
  stack, track, track_of, transition, trimmed, untrimmed_clip, with_effects, with_ramp,
}

test "an effect has a stand-in in the EDL, and its layers are listed and fetched" with scenarios {
  inset = with_effects(clip("B", 150, 5), [effect("Resize"), effect("=Blur")])
  file = episode([
    track([clip("A", 120, 20)]),
    track([gap(10), inset]),
    track([gap(12), generator("=Text", 1)]),
  ])
  with_timeline(file, () => {
    expect run_command("in.otio out --handles 0").exit_code == 0
    expect (read_file("out/cuts.edl") else "").contains("""
      002  FX001    V     C        01:00:00:10 01:00:00:15 01:00:00:10 01:00:00:15
      * EFFECT TO REBUILD: FX001
      """)

    // A row that has anything like a formula in it is quoted.
    expect read_file("out/effects.csv") == """
      effect,record_in,record_out,track,item,work,reel,first_frame,last_frame
      "FX001","01:00:00:10","01:00:00:15","V2","B","Resize; =Blur","B","00:00:06:06","00:00:06:10"
      FX001,01:00:00:10,01:00:00:15,V1,A,,A,00:00:05:10,00:00:05:14
      "FX001","01:00:00:12","01:00:00:13","V3","'=Text","'=Text","","",""

      """
    expect fetched() == "A@20+20 B@50+5"
  })
}

test "what's on top, and what the user says of it, decide what's fetched" with scenarios {
  blurred = with_effects(clip("B", 100, 5), [effect("Blur")])
  (top, options, effects, ranges) = each(
    (blurred, "", 1, "A@0+5 B@0+5"),
    (blurred, "--opaque Blur", 1, "B@0+5"),
    (blurred, "--ignore Blur", 0, "B@0+5"),
    (with_effects(clip("B", 100, 5), [disabled(effect("Blur"))]), "", 0, "B@0+5"),
    (clip("B", 100, 5), "--alpha B", 1, "A@0+5 B@0+5"),
    (generator("Text", 5), "", 1, "A@0+5"),
    (generator("Text", 5), "--opaque Text", 1, ""),
    (generator("Text", 5), "--ignore Text", 0, "A@0+5"),
    (generator("Black", 5), "", 0, ""),
    (with_effects(gap(5), [effect("Blur")]), "--opaque Blur", 1, "A@0+5"),
  )
  with_timeline(episode([clip("A", 100, 5), top]), () => {
    expect run_command("in.otio out --handles 0 {options}".trim()).stdout
      .contains(", {effects} effect")
    expect fetched() == ranges
  })
}

test "--alpha has to name a clip, but --opaque and --ignore may name nothing" with scenarios {
  with_timeline(episode([track([clip("A", 110, 48)]), track([clip("Logo", 110, 48)])]), () => {
    expect run_command("in.otio out --alpha logo --alpha Logo --alpha V2 --alpha logo")
      == CommandResult {
        exit_code: 1,
        stderr: """
          cutlist: in.otio: --alpha logo: no clip of picture has that name
          cutlist: in.otio: --alpha V2: no clip of picture has that name

          """,
      }

    expect run_command("in.otio out --alpha Logo --opaque Unused --ignore Absent").stdout
      == "48 frames at 24 fps, 1 event, 1 effect to rebuild, 2 ranges to fetch\n"
  })
}

test "what's ignored leaves no cut, and sound that runs on is over black" with scenarios {
  graded = [1100, 1124].map(start => with_effects(shot("A", start, 24), [effect("LUT")]))
  sound = track_of("Audio", [shot("W", 1000, 60)])
  with_timeline(episode([track(graded), track([generator("Burn-in", 48)]), sound]), () => {
    expect run_command("in.otio out --ignore LUT --ignore Burn-in").stdout
      == "60 frames at 24 fps, 2 events, 0 effects to rebuild, 1 range to fetch\n"
    expect (read_file("out/cuts.edl") else "").ends_with("""
      001  A        V     C        00:00:45:20 00:00:47:20 01:00:00:00 01:00:02:00
      * FROM CLIP NAME: A.mxf

      002  BL       V     C        00:00:00:00 00:00:00:12 01:00:02:00 01:00:02:12

      """)
  })
}

test "a wipe is set aside with both of its sides, and hides what's under it" with scenarios {
  wiped = track([clip("A", 110, 5), transition(2, 3, "Wipe"), clip("B", 110, 5)])
  with_timeline(episode([clip("Hidden", 100, 10), wiped]), () => {
    expect run_command("in.otio out --handles 0").exit_code == 0
    expect read_file("out/effects.csv") == """
      effect,record_in,record_out,track,item,work,reel,first_frame,last_frame
      FX001,01:00:00:03,01:00:00:08,V2,,Wipe: frames 1 to 5 of 5,,,
      FX001,01:00:00:03,01:00:00:08,V2,A,,A,00:00:04:17,00:00:04:21
      FX001,01:00:00:03,01:00:00:08,V2,B,,B,00:00:04:12,00:00:04:16

      """
    expect fetched() == "A@10+8 B@8+7"
  })
}

test "an offline clip may lie under a wipe, but is refused if one frame of it is seen"
    with scenarios {
  lost = track([trimmed(untrimmed_clip("Lost", missing_media()), 0, 96)])
  wiped = track([shot("A", 1100, 48), transition(6, 6, "Wipe"), shot("B", 1100, 48)])
  with_timeline(episode([lost, wiped]), () => {
    expect run_command("in.otio out").stdout
      == "96 frames at 24 fps, 3 events, 1 effect to rebuild, 2 ranges to fetch\n"
    expect (read_file("out/effects.csv") else "").contains("Wipe: frames 1 to 12 of 12")

    write_file("in.otio", episode([lost, track([shot("A", 1100, 95)])]))
    expect run_command("in.otio other") == CommandResult {
      exit_code: 1,
      stderr: "cutlist: in.otio: 01:00:03:23: V1 > Lost: its media is offline\n",
    }
  })
}

test "speed changes are set aside, and the frames that they reach are fetched" with scenarios {
  retimed = track([
    at_speed(clip("A", 150, 5), -2.0),
    at_speed(clip("B", 100, 5), 1.0),
    with_ramp(clip("C", 150, 5)),
    untrimmed_clip("D", media("D", 25.0)),
  ])
  with_timeline(episode([clip("Hidden", 100, 100), retimed]), () => {
    expect run_command("in.otio out --handles 0").exit_code == 0
    expect read_file("out/effects.csv") == """
      effect,record_in,record_out,track,item,work,reel,first_frame,last_frame
      "FX001","01:00:00:00","01:00:00:05","V2","A","speed -200%","A","00:00:06:06","00:00:05:22"
      FX002,01:00:00:10,01:00:00:15,V2,C,"speed ramp, for which the whole recording is fetched",C,00:00:04:04,00:00:08:07
      FX003,01:00:00:15,01:00:04:15,V2,D,convert from 25 fps,D,00:00:04:00,00:00:07:23

      """
    expect fetched() == "A@42+9 B@0+5 C@0+100 D@0+99"
  })
}

test "a speed that's less than a millionth from normal isn't an effect" with scenarios {
  story = track([
    at_speed(shot("A", 1100, 24), 1.0000001),
    transition(4, 4),
    at_speed(shot("B", 1100, 24), 0.99999994),
    at_speed(shot("C", 1100, 24), 1.00001),
  ])
  with_timeline(episode([at_speed(story, 1.0000001)]), () => {
    expect run_command("in.otio out").stdout
      == "72 frames at 24 fps, 3 events, 1 effect to rebuild, 3 ranges to fetch\n"
    expect (read_file("out/cuts.edl") else "").contains("002  B        V     D    008 ")
    expect (read_file("out/effects.csv") else "").contains(",V1,C,speed 100.001%,")
  })
}

test "the frames that a fast nest skips are fetched, unless they're hidden" with scenarios {
  cover = clip("B", 100, 9)
  (upper, ranges) = each(
    (track([gap(1), cover]), "A@0+1 A@10+1"),
    (track([gap(9), clip("B", 100, 1)]), "A@0+1 A@10+1"),
    (track([gap(11), cover]), "A@0+11"),
    (track([gap(1), disabled(cover)]), "A@0+11"),
    (track([gap(1), with_effects(cover, [effect("Key")])]), "A@0+11"),
  )
  nest = stack([track([clip("A", 100, 20)]), upper])
  fast = each(
    at_speed(trimmed(nest, 0, 2), 10.0),
    at_speed(trimmed(nest, 10, 2), -10.0),
    at_speed(trimmed(track([at_speed(trimmed(nest, 0, 4), 5.0)]), 0, 2), 2.0),
  )
  with_timeline(episode([track([fast])]), () => {
    expect run_command("in.otio out --handles 0").exit_code == 0
    expect fetched() == ranges
  })
}

// A nest of 48 frames that plays back from its first one.
fn reversed_flashback() -> Text {
  nest = named(stack([track([clip("A", 110, 48)])]), "Flashback")
  at_speed(trimmed(nest, 0, 48), -1.0)
}

test "a reversed nest that's seen before its first frame is refused" with scenarios {
  with_timeline(episode([track([reversed_flashback()])]), () => {
    expect run_command("in.otio out") == CommandResult {
      exit_code: 1,
      stderr: "cutlist: in.otio: 01:00:00:01: V1 > Flashback: "
        + "it plays backward past its own first frame\n",
    }

    expect read_file("out/cuts.edl") is none
  })
}

test "a nest may run out where it's hidden, or if it plays forward" with scenarios {
  short = trimmed(stack([track([clip("C", 110, 24)])]), 0, 48)
  file = episode([track([reversed_flashback(), short]), track([gap(1), clip("B", 110, 47)])])
  with_timeline(file, () => {
    expect run_command("in.otio out --handles 0").stdout
      == "96 frames at 24 fps, 4 events, 1 effect to rebuild, 3 ranges to fetch\n"
    expect fetched() == "A@10+1 B@10+47 C@10+24"
  })
}

test "a reversed nest hides nothing where fast motion passes over its overrun" with scenarios {
  upper = track([gap(1), trimmed(track([reversed_flashback()]), 1, 9)])
  fast = at_speed(trimmed(stack([clip("B", 100, 20), upper]), 0, 2), 10.0)
  with_timeline(episode([fast]), () => {
    expect run_command("in.otio out --handles 0").exit_code == 0
    expect fetched() == "B@0+11"
  })
}
