// Runs the command with --layers.
import server/scenarios { CommandResult, check_all_or_nothing, read_file, run_command, write_file }
import ./command { with_timeline }
import ./otio_samples {
  at_speed, clip, effect, episode, gap, generator, movie, object, range, shot, stack, time, track,
  transition, trimmed, trimmed_by, untrimmed_clip, with_effects, with_ramp,
}
import ./sheet_rows { effect_rows }

// Describes each row of out/effects.csv by its item and its layer.
fn placed() -> Text {
  rows = effect_rows(read_file("out/effects.csv") else "", has_layers: true)
  rows.map(row => "{row.item}:{row.layer else panic("it has that column")}").join(" ")
}

test "--layers gives each row the lowest layer that's above all that it's seen over"
    with scenarios {
  keyed = with_effects(clip("K", 100, 48), [effect("Key")])
  (tracks, layers) = each(
    (
      [track([gap(24), clip("A", 100, 24)]), track([keyed]), track([generator("Title", 12)])],
      "Title:3 K:2 A:1",
    ),
    (
      [track([clip("A", 110, 5), transition(2, 2, "Wipe"), clip("B", 110, 5)]), gap(1), gap(1)],
      ": A:1 B:2",
    ),
    (
      [clip("A", 100, 5), with_effects(track([clip("B", 100, 5)]), [effect("Key")]), gap(1)],
      "V2: B:2 A:1",
    ),
  )
  with_timeline(episode(tracks), () => {
    expect run_command("in.otio out --layers").exit_code == 0
    expect placed() == layers
  })
}

test "a clip that fades out stays above the one that it fades to" with scenarios {
  fading = track([clip("B", 110, 5), transition(2, 2), gap(5)])
  with_timeline(episode([clip("A", 100, 10), fading, generator("Title", 10)]), () => {
    expect run_command("in.otio out --layers").exit_code == 0
    expect placed() == "Title:3 B:2 : A:1"
  })
}

test "a layer holds its part of every effect, and nothing between them" with scenarios {
  resized = with_effects(shot("A", 1100, 100), [effect("Resize")])
  file = episode([
    track([shot("H", 1100, 100)]),
    track([resized]),
    track([gap(30), shot("B", 1100, 40)]),
  ])
  with_timeline(file, () => {
    expect run_command("in.otio out --layers --opaque Resize").stdout
      == "100 frames at 24 fps, 3 events, 2 effects to rebuild, 3 ranges to fetch, 1 layer with 2 events\n"
    expect read_file("out/layer1.edl") == """
      TITLE: Pilot layer 1
      FCM: NON-DROP FRAME

      001  A        V     C        00:00:45:20 00:00:47:02 01:00:00:00 01:00:01:06
      * FROM CLIP NAME: A.mxf
      * PART OF: FX001

      002  A        V     C        00:00:48:18 00:00:50:00 01:00:02:22 01:00:04:04
      * FROM CLIP NAME: A.mxf
      * PART OF: FX002

      """
    expect read_file("out/layer2.edl") is none
  })
}

fn title_over_key() -> Text {
  keyed = with_effects(shot("K", 1100, 48), [effect("Key")])
  episode([track([gap(24), shot("A", 1100, 24)]), track([keyed]), track([generator("Title", 12)])])
}

test "a generator is on the reel AX, at the episode's timecode" with scenarios {
  with_timeline(title_over_key(), () => {
    expect run_command("in.otio out --layers").stdout
      == "48 frames at 24 fps, 1 event, 1 effect to rebuild, 2 ranges to fetch, 3 layers with 3 events\n"
    expect placed() == "Title:3 K:2 A:1"
    expect read_file("out/layer3.edl") == """
      TITLE: Pilot layer 3
      FCM: NON-DROP FRAME

      001  AX       V     C        01:00:00:00 01:00:00:12 01:00:00:00 01:00:00:12
      * PART OF: FX001

      """
  })
}

test "there are no layers without an effect, or without --layers" with scenarios {
  with_timeline(
    episode([track([shot("A", 1100, 48), transition(6, 6), shot("B", 1100, 48)])]),
    () => {
      expect run_command("in.otio out --layers").stdout
        == "96 frames at 24 fps, 2 events, 0 effects to rebuild, 2 ranges to fetch, 0 layers with 0 events\n"
      expect placed() == "" and read_file("out/layer1.edl") is none

      write_file("in.otio", title_over_key())
      expect run_command("in.otio plain").stdout.ends_with(" to fetch\n")
      expect read_file("plain/layer1.edl") is none
    },
  )
}

// The M2 lines of out/layer1.edl.
fn motions() -> List<Text> {
  (read_file("out/layer1.edl") else "").lines()
    .filter(line => line.starts_with("M2"))
    .map(line => copy line)
}

// A frame of a nest at this speed, which has the item in it.
fn nested(item: Str, speed: F64) -> Text { at_speed(trimmed(stack([copy item]), 0, 1), speed) }

test "an M2 line multiplies all the speeds, and rounds halves away from zero" with scenarios {
  frame = shot("A", 1200, 1)
  (item, speed) = each(
    (at_speed(frame, 2.0), "048.0"),
    (at_speed(frame, -1.0), "-024.0"),
    (at_speed(frame, 0.0), "000.0"),
    (at_speed(frame, -0.001), "000.0"),
    (at_speed(frame, 0.04375), "001.1"),
    (nested(at_speed(frame, 0.0875), -0.5), "-001.1"),
    (nested(at_speed(frame, -2.0), -0.5), "024.0"),
    (nested(frame, 1.0 / 3.0), "008.0"),
    (
      nested(
        nested(nested(nested(nested(nested(frame, 1000.0), 1000.0), 1000.0), 1000.0), 1000.0),
        1000.0,
      ),
      "24000000000000000000.0",
    ),
  )
  with_timeline(episode([item]), () => {
    expect run_command("in.otio out --layers").exit_code == 0
    expect motions() == ["M2   A        {speed} 00:00:50:00"]
  })
}

test "an M2 line counts the recording's frames for each second of timecode" with scenarios {
  (rate, factor, speed) =
    each((23.976, -1.0, "-024.0"), (25.0, 2.0, "050.1"), (47.952, 0.5, "024.0"))
  filmed = untrimmed_clip("A", movie("A.mxf", range(0, 100, rate)))
  frame = trimmed_by(filmed, time(0.0, rate), time(1.0, 23.976))
  with_timeline(episode([at_speed(frame, factor)], 0, 23.976), () => {
    expect run_command("in.otio out --layers").exit_code == 0
    expect motions() == ["M2   A        {speed} 00:00:00:00"]
  })
}

test "the shots under a title are conformed, with their dissolve" with scenarios {
  story = track([shot("A", 1100, 48), shot("B", 1100, 48), transition(6, 6), shot("C", 1100, 48)])
  with_timeline(episode([story, track([gap(20), generator("Title", 110)])]), () => {
    expect run_command("in.otio out --layers").stdout
      == "144 frames at 24 fps, 3 events, 1 effect to rebuild, 3 ranges to fetch, 2 layers with 4 events\n"
    expect read_file("out/layer1.edl") == """
      TITLE: Pilot layer 1
      FCM: NON-DROP FRAME

      001  A        V     C        00:00:46:16 00:00:47:20 01:00:00:20 01:00:02:00
      * FROM CLIP NAME: A.mxf
      * PART OF: FX001

      002  B        V     C        00:00:45:20 00:00:47:14 01:00:02:00 01:00:03:18
      * FROM CLIP NAME: B.mxf
      * PART OF: FX001

      003  B        V     C        00:00:47:14 00:00:47:14 01:00:03:18 01:00:03:18
      003  C        V     D    012 00:00:45:14 00:00:47:06 01:00:03:18 01:00:05:10
      * FROM CLIP NAME: B.mxf
      * TO CLIP NAME: C.mxf
      * PART OF: FX001

      """
  })
}

test "a dissolve is kept between clips at any speeds" with scenarios {
  retimed = track([
    at_speed(shot("A", 1200, 24), 2.0),
    transition(4, 4),
    at_speed(shot("B", 1200, 24), -1.0),
    with_effects(shot("C", 1200, 24), [object("FreezeFrame.1", [`"time_scalar":0`])]),
    with_ramp(shot("D", 1200, 24)),
  ])
  with_timeline(episode([retimed]), () => {
    expect run_command("in.otio out --layers").stdout
      == "96 frames at 24 fps, 3 events, 3 effects to rebuild, 4 ranges to fetch, 1 layer with 4 events\n"
    expect read_file("out/layer1.edl") == """
      TITLE: Pilot layer 1
      FCM: NON-DROP FRAME

      001  A        V     C        00:00:50:00 00:00:51:15 01:00:00:00 01:00:00:20
      M2   A        048.0 00:00:50:00
      * FROM CLIP NAME: A.mxf
      * PART OF: FX001

      002  A        V     C        00:00:51:16 00:00:51:16 01:00:00:20 01:00:00:20
      002  B        V     D    008 00:00:49:01 00:00:50:05 01:00:00:20 01:00:02:00
      M2   A        048.0 00:00:51:16
      M2   B        -024.0 00:00:50:04
      * FROM CLIP NAME: A.mxf
      * TO CLIP NAME: B.mxf
      * PART OF: FX001

      003  C        V     C        00:00:50:00 00:00:50:01 01:00:02:00 01:00:03:00
      M2   C        000.0 00:00:50:00
      * FROM CLIP NAME: C.mxf
      * PART OF: FX002

      004  AX       V     C        01:00:03:00 01:00:04:00 01:00:03:00 01:00:04:00
      * PART OF: FX003

      """
  })
}

test "each side of a dissolve that's partly covered plays through on its own layer" with scenarios {
  story = track([shot("A", 1100, 48), transition(12, 12), shot("B", 1100, 48)])
  with_timeline(episode([story, track([gap(59), shot("C", 1100, 10)])]), () => {
    expect run_command("in.otio out --layers").stdout
      == "96 frames at 24 fps, 4 events, 1 effect to rebuild, 3 ranges to fetch, 2 layers with 2 events\n"
    expect placed() == ": A:1 B:2"
  })
}

test "a dissolve is only kept directly between clips, in nests at normal speed" with scenarios {
  blurred = with_effects(shot("B", 1100, 8), [effect("Blur")])
  both = track([shot("A", 1100, 8), transition(2, 2), blurred])
  (item, counts) = each(
    (both, "1 layer with 1 event"),
    (with_effects(both, [effect("Key")]), "1 layer with 2 events"),
    (at_speed(trimmed(stack([at_speed(both, 0.5)]), 0, 8), 2.0), "2 layers with 2 events"),
    (track([stack([shot("A", 1100, 8)]), transition(2, 0), blurred]), "2 layers with 2 events"),
    (
      track([with_effects(gap(8), [effect("Key")]), transition(2, 2), blurred]),
      "2 layers with 2 events",
    ),
  )
  with_timeline(episode([item]), () => {
    expect run_command("in.otio out --layers").stdout.ends_with(", {counts}\n")
  })
}

test "an FCM line comes between the sides of a dissolve that are counted differently"
    with scenarios {
  a = trimmed(untrimmed_clip("A", movie("A.mxf", range(1_080_000, 300))), 1_080_005, 30)
  file = episode([track([generator("Title", 30), transition(5, 5), a])], 107_892)
  with_timeline(file.replace(`"rate":24`, `"rate":29.97`), () => {
    expect run_command("in.otio out --layers --drop-frame --non-drop-cameras").stdout
      == "60 frames at 29.970 fps, 2 events, 1 effect to rebuild, 1 range to fetch, 1 layer with 2 events\n"
    expect read_file("out/layer1.edl") == """
      TITLE: Pilot layer 1
      FCM: DROP FRAME

      001  AX       V     C        01:00:00;00 01:00:00;25 01:00:00;00 01:00:00;25
      * PART OF: FX001

      002  AX       V     C        01:00:00;25 01:00:00;25 01:00:00;25 01:00:00;25
      FCM: NON-DROP FRAME
      002  A        V     D    010 10:00:00:00 10:00:00:10 01:00:00;25 01:00:01;05
      * TO CLIP NAME: A.mxf
      * PART OF: FX001

      """
  })
}

test "a needless cut in a layer is rejoined, unless a clip has work" with scenarios {
  resized = with_effects(shot("A", 1148, 24), [effect("Resize")])
  story = track([shot("A", 1100, 24), shot("A", 1124, 24), resized])
  with_timeline(episode([story, track([generator("Title", 72)])]), () => {
    expect run_command("in.otio out --layers").stdout
      == "72 frames at 24 fps, 1 event, 1 effect to rebuild, 1 range to fetch, 2 layers with 3 events\n"
    expect (read_file("out/layer1.edl") else "").contains(
      "001  A        V     C        00:00:45:20 00:00:47:20 01:00:00:00 01:00:02:00\n"
    )
  })
}

test "a cut is only rejoined within one effect and layer, and outside treated nests"
    with scenarios {
  (first, second, title) = (shot("A", 1100, 4), shot("A", 1104, 4), generator("Title", 8))
  (lower, upper, counts) = each(
    (track([generator("Black", 4), generator("Black", 4)]), title, "2 layers with 2 events"),
    (stack([first, track([gap(4), second])]), title, "2 layers with 2 events"),
    (track([first, gap(1), second]), generator("Title", 9), "2 layers with 3 events"),
    (with_effects(track([first, second]), [effect("Blur")]), title, "2 layers with 3 events"),
    (
      track([first, second]),
      track([generator("Title", 4), generator("Title", 4)]),
      "2 layers with 4 events",
    ),
    (track([first, transition(1, 1, "Wipe"), second]), title, "3 layers with 3 events"),
  )
  with_timeline(episode([lower, upper]), () => {
    expect run_command("in.otio out --layers").stdout.ends_with(", {counts}\n")
  })
}

test "a dissolve of no frames under a title is a cut" with scenarios {
  story = track([shot("A", 1100, 24), transition(0, 0), shot("B", 1200, 24)])
  with_timeline(episode([story, track([generator("Title", 48)])]), () => {
    expect run_command("in.otio out --layers") == CommandResult {
      stdout: "48 frames at 24 fps, 1 event, 1 effect to rebuild, 2 ranges to fetch, 2 layers with 3 events\n",
    }
  })
}

test "a dissolve of no frames is a cut after black too, and is rejoined if it's needless"
    with scenarios {
  cut = transition(0, 0)
  story = track([generator("black", 24), cut, shot("A", 1100, 12), cut, shot("A", 1112, 12)])
  with_timeline(episode([story, track([generator("Title", 48)])]), () => {
    expect run_command("in.otio out --layers").stdout
      == "48 frames at 24 fps, 1 event, 1 effect to rebuild, 1 range to fetch, 2 layers with 3 events\n"
    expect read_file("out/layer1.edl") == """
      TITLE: Pilot layer 1
      FCM: NON-DROP FRAME

      001  BL       V     C        00:00:00:00 00:00:01:00 01:00:00:00 01:00:01:00
      * PART OF: FX001

      002  A        V     C        00:00:45:20 00:00:46:20 01:00:01:00 01:00:02:00
      * FROM CLIP NAME: A.mxf
      * PART OF: FX001

      """
  })
}

test "whatever fails, the layers are saved with the other lists or not at all" with scenarios {
  with_timeline(title_over_key(), () => check_all_or_nothing("in.otio out --layers"))
}
