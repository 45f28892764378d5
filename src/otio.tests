import random
import ./model
import ./otio_samples {
  at_speed, clip, disabled, episode, gap, media, missing_media, movie, object, proxied_clip, range,
  stack, time, time_warp, track, track_of, transition, trimmed, trimmed_by, untrimmed_clip,
  with_effects, with_ramp,
}
import ./picture { Detail }

// Describes what each frame shows.
fn frames(file: Str, hints: Hints = Hints {}) -> Text {
  root = read(file, hints).root
  var shown = List<Text>()
  for frame in 0..root.length {
    shown.push(match picture.of_item(root, frame) {
      :empty => "-"
      :layer(_, :footage(footage)) | :treated(_, :layer(_, :footage(footage))) => {
        "{footage.recording.reel}{footage.frame}"
      }
      :layer(_, :unusable(flaw)) => flaw.name
      else => "other"
    })
  }

  shown.join(" ")
}

fn refusal(file: Str, hints: Hints = Hints {}) -> Text {
  _ = read(file, hints) catch json.Error(e) { return "{e}" }
  "accepted"
}

test "tracks, gaps and trimmed nests are read" {
  nest = trimmed(stack([track([clip("B", 150, 9)])]), 3, 2)
  file = episode([track([clip("A", 100, 4)]), track([gap(1), nest])])
  expect frames(file) == "A100 B153 B154 A103"
  expect read(file) is Timeline { name: "Pilot", start: 86_400, .. }
}

test "what's disabled keeps its place and shows nothing" {
  upper = track([disabled(clip("B", 100, 1)), clip("C", 100, 1)])
  expect frames(episode([clip("A", 100, 2), upper, disabled(track([clip("D", 100, 3)]))]))
    == "A100 C100 -"
}

test "sound shows nothing, but counts toward the length" {
  samples = trimmed(object("Clip.2", []), 0, 2990, 48_000.0)
  sound = track_of("Audio", [samples, samples])
  expect frames(episode([track([clip("A", 100, 2)]), sound])) == "A100 A101 -"
}

test "a track of subtitles doesn't hide the picture" {
  cue = each(clip("Subtitles", 100, 3), trimmed(untrimmed_clip("Hello", "null"), 0, 3))
  expect frames(episode([track([clip("A", 100, 2)]), track_of("Subtitle", [cue])])) == "A100 A101 -"
}

test "a track is picture if its kind is video or is blank" {
  expect frames(episode([track_of(each("Video", "video", ""), [clip("A", 100, 1)])])) == "A100"
}

test "a fade at the end of a nest's sound makes the nest longer" {
  sound = track_of("Audio", [clip("S", 100, 2), transition(1, 1)])
  nest = stack([track([clip("A", 100, 2)]), sound])
  expect frames(episode([track([nest, clip("B", 100, 1)])])) == "A100 A101 - B100"
}

test "sound with a missing or negative length is refused" {
  (wrong, reason) = each((object("Clip.2", []), "is needed"), (gap(-1), "can't be negative"))
  expect refusal(episode([track_of("Audio", [gap(5), wrong])])).contains(reason)
}

test "a clip uses its active media, and all of it if it isn't trimmed" {
  references = "\"media_references\":\{\"DEFAULT_MEDIA\":{media("Proxy")},\"raw\":{media("A")}}"
  shown = frames(episode([object("Clip.2", [references, `"active_media_reference_key":"raw"`])]))
  expect shown.starts_with("A100 ") and shown.ends_with(" A199")
}

const originals = Hints { media: "original" }

// The episode has no start time, so the proxy gives its rate.
test "a clip with no trim keeps its proxy's place and timecodes, and the episode its rate" {
  proxy = each(Rate { base: 24 }, Rate { base: 30, is_ntsc: true }, Rate { base: 48 })
  original = each(proxy, Rate { base: each(24, 25, 60), is_ntsc: each(false, true) })
  speed = each(1.0, -1.0, 0.5, -2.0)

  // The proxy has the two seconds from 10:00:00:00, and the original has a minute more at each end.
  start = 36_000 * original.base
  whole = range(start - 60 * original.base, 122 * original.base, original.per_second())
  part = range(36_000 * proxy.base, 2 * proxy.base, proxy.per_second())
  shot = at_speed(proxied_clip("A", movie("P.mov", part), movie("A.mov", whole)), speed)
  file = object("Timeline.1", ["\"tracks\":{track([shot, shot])}"])

  followed = read(file, originals)
  expect followed.rate == proxy and followed.root.length == 4 * proxy.base
  shown = frames(file, originals).words().map(word => copy word)
  first = "A{if speed < 0.0 { start + 2 * original.base - 1 } else { start }}"
  expect shown[0] == first and shown[2 * proxy.base] == first
}

test "a trim that doesn't count the proxy's frames is taken in real time" {
  ntsc = 24_000.0 / 1001.0
  original = movie("A.mov", range(860_000, 10_000, ntsc))
  (proxy, start) = each(
    (media("P"), time(864_000.0, ntsc)),
    (media("P", 1.0), time(36_036.0, 1.0)),
    (media("P", 12.5), time(864_864.0)),
    ("null", time(36_036.0, 1.0)),
    ("null", time(450_450.0, 12.5)),
  )
  shot = trimmed_by(proxied_clip("A", proxy, original), start, time(1.0))
  expect frames(episode([shot]), originals) == "A864000"
}

// 10:01:00:01 at 60 is halfway through 10:01:00;00, which is skipped, and :05 through 10:01:00;02.
test "a clip starts partway through a frame of its original, unless that timecode is skipped" {
  (start, shown) = each((2_163_601.0, [0, 0, 1]), (2_163_605.0, [0, 1, 1]))
  original = movie("A.mov", range(1_080_720, 100, 29.97))
  shot = trimmed_by(proxied_clip("A", "null", original), time(start, 60.0), time(3.0, 59.94))
  file = episode([shot], 0, 59.94)
  root = read(file, originals, counting: :drop_frame).root
  for frame in 0..3 {
    expect picture.of_item(root, frame) is :layer(_, :footage(footage))
      and footage.frame == 1_080_720 + shown[frame]
  }
}

test "the rules for a recording apply to the one that's followed, and not to the proxy" {
  proxy = each("null", object("Unknown.1", []), movie("/media/A.mov", range(0, 1, 12.5)))
  (original, shown) = each(
    (media("A"), "A199 after_recording"),
    (media("A", 48.0), "after_recording after_recording"),
    (missing_media(), "offline offline"),
    (movie("A.mov", "null"), "unknown_extent unknown_extent"),
  )
  expect frames(episode([trimmed(proxied_clip("A", proxy, original), 199, 2)]), originals) == shown

  longer = proxied_clip("A", media("P"), movie("/media/A.mov", range(100, 101)))
  expect refusal(episode([clip("A", 100, 1), longer]), originals).contains("differs from")
}

test "a clip whose named reference is null is followed to its active one" {
  clips = [media("A"), "null"].map(original => proxied_clip("A", media("P"), original))
  expect frames(episode([track(clips.map(one => trimmed(one, 100, 1)))]), originals) == "A100 P100"
}

test "a clip's name is found in a disabled nest, even beside what's malformed" {
  children = ["7", object("Track.1", [`"children":7`]), object("Clip.1", [`"name":7`])]
  nest = disabled(trimmed(stack(children + [clip("Logo", 100, 1)]), 0, 1))
  expect read(episode([nest]), Hints { with_alpha: ["Logo"] }).root.length == 1
}

test "a sequence of images is a recording" {
  names = `"target_url_base":"/a","name_prefix":"B.","name_suffix":".exr","frame_zero_padding":4`
  images = object("ImageSequenceReference.1", [names, "\"available_range\":{range(7, 1)}"])
  file = episode([untrimmed_clip("B", images)])
  expect picture.of_item(read(file).root, 0) is :layer(_, :footage(footage))
    and footage.recording.location == "/a/B.[0001-0001].exr"
  expect frames(file) == "B7"
}

test "media that can't be traced is unusable" {
  references = ["null", missing_media(), object("ExternalReference.1", [`"target_url":"a"`])]
  clips = references.map(reference => trimmed(untrimmed_clip("A", reference), 0, 1))
  expect frames(episode([track(clips)])) == "offline offline unknown_extent"
}

test "with no start time, the first clip gives the rate" {
  file =
    object("Timeline.1", ["\"tracks\":{stack([track([untrimmed_clip("A", media("A", 23.98))])])}"])
  expect read(file) is Timeline { start: 0, rate: Rate { base: 24, is_ntsc: true }, .. }
}

fn starting_at(seconds: F64, tracks: [Text]) -> Text {
  object("Timeline.1", ["\"global_start_time\":{time(seconds, 1.0)}", "\"tracks\":{stack(tracks)}"])
}

// At an NTSC rate, 1,001 steps reach every place in a frame that a step can, even its very end.
test "a start time in seconds gives the frame that it falls in, and changes nothing else" {
  rate = Rate { base: each(24, 25, 30, 60), is_ntsc: each(false, true) }
  tracks = [untrimmed_clip("A", media("A", rate.per_second()))]
  unstarted = read(object("Timeline.1", ["\"tracks\":{stack(tracks)}"]))
  (first, step) = each((0, 1000), (-500, 1), (86_000_000, 40))
  for index in 0..1001 {
    milliseconds = first + index * step
    start = (milliseconds * rate.base).floor_div(if rate.is_ntsc { 1001 } else { 1000 })
    expect read(starting_at(F64(milliseconds) / 1000.0, tracks)) == Timeline { ..unstarted, start }
  }
}

test "a start time in seconds may be rounded, but needs a clip to give the rate" {
  expect read(starting_at(3600.083333, [gap(1)])).start == 86_402
  expect refusal(starting_at(3600.0, [])).contains("no clip gives the frame rate")
}

test "a time may be written at another rate" {
  seconds = trimmed(untrimmed_clip("A", media("A")), 40, 1, 8.0)
  expect frames(episode([seconds])) == "A120 A121 A122"
}

test "a mistake is refused with its place" {
  expect refusal(track([])) == `"OTIO_SCHEMA": must be a Timeline`
  expect refusal(episode([gap(-1)]))
    == `"tracks.children[0].source_range.duration": can't be negative`
  expect refusal(episode([gap(7)]).replace(time(7.0), time(7.5))).contains("isn't a whole number")
  expect refusal(episode([gap(2_000_000_000)])).contains("out of range")
  expect refusal(episode([track([gap(max_frames), gap(1)])])).contains("too long")
  expect refusal(episode([gap(24 * 86_400)])).contains("less than 24 hours")
  expect refusal(episode([object("Gap.1", [])])).contains("is needed")

  longer = clip("A", 100, 1).replace(range(100, 100), range(100, 101))
  expect refusal(episode([clip("A", 100, 1), longer])).contains("differs from an earlier")
}

test "an episode or a recording has to be shorter than a day of drop-frame timecode" {
  (length, is_refused) = each((2_589_407, false), (2_589_408, true))
  item = each(
    trimmed(object("Gap.1", []), 0, length, 29.97),
    trimmed(untrimmed_clip("A", movie("A.mov", range(0, length, 29.97))), 0, 1, 29.97),
  )
  expect refusal(episode([item], 0, 29.97)).contains("less than 24 hours") == is_refused
}

test "--opaque and --ignore don't apply to an alpha channel" {
  hints = Hints { opaque: ["alpha"], ignored: ["alpha"], with_alpha: ["A"] }
  expect picture.of_item(read(episode([clip("A", 100, 1)]), hints).root, 0) is :layer(label, _)
    and label.effects == ["alpha"]
    and label.is_see_through
}

test "a transition takes up no time, and a disabled one is a cut" {
  (a, b) = (clip("A", 110, 3), clip("B", 110, 3))
  expect frames(episode([track([a, transition(1, 2), b])])) == "A110 A111 other other other B112"
  expect frames(episode([track([a, each(disabled(transition(1, 2)), transition(0, 0)), b])]))
    == "A110 A111 A112 B110 B111 B112"
}

test "a transition at the end of a track plays out" {
  expect frames(episode([track([clip("A", 110, 2), transition(1, 1)])])) == "A110 other other"
}

test "a transition that doesn't fit is refused" {
  a = clip("A", 110, 3)
  (children, reason) = each(
    ([a, transition(4, 0), a], "before it has room for"),
    ([a, transition(0, 4), a], "is shorter than"),
    ([transition(0, 2), a, transition(2, 0)], "before it has room for"),
    ([a, transition(1, 0), transition(0, 1)], "on the same cut"),
  )
  expect refusal(episode([track(children)])).contains(reason)
}

test "speed changes are followed, through nests too" {
  expect frames(episode([at_speed(clip("A", 110, 3), -2.0)])) == "A110 A108 A106"
  expect frames(episode([with_effects(clip("A", 110, 2), [object("FreezeFrame.1", [])])]))
    == "A110 A110"

  nest = track([at_speed(clip("A", 110, 3), 3.0), clip("B", 110, 3)])
  expect frames(episode([at_speed(trimmed(nest, 1, 5), 0.5)])) == "A113 A113 A116 A116 B110"
  expect refusal(episode([at_speed(nest, 1001.0)])).contains("more than 1000")
}

// Each number is how far a speed is from normal, in ten-millionths. A pair may cancel or add up.
test "an item is read as at a speed of 1 just if its speeds multiply to within a millionth of it" {
  item = each(clip("A", 110, 3), untrimmed_clip("A", media("A", 25.0)), track([gap(1)]), stack([]))
  plain = read(episode([item]))
  for first in -12..=12 {
    for second in [0, 6, -6] {
      // Two errors make a product that's a little nearer or further than their sum.
      if second != 0 and (first + second).abs() == 10 { continue }
      warps = [first, second].map(error => time_warp(F64(10_000_000 + error) / 10_000_000.0))
      is_normal = read(episode([with_effects(item, warps)])) == plain
      expect is_normal == ((first + second).abs() < 10)
    }
  }
}

test "a reversed nest or clip with no trim plays back from its end" {
  nest = stack([track([clip("A", 110, 2), clip("B", 110, 1)])])
  expect frames(episode([at_speed(nest, -1.0)])) == "B110 A111 A110"

  shown = frames(episode([at_speed(untrimmed_clip("A", media("A")), -1.0)]))
  expect shown.starts_with("A199 A198 ") and shown.ends_with(" A100")
}

// What each frame shows, apart from the tracks and nests that have effects.
fn contents(file: Str) -> List<List<Detail>> {
  root = read(file).root
  List.filled_by(root.length, frame => {
    picture.of_item(root, frame).parts().map(part => part.detail).filter(detail => detail != :group)
  })
}

test "an item with no trim plays all of its content, from one end to the other" {
  for seed in 0..200 {
    var rng = random.new(u64(seed))
    nest = model.random_stack(edit rng, "V", seed % 2).otio()
    item = [untrimmed_clip("A", media("A")), track([nest]), stack([nest])][seed % 3]
    forward = contents(episode([item]))
    for halves in [-4, -3, -2, -1, 1, 2, 3, 4] {
      in_order = if halves < 0 { forward.reversed() } else { forward }
      shown = contents(episode([at_speed(item, F64(halves) / 2.0)]))
      expect shown.size == in_order.size
      for frame, seen in shown {
        if in_order.get(frame * halves.abs() / 2) is some(wanted) { expect seen == wanted }
      }
    }
  }
}

test "a slowed clip may start partway through a frame" {
  file = episode([at_speed(clip("A", 110, 3), 0.5)]).replace(time(110.0), time(110.5))
  expect frames(file) == "A110 A111 A111"
}

test "a recording at another rate plays in real time" {
  fast = trimmed(untrimmed_clip("A", media("A", 48.0)), 101, 6, 48.0)
  expect frames(episode([fast])) == "A101 A103 A105"
  expect frames(episode([at_speed(fast, 0.5)])) == "A101 A102 A103"
}

test "a nest with a speed ramp can't be followed" {
  nest = with_ramp(track([clip("A", 110, 1)]))
  expect frames(episode([nest])) == "ramped_nest"
}
