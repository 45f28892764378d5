// Writes OpenTimelineIO files for tests. Times are at 24 frames a second unless a rate is given.

pub fn time(value: F64, rate: F64 = 24.0) -> Text {
  `{"OTIO_SCHEMA":"RationalTime.1","value":` + "{value},\"rate\":{rate}}"
}

pub fn range_of(start: Str, duration: Str) -> Text {
  "\{\"start_time\":{start},\"duration\":{duration}}"
}

pub fn range(start: Int, length: Int, rate: F64 = 24.0) -> Text {
  range_of(time(F64(start), rate), time(F64(length), rate))
}

pub fn object(schema: Str, members: [Text]) -> Text {
  "\{\"OTIO_SCHEMA\":\"{schema}\"{members.map(member => ",{member}").join("")}}"
}

pub fn list(name: Str, items: [Text]) -> Text { "\"{name}\":[{items.join(",")}]" }

// Adds a member to an object.
pub fn having(written: Str, member: Str) -> Text { "{written[..written.size - 1]},{member}}" }

// Trims an item by two times, which may be at different rates.
pub fn trimmed_by(written: Str, start: Str, duration: Str) -> Text {
  having(written, "\"source_range\":{range_of(start, duration)}")
}

pub fn trimmed(written: Str, start: Int, length: Int, rate: F64 = 24.0) -> Text {
  trimmed_by(written, time(F64(start), rate), time(F64(length), rate))
}

pub fn named(written: Str, name: Str) -> Text { having(written, "\"name\":\"{name}\"") }

pub fn disabled(written: Str) -> Text { having(written, `"enabled":false`) }

// A file that has the frames from 100 to 199.
pub fn media(reel: Str, rate: F64 = 24.0) -> Text {
  movie("/media/{reel}.mov", range(100, 100, rate))
}

pub fn movie(url: Str, available: Str) -> Text {
  object("ExternalReference.1", ["\"target_url\":\"{url}\"", "\"available_range\":{available}"])
}

pub fn missing_media() -> Text { object("MissingReference.1", []) }

// A sequence of images, with one for every `step` frames, numbered from `first`. What's none is
// left out of the file.
pub data Scan {
  folder: Text = "/scans",
  prefix: Text = "R1.",
  padding: Int = 4,
  suffix: Text = ".dpx",
  first: Int = 1001,
  step: Int? = 1,
  rate: F64? = 24.0,
}

pub fn Scan.media(self, available: Str) -> Text {
  var members: List<Text> = [
    "\"target_url_base\":\"{@folder}\",\"name_prefix\":\"{@prefix}\",\"name_suffix\":\"{@suffix}\"",
    "\"frame_zero_padding\":{@padding},\"start_frame\":{@first},\"available_range\":{available}",
  ]
  if @step is some(step) { members.push("\"frame_step\":{step}") }
  if @rate is some(rate) { members.push("\"rate\":{rate}") }
  object("ImageSequenceReference.1", members)
}

pub fn untrimmed_clip(name: Str, reference: Str) -> Text {
  object("Clip.1", ["\"name\":\"{name}\"", "\"media_reference\":{reference}"])
}

// A clip with no trim, whose media has the keys "proxy" and "original". The proxy is active.
pub fn proxied_clip(name: Str, proxy: Str, original: Str) -> Text {
  object("Clip.2", [
    "\"name\":\"{name}\"",
    "\"media_references\":\{\"proxy\":{proxy},\"original\":{original}}",
    `"active_media_reference_key":"proxy"`,
  ])
}

pub fn clip(reel: Str, start: Int, length: Int) -> Text {
  trimmed(untrimmed_clip(reel, media(reel)), start, length)
}

// A clip of a longer recording, which has the frames from 1000 to 1999.
pub fn shot(reel: Str, start: Int, length: Int) -> Text {
  trimmed(untrimmed_clip(reel, movie("file:///cam/{reel}.mxf", range(1000, 1000))), start, length)
}

pub fn gap(length: Int) -> Text { trimmed(object("Gap.1", []), 0, length) }

pub fn track(children: [Text]) -> Text { object("Track.1", [list("children", children)]) }

pub fn track_of(kind: Str, children: [Text]) -> Text {
  having(track(children), "\"kind\":\"{kind}\"")
}

pub fn stack(children: [Text]) -> Text { object("Stack.1", [list("children", children)]) }

// An episode that starts at 01:00:00:00, unless another frame is given.
pub fn episode(tracks: [Text], first_frame: Int = 86_400, rate: F64 = 24.0) -> Text {
  start = "\"global_start_time\":{time(F64(first_frame), rate)}"
  object("Timeline.1", [`"name":"Pilot"`, start, "\"tracks\":{stack(tracks)}"])
}

pub fn effect(name: Str) -> Text { object("Effect.1", ["\"effect_name\":\"{name}\""]) }

pub fn with_effects(written: Str, effects: [Text]) -> Text {
  having(written, list("effects", effects))
}

pub fn generated(kind: Str) -> Text {
  object("GeneratorReference.1", ["\"generator_kind\":\"{kind}\""])
}

pub fn generator(kind: Str, length: Int) -> Text {
  trimmed(untrimmed_clip(kind, generated(kind)), 0, length)
}

pub fn transition(before: Int, after: Int, kind: Str = "SMPTE_Dissolve", rate: F64 = 24.0) -> Text {
  offsets = "\"in_offset\":{time(F64(before), rate)},\"out_offset\":{time(F64(after), rate)}"
  object("Transition.1", ["\"transition_type\":\"{kind}\"", offsets])
}

pub fn time_warp(factor: F64) -> Text { object("LinearTimeWarp.1", ["\"time_scalar\":{factor}"]) }

pub fn at_speed(written: Str, factor: F64) -> Text { with_effects(written, [time_warp(factor)]) }

pub fn time_ramp() -> Text { object("TimeEffect.1", []) }

pub fn with_ramp(written: Str) -> Text { with_effects(written, [time_ramp()]) }
