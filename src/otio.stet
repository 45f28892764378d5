// Reads a timeline from an OpenTimelineIO file, by walking its stacks and tracks.
import json { Node }
import ./catalog { Catalog }
import ./otio_effects { Hints, Treatment }
import ./otio_media { used_range }
import ./otio_names
import ./otio_node { is_enabled, is_picture, items_of, name_of, schema }
import ./otio_start
import ./otio_time
import ./recording { Recording }
import ./speed { Speed }
import ./timecode { Counting, Rate }
import ./timeline { Content, Item, Label, Length, Misfit, Stack, Timeline, Track, max_frames }

// The most that the JSON library allows.
const max_json_depth = 10_000

pub fn read(source: [u8], hints: Hints = Hints {}, counting: Counting = :non_drop) -> Timeline {
  // The lists name a recording by its reel, so no two may have the same one.
  claim if succeeds {
    every one: Frozen<Recording>, other: Frozen<Recording> {
      if result.root.content.refers_to(one) and result.root.content.refers_to(other) {
        one == other or one.reel.upper_ascii() != other.reel.upper_ascii()
      }
    }
  }

  // OpenTimelineIO writes NaN and Infinity, which turn up in other programs' metadata.
  strict = json.make_strict(source, :null)
  document = json.parse_with(strict, json.Options { max_depth: max_json_depth })
  top = document.root()
  if schema(top) != "Timeline" { fail top.at("OTIO_SCHEMA").error("must be a Timeline") }

  start_time = top.at("global_start_time")
  tracks = top.at("tracks")
  is_in_frames = start_time.has_value() and not otio_time.is_in_seconds(start_time)
  rate = if is_in_frames {
    otio_time.frame_rate(start_time)
  } else {
    first_rate(tracks)
      else fail start_time.error("is needed in frames, since no clip gives the frame rate")
  }

  var reader = Reader { rate, hints, counting, catalog: Catalog() }
  root = reader.item(tracks, "", "")
  otio_time.check_under_a_day(tracks, root.length, rate)

  start = if is_in_frames {
    otio_time.position(start_time, rate)
  } else if start_time.has_value() {
    otio_time.frame_of_moment(start_time, rate)
  } else {
    0
  }

  otio_names.check(tracks, hints)
  Timeline { name: name_of(top), rate, start, root, catalog: reader.catalog }
}

// The rate of the first piece of picture that has one.
fn first_rate(node: Node) -> Rate? {
  if not is_picture(node) { return none }
  range = used_range(node)
  if range.has_value() { return otio_time.frame_rate(range.at("duration")) }
  for child in items_of(node.at("children")) {
    if first_rate(child) is some(rate) { return rate }
  }

  none
}

// The length of what isn't picture. It may have a fraction, since sound is cut between frames.
fn unseen_length(node: Node, rate: Rate) -> F64 {
  range = used_range(node)
  if range.has_value() { return otio_time.exact_length(range.at("duration"), rate) }
  if schema(node) is not "Stack" | "Track" | "Sequence" {
    fail node.at("source_range").error("is needed")
  }

  var next_start = 0.0, end = 0.0
  for child in items_of(node.at("children")) {
    if schema(child) != "Transition" {
      child_end = next_start + unseen_length(child, rate)
      end = max(end, child_end)
      if schema(node) != "Stack" { next_start = child_end }
    } else if is_enabled(child) {
      end = max(end, next_start + otio_time.exact_length(child.at("out_offset"), rate))
    }
  }

  end
}

// `rate` is the episode's.
type Reader { rate: Rate, hints: Hints, counting: Counting, catalog: Catalog, label_count: Int = 0 }

fn Reader.label(edit self, place: Str, name: Str, treatment: Treatment) -> Frozen<Label> {
  @label_count += 1
  Treatment { effects, is_see_through, .. } = treatment
  Frozen.of(Label { id: @label_count, place, name, effects, is_see_through })
}

fn Reader.item(edit self, node: Node, place: Str, name: Str) -> Item {
  claim if succeeds {
    every recording: Frozen<Recording> {
      if (old @catalog).has(recording) or result.content.refers_to(recording) {
        @catalog.has(recording)
      }
    }
  }

  // A track of sound or data shows nothing, but it counts toward the episode's length.
  if not is_picture(node) {
    length = unseen_length(node, @rate).round().to_int(0, max_frames)
      else fail node.error("has a length that's out of range")
    return @blank(length)
  }

  range = used_range(node)
  if not is_enabled(node) and range.has_value() {
    return @blank(otio_time.length(range.at("duration"), @rate))
  }

  var treatment = otio_effects.read(node, @hints)
  content: Content = match schema(node) {
    "Stack" => :stack(@stack(node, timeline.path(place, name)))
    "Track" | "Sequence" => :track(@track(node, timeline.path(place, name)))
    "Clip" => @clip(node, edit treatment)
    "Gap" | "Filler" => gap_content(edit treatment)
    else => fail node.at("OTIO_SCHEMA").error("must be a Clip, a Gap, a Track or a Stack")
  }

  length = if range.has_value() {
    otio_time.length(range.at("duration"), @rate)
  } else {
    content.length() else fail node.at("source_range").error("is needed")
  }

  if not is_enabled(node) { return @blank(length) }
  content_rate = match content {
    :recording(recording) => recording.rate
    :track(_) | :stack(_) => @rate
    else => return Item { label: @label(place, name, treatment), length, start: 0, content }
  }

  if treatment.speed_effect() is some(effect) { treatment.effects.push(effect) }
  if content_rate != @rate { treatment.effects.push("convert from {content_rate} fps") }
  label = @label(place, name, treatment)
  if treatment.is_ramped {
    return Item { label, length, start: 0, content: ramped(content) }
  }

  (start, head) = if content is :recording(_) {
    otio_start.of_clip(node, content_rate, treatment.speed, @counting)
  } else {
    otio_start.of_nest(node, @rate, length, treatment.speed)
  }

  speed = Speed.of(treatment.speed * (content_rate.per_second() / @rate.per_second()), head)
    else fail node.error("has a speed of more than 1000 frames for each one shown")
  Item { label, length, start, speed, content }
}

fn ramped(content: Content) -> Content {
  if content is :recording(recording) { return :ramped(recording) }
  :unusable(:ramped_nest, content.media_names())
}

fn Reader.blank(edit self, length: Length) -> Item {
  Item { label: @label("", "", Treatment {}), length, start: 0, content: :nothing }
}

// An effect on a gap adjusts the tracks under it, so it never hides them.
fn gap_content(edit treatment: Treatment) -> Content {
  if treatment.effects.is_empty() { return :nothing }
  treatment.is_see_through = true
  :adjustment
}

fn Reader.stack(edit self, node: Node, place: Str) -> Stack {
  claim if succeeds {
    every recording: Frozen<Recording> {
      if (old @catalog).has(recording) or result.refers_to(recording) { @catalog.has(recording) }
    }
  }

  var layers = List<Item>()
  for child in items_of(node.at("children")) {
    name = name_of(child)
    layers.push(@item(child, place, if name.is_empty() { "V{layers.size + 1}" } else { name }))
  }

  Stack { layers }
}

fn Reader.track(edit self, node: Node, place: Str) -> Track {
  claim if succeeds {
    every recording: Frozen<Recording> {
      if (old @catalog).has(recording) or result.refers_to(recording) { @catalog.has(recording) }
    }
  }

  var track = Track()
  for child in items_of(node.at("children")) {
    @add_child(edit track, child, place) catch Misfit(misfit) {
      fail child.error("{misfit.message}")
    }
  }

  // A transition at the end plays out over a gap that the file leaves implicit.
  if track.transitions.last() is some(last) and last.frames.end > track.length {
    track.add(@blank(last.frames.end - track.length)) catch Misfit(misfit) {
      fail node.error("{misfit.message}")
    }
  }

  track
}

fn Reader.add_child(edit self, edit track: Track, child: Node, place: Str) {
  if schema(child) != "Transition" { return track.add(@item(child, place, name_of(child))) }
  if not is_enabled(child) { return }

  kind = otio_effects.kind_of(child, "transition_type")
  label = @label(place, name_of(child), Treatment { effects: [kind] })
  before = otio_time.length(child.at("in_offset"), @rate)
  after = otio_time.length(child.at("out_offset"), @rate)
  track.add_transition(label, kind == "SMPTE_Dissolve", before, after)
}

// A generator or an alpha channel is one more thing to rebuild, so it joins the clip's effects.
fn Reader.clip(edit self, node: Node, edit treatment: Treatment) -> Content {
  if @hints.with_alpha.has(name_of(node)) { treatment.add_alpha() }
  reference = otio_media.followed_reference(node, @hints.media)
  if not reference.has_value() { return :unusable(:offline, []) }
  if schema(reference) != "GeneratorReference" { return otio_media.read(reference, edit @catalog) }

  kind = otio_effects.kind_of(reference, "generator_kind")
  if @hints.ignored.has(kind) { return :nothing }
  if kind.equals_no_case_ascii("black") { return :black }
  treatment.add(kind, @hints)
  :generated
}
