// Chooses among a clip's media references, and reads the recording that one refers to.
import json { Node }
import ./catalog { Catalog }
import ./media { Media, MediaName, Numbers, Pattern }
import ./otio_node { schema }
import ./otio_time
import ./recording { Recording }
import ./span { Span }
import ./timecode { Rate }
import ./timeline { Content }

// The reference that the editor was playing, which may be a proxy.
pub fn active_reference(clip: Node) -> Node {
  choices = clip.at("media_references")
  if not choices.has_value() { return clip.at("media_reference") }
  choices.at(clip.at("active_media_reference_key").as_text() else "DEFAULT_MEDIA")
}

// A clip's media reference under this key, if a key is given and the clip has one.
pub fn named_reference(clip: Node, key: Text?) -> Node? {
  from clip

  media = try clip.at("media_references").get(try key)
  if media.has_value() { media } else { none }
}

// The reference whose frames are fetched. `key` is the one that --media gives.
pub fn followed_reference(clip: Node, key: Text?) -> Node {
  from clip

  named_reference(clip, key) else active_reference(clip)
}

// The part of its content that an item uses. It's missing if a track or a stack uses all of it.
// It never comes from a reference that isn't active, since that could move the clips after it.
pub fn used_range(node: Node) -> Node {
  trim = node.at("source_range")
  if trim.has_value() { trim } else { active_reference(node).at("available_range") }
}

// Reads a reference to a recording, and adds that to the catalog.
pub fn read(reference: Node, edit catalog: Catalog) -> Content {
  match schema(reference) {
    "ExternalReference" => {
      url = reference.at("target_url").opt_text() else ""
      if url.is_empty() { return :unusable(:offline, []) }
      (rate, frames) =
        extent(reference) else return :unusable(:unknown_extent, [MediaName { text: url }])
      :recording(add(edit catalog, reference, :movie(url), rate, frames))
    }
    "ImageSequenceReference" => {
      pattern = image_pattern(reference)
      (rate, frames) = extent(reference) else return :unusable(:unknown_extent, [pattern.name()])
      images = Media.images(pattern, image_numbers(reference, frames.length()))
      :recording(add(edit catalog, reference, images, rate, frames))
    }
    "MissingReference" => :unusable(:offline, [])
    else => fail reference.at("OTIO_SCHEMA").error("isn't a known kind of media reference")
  }
}

fn add(
  edit catalog: Catalog,
  reference: Node,
  media: Media,
  rate: Rate,
  frames: Span,
) -> Frozen<Recording> {
  range = reference.at("available_range")
  catalog.add(media, rate, frames)
    else fail range.error("differs from an earlier clip's range for the same file")
}

// A recording's rate and frames, or none if its reference doesn't say which frames exist.
fn extent(reference: Node) -> (Rate, Span)? {
  range = reference.at("available_range")
  if not range.has_value() { return none }
  rate = otio_time.frame_rate(rate_holder(reference))
  frames = otio_time.span(range, rate)
  otio_time.check_under_a_day(range, frames.length(), rate)
  (rate, frames)
}

// The part of a media reference whose `rate` is its recording's.
pub fn rate_holder(reference: Node) -> Node {
  has_own_rate = schema(reference) == "ImageSequenceReference" and reference.at("rate").has_value()
  if has_own_rate { reference } else { reference.at("available_range").at("duration") }
}

fn image_pattern(reference: Node) -> Pattern {
  digits = max(reference.at("frame_zero_padding").opt_int(0, 255) else 0, 1)
  folder = reference.at("target_url_base").text()
  separator = if folder.is_empty() or folder.ends_with("/") { "" } else { "/" }
  prefix = reference.at("name_prefix").opt_text() else ""
  suffix = reference.at("name_suffix").opt_text() else ""
  Pattern { head: "{folder}{separator}{prefix}", digits, tail: suffix }
}

fn image_numbers(reference: Node, frame_count: Int) -> Numbers {
  start = reference.at("start_frame")
  first = start.opt_int() else 1
  last = first.checked_add(frame_count - 1) else fail start.error("is out of range")
  Numbers { first, last, step: reference.at("frame_step").opt_int(min: 1) else 1 }
}
