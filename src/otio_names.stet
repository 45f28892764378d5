// Checks the names that the user gave, where a miss would leave the right footage unfetched.
import json { Node }
import ./otio_effects { Hints }
import ./otio_media { named_reference }
import ./otio_node { is_picture, schema }

// Each reason is about one name that no clip of picture has.
pub data UnknownNames { reasons: List<Text> }

pub fn check(tracks: Node, hints: Hints) {
  if hints.with_alpha.is_empty() and hints.media is none { return }
  var clips = List<Node>()
  add_clips(edit clips, tracks)

  names = Set.of(clips.map(clip => copy clip.at("name").as_text() else ""))
  unknown = Set.of(hints.with_alpha.filter(name => not names.has(name)))
  var reasons = unknown.map(name => "--alpha {name}: no clip of picture has that name")
  if hints.media is some(key) and clips.all(clip => named_reference(clip, key) is none) {
    reasons.push("--media {key}: no clip of picture has a media reference with that key")
  }

  if not reasons.is_empty() { fail UnknownNames { reasons } }
}

// This looks inside what's disabled too, which needn't be well formed.
fn add_clips(edit clips: List<Node>, node: Node) {
  from node

  if not is_picture(node) { return }
  match schema(node) catch _ { return } {
    "Clip" => clips.push(node)
    "Stack" | "Track" | "Sequence" => {
      for child in node.at("children").as_list() else json.no_items { add_clips(edit clips, child) }
    }
    else => {}
  }
}
