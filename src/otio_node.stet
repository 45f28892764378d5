// Reads the members that all of OpenTimelineIO's objects have in common.
import json { Node }

// The kind of object, without its version.
pub fn schema(node: Node) -> Text { node.at("OTIO_SCHEMA").text().cut('.').0 }

pub fn name_of(node: Node) -> Text { node.at("name").opt_text() else "" }

pub fn is_enabled(node: Node) -> Bool { node.at("enabled").opt_bool() else true }

// A track's kind is free text, so it may carry sound, subtitles or any other data.
pub fn is_picture(node: Node) -> Bool {
  kind = node.at("kind").as_text() else ""
  kind.is_empty() or kind.equals_no_case_ascii("Video")
}

// The items of a list that may be left out.
pub fn items_of(list: Node) -> json.Items {
  if list.has_value() { list.items() } else { json.no_items }
}
