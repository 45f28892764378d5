// Reads the members that all of OpenTimelineIO's objects have in common.
import json { Node }

// The kind of object, without its version.
pub fn schema(node: Node) -> Text { node.at("OTIO_SCHEMA").text().cut('.').0 }

pub fn name_of(node: Node) -> Text { node.at("name").opt_text() else "" }

pub fn is_enabled(node: Node) -> Bool { node.at("enabled").opt_bool() else true }

// The items of a list that may be left out.
pub fn items_of(list: Node) -> json.Items {
  if list.has_value() { list.items() } else { json.no_items }
}
