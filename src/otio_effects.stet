// Reads an item's effects. OpenTimelineIO names them but doesn't say what they do, so each is taken
// to be see-through unless the user knows better. That may fetch too much, but never too little.
import json { Node }
import ./otio_node { is_enabled, items_of, name_of, schema }

// What the user knows about effects, generators and clips, by their names.
pub data Hints {
  opaque: List<Text> = [],      // effects and generators that fill the frame
  ignored: List<Text> = [],     // effects and generators that finishing doesn't want
  with_alpha: List<Text> = [],  // clips whose media is partly transparent
}

// All that's done to one item.
pub data Treatment { effects: List<Text> = [], is_see_through: Bool = false }

// Adds an effect or a generator, unless it's ignored.
pub fn Treatment.add(edit self, name: Str, hints: Hints) {
  if hints.ignored.has(name) { return }
  @effects.push(name)
  if not hints.opaque.has(name) { @is_see_through = true }
}

pub fn read(item: Node, hints: Hints) -> Treatment {
  var treatment = Treatment {}
  for effect in items_of(item.at("effects")) {
    if not is_enabled(effect) { continue }
    if schema(effect) != "Effect" { fail effect.error("is a speed change, which isn't read yet") }
    treatment.add(kind_of(effect, "effect_name"), hints)
  }

  treatment
}

// What an effect, a generator or a transition is: its `kind` member, or else its name or its
// schema.
pub fn kind_of(node: Node, kind: Str) -> Text {
  [node.at(kind).opt_text() else "", name_of(node)].first_where(name => not name.is_empty())
    else schema(node)
}
