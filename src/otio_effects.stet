// Reads an item's effects. OpenTimelineIO names them but doesn't say what they do, so each is taken
// to be see-through unless the user knows better. That may fetch too much, but never too little.
import json { Node }
import ./otio_node { is_enabled, items_of, name_of, schema }

// What the user knows about effects, generators and clips, by their names.
pub data Hints {
  opaque: List<Text> = [],  // effects and generators that fill the frame
  ignored: List<Text> = [],  // effects and generators that finishing doesn't want
  with_alpha: List<Text> = [],  // clips whose media is partly transparent
  media: Text? = none,  // the key of the media reference to follow, in the clips that have it
}

// All that's done to one item. `speed` is the product of its steady speed changes.
pub data Treatment {
  effects: List<Text> = [],
  is_see_through: Bool = false,
  speed: F64 = 1.0,
  is_ramped: Bool = false,
}

// Adds an effect or a generator, unless it's ignored.
pub fn Treatment.add(edit self, name: Str, hints: Hints) {
  if hints.ignored.has(name) { return }
  @effects.push(name)
  if not hints.opaque.has(name) { @is_see_through = true }
}

// An alpha channel is always see-through. --opaque and --ignore don't apply to it, even if they
// name an effect that's called "alpha" too.
pub fn Treatment.add_alpha(edit self) {
  @effects.push("alpha")
  @is_see_through = true
}

// A speed change is an effect too, but it's always opaque and can't be ignored.
pub fn Treatment.speed_effect(self) -> Text? {
  if @is_ramped {
    return "speed ramp, for which the whole recording is fetched"
  }

  if @speed == 0.0 { return "freeze frame" }
  if @speed == 1.0 { return none }
  "speed {(@speed * 1_000_000.0).round() / 10_000.0}%"
}

pub fn read(item: Node, hints: Hints) -> Treatment {
  var treatment = Treatment {}
  for effect in items_of(item.at("effects")) {
    if not is_enabled(effect) { continue }
    match schema(effect) {
      "LinearTimeWarp" => treatment.speed *= effect.at("time_scalar").float()
      "FreezeFrame" => treatment.speed = 0.0
      "TimeEffect" => treatment.is_ramped = true
      else => treatment.add(kind_of(effect, "effect_name"), hints)
    }
  }

  // That near to normal, it's only a rounding error in the export.
  if 0.999999 < treatment.speed < 1.000001 { treatment.speed = 1.0 }
  treatment
}

// What an effect, a generator or a transition is: its `kind` member, or else its name or its
// schema.
pub fn kind_of(node: Node, kind: Str) -> Text {
  [node.at(kind).opt_text() else "", name_of(node)].first_where(name => not name.is_empty())
    else schema(node)
}
