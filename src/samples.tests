// Helpers that the tests of several modules share.
import ./catalog { Catalog }
import ./recording { Footage, Recording }
import ./span { Span }
import ./timecode { Rate }
import ./timeline { Content, Item, Label, Length, Position, Stack, Timeline, Track }

// A recording at 24 frames a second that has the frames from 100 to 199.
pub fn recording(reel: Str) -> Frozen<Recording> {
  frames = Span { start: 100, end: 200 }
  Frozen.of(Recording { reel, location: "/media/{reel}.mov", rate: Rate { base: 24 }, frames })
}

pub fn footage(reel: Str, frame: Int) -> Footage {
  Footage.of(recording(reel), frame) else panic("the sample recordings don't have that frame")
}

// The id comes from the name, so items that have to be told apart need different first letters.
pub fn label(name: Str) -> Frozen<Label> { Frozen.of(Label { id: name[0], place: "", name }) }

pub fn item(name: Str, start: Position, length: Length, take content: Content) -> Item {
  Item { label: label(name), length, start, content }
}

pub fn clip(reel: Str, start: Position, length: Length) -> Item {
  item(reel, start, length, :recording(recording(reel)))
}

pub fn gap(length: Length) -> Item { item("gap", 0, length, :nothing) }

pub fn track(items: [Item]) -> Item {
  var built = Track()
  for next in items { built.add(next) }
  item("track", 0, built.length, :track(built))
}

// A track on which one item dissolves into another, over 2 frames on each side of their cut.
pub fn dissolving(outgoing: Item, incoming: Item) -> Item {
  var built = Track()
  built.add(outgoing)
  built.add_transition(label("dissolve"), true, 2, 2)
  built.add(incoming)
  item("track", 0, built.length, :track(built))
}

// The first layer is at the bottom.
pub fn stack(layers: [Item]) -> Item {
  built = Stack { layers }
  item("stack", 0, built.length(), :stack(built))
}

pub fn episode(take root: Item) -> Timeline {
  Timeline { name: "Pilot", rate: Rate { base: 24 }, start: 0, root, catalog: Catalog() }
}

pub fn with_effect(plain: Item, effect: Str, is_see_through: Bool) -> Item {
  Item {
    ..plain,
    label: Frozen.of(Label { ..plain.label.value, effects: [effect], is_see_through }),
  }
}
