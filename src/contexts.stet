// What a clip's row in effects.csv doesn't say about its place in the timeline.
import ./timeline { Item }

// Of two clips that are seen together, the one with the higher `rank` is above.
pub data Context { rank: Int }

// Returns the context of each clip and gap, by the id of its label.
pub fn of_clips(episode: Item) -> Map<Int, Context> {
  var found = Map<Int, Context>()
  add_item(edit found, episode)
  found
}

// Goes up each stack and along each track, which is the order of the ranks.
fn add_item(edit found: Map<Int, Context>, item: Item) {
  match item.content {
    :stack(stack) => for layer in stack.layers { add_item(edit found, layer) }
    :track(track) => for slot in track.slots { add_item(edit found, slot.item) }
    else => found[item.label.id] = Context { rank: found.size }
  }
}
