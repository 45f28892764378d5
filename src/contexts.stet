// What a clip's row in effects.csv doesn't say about its place in the timeline.
import big
import ./speed { Product }
import ./timecode { Rate }
import ./timeline { Item }

// Of two clips that are seen together, the one with the higher `rank` is above. `speed` is what
// its M2 line gives, in tenths of a frame a second, if it's footage that needs one.
pub data Context { rank: Int, speed: big.Integer? }

// Returns the context of each clip and gap, by the id of its label.
pub fn of_clips(episode: Item, rate: Rate) -> Map<Int, Context> {
  var survey = Survey { rate, found: Map() }
  survey.add(episode, Nesting {})
  survey.found
}

// What's done by an item and all the tracks and nests around it. `speed` is none if none of them
// changes speed.
data Nesting { speed: Product? = none }

fn Nesting.inside(self, item: Item) -> Nesting {
  Nesting {
    speed: if item.speed.is_normal() { @speed } else { (@speed else Product()).times(item.speed) },
  }
}

// `rate` is the episode's.
type Survey { rate: Rate, found: Map<Int, Context> }

// Goes up each stack and along each track, which is the order of the ranks.
fn Survey.add(edit self, item: Item, around: Nesting) {
  nesting = around.inside(item)
  match item.content {
    :stack(stack) => for layer in stack.layers { @add(layer, nesting) }
    :track(track) => for slot in track.slots { @add(slot.item, nesting) }
    else => @found[item.label.id] = Context { rank: @found.size, speed: @m2_speed(item, nesting) }
  }
}

// A clip's own speed includes its change of rate, and the two may cancel out.
fn Survey.m2_speed(self, clip: Item, nesting: Nesting) -> big.Integer? {
  :recording(recording) = clip.content else return none
  if nesting.speed is none and recording.rate == @rate { return none }
  (nesting.speed else Product()).advance_rounded(10 * @rate.base)
}
