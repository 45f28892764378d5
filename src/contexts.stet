// What a clip's row in effects.csv doesn't say about its place in the timeline.
import big
import ./speed { Product }
import ./timecode { Rate }
import ./timeline { Item, Track, Transition }

// Of two clips that are seen together, the one with the higher `rank` is above. `speed` is what
// its M2 line gives, in tenths of a frame a second, if it's footage that needs one. It `has_work`
// if any is listed for it, or for a track or a nest around it.
pub data Context { rank: Int, speed: big.Integer?, has_work: Bool, handover: Handover? = none }

// A dissolve from a clip to the one with the id `incoming`, which is kept if all of it is seen. The
// outgoing clip is at its frame `last_alone` just before the dissolve, and then at `first_mixed`.
pub data Handover { incoming: Int, length: Int, last_alone: Int, first_mixed: Int }

// Returns the context of each clip and gap, by the id of its label.
pub fn of_clips(episode: Item, rate: Rate) -> Map<Int, Context> {
  var survey = Survey { rate, found: Map() }
  survey.add(episode, Nesting {})
  survey.found
}

// What's done by an item and all the tracks and nests around it. `speed` is none if none of them
// changes speed.
data Nesting { speed: Product? = none, has_work: Bool = false }

fn Nesting.inside(self, item: Item) -> Nesting {
  var nesting = copy self
  if not item.speed.is_normal() { nesting.speed = (@speed else Product()).times(item.speed) }
  if not item.label.effects.is_empty() { nesting.has_work = true }
  nesting
}

// `rate` is the episode's.
type Survey { rate: Rate, found: Map<Int, Context> }

// Goes up each stack and along each track, which is the order of the ranks.
fn Survey.add(edit self, item: Item, around: Nesting) {
  nesting = around.inside(item)
  match item.content {
    :stack(stack) => for layer in stack.layers { @add(layer, nesting) }
    :track(track) => {
      for slot in track.slots { @add(slot.item, nesting) }
      if nesting.speed is none {
        for transition in track.transitions { @add_handover(track, transition) }
      }
    }
    else => @found[item.label.id] = Context {
      rank: @found.size,
      speed: @m2_speed(item, nesting),
      has_work: nesting.has_work,
    }
  }
}

fn Survey.add_handover(edit self, track: Track, transition: Transition) {
  outgoing = track.slots.get(transition.next - 1) else return
  incoming = track.slots.get(transition.next) else return
  if transition.is_dissolve
      and outgoing.item.content.is_clip()
      and incoming.item.content.is_clip() {
    offset = transition.frames.start - outgoing.start
    edit context = @found.get(outgoing.item.label.id) else panic("the track's clips were added")
    context.handover = Handover {
      incoming: incoming.item.label.id,
      length: transition.frames.length(),
      last_alone: outgoing.item.frame_at(offset - 1),
      first_mixed: outgoing.item.frame_at(offset),
    }
  }
}

// A clip's own speed includes its change of rate, and the two may cancel out.
fn Survey.m2_speed(self, clip: Item, nesting: Nesting) -> big.Integer? {
  :recording(recording) = clip.content else return none
  if nesting.speed is none and recording.rate == @rate { return none }
  (nesting.speed else Product()).advance_rounded(10 * @rate.base)
}
