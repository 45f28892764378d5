// Looks between two frames of the episode, at the frames of nests that fast motion passes over.
import ./picture
import ./timeline { Item, Stack, Track }
import ./visibility

// Returns the ids of the clips that stay in sight all the way from the frame before to `frame`.
pub fn clips_in_sight(episode: Item, frame: Int) -> Set<Int> {
  claim every id in result { visibility.stays_in_sight(episode, frame - 1, frame, id) }

  var ids = Set<Int>()
  add_item(edit ids, episode, frame - 1, frame)
  ids
}

// `from` and `to` are offsets from the item's start. Its content may play backward between them.
fn add_item(edit ids: Set<Int>, item: Item, from: Int, to: Int) {
  claim every id in ids {
    (old ids).has(id) or visibility.stays_in_sight(item, from, to, id)
  }

  first = min(item.frame_at(from), item.frame_at(to))
  last = max(item.frame_at(from), item.frame_at(to))
  match item.content {
    :track(track) => add_track(edit ids, track, first, last)
    :stack(stack) => add_stack(edit ids, stack, first, last)
    :recording(_) => _ = ids.add(item.label.id)
    :nothing | :black | :generated | :adjustment | :ramped(_) | :unusable(_, _) => {}
  }
}

// A slot that plays at both ends plays all the way between them.
fn add_track(edit ids: Set<Int>, track: Track, first: Int, last: Int) {
  claim every id in ids {
    (old ids).has(id) or visibility.stays_in_track(track, first, last, id)
  }

  at_first = track.playing_at(first)
  at_last = track.playing_at(last)
  for index in at_first.start..at_first.end {
    slot = track.slots[index]
    if at_last.has(index) {
      add_item(edit ids, slot.item, first - slot.start, last - slot.start)
    }
  }
}

// Looks down from the top, and no further than a layer that's opaque at any of the frames.
fn add_stack(edit ids: Set<Int>, stack: Stack, first: Int, last: Int) {
  claim every id in ids {
    (old ids).has(id) or visibility.stays_in_stack(stack, first, last, id)
  }

  if first < 0 { return }
  for index, layer in reverse stack.layers {
    invariant every frame in first..=last { not visibility.stack_covers(stack, index, frame) }

    if last < layer.length { add_item(edit ids, layer, first, last) }
    if index == 0 or is_ever_opaque(layer, first, last) { break }
  }
}

fn is_ever_opaque(layer: Item, first: Int, last: Int) -> Bool {
  claim result
    == any frame in first..=last { frame < layer.length and visibility.covers(layer, frame) }

  for frame in first..min(last + 1, layer.length) {
    if picture.of_item(layer, frame).is_opaque() { return true }
  }

  false
}
