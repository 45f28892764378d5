// Finds the footage that the episode plays under an opaque layer.
import ./picture
import ./recording { Recording }
import ./span { Span }
import ./timeline { Item, Stack, Track }

const every_frame = Span { start: Int.min_value(), end: Int.max_value() }

// The frames that are hidden somewhere, by the location of their file. They may be seen elsewhere.
// The spans are in no order, and may overlap.
pub type Hidden { by_file: Map<Text, List<Span>> }

pub fn Hidden.new() -> Hidden { Hidden { by_file: Map() } }

// Lists them in the order of their starts.
pub fn Hidden.spans_of(self, recording: Recording) -> List<Span> {
  spans = @by_file.get(recording.location) else return []
  spans.sorted_by(span => span.start)
}

pub fn find(episode: Item) -> Hidden {
  var found = Hidden()
  found.add_item(episode, 0, episode.length - 1, false)
  found
}

// Follows the item from the offset `from` to the offset `to`. It `is_covered` if something outside
// it hides it at all of those.
fn Hidden.add_item(edit self, item: Item, from: Int, to: Int, is_covered: Bool) {
  if to < from { return }
  first = min(item.frame_at(from), item.frame_at(to))
  last = max(item.frame_at(from), item.frame_at(to))
  match item.content {
    :track(track) => @add_track(track, max(first, 0), min(last, track.length - 1), is_covered)
    :stack(stack) => @add_stack(stack, max(first, 0), min(last, stack.length() - 1), is_covered)
    :recording(recording) => if is_covered {
      @add(recording.location, Span { start: first, end: last + 1 })
    }
    :ramped(recording) => if is_covered { @add(recording.location, recording.frames) }
    :unusable(_, files) => if is_covered {
      for file in files { @add(file, every_frame) }
    }
    :nothing | :black | :generated | :adjustment => {}
  }
}

fn Hidden.add(edit self, file: Str, frames: Span) { @by_file.get_or_insert(file, []).push(frames) }

fn Hidden.add_track(edit self, track: Track, first: Int, last: Int, is_covered: Bool) {
  for index in track.playing_at(first).start..track.playing_at(last).end {
    (slot, own) = (track.slots[index], track.frames_of(index))
    (from, to) = (max(first, own.start), min(last, own.end - 1))
    @add_item(slot.item, from - slot.start, to - slot.start, is_covered)
  }
}

fn Hidden.add_stack(edit self, stack: Stack, first: Int, last: Int, is_covered: Bool) {
  for layer in stack.layers { @add_layer(layer, first, last, is_covered) }
  if not is_covered { @add_covered_layers(stack, first, last) }
}

fn Hidden.add_layer(edit self, layer: Item, first: Int, last: Int, is_covered: Bool) {
  @add_item(layer, first, min(last, layer.length - 1), is_covered)
}

// Follows each layer through each run of frames in which a higher one covers it.
fn Hidden.add_covered_layers(edit self, stack: Stack, first: Int, last: Int) {
  // The frame at which each layer's run began. The covered layers are always the lowest ones.
  var run_starts = List<Int>()
  for frame in first..=last + 1 {
    count = if frame <= last { covered_count(stack, frame) } else { 0 }
    for index in count..run_starts.size {
      @add_layer(stack.layers[index], run_starts[index], frame - 1, true)
    }

    run_starts.truncate(count)
    run_starts.grow_to(count, frame)
  }
}

// How many layers lie under the highest one that's opaque.
fn covered_count(stack: Stack, frame: Int) -> Size {
  for index in reverse 1..stack.layers.size {
    layer = stack.layers[index]
    if frame < layer.length and picture.of_item(layer, frame).is_opaque() { return index }
  }

  0
}
