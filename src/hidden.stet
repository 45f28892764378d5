// Finds the footage that the episode plays under an opaque layer.
import ./catalog { Catalog }
import ./media { MediaName }
import ./picture
import ./recording { Recording }
import ./span { Span }
import ./timeline { Item, Stack, Timeline, Track }
import ./visibility { content_frame, hides, is_between, is_hidden, stack_covers, stays_covered }

// The frames that are hidden somewhere. They may be seen elsewhere.
pub type Hidden {
  catalog: read Catalog,
  by_location: Map<Text, List<Span>>,  // in no order, and they may overlap
  untraced: Set<MediaName>,  // the media of items whose frames aren't known, so may be any
}

pub spec fn Hidden.has(self, recording: Frozen<Recording>, frame: Int) -> Bool {
  (@by_location.get(recording.location) is some(spans)
      and any span in spans { span.start <= frame < span.end })
    or (@catalog.is_named(recording, @untraced) and recording.frames.has(frame))
}

spec fn Hidden.includes(self, other: Hidden) -> Bool {
  every recording: Frozen<Recording>, frame: Int {
    if other.has(recording, frame) { @has(recording, frame) }
  }
}

// Whether it has all that the item hides between two offsets, and so between any two within them.
spec fn Hidden.accounts_for(self, item: Item, first: Int, last: Int, is_covered: Bool) -> Bool {
  every from: Int, to: Int, recording: Frozen<Recording>, source: Int {
    if first <= from <= to <= last and hides(item, from, to, is_covered, recording, source) {
      @has(recording, source)
    }
  }
}

// Lists them in the order of their starts.
pub fn Hidden.spans_of(self, recording: Frozen<Recording>) -> List<Span> {
  claim result.is_sorted_by(span => span.start)
  claim every frame: Int {
    @has(recording, frame) == any span in result { span.start <= frame < span.end }
  }

  var spans = copy @by_location.get(recording.location) else []
  if @catalog.is_named(recording, @untraced) { spans.push(recording.frames) }
  spans.sorted_by(span => span.start)
}

pub fn find(episode: Timeline) -> Hidden {
  claim every recording: Frozen<Recording>, source: Int {
    if is_hidden(episode.root, recording, source) { result.has(recording, source) }
  }

  var found = Hidden { catalog: episode.catalog, by_location: Map(), untraced: Set() }
  found.add_item(episode.root, 0, episode.root.length - 1, false)
  found
}

// Follows the item from the offset `from` to the offset `to`. It `is_covered` if something outside
// it hides it at all of those.
fn Hidden.add_item(edit self, item: Item, from: Int, to: Int, is_covered: Bool) {
  claim @includes(old self) and @accounts_for(item, from, to, is_covered)

  if to < from { return }
  prove every offset in from..=to {
    is_between(content_frame(item, offset), content_frame(item, from), content_frame(item, to))
  } by {
    plays_steadily(item, from, offset, to)
  }

  first = min(item.frame_at(from), item.frame_at(to))
  last = max(item.frame_at(from), item.frame_at(to))
  match item.content {
    :track(track) => @add_track(track, max(first, 0), min(last, track.length - 1), is_covered)
    :stack(stack) => @add_stack(stack, max(first, 0), min(last, stack.length() - 1), is_covered)
    :recording(recording) => if is_covered {
      @add(recording.location, Span { start: first, end: last + 1 })
    }
    :ramped(recording) => if is_covered { @add(recording.location, recording.frames) }
    :unusable(_, names) => if is_covered { @untraced.extend(names) }
    :nothing | :black | :generated | :adjustment => {}
  }
}

proof fn plays_steadily(item: Item, from: Int, offset: Int, to: Int) {
  require from <= offset <= to
  claim is_between(content_frame(item, offset), content_frame(item, from), content_frame(item, to))
}

fn Hidden.add(edit self, location: Str, frames: Span) {
  claim every recording: Frozen<Recording>, frame: Int {
    @has(recording, frame)
      == ((old self).has(recording, frame)
        or (recording.location == location and frames.start <= frame < frames.end))
  }

  @by_location.get_or_insert(location, []).push(frames)
}

fn Hidden.add_track(edit self, track: Track, first: Int, last: Int, is_covered: Bool) {
  proved require 0 <= first and last < track.length
  claim @includes(old self)
  claim every recording: Frozen<Recording>, source: Int {
    if visibility.track_hides(track, first, last, is_covered, recording, source) {
      @has(recording, source)
    }
  }

  for index in track.playing_at(first).start..track.playing_at(last).end {
    (slot, own) = (track.slots[index], track.frames_of(index))
    (from, to) = (max(first, own.start), min(last, own.end - 1))
    @add_item(slot.item, from - slot.start, to - slot.start, is_covered)
  }
}

fn Hidden.add_stack(edit self, stack: Stack, first: Int, last: Int, is_covered: Bool) {
  proved require 0 <= first
  claim @includes(old self)
  claim every recording: Frozen<Recording>, source: Int {
    if visibility.stack_hides(stack, first, last, is_covered, recording, source) {
      @has(recording, source)
    }
  }

  for layer in stack.layers { @add_layer(layer, first, last, is_covered) }
  if not is_covered { @add_covered_layers(stack, first, last) }
}

fn Hidden.add_layer(edit self, layer: Item, first: Int, last: Int, is_covered: Bool) {
  claim @includes(old self) and @accounts_for(layer, first, min(last, layer.length - 1), is_covered)

  @add_item(layer, first, min(last, layer.length - 1), is_covered)
}

// Follows each layer through each run of frames in which a higher one covers it.
fn Hidden.add_covered_layers(edit self, stack: Stack, first: Int, last: Int) {
  proved require 0 <= first
  claim @includes(old self)
  claim every index, layer in stack.layers {
    every from: Int, to: Int {
      if first <= from <= to <= last
          and to < layer.length
          and stays_covered(stack, index, from, to) {
        @accounts_for(layer, from, to, true)
      }
    }
  }

  // The frame at which each layer's run began. The covered layers are always the lowest ones.
  var run_starts = List<Int>()
  for frame in first..last + 2 {
    invariant @includes(old self) and run_starts.size <= stack.layers.size
    invariant frame <= last + 1 or run_starts.is_empty()
    invariant every index, layer in stack.layers {
      every from: Int, to: Int {
        if first <= from <= to < frame
            and to <= last
            and to < layer.length
            and stays_covered(stack, index, from, to) {
          @accounts_for(layer, from, to, true)
            or (index < run_starts.size and run_starts[index] <= from)
        }
      }
    }

    // Each run goes back as far as it can, and every layer that was just covered has one.
    invariant every index, start in run_starts {
      first <= start < frame and (start == first or not stack_covers(stack, index + 1, start - 1))
    }

    invariant every index in run_starts.size..stack.layers.size {
      frame == first or frame > last + 1 or not stack_covers(stack, index + 1, frame - 1)
    }

    count = if frame <= last { covered_count(stack, frame) } else { 0 }
    if first < frame <= last { @add_steps(stack, frame, run_starts.size, count) }
    for index in count..run_starts.size {
      @add_layer(stack.layers[index], run_starts[index], frame - 1, true)
    }

    // A run that reaches this frame is carried on, or starts here.
    prove every index in 0..stack.layers.size {
      every from: Int {
        if first <= from <= frame <= last and stays_covered(stack, index, from, frame) {
          index < count
            and (from == frame or (index < run_starts.size and run_starts[index] <= from))
        }
      }
    }

    run_starts.truncate(count)
    run_starts.grow_to(count, frame)
  }
}

// Follows the layers that go under a cover at this frame, or come out from one. `count` layers are
// covered at it, and `count_before` at the one before.
fn Hidden.add_steps(edit self, stack: Stack, frame: Int, count_before: Int, count: Int) {
  claim @includes(old self)

  (covered, beside) = if count_before < count { (frame, frame - 1) } else { (frame - 1, frame) }
  for layer in stack.layers[min(count_before, count)..max(count_before, count)] {
    if frame < layer.length { @add_step(layer, covered, beside) }
  }
}

// Follows the step from an offset at which the item is covered from outside, to the one beside it.
// If a layer inside covers that end, then what a clip skips is between two hidden frames.
fn Hidden.add_step(edit self, item: Item, covered: Int, beside: Int) {
  claim @includes(old self)

  frame = item.frame_at(covered)
  next = frame + (item.frame_at(beside) - frame).sign()
  (first, last) = (min(frame, next), max(frame, next))
  if first == last or first < 0 { return }
  match item.content {
    :track(track) => {
      playing = track.playing_at(frame)
      for index in playing.start..playing.end {
        slot = track.slots[index]
        if track.playing_at(next).has(index) {
          @add_step(slot.item, frame - slot.start, next - slot.start)
        }
      }
    }
    :stack(stack) => {
      count = covered_count(stack, next)
      for index, layer in stack.layers {
        if last >= layer.length { continue }
        if index < count {
          @add_item(layer, first, last, true)
        } else {
          @add_step(layer, frame, next)
        }
      }
    }
    else => {}
  }
}

// How many layers lie under the highest one that's opaque.
fn covered_count(stack: Stack, frame: Int) -> Size {
  proved require 0 <= frame
  claim result <= stack.layers.size
  claim every index in 0..stack.layers.size {
    (index < result) == stack_covers(stack, index + 1, frame)
  }

  for index in reverse 1..stack.layers.size {
    layer = stack.layers[index]
    if frame < layer.length and picture.of_item(layer, frame).is_opaque() { return index }
  }

  0
}
