// Finds the footage that the episode plays under an opaque layer.
import ./catalog { Catalog }
import ./covers { Stretch }
import ./media { MediaName }
import ./recording { Recording }
import ./span { Span }
import ./timeline { Item, Stack, Timeline, Track }
import ./visibility { content_frame, hides, is_between, is_hidden, stack_covers, stays_covered }

// The frames that are hidden somewhere. They may be seen elsewhere.
pub type Hidden {
  catalog: read Catalog,
  by_location: Map<Text, List<Span>>,  // in no order, and they may overlap
  untraced: Set<MediaName>,  // the media of items whose frames aren't known, so may be any
}

pub spec fn Hidden.has(self, recording: Frozen<Recording>, frame: Int) -> Bool {
  (@by_location.get(recording.location) is some(spans)
      and any span in spans { span.start <= frame < span.end })
    or (@catalog.is_named(recording, @untraced) and recording.frames.has(frame))
}

spec fn Hidden.includes(self, other: Hidden) -> Bool {
  every recording: Frozen<Recording>, frame: Int {
    if other.has(recording, frame) { @has(recording, frame) }
  }
}

// Whether it has all that the item hides between two offsets, and so between any two within them.
spec fn Hidden.accounts_for(self, item: Item, first: Int, last: Int, is_covered: Bool) -> Bool {
  every from: Int, to: Int, recording: Frozen<Recording>, source: Int {
    if first <= from <= to <= last and hides(item, from, to, is_covered, recording, source) {
      @has(recording, source)
    }
  }
}

// Lists them in the order of their starts.
pub fn Hidden.spans_of(self, recording: Frozen<Recording>) -> List<Span> {
  claim result.is_sorted_by(span => span.start)
  claim every frame: Int {
    @has(recording, frame) == any span in result { span.start <= frame < span.end }
  }

  var spans = copy @by_location.get(recording.location) else []
  if @catalog.is_named(recording, @untraced) { spans.push(recording.frames) }
  spans.sorted_by(span => span.start)
}

pub fn find(episode: Timeline) -> Hidden {
  claim every recording: Frozen<Recording>, source: Int {
    if is_hidden(episode.root, recording, source) { result.has(recording, source) }
  }

  var found = Hidden { catalog: episode.catalog, by_location: Map(), untraced: Set() }
  found.add_item(episode.root, 0, episode.root.length - 1, false)
  found
}

// Follows the item from the offset `from` to the offset `to`. It `is_covered` if something outside
// it hides it at all of those.
fn Hidden.add_item(edit self, item: Item, from: Int, to: Int, is_covered: Bool) {
  claim @includes(old self) and @accounts_for(item, from, to, is_covered)

  if to < from { return }
  prove every offset in from..=to {
    is_between(content_frame(item, offset), content_frame(item, from), content_frame(item, to))
  } by {
    plays_steadily(item, from, offset, to)
  }

  first = min(item.frame_at(from), item.frame_at(to))
  last = max(item.frame_at(from), item.frame_at(to))
  match item.content {
    :track(track) => @add_track(track, max(first, 0), min(last, track.length - 1), is_covered)
    :stack(stack) => @add_stack(stack, max(first, 0), min(last, stack.length() - 1), is_covered)
    :recording(recording) => if is_covered {
      @add(recording.location, Span { start: first, end: last + 1 })
    }
    :ramped(recording) => if is_covered { @add(recording.location, recording.frames) }
    :unusable(_, names) => if is_covered { @untraced.extend(names) }
    :nothing | :black | :generated | :adjustment => {}
  }
}

proof fn plays_steadily(item: Item, from: Int, offset: Int, to: Int) {
  require from <= offset <= to
  claim is_between(content_frame(item, offset), content_frame(item, from), content_frame(item, to))
}

fn Hidden.add(edit self, location: Str, frames: Span) {
  claim every recording: Frozen<Recording>, frame: Int {
    @has(recording, frame)
      == ((old self).has(recording, frame)
        or (recording.location == location and frames.start <= frame < frames.end))
  }

  @by_location.get_or_insert(location, []).push(frames)
}

fn Hidden.add_track(edit self, track: Track, first: Int, last: Int, is_covered: Bool) {
  proved require 0 <= first and last < track.length
  claim @includes(old self)
  claim every recording: Frozen<Recording>, source: Int {
    if visibility.track_hides(track, first, last, is_covered, recording, source) {
      @has(recording, source)
    }
  }

  for index in track.playing_at(first).start..track.playing_at(last).end {
    (slot, own) = (track.slots[index], track.frames_of(index))
    (from, to) = (max(first, own.start), min(last, own.end - 1))
    @add_item(slot.item, from - slot.start, to - slot.start, is_covered)
  }
}

fn Hidden.add_stack(edit self, stack: Stack, first: Int, last: Int, is_covered: Bool) {
  proved require 0 <= first
  claim @includes(old self)
  claim every recording: Frozen<Recording>, source: Int {
    if visibility.stack_hides(stack, first, last, is_covered, recording, source) {
      @has(recording, source)
    }
  }

  for layer in stack.layers { @add_layer(layer, first, last, is_covered) }
  if is_covered { return }

  stretches = covers.stretches_of(stack, first, last)
  @add_covered_runs(stack, stretches, first, last)
  for index in 1..stretches.size {
    @add_skips_at_edge(stack, stretches[index - 1], stretches[index])
  }
}

fn Hidden.add_layer(edit self, layer: Item, first: Int, last: Int, is_covered: Bool) {
  claim @includes(old self) and @accounts_for(layer, first, min(last, layer.length - 1), is_covered)

  @add_item(layer, first, min(last, layer.length - 1), is_covered)
}

// Follows each layer through each run of frames in which a higher one covers it.
fn Hidden.add_covered_runs(edit self, stack: Stack, stretches: [Stretch], first: Int, last: Int) {
  proved require covers.divide(stretches, stack, first, last + 1)
  claim @includes(old self)
  claim every index, layer in stack.layers {
    every from: Int, to: Int {
      if first <= from <= to <= last
          and to < layer.length
          and stays_covered(stack, index, from, to) {
        @accounts_for(layer, from, to, true)
      }
    }
  }

  // The frame at which each covered layer's run began.
  var run_starts = List<Int>()
  spec var reached = first
  for done, stretch in stretches {
    invariant reached == if done == 0 { first } else { stretches[done - 1].end }
    invariant every index, layer in stack.layers {
      every from: Int, to: Int {
        if first <= from <= to < reached
            and to < layer.length
            and stays_covered(stack, index, from, to) {
          @accounts_for(layer, from, to, true)
            or (index < run_starts.size and run_starts[index] <= from)
        }
      }
    }

    // Each run goes back as far as it can, and every layer that was just covered has one.
    invariant every index, start in run_starts {
      first <= start < reached and (start == first or not stack_covers(stack, index + 1, start - 1))
    }

    invariant every index in run_starts.size..stack.layers.size {
      reached == first or not stack_covers(stack, index + 1, reached - 1)
    }

    @end_runs(stack, run_starts, stretch.covered, stretch.start - 1)

    // A run that reaches this stretch is carried on, or starts in it.
    prove every index in 0..stack.layers.size {
      every from: Int, to: Int {
        if first <= from <= to
            and stretch.start <= to < stretch.end
            and stays_covered(stack, index, from, to) {
          index < stretch.covered
            and (stretch.start <= from or (index < run_starts.size and run_starts[index] <= from))
        }
      }
    }

    run_starts.truncate(stretch.covered)
    run_starts.grow_to(stretch.covered, stretch.start)
    spec reached = stretch.end
  }

  @end_runs(stack, run_starts, 0, last)
}

// Follows the runs of the layers from `lowest` up, which all end on the frame `last`.
fn Hidden.end_runs(edit self, stack: Stack, run_starts: [Int], lowest: Size, last: Int) {
  proved require run_starts.size <= stack.layers.size
  claim @includes(old self)
  claim every index in lowest..run_starts.size {
    @accounts_for(
      stack.layers[index],
      run_starts[index],
      min(last, stack.layers[index].length - 1),
      true,
    )
  }

  for index in lowest..run_starts.size {
    @add_layer(stack.layers[index], run_starts[index], last, true)
  }
}

// Where a layer goes under a cover or comes out, fast motion may skip frames that no one run has.
// Those are hidden too if a cover inside the layer takes over from the one outside it.
fn Hidden.add_skips_at_edge(edit self, stack: Stack, before: Stretch, after: Stretch) {
  claim @includes(old self)

  frame = after.start
  (covered, beside) = if before.covered < after.covered {
    (frame, frame - 1)
  } else {
    (frame - 1, frame)
  }

  for layer in stack.layers[
    min(before.covered, after.covered)..max(before.covered, after.covered)
  ] {
    if frame < layer.length { @add_skips_between_covers(layer, covered, beside) }
  }
}

// The item is covered from outside at the offset `covered`, but not at the one `beside` it. Adds
// what its clips skip between the two, in each layer that's covered from inside at that other end.
fn Hidden.add_skips_between_covers(edit self, item: Item, covered: Int, beside: Int) {
  claim @includes(old self)

  frame = item.frame_at(covered)
  next = frame + (item.frame_at(beside) - frame).sign()
  (first, last) = (min(frame, next), max(frame, next))
  if first == last or first < 0 { return }
  match item.content {
    :track(track) => {
      playing = track.playing_at(frame)
      for index in playing.start..playing.end {
        slot = track.slots[index]
        if slot.item.content is not :track(_) | :stack(_) { continue }  // It has no covers inside.
        if track.playing_at(next).has(index) {
          @add_skips_between_covers(slot.item, frame - slot.start, next - slot.start)
        }
      }
    }
    :stack(stack) => {
      count = covers.covered_count(stack, next)
      for index, layer in stack.layers {
        if last >= layer.length { continue }
        if index < count {
          @add_item(layer, first, last, true)
        } else {
          @add_skips_between_covers(layer, frame, next)
        }
      }
    }
    else => {}
  }
}
