import random
import ./model
import ./otio
import ./otio_samples
import ./samples { clip, dissolving, gap, stack, track, with_effect }
import ./speed { Speed }

// The hidden frames of the recording A, under the layers that are given from the bottom up.
fn under(layers: [Item]) -> Text {
  find(samples.episode(stack(layers)))
    .spans_of(samples.recording("A"))
    .map(span => "{span.start}-{span.end}")
    .join(" ")
}

// A track that has an opaque clip at just these frames.
fn cover(start: Int, end: Int) -> Item { track([gap(start), clip("B", 100, end - start)]) }

fn sped_up(item: Item, frames: Int, length: Int) -> Item {
  Item { ..item, length, speed: Speed { frames } }
}

test "a clip's frames are hidden wherever any higher layer is opaque" {
  shot = clip("A", 120, 30)
  expect under([shot, cover(10, 15)]) == "130-135"
  expect under([shot, cover(20, 40), cover(0, 5), cover(5, 8)]) == "120-128 140-150"
  expect under([cover(10, 15), shot]) == ""
  expect under([shot, with_effect(cover(10, 15), "Key", true)]) == ""
  expect under([]) == ""
}

test "each side of a transition is hidden past its cut too" {
  expect under([dissolving(clip("A", 120, 10), clip("C", 120, 10)), cover(11, 20)]) == "131-132"
  expect under([dissolving(clip("C", 120, 10), clip("A", 120, 10)), cover(0, 9)]) == "118-119"
}

test "a nest hides only what its trim plays" {
  nest = stack([clip("A", 120, 30), cover(10, 20)])
  expect under([Item { ..nest, start: 15, length: 10 }]) == "135-140"
  expect under([Item { ..nest, start: 20, length: 20 }]) == ""
  expect under([Item { ..nest, start: -5, length: 8 }, cover(0, 8)]) == "120-123"
}

test "fast motion hides what it skips between two hidden frames, or under a cover in its nest" {
  fast = sped_up(clip("A", 150, 5), each(10, -10), 5)
  expect under([fast, cover(1, 2), cover(2, 3)])
    == if fast.speed.frames > 0 { "160-171" } else { "130-141" }
  expect under([sped_up(stack([clip("A", 100, 20), cover(3, 5)]), 10, 2)]) == "103-105"
}

test "a hidden clip with a speed ramp may be on any frame" {
  ramped = samples.item("A", 0, 5, :ramped(samples.recording("A")))
  expect under([ramped, cover(0, 5)]) == "100-200"
  expect under([ramped]) == ""
}

test "a hidden item that can't be traced may be on any frame of the files that it names" {
  unmeasured = otio_samples.object("ExternalReference.1", [`"target_url":"/media/A.mov"`])
  shot = otio_samples.trimmed(otio_samples.untrimmed_clip("A", unmeasured), 120, 5)
  nest = otio_samples.stack([otio_samples.track([each(shot, otio_samples.clip("A", 120, 5))])])
  lower = each(shot, otio_samples.with_ramp(nest))
  found = find(otio.read(otio_samples.episode([lower, otio_samples.clip("B", 100, 5)])))
  expect found.spans_of(samples.recording("A")) == [samples.recording("A").frames]
  expect found.spans_of(samples.recording("B")).is_empty()
}

test "the frames that are hidden are just the model's, whichever nests the covers are in" {
  set_time_limit(120s)
  for seed in 0..1000 {
    var rng = random.new(u64(seed))
    root = model.random_covered_run(edit rng, seed % 4)
    var buried = Set<(Text, Int)>()
    for frame in 1..root.length { root.bury(frame - 1, frame, [], edit buried) }

    found = find(otio.read(otio_samples.episode([root.otio()])))
    spans = found.spans_of(samples.recording("E"))
    for frame in 100..200 {
      expect spans.any(span => span.has(frame)) == buried.has(("E", frame))
    }
  }
}
