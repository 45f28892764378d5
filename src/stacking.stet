// Stacks spans of frames in as few layers as their order allows.
import ./span { Span }

spec fn share_a_frame(one: Span, other: Span) -> Bool {
  max(one.start, other.start) < min(one.end, other.end)
}

// Whether the span at this index is above each earlier one that it shares a frame with, and
// couldn't be any lower.
spec fn is_placed(spans: [Span], layers: [Int], index: Int) -> Bool {
  0 <= index < spans.size
    and index < layers.size
    and layers[index] >= 1
    and (every earlier in 0..index {
      if share_a_frame(spans[earlier], spans[index]) { layers[earlier] < layers[index] }
    })
    and (layers[index] == 1 or any earlier in 0..index {
      share_a_frame(spans[earlier], spans[index]) and layers[earlier] == layers[index] - 1
    })
}

// Returns the layer of each span, counting from 1.
pub fn layers_of(spans: [Span]) -> List<Int> {
  claim result.size == spans.size
  claim every index in 0..spans.size { is_placed(spans, result, index) }

  // If two spans share a frame, they share one that a span starts on, so only those have a height.
  starts = starts_of(spans)
  var heights = List.filled(starts.size, 0), layers = List<Int>()
  for done, span in spans {
    invariant every index in 0..done { is_placed(spans, layers, index) }
    invariant every at, start in starts {
      every index in 0..done {
        if spans[index].has(start) { layers[index] <= heights[at] }
      }
    }

    invariant every at, start in starts {
      heights[at] == 0
        or any index in 0..done { spans[index].has(start) and layers[index] == heights[at] }
    }

    first = starts.partition_point(start => start < span.start)
    end = starts.partition_point(start => start < span.end)
    layer = 1 + (heights[first..end].max() else 0)
    prove every at, start in starts { (first <= at < end) == span.has(start) }
    prove every earlier in 0..done {
      if share_a_frame(spans[earlier], span) { layers[earlier] < layer }
    }

    heights[first..end].fill(layer)
    layers.push(layer)
  }

  layers
}

fn starts_of(spans: [Span]) -> List<Int> {
  claim result.is_sorted()
  claim every span in spans { result.has(span.start) }

  var starts = spans.map(span => span.start).sorted()
  starts.dedup()
  starts
}
