// Stacks spans of frames in as few layers as their order allows.
import ./span { Span }

// Returns the layer of each span, counting from 1. Of two that share a frame, the later one in the
// list is above, and each takes the lowest layer that this allows.
pub fn layers_of(spans: [Span]) -> List<Int> {
  // If two spans share a frame, they share one that a span starts on, so only those have a height.
  var starts = spans.map(span => span.start).sorted()
  starts.dedup()
  var heights = List.filled(starts.size, 0), layers = List<Int>()
  for span in spans {
    first = starts.partition_point(start => start < span.start)
    end = starts.partition_point(start => start < span.end)
    layer = 1 + (heights[first..end].max() else 0)
    heights[first..end].fill(layer)
    layers.push(layer)
  }

  layers
}
