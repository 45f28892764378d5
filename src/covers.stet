// Works out which layers of a stack lie under an opaque one, and when that changes.
import ./picture
import ./timeline { Stack }
import ./visibility { stack_covers }

// The frames from `start` up to `end`, at all of which the lowest `covered` layers are covered.
pub data Stretch { start: Int, end: Int, covered: Size }

pub spec fn Stretch.is_true_to(self, stack: Stack) -> Bool {
  @start < @end and @covered <= stack.layers.size and every frame in @start..@end {
    every index in 0..stack.layers.size {
      (index < @covered) == stack_covers(stack, index + 1, frame)
    }
  }
}

// Whether they're true to the stack, and lead from `start` to `end` with no gap.
pub spec fn divide(stretches: [Stretch], stack: Stack, start: Int, end: Int) -> Bool {
  (every stretch in stretches { stretch.is_true_to(stack) })
    and (every i in 1..stretches.size { stretches[i - 1].end == stretches[i].start })
    and if stretches.size == 0 {
      end <= start
    } else {
      stretches[0].start == start and stretches[stretches.size - 1].end == end
    }
}

// Divides the frames from `first` to `last` wherever a layer goes under a cover or comes out.
pub fn stretches_of(stack: Stack, first: Int, last: Int) -> List<Stretch> {
  proved require 0 <= first
  claim divide(result, stack, first, last + 1)

  var stretches = List<Stretch>()
  for frame in first..last + 1 {
    // The stretches so far divide the frames before this one.
    invariant divide(stretches, stack, first, frame)

    covered = covered_count(stack, frame)
    if edit stretches.last() is some(stretch) and stretch.covered == covered {
      stretch.end = frame + 1
    } else {
      stretches.push(Stretch { start: frame, end: frame + 1, covered })
    }
  }

  stretches
}

// How many layers lie under the highest one that's opaque.
pub fn covered_count(stack: Stack, frame: Int) -> Size {
  proved require 0 <= frame
  claim result <= stack.layers.size
  claim every index in 0..stack.layers.size {
    (index < result) == stack_covers(stack, index + 1, frame)
  }

  for index in reverse 1..stack.layers.size {
    layer = stack.layers[index]
    if frame < layer.length and picture.of_item(layer, frame).is_opaque() { return index }
  }

  0
}
