// Joins nearby ranges of a recording, so that they're fetched as one.
import ./hidden { Hidden }
import ./pulls { Pull, Range, fetches }
import ./recording { Recording }
import ./span { Span }
import ./timeline { Length, Timeline }
import ./visibility { is_hidden }

// Whether the frame lies between two that are fetched, with at most `max_gap` between those.
pub spec fn is_bridged(
  planned: [Pull],
  max_gap: Int,
  recording: Frozen<Recording>,
  frame: Int,
) -> Bool {
  any before: Int, after: Int {
    before < frame < after <= before + max_gap + 1
      and fetches(planned, recording, before)
      and fetches(planned, recording, after)
  }
}

// Joins neighboring ranges that have at most `max_gap` frames between them, unless the episode
// hides any of those.
pub fn join_nearby(episode: Timeline, take planned: List<Pull>, max_gap: Length) -> List<Pull> {
  proved require pulls.is_tidy(planned)
  claim pulls.is_tidy(result)

  // No frame is lost.
  claim every recording: Frozen<Recording>, frame: Int {
    if fetches(old planned, recording, frame) { fetches(result, recording, frame) }
  }

  // A frame is only added to fill a short gap, and never if it's hidden.
  claim every recording: Frozen<Recording>, frame: Int {
    if fetches(result, recording, frame) and not fetches(old planned, recording, frame) {
      is_bridged(old planned, max_gap, recording, frame)
        and not is_hidden(episode.root, recording, frame)
    }
  }

  // Ranges that meet are already one, so there's no need to look for what's hidden.
  if max_gap == 0 { return planned }

  found = hidden.find(episode)
  planned.map(pull => joined_pull(pull, max_gap, found))
}

fn joined_pull(pull: Pull, max_gap: Length, found: Hidden) -> Pull {
  proved require pull.is_tidy()
  claim result.is_tidy() and result.recording == pull.recording
  claim every frame: Int {
    if pull.has(frame) { result.has(frame) }
  }

  claim every frame: Int {
    if result.has(frame) and not pull.has(frame) {
      not found.has(pull.recording, frame) and any before: Int, after: Int {
        before < frame < after <= before + max_gap + 1 and pull.has(before) and pull.has(after)
      }
    }
  }

  prove every range in pull.ranges {
    pull.has(range.fetch.start) and pull.has(range.fetch.end - 1)
  }

  forbidden = found.spans_of(pull.recording)
  Pull { recording: pull.recording, ranges: joined(pull.ranges, max_gap, forbidden) }
}

// Whether the frames from `start` up to `end` are few enough to fetch, and none is forbidden.
spec fn may_fill(start: Int, end: Int, max_gap: Int, forbidden: [Span]) -> Bool {
  end - start <= max_gap and every span in forbidden { span.end <= start or end <= span.start }
}

// Whether the frame is in one of the ranges, or in a gap between two that may be filled.
spec fn is_in_joined(ranges: [Range], max_gap: Int, forbidden: [Span], frame: Int) -> Bool {
  (any range in ranges { range.fetch.start <= frame < range.fetch.end })
    or any i in 1..ranges.size {
      ranges[i - 1].fetch.end <= frame < ranges[i].fetch.start
        and may_fill(ranges[i - 1].fetch.end, ranges[i].fetch.start, max_gap, forbidden)
    }
}

fn joined(ranges: [Range], max_gap: Length, forbidden: [Span]) -> List<Range> {
  require forbidden.is_sorted_by(span => span.start)
  proved require pulls.are_apart(ranges)
  claim pulls.are_apart(result)
  claim every frame: Int {
    (any range in result { range.fetch.start <= frame < range.fetch.end })
      == is_in_joined(ranges, max_gap, forbidden, frame)
  }

  // Each starts as one range does and ends as one does, with the same spare frames.
  claim every range in result {
    (any first in ranges {
      first.fetch.start == range.fetch.start and first.used.start == range.used.start
    })
      and any last in ranges {
        last.fetch.end == range.fetch.end and last.used.end == range.used.end
      }
  }

  var longer = List<Range>(), passed = 0
  for done, range in ranges {
    invariant if done > 0 {
      longer[longer.size - 1].fetch.end == ranges[done - 1].fetch.end
    }

    invariant every span in forbidden[..passed] {
      done > 0 and span.end <= ranges[done - 1].fetch.end
    }

    invariant every frame: Int {
      (any one in longer { one.fetch.start <= frame < one.fetch.end })
        == is_in_joined(ranges[..done], max_gap, forbidden, frame)
    }

    if edit longer.last() is some(last) and range.fetch.start - last.fetch.end <= max_gap {
      // Of the spans that end after the gap starts, the first is the first that could be in it.
      while passed < forbidden.size and forbidden[passed].end <= last.fetch.end { passed += 1 }
      if passed == forbidden.size or forbidden[passed].start >= range.fetch.start {
        last.used.end = range.used.end
        last.fetch.end = range.fetch.end
        continue
      }
    }

    longer.push(range)
  }

  longer
}
