// Joins nearby ranges of a recording, so that they're fetched as one.
import ./hidden
import ./pulls { Pull, Range }
import ./span { Span }
import ./timeline { Item, Length }

// Joins neighboring ranges that have at most `max_gap` frames between them, unless the episode
// hides any of those.
pub fn join_nearby(episode: Item, take planned: List<Pull>, max_gap: Length) -> List<Pull> {
  // Ranges that meet are already one, so there's no need to look for what's hidden.
  if max_gap == 0 { return planned }

  found = hidden.find(episode)
  planned.map(pull => {
    forbidden = found.spans_of(pull.recording.value)
    Pull { recording: pull.recording, ranges: joined(pull.ranges, max_gap, forbidden) }
  })
}

fn joined(ranges: [Range], max_gap: Length, forbidden: [Span]) -> List<Range> {
  require forbidden.is_sorted_by(span => span.start)

  var longer = List<Range>(), passed = 0
  for range in ranges {
    if edit longer.last() is some(last) and range.fetch.start - last.fetch.end <= max_gap {
      // Of the spans that end after the gap starts, the first is the first that could be in it.
      while passed < forbidden.size and forbidden[passed].end <= last.fetch.end { passed += 1 }
      if passed == forbidden.size or forbidden[passed].start >= range.fetch.start {
        last.used.end = range.used.end
        last.fetch.end = range.fetch.end
        continue
      }
    }

    longer.push(range)
  }

  longer
}
