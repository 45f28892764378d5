// Works out which frames to fetch from each recording.
import ./cut_list { Source }
import ./flatten { Flattened }
import ./recording { Recording }
import ./span { Span }
import ./timeline { Length }

// Frames that the episode shows.
pub data Need { recording: Frozen<Recording>, frames: Span }

// `used` runs from the first frame that's shown to the last, and `fetch` adds the spare frames.
pub data Range { used: Span, fetch: Span }

pub data Pull { recording: Frozen<Recording>, ranges: List<Range> }

pub fn needs_of(flat: Flattened) -> List<Need> {
  var needs = List<Need>()
  for event in flat.cuts.events {
    add_source(edit needs, event.source, event.record.length())
    if event.dissolve is some(dissolve) {
      add_source(edit needs, dissolve.outgoing, dissolve.length)
    }
  }

  for rebuild in flat.rebuilds {
    for element in rebuild.elements {
      if element.footage() is some((first, last)) {
        // An element never changes direction, so all of its frames are between these two.
        frames = Span { start: min(first.frame, last.frame), end: max(first.frame, last.frame) + 1 }
        needs.push(Need { recording: first.recording, frames })
      }
    }
  }

  needs
}

fn add_source(edit needs: List<Need>, source: Source, length: Int) {
  :footage(first) = source else return
  frames = Span { start: first.frame, end: first.frame + length }
  needs.push(Need { recording: first.recording, frames })
}

// Returns a Pull for each recording that's needed, in the order of their reels.
pub fn plan(needs: [Need], handles: Length) -> List<Pull> {
  claim every pull in result {
    every range in pull.ranges { pull.recording.frames.contains(range.fetch) }
  }

  var pulls = List<Pull>()
  for _, group in needs.group_by(need => copy need.recording.reel) {
    recording = group[0].recording
    shown = group.map(need => need.frames).sorted_by(span => span.start)
    pulls.push(Pull { recording, ranges: ranges(shown, recording.frames, handles) })
  }

  pulls.sorted_by(pull => pull.recording.reel[..])
}

spec fn is_near(frame: Int, span: Span, handles: Int) -> Bool {
  span.start - handles <= frame < span.end + handles
}

// Adds `handles` spare frames at each end of each span, as far as the recording's `extent` allows,
// and joins the ranges that then meet.
fn ranges(shown: [Span], extent: Span, handles: Length) -> List<Range> {
  require every span in shown { extent.contains(span) }
  require shown.is_sorted_by(span => span.start)

  // Nothing is fetched from beyond the recording.
  claim every range in result { extent.contains(range.fetch) }

  // A frame of the recording is fetched if it's shown or is a spare frame, and not otherwise.
  claim every frame in extent.start..extent.end {
    (any range in result { range.fetch.has(frame) })
      == (any span in shown { is_near(frame, span, handles) })
  }

  // No frame is fetched twice.
  claim every i in 1..result.size { result[i - 1].fetch.end < result[i].fetch.start }

  var joined = List<Range>()
  for done, used in shown {
    invariant if joined.last() is some(last) {
      every span in shown[done..] { last.fetch.start <= max(span.start - handles, extent.start) }
    }

    fetch = Span {
      start: max(used.start - handles, extent.start),
      end: min(used.end + handles, extent.end),
    }

    if edit joined.last() is some(last) and fetch.start <= last.fetch.end {
      last.used.end = max(last.used.end, used.end)
      last.fetch.end = max(last.fetch.end, fetch.end)
    } else {
      joined.push(Range { used, fetch })
    }
  }

  joined
}
