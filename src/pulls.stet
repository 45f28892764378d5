// Works out which frames to fetch from each recording.
import ./cut_list { Source }
import ./flatten { Flattened }
import ./rebuilds { Rebuild }
import ./recording { Recording }
import ./span { Span }
import ./timeline { Length }

// Frames that the episode shows.
pub data Need { recording: Frozen<Recording>, frames: Span } where frames.start < frames.end

// `used` runs from the first frame that's shown to the last, and `fetch` adds the spare frames.
pub data Range { used: Span, fetch: Span }

pub data Pull { recording: Frozen<Recording>, ranges: List<Range> }

pub spec fn is_needed(needs: [Need], recording: Frozen<Recording>, frame: Int) -> Bool {
  any need in needs {
    need.recording == recording and need.frames.start <= frame < need.frames.end
  }
}

pub fn needs_of(flat: Flattened) -> List<Need> {
  claim every recording: Frozen<Recording>, frame: Int {
    is_needed(result, recording, frame) == flat.takes(recording, frame)
  }

  var needs = List<Need>()
  for done, event in flat.cuts.events {
    invariant every recording: Frozen<Recording>, frame: Int {
      is_needed(needs, recording, frame)
        == any earlier in flat.cuts.events[..done] { earlier.plays(recording, frame) }
    }

    add_source(edit needs, event.source, event.record.length())
    if event.dissolve is some(dissolve) {
      add_source(edit needs, dissolve.outgoing, dissolve.length)
    }
  }

  for done, rebuild in flat.rebuilds {
    invariant every recording: Frozen<Recording>, frame: Int {
      is_needed(needs, recording, frame)
        == ((any event in flat.cuts.events { event.plays(recording, frame) })
          or any earlier in flat.rebuilds[..done] { earlier.spans(recording, frame) })
    }

    add_rebuild(edit needs, rebuild)
  }

  needs
}

fn add_rebuild(edit needs: List<Need>, rebuild: Rebuild) {
  claim every recording: Frozen<Recording>, frame: Int {
    is_needed(needs, recording, frame)
      == (is_needed(old needs, recording, frame) or rebuild.spans(recording, frame))
  }

  for done, element in rebuild.elements {
    invariant every recording: Frozen<Recording>, frame: Int {
      is_needed(needs, recording, frame)
        == (is_needed(old needs, recording, frame)
          or any earlier in rebuild.elements[..done] { earlier.spans(recording, frame) })
    }

    (first, last) = element.footage() else continue
    needs.push(Need { recording: first.recording, frames: span.between(first.frame, last.frame) })
  }
}

fn add_source(edit needs: List<Need>, source: Source, length: Int) {
  :footage(first) = source else return
  frames = Span { start: first.frame, end: first.frame + length }
  needs.push(Need { recording: first.recording, frames })
}

pub spec fn Pull.has(self, frame: Int) -> Bool {
  any range in @ranges { range.fetch.start <= frame < range.fetch.end }
}

// Whether each has frames, and they're in order with frames left out between them.
pub spec fn are_apart(in_order: [Range]) -> Bool {
  (every range in in_order { range.fetch.start < range.fetch.end })
    and every i in 1..in_order.size { in_order[i - 1].fetch.end < in_order[i].fetch.start }
}

pub spec fn Pull.is_tidy(self) -> Bool {
  are_apart(@ranges) and every range in @ranges { @recording.frames.contains(range.fetch) }
}

// Whether no frame is fetched twice, or from beyond its recording.
pub spec fn is_tidy(planned: [Pull]) -> Bool {
  (every pull in planned { pull.is_tidy() }) and every j in 0..planned.size {
    every i in 0..j { planned[i].recording != planned[j].recording }
  }
}

pub spec fn fetches(planned: [Pull], recording: Frozen<Recording>, frame: Int) -> Bool {
  any pull in planned { pull.recording == recording and pull.has(frame) }
}

// Whether the frame was recorded, and is needed or is a spare frame.
pub spec fn is_wanted(
  needs: [Need],
  handles: Int,
  recording: Frozen<Recording>,
  frame: Int,
) -> Bool {
  recording.frames.start <= frame < recording.frames.end and any need in needs {
    need.recording == recording and is_near(frame, need.frames, handles)
  }
}

// Returns a Pull for each recording that's needed, in the order of their reels.
pub fn plan(needs: [Need], handles: Length) -> List<Pull> {
  claim every recording: Frozen<Recording>, frame: Int {
    fetches(result, recording, frame) == is_wanted(needs, handles, recording, frame)
  }

  // No frame is fetched twice, or from beyond its recording.
  claim is_tidy(result)

  var pulls = List<Pull>()
  groups = needs.group_by(need => need.recording)
  for recording, group in groups {
    invariant every need in needs {
      _rest.has(need.recording) or any pull in pulls { pull.recording == need.recording }
    }

    invariant every pull in pulls {
      every frame: Int {
        pull.has(frame) == is_wanted(needs, handles, pull.recording, frame)
      }
    }

    pulls.push(pull_of(recording, group, handles))
  }

  pulls.sorted_by(pull => pull.recording.reel[..])
}

fn pull_of(recording: Frozen<Recording>, needs: [Need], handles: Length) -> Pull {
  proved require every need in needs { need.recording == recording }
  claim result.recording == recording and result.is_tidy()
  claim every frame: Int {
    result.has(frame) == is_wanted(needs, handles, recording, frame)
  }

  shown = needs.map(need => need.frames).sorted_by(span => span.start)
  Pull { recording, ranges: ranges(shown, recording.frames, handles) }
}

spec fn is_near(frame: Int, span: Span, handles: Int) -> Bool {
  span.start - handles <= frame < span.end + handles
}

// Adds `handles` spare frames at each end of each span, as far as the recording's `extent` allows,
// and joins the ranges that then meet.
fn ranges(shown: [Span], extent: Span, handles: Length) -> List<Range> {
  require every span in shown { extent.contains(span) }
  require shown.is_sorted_by(span => span.start)
  proved require every span in shown { span.start < span.end }

  // No range is empty.
  claim every range in result { range.fetch.start < range.fetch.end }

  // Nothing is fetched from beyond the recording.
  claim every range in result { extent.contains(range.fetch) }

  // A frame of the recording is fetched if it's shown or is a spare frame, and not otherwise.
  claim every frame in extent.start..extent.end {
    (any range in result { range.fetch.has(frame) })
      == (any span in shown { is_near(frame, span, handles) })
  }

  // The spare frames are counted from frames that are shown.
  claim every range in result {
    range.fetch.start == max(range.used.start - handles, extent.start)
      and range.fetch.end == min(range.used.end + handles, extent.end)
      and (any span in shown { span.start == range.used.start })
      and any span in shown { span.end == range.used.end }
  }

  // No frame is fetched twice.
  claim every i in 1..result.size { result[i - 1].fetch.end < result[i].fetch.start }

  var joined = List<Range>()
  for done, used in shown {
    invariant if joined.last() is some(last) {
      every span in shown[done..] { last.fetch.start <= max(span.start - handles, extent.start) }
    }

    fetch = Span {
      start: max(used.start - handles, extent.start),
      end: min(used.end + handles, extent.end),
    }

    if edit joined.last() is some(last) and fetch.start <= last.fetch.end {
      last.used.end = max(last.used.end, used.end)
      last.fetch.end = max(last.fetch.end, fetch.end)
    } else {
      joined.push(Range { used, fetch })
    }
  }

  joined
}
