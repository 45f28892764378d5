// The flat list: one track of events, which grows at its end and rejoins needless cuts.
import ./dissolve { Dissolve }
import ./recording { Footage, Recording }
import ./span { Span }

// What an event plays, from its first frame on, at normal speed. `rebuild` stands in for an effect
// that was set aside, and has that effect's index.
pub type Source = black | footage(Footage) | rebuild(Int)

// Whether `later` is what this source shows after it has played for `frames`.
pub fn Source.leads_to(self, later: Source, frames: Int) -> Bool {
  match self {
    :black | :rebuild(_) => later == self
    :footage(first) => {
      later is :footage(next)
        and next.frame == first.frame + frames
        and next.recording == first.recording
    }
  }
}

// Whether the source can play for this long without running off the end of its recording.
pub spec fn Source.lasts(self, frames: Int) -> Bool {
  match self {
    :black | :rebuild(_) => true
    :footage(first) => first.frame + frames <= first.recording.frames.end
  }
}

// Whether the source plays that frame of the recording, if it runs for `length` frames.
pub spec fn Source.plays(self, length: Int, recording: Frozen<Recording>, frame: Int) -> Bool {
  self is :footage(first)
    and first.recording == recording
    and first.frame <= frame < first.frame + length
}

// `record` is the event's place in the episode, whose first frame is 0.
pub data Event { record: Span, source: Source, dissolve: Dissolve<Source>? = none }

pub spec fn Event.plays(self, recording: Frozen<Recording>, frame: Int) -> Bool {
  @source.plays(@record.end - @record.start, recording, frame)
    or (@dissolve is some(dissolve) and dissolve.outgoing.plays(dissolve.length, recording, frame))
}

// Whether the cut between two neighbors changes nothing.
fn Event.runs_into(self, next: Event) -> Bool {
  next.dissolve is none and @source.leads_to(next.source, @record.length())
}

// What a viewer would say, apart from how the code decides it.
spec fn is_needless_cut(before: Event, after: Event) -> Bool {
  if after.dissolve is not none { return false }
  if before.source is :black and after.source is :black { return true }
  before.source is :footage(earlier)
    and after.source is :footage(later)
    and earlier.recording == later.recording
    and later.frame - earlier.frame == after.record.start - before.record.start
}

pub type CutList { pub readonly events: List<Event>, pub readonly length: Int }
  // The events cover the frames from 0 to `length`, with no gap and no overlap.
  claim if @events.size == 0 {
    @length == 0
  } else {
    @events[0].record.start == 0 and @events[@events.size - 1].record.end == @length
  }
  claim every i in 1..@events.size { @events[i - 1].record.end == @events[i].record.start }
  claim every event in @events { 0 <= event.record.start < event.record.end <= @length }
  claim every frame in 0..@length {
    any event in @events { event.record.start <= frame < event.record.end }
  }

  // No event reaches beyond its recording.
  claim every event in @events { event.source.lasts(event.record.end - event.record.start) }

  // A dissolve is inside its event, and its outgoing side is inside its recording too.
  claim every event in @events {
    if event.dissolve is some(dissolve) {
      0 < dissolve.length <= event.record.end - event.record.start
        and dissolve.outgoing.lasts(dissolve.length)
    }
  }

  // No cut is needless.
  claim every i in 1..@events.size { not is_needless_cut(@events[i - 1], @events[i]) }

pub fn CutList.new() -> CutList {
  claim result.length == 0

  CutList { events: [], length: 0 }
}

// Adds one frame, as part of the last event if that runs into it.
pub fn CutList.add_frame(edit self, source: Source) {
  claim @length == old @length + 1

  next = Event { record: Span { start: @length, end: @length + 1 }, source }
  if @events.last() is some(last) and last.runs_into(next) {
    @events[@events.size - 1].record.end = next.record.end
  } else {
    @events.push(next)
  }

  @length += 1
}

// Adds the frames of a dissolve, as the start of a new event.
pub fn CutList.add_dissolve(edit self, dissolve: Dissolve<Source>, incoming: Source) {
  proved require dissolve.length > 0
  proved require dissolve.outgoing.lasts(dissolve.length) and incoming.lasts(dissolve.length)
  claim @length == old @length + dissolve.length

  record = Span { start: @length, end: @length + dissolve.length }
  @events.push(Event { record, source: incoming, dissolve })
  @length = record.end
}
