// One layer of the effects: a track of events, with nothing where it has nothing to show.
import big
import ./dissolve { Dissolve }
import ./recording { Footage, Recording }
import ./span { Span }
import ./visibility { is_between }

// What an event plays. `auxiliary` is whatever has no frames that an EDL could name.
pub type Shot = black | auxiliary | footage(Take)

// The first and last frames that are shown. Played backward, the first is the later one. `speed` is
// for its M2 line, if it has one, and is in tenths of a frame a second.
pub data Take { first: Footage, last: Footage, speed: big.Integer? }

pub spec fn Shot.names(self, recording: Frozen<Recording>, frame: Int) -> Bool {
  self is :footage(shown)
    and shown.first.recording == recording
    and is_between(frame, shown.first.frame, shown.last.frame)
}

// The frames of the recording that it shows or skips.
pub fn Take.frames(self) -> Span {
  claim every frame: Int {
    result.has(frame) == is_between(frame, @first.frame, @last.frame)
  }

  span.between(@first.frame, @last.frame)
}

// The frame of its recording with this number, which has to be one that it shows or skips.
fn Take.footage_at(self, frame: Int) -> Footage {
  require @frames().has(frame)

  Footage.of(@first.recording, frame) else panic("a take is inside its recording")
}

// Makes footage end on this frame of its recording. Other shots have no frames to trim.
pub fn Shot.end_on(edit self, frame: Int) {
  if edit self is :footage(shown) { shown.last = shown.footage_at(frame) }
}

pub fn Shot.start_on(edit self, frame: Int) {
  if edit self is :footage(shown) { shown.first = shown.footage_at(frame) }
}

// `effect` is the index of the rebuild that it's part of. It `has_work` if any is listed for its
// clip, or for a track or a nest around that.
pub data LayerEvent {
  record: Span,
  shot: Shot,
  effect: Int,
  has_work: Bool,
  dissolve: Dissolve<Shot>?,
}

pub spec fn LayerEvent.names(self, recording: Frozen<Recording>, frame: Int) -> Bool {
  @shot.names(recording, frame)
    or (@dissolve is some(dissolve) and dissolve.outgoing.names(recording, frame))
}

// Whether the cut between two neighbors changes nothing, and no work starts or ends there.
fn LayerEvent.runs_into(self, next: LayerEvent) -> Bool {
  if @effect != next.effect or @record.end != next.record.start { return false }
  if @has_work or next.has_work or next.dissolve is not none { return false }
  if @shot is :footage(earlier) and next.shot is :footage(later) {
    earlier.first.recording == later.first.recording and earlier.last.frame + 1 == later.first.frame
  } else {
    @shot is :black and next.shot is :black
  }
}

pub type Layer { pub readonly events: List<LayerEvent> }
  // The events are in order, and don't overlap.
  claim every i in 1..@events.size { @events[i - 1].record.end <= @events[i].record.start }

pub spec fn Layer.names(self, recording: Frozen<Recording>, frame: Int) -> Bool {
  any event in @events { event.names(recording, frame) }
}

pub fn Layer.new() -> Layer { Layer { events: [] } }

// Adds the event at its end, as part of the last one if that runs into it.
pub fn Layer.add(edit self, take event: LayerEvent) {
  require if @events.last() is some(last) { last.record.end <= event.record.start }
  claim every recording: Frozen<Recording>, frame: Int {
    if @names(recording, frame) {
      (old self).names(recording, frame) or (old event).names(recording, frame)
    }
  }

  if edit @events.last() is some(last) and last.runs_into(event) {
    last.record.end = event.record.end
    if edit last.shot is :footage(earlier) and event.shot is :footage(later) {
      earlier.last = later.last
    }
  } else {
    @events.push(event)
  }
}
