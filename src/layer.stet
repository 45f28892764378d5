// One layer of the effects: a track of events, with nothing where it has nothing to show.
import big
import ./recording { Footage }
import ./span { Span }

// What an event plays. `auxiliary` is whatever has no frames that an EDL could name.
pub type Shot = black | auxiliary | footage(Take)

// The first and last frames that are shown. Played backward, the first is the later one. `speed` is
// for its M2 line, if it has one, and is in tenths of a frame a second.
pub data Take { first: Footage, last: Footage, speed: big.Integer? }

// The frames of the recording that it shows or skips.
pub fn Take.frames(self) -> Span {
  Span { start: min(@first.frame, @last.frame), end: max(@first.frame, @last.frame) + 1 }
}

// The frame of its recording with this number, which has to be one that it shows or skips.
fn Take.footage_at(self, frame: Int) -> Footage {
  require @frames().has(frame)

  Footage.of(@first.recording, frame) else panic("a take is inside its recording")
}

// Makes footage end on this frame of its recording. Other shots have no frames to trim.
pub fn Shot.end_on(edit self, frame: Int) {
  if edit self is :footage(shown) { shown.last = shown.footage_at(frame) }
}

pub fn Shot.start_on(edit self, frame: Int) {
  if edit self is :footage(shown) { shown.first = shown.footage_at(frame) }
}

// `effect` is the index of the rebuild that it's part of.
pub data Event { record: Span, shot: Shot, effect: Int, dissolve: Dissolve? }

// For the first `length` frames of an event, `outgoing` plays too, and fades away.
pub data Dissolve { outgoing: Shot, length: Int }

pub type Layer { pub readonly events: List<Event> }

pub fn Layer.new() -> Layer { Layer { events: [] } }

pub fn Layer.add(edit self, take event: Event) {
  require if @events.last() is some(last) { last.record.end <= event.record.start }

  @events.push(event)
}
