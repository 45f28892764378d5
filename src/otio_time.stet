// Reads OpenTimelineIO's times. Each is a float with a rate of its own, which needn't be the rate
// of the frames that it's about.
import json { Node }
import ./span { Span }
import ./timecode { Counter, Rate }
import ./timeline { Length, Position, max_frames }

// How far a time may be from a whole frame, through rounding, and still count as that frame.
const tolerance = 0.001

// Returns the time in frames at `rate`, which may have a fraction.
fn frames(time: Node, rate: Rate) -> F64 {
  written_rate = time.at("rate").float()
  if not (written_rate > 0.0) { fail time.at("rate").error("must be above 0") }

  exact_rate = Rate.of(written_rate)?.per_second() else written_rate
  time.at("value").float() * (rate.per_second() / exact_rate)
}

pub fn position(time: Node, rate: Rate) -> Position {
  exact = frames(time, rate)
  whole = exact.round().to_int(-max_frames, max_frames) else fail time.error("is out of range")
  if (exact - F64(whole)).abs() > tolerance {
    fail time.error("isn't a whole number of frames at {rate.per_second()} a second")
  }

  whole
}

// Returns the frame that a time falls in, once it's moved on by `shift` frames, and how much of
// that frame has passed.
pub fn position_within(time: Node, rate: Rate, shift: F64 = 0.0) -> (Position, F64) {
  exact = frames(time, rate) + shift
  whole = (exact + tolerance).floor().to_int(-max_frames, max_frames)
    else fail time.error("is out of range")
  (whole, max(exact - F64(whole), 0.0))
}

pub fn is_in_seconds(time: Node) -> Bool { Rate.of(time.at("rate").float()) == Rate { base: 1 } }

// Returns the frame that a time in seconds falls in. It allows less for rounding than the others
// do, since at an NTSC rate a whole second may really be just 1/1001 of a frame before the next.
pub fn frame_of_moment(time: Node, rate: Rate) -> Position {
  (frames(time, rate) + tolerance / 2.0).floor().to_int(-max_frames, max_frames)
    else fail time.error("is out of range")
}

pub fn length(time: Node, rate: Rate) -> Length {
  Length.of(position(time, rate)) else fail time.error("can't be negative")
}

// Returns a length that may have a fraction of a frame.
pub fn exact_length(time: Node, rate: Rate) -> F64 {
  exact = frames(time, rate)
  if exact < 0.0 { fail time.error("can't be negative") }
  exact
}

pub fn span(range: Node, rate: Rate) -> Span {
  start = position(range.at("start_time"), rate)
  Span { start, end: start + length(range.at("duration"), rate) }
}

// Refuses the node if it lasts so long that its timecodes would repeat, however they're counted.
pub fn check_under_a_day(node: Node, frame_count: Int, rate: Rate) {
  // Where a rate has drop-frame timecode, that has the shorter day.
  if frame_count >= Counter(rate, is_drop_frame: true).frames_in_day() {
    fail node.error("must last less than 24 hours, or timecodes would repeat")
  }
}

// Returns the last frame that a range has any of, once it's moved on by `shift` frames.
pub fn last_frame(range: Node, rate: Rate, shift: F64) -> Position {
  end = frames(range.at("start_time"), rate) + frames(range.at("duration"), rate) + shift

  // Each of the two times may have been rounded up.
  (end - 2.0 * tolerance).floor().to_int(-max_frames, max_frames)
    else fail range.error("is out of range")
}

// Returns a time's own rate, as the rate of an episode or a recording.
pub fn frame_rate(time: Node) -> Rate {
  Rate.of(time.at("rate").float()) else fail time.at("rate").error("isn't a rate that has timecode")
}
