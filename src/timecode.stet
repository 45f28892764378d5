// Frame rates, and the timecodes that name frames.

pub type TimeBase = Int where 1 <= it <= 1000

// `base` is how many frames a second of timecode counts. An NTSC rate, such as 23.976, plays them
// one part in a thousand slower than that.
pub data Rate { base: TimeBase, is_ntsc: Bool = false }

// Returns none for a rate that timecode can't count. Editors round the NTSC rates in several ways,
// so 23.98, 23.976 and 23.976023976 are all the same rate.
pub fn Rate.of(per_second: F64) -> Rate? {
  is_whole = (per_second - per_second.round()).abs() < 0.0001
  counted = if is_whole { per_second } else { per_second * 1.001 }
  base = try TimeBase.of(try counted.round().to_int())
  if is_whole { return Rate { base } }

  ntsc = Rate { base, is_ntsc: true }
  if (per_second - ntsc.per_second()).abs() < 0.005 { ntsc } else { none }
}

pub fn Rate.per_second(self) -> F64 {
  if @is_ntsc { F64(@base) * 1000.0 / 1001.0 } else { F64(@base) }
}

pub Rate is Shown {
  fn text(self) -> Text {
    if @is_ntsc { @per_second().to_fixed(3) } else { "{@base}" }
  }
}

// Only 29.97 and 59.94 have drop-frame timecode.
pub fn Rate.can_drop_frames(self) -> Bool { @is_ntsc and (@base == 30 or @base == 60) }

// A way to number frames. Drop-frame counting skips a few numbers at the start of each minute,
// except every tenth, to keep up with the clock.
pub type Counter { base: TimeBase, skipped: Int }
  where skipped == 0 or (base == 30 and skipped == 2) or (base == 60 and skipped == 4)

// A rate that has no drop-frame timecode is always counted as non-drop.
pub fn Counter.new(rate: Rate, is_drop_frame: Bool) -> Counter {
  skipped = if is_drop_frame and rate.can_drop_frames() { rate.base / 15 } else { 0 }
  Counter { base: rate.base, skipped }
}

pub fn Counter.is_drop_frame(self) -> Bool { @skipped > 0 }

fn Counter.frames_in_ten_minutes(self) -> Int { 600 * @base - 9 * @skipped }

pub fn Counter.frames_in_day(self) -> Int { 144 * @frames_in_ten_minutes() }

// A frame's timecode as one number, which counts the skipped timecodes too, and runs past midnight.
pub fn Counter.number_of(self, frame: Int) -> Int {
  tens = frame.floor_div(@frames_in_ten_minutes())
  rest = frame.floor_mod(@frames_in_ten_minutes())
  short_minutes = 9 * tens + max(rest - @skipped, 0) / (60 * @base - @skipped)
  frame + short_minutes * @skipped
}

// Returns the frame whose timecode has this number, or the next one if that number is skipped.
pub fn Counter.frame_of(self, number: Int) -> Int {
  claim @number_of(result - 1) < number <= @number_of(result)

  minutes = number.floor_div(60 * @base)
  short_minutes = minutes - minutes.floor_div(10)
  first = minutes * 60 * @base + if minutes.floor_mod(10) == 0 { 0 } else { @skipped }
  max(number, first) - short_minutes * @skipped
}

// Returns the timecode of a frame that's counted from midnight. It starts again after 24 hours.
pub fn Counter.timecode(self, frame: Int) -> Text {
  number = @number_of(frame.floor_mod(@frames_in_day()))
  seconds = number / @base
  clock = [seconds / 3600, seconds / 60 % 60, seconds % 60].map(part => part.zero_pad(2)).join(":")
  separator = if @is_drop_frame() { ";" } else { ":" }
  "{clock}{separator}{(number % @base).zero_pad(2)}"
}

// Which of a run's timecodes are drop-frame, where their rate has that. With `non_drop_cameras`,
// the episode's is, but those of recordings and black aren't.
pub type Counting = non_drop | drop_frame | non_drop_cameras

// What --drop-frame and --non-drop-cameras ask for.
pub table Counting.of(drop_frame: Bool, non_drop_cameras: Bool) -> Counting {
  false | _     => :non_drop
  true  | false => :drop_frame
  true  | true  => :non_drop_cameras
}

pub fn Counting.episode_counter(self, rate: Rate) -> Counter { Counter(rate, self != :non_drop) }

// Both finding a proxy's timecode in its original and writing the lists count a source by this.
pub fn Counting.source_counter(self, rate: Rate) -> Counter { Counter(rate, self == :drop_frame) }
