// Finds where an item starts in its content: the first frame that's shown, and how much of that
// frame has already passed.
import json { Node }
import ./otio_media { active_reference, rate_holder, used_range }
import ./otio_time
import ./timecode { Counting, Rate }
import ./timeline { Length, Position }

// With no trim, all of the nest plays, so backward it starts at its last frame.
pub fn of_nest(nest: Node, rate: Rate, length: Length, speed: F64) -> (Position, F64) {
  trim = nest.at("source_range")
  if trim.has_value() {
    return otio_time.position_within(trim.at("start_time"), rate)
  }

  (if speed < 0.0 { length - 1 } else { 0 }, 0.0)
}

// Where a clip starts in the recording that it's followed to, which is at `rate`. It keeps its
// timecode there. Taken in real time, 10:00:00:00 at 24 would be 36 seconds off at 23.976.
pub fn of_clip(clip: Node, rate: Rate, speed: F64, counting: Counting) -> (Position, F64) {
  own_rate = timecode_rate(clip) else rate
  if own_rate == rate { return in_real_time(clip, rate, speed) }

  // Once the skipped timecodes are counted too, a second has `base` numbers at either rate.
  (frame, _) = in_real_time(clip, own_rate, speed)
  skipped = counting.source_counter(own_rate).number_of(frame) - frame
  shift = F64(skipped * rate.base) / F64(own_rate.base)
  (number, head) = in_real_time(clip, Rate { ..own_rate, base: rate.base }, speed, shift)

  counter = counting.source_counter(rate)
  start = counter.frame_of(number)
  (start, if counter.number_of(start) == number { head } else { 0.0 })
}

// Where a clip starts in real time, in frames at `rate`, once it's moved on by `shift` of them.
fn in_real_time(clip: Node, rate: Rate, speed: F64, shift: F64 = 0.0) -> (Position, F64) {
  range = used_range(clip)
  if speed < 0.0 and not clip.at("source_range").has_value() {
    return (otio_time.last_frame(range, rate, shift), 0.0)
  }

  otio_time.position_within(range.at("start_time"), rate, shift)
}

// A start that counts frames of the clip's active media is a timecode at that rate. If that media
// gives no rate, the start's own stands for it. Returns none for any other, such as one in seconds.
fn timecode_rate(clip: Node) -> Rate? {
  start_time = used_range(clip).at("start_time")
  if otio_time.is_in_seconds(start_time) { return none }
  rate = try Rate.of(start_time.at("rate").float())
  rated = rate_holder(active_reference(clip)) catch _ { return rate }
  given = rated.at("rate").as_float() else return rate
  if Rate.of(given) == rate { rate } else { none }
}
