// The timecodes that the lists use, for the episode and for its recordings.
import ./recording { Recording }
import ./timecode { Counter, Counting, Rate }

// `rate` and `start` are the episode's.
pub data Clocks { rate: Rate, start: Int, counting: Counting }

// Counts the frames of the episode.
pub fn Clocks.counter(self) -> Counter { @counting.episode_counter(@rate) }

// Counts the frames of a recording, or of black, at this rate.
pub fn Clocks.source_counter(self, rate: Rate) -> Counter { @counting.source_counter(rate) }

pub fn Clocks.record(self, frame: Int) -> Text { @counter().timecode(@start + frame) }

pub fn Clocks.source(self, recording: Recording, frame: Int) -> Text {
  @source_counter(recording.rate).timecode(frame)
}
