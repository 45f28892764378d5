// The camera's recordings, and frames that are known to be in one.
import ./media { MediaName }
import ./span { Span }
import ./timecode { Rate }

// `frames` are counted from midnight, as the recording's timecode is. No two recordings of an
// episode have the same reel.
pub data Recording { reel: Text, location: Text, rate: Rate, frames: Span }

// The name that's sure to refer to it. A sequence of images has others too.
pub fn Recording.own_name(self) -> MediaName { MediaName { text: @location } }

// A frame of a recording.
pub type Footage { pub readonly recording: Frozen<Recording>, pub readonly frame: Int }
  claim @recording.frames.start <= @frame < @recording.frames.end

// Returns none if the recording doesn't contain that frame.
pub fn Footage.of(recording: Frozen<Recording>, frame: Int) -> Footage? {
  claim (result is not none) == recording.frames.has(frame)
  claim if result is some(footage) { footage.recording == recording and footage.frame == frame }

  if recording.frames.has(frame) { Footage { recording, frame } } else { none }
}
