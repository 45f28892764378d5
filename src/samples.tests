// Helpers that the tests of several modules share.
import ./recording { Footage, Recording }
import ./span { Span }
import ./timecode { Rate }

// A recording at 24 frames a second that has the frames from 100 to 199.
pub fn recording(reel: Str) -> Frozen<Recording> {
  frames = Span { start: 100, end: 200 }
  Frozen.of(Recording { reel, location: "/media/{reel}.mov", rate: Rate { base: 24 }, frames })
}

pub fn footage(reel: Str, frame: Int) -> Footage {
  Footage.of(recording(reel), frame) else panic("the sample recordings don't have that frame")
}
