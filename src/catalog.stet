// Keeps one Recording for each media file, and gives each its own reel name.
import ./media { Media }
import ./recording { Recording }
import ./span { Span }
import ./timecode { Rate }
import ./timeline { Sequences }

// `reels` has the names that are taken, in capitals, each with the last suffix tried after it.
pub type Catalog {
  by_location: Map<Text, Frozen<Recording>>,
  reels: Map<Text, Int>,
  pub readonly sequences: Sequences,
}
  claim every location, recording in @by_location {
    recording.location == location and @reels.has(recording.reel.upper_ascii())
  }

  // No two recordings have the same reel, even to a system that ignores case.
  claim every _, one in @by_location {
    every _, other in @by_location {
      one == other or one.reel.upper_ascii() != other.reel.upper_ascii()
    }
  }

pub spec fn Catalog.has(self, recording: Frozen<Recording>) -> Bool {
  @by_location.get(recording.location) == recording
}

pub fn Catalog.new() -> Catalog {
  Catalog { by_location: Map(), reels: Map(), sequences: Map() }
}

// Returns none if the same file was added before with another rate or other frames.
pub fn Catalog.add(edit self, media: Media, rate: Rate, frames: Span) -> Frozen<Recording>? {
  claim if result is some(added) {
    @has(added)
      and added.location == media.location()
      and added.rate == rate
      and added.frames == frames
  }

  claim every known: Frozen<Recording> {
    if (old self).has(known) { @has(known) }
  }

  location = media.location()
  if media is :images(pattern, _) {
    _ = @sequences.get_or_insert(pattern.name(), Set()).add(location)
  }

  if @by_location.get(location) is some(known) {
    return if known.rate == rate and known.frames == frames { known } else { none }
  }

  reel = @take_reel(media.plain_name())
  added = Frozen.of(Recording { reel, location, rate, frames })
  @by_location[location] = added
  added
}

fn Catalog.take_reel(edit self, wanted: Str) -> Text {
  claim not (old @reels).has(result.upper_ascii()) and @reels.has(result.upper_ascii())
  claim not is_reserved(result)

  var reel = copy wanted
  while is_reserved(reel) or @reels.has(reel.upper_ascii()) {
    invariant every taken, _ in old @reels { @reels.has(taken) }

    edit suffix = @reels.get_or_insert(wanted.upper_ascii(), 1)
    suffix += 1
    reel = "{wanted}_{suffix}"
  }

  @reels[reel.upper_ascii()] = 1
  reel
}

// Whether the name would be taken for something other than a recording, such as an effect.
fn is_reserved(reel: Str) -> Bool {
  name = reel.upper_ascii()
  name is "BL" | "BLK" | "BLACK" | "AX" | "BARS"
    or (name.strip_prefix("FX") is some(number) and number.parse_digits(10) is not none)
}
