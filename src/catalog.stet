// Keeps one Recording for each media file, gives each its own reel, and knows what clips call it.
import ./media { Media, MediaName }
import ./recording { Recording }
import ./span { Span }
import ./timecode { Rate }

pub type Catalog {
  by_location: Map<Text, Frozen<Recording>>,
  reels: Map<Text, Int>,  // those that are taken, in capitals, each with the last suffix tried
  sequence_names: Map<Text, List<MediaName>>,  // by location
}
  claim every location, recording in @by_location {
    recording.location == location and @reels.has(recording.reel.upper_ascii())
  }

  // No two recordings have the same reel, even to a system that ignores case.
  claim every _, one in @by_location {
    every _, other in @by_location {
      one == other or one.reel.upper_ascii() != other.reel.upper_ascii()
    }
  }

pub spec fn Catalog.has(self, recording: Frozen<Recording>) -> Bool {
  @by_location.get(recording.location) == recording
}

pub fn Catalog.new() -> Catalog {
  Catalog { by_location: Map(), reels: Map(), sequence_names: Map() }
}

// Returns none if the same file was added before with another rate or other frames.
pub fn Catalog.add(edit self, media: Media, rate: Rate, frames: Span) -> Frozen<Recording>? {
  claim if result is some(added) {
    @has(added)
      and added.location == media.location()
      and added.rate == rate
      and added.frames == frames
  }

  claim every known: Frozen<Recording> {
    if (old self).has(known) { @has(known) }
  }

  location = media.location()
  if media is :images(pattern, _) {
    @sequence_names.get_or_insert(location, []).push_unique(pattern.name())
  }

  if @by_location.get(location) is some(known) {
    return if known.rate == rate and known.frames == frames { known } else { none }
  }

  reel = @take_reel(media.plain_name())
  added = Frozen.of(Recording { reel, location, rate, frames })
  @by_location[location] = added
  added
}

// Whether any of the names refers to the recording. A sequence may go by several, since from 1001
// on, a padding of 3 gives the same location as one of 4.
pub fn Catalog.is_named(self, recording: Recording, names: Set<MediaName>) -> Bool {
  names.has(recording.own_name())
    or (@sequence_names.get(recording.location) is some(others)
      and others.any(name => names.has(name)))
}

fn Catalog.take_reel(edit self, wanted: Str) -> Text {
  claim not (old @reels).has(result.upper_ascii()) and @reels.has(result.upper_ascii())
  claim not is_reserved(result)

  var reel = copy wanted
  while is_reserved(reel) or @reels.has(reel.upper_ascii()) {
    invariant every taken, _ in old @reels { @reels.has(taken) }

    edit suffix = @reels.get_or_insert(wanted.upper_ascii(), 1)
    suffix += 1
    reel = "{wanted}_{suffix}"
  }

  @reels[reel.upper_ascii()] = 1
  reel
}

// Whether the name would be taken for something other than a recording, such as an effect.
fn is_reserved(reel: Str) -> Bool {
  name = reel.upper_ascii()
  name is "BL" | "BLK" | "BLACK" | "AX" | "BARS"
    or (name.strip_prefix("FX") is some(number) and number.parse_digits(10) is not none)
}
