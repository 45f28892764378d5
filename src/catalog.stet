// Keeps one Recording for each media file, and gives each its own reel name.
import ./recording { Recording }
import ./span { Span }
import ./timecode { Rate }

// `reels` has the names that are taken, in capitals, each with the last suffix tried after it.
pub type Catalog { by_location: Map<Text, Frozen<Recording>>, reels: Map<Text, Int> }
  claim every location, recording in @by_location {
    recording.location == location and @reels.has(recording.reel.upper_ascii())
  }

  // No two recordings have the same reel, even to a system that ignores case.
  claim every _, one in @by_location {
    every _, other in @by_location {
      one == other or one.reel.upper_ascii() != other.reel.upper_ascii()
    }
  }

pub spec fn Catalog.has(self, recording: Frozen<Recording>) -> Bool {
  @by_location.get(recording.location) == recording
}

pub fn Catalog.new() -> Catalog { Catalog { by_location: Map(), reels: Map() } }

// Returns none if the same file was added before with another rate or other frames. Its reel is
// named after its location, unless another path is given.
pub fn Catalog.add(
  edit self,
  location: Str,
  rate: Rate,
  frames: Span,
  named_after: Str? = none,
) -> Frozen<Recording>? {
  claim if result is some(added) {
    @has(added) and added.location == location and added.rate == rate and added.frames == frames
  }

  claim every known: Frozen<Recording> {
    if (old self).has(known) { @has(known) }
  }

  if @by_location.get(location) is some(known) {
    return if known.rate == rate and known.frames == frames { known } else { none }
  }

  reel = @take_reel(plain_name(named_after else location))
  added = Frozen.of(Recording { reel, location, rate, frames })
  @by_location[location] = added
  added
}

fn Catalog.take_reel(edit self, wanted: Str) -> Text {
  claim not (old @reels).has(result.upper_ascii()) and @reels.has(result.upper_ascii())
  claim not is_reserved(result)

  var reel = copy wanted
  while is_reserved(reel) or @reels.has(reel.upper_ascii()) {
    invariant every taken, _ in old @reels { @reels.has(taken) }

    edit suffix = @reels.get_or_insert(wanted.upper_ascii(), 1)
    suffix += 1
    reel = "{wanted}_{suffix}"
  }

  @reels[reel.upper_ascii()] = 1
  reel
}

// Whether the name would be taken for something other than a recording, such as an effect.
fn is_reserved(reel: Str) -> Bool {
  name = reel.upper_ascii()
  name is "BL" | "BLK" | "BLACK" | "AX" | "BARS"
    or (name.strip_prefix("FX") is some(number) and number.parse_digits(10) is not none)
}

// The last part of a path or a URL. Only on the web does a `?` or a `#` end the path.
pub fn file_name(location: Str) -> Text {
  is_on_web = ["http://", "https://"].any(
    scheme => location.first_bytes(scheme.size).equals_no_case_ascii(scheme)
  )
  path = if is_on_web { location.cut('?').0.cut('#').0 } else { location }
  name = path.split_in(ascii_set("/\\")).last() else ""
  name.percent_decode() else name
}

// The file's name without its extension, in characters that are safe in an EDL's reel column.
fn plain_name(location: Str) -> Text {
  name = file_name(location)
  (stem, _) = name.cut_last('.')
  var plain = ""
  for char in stem.chars {
    plain.push_char(if char is 'a'..='z' | 'A'..='Z' | '0'..='9' { char } else { '_' })
  }

  trimmed = plain.trim_chars("_")
  if trimmed.is_empty() { "REEL" } else { trimmed }
}
