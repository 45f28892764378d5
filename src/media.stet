// The files that a recording is kept in, and how the lists spell them.

pub type Media = movie(url: Text) | images(Pattern, Numbers)

// The path of each image in a sequence: `head`, a number that's padded to `digits`, and `tail`.
pub data Pattern { head: Text, digits: Int, tail: Text }

// The numbers of a sequence's first and last frames. It has an image for every `step` of them.
pub data Numbers { first: Int, last: Int, step: Int }

// What a clip calls its media, which doesn't say which frames that has. So it isn't a location: any
// number of sequences may go by the name R1.####.dpx. The catalog knows each recording's names.
pub data MediaName { text: Text }

fn Pattern.path(self, number: Str) -> Text { "{@head}{number}{@tail}" }

pub fn Pattern.name(self) -> MediaName { MediaName { text: @path("#".repeat(@digits)) } }

// What tells a recording from every other. A folder may hold several runs of images with one name,
// so a sequence's has its numbers, as in R1.[1001-1100].dpx or R1.[1001-1100x2].dpx.
pub fn Media.location(self) -> Text {
  match self {
    :movie(url) => url
    :images(pattern, Numbers { first, last, step }) => {
      stride = if step == 1 { "" } else { "x{step}" }
      pattern.path("[{first.zero_pad(pattern.digits)}-{last.zero_pad(pattern.digits)}{stride}]")
    }
  }
}

// The last part of a path or a URL. Only on the web does a `?` or a `#` end the path.
pub fn file_name(location: Str) -> Text {
  is_on_web = ["http://", "https://"].any(
    scheme => location.first_bytes(scheme.size).equals_no_case_ascii(scheme)
  )
  path = if is_on_web { location.cut('?').0.cut('#').0 } else { location }
  name = path.split_in(ascii_set("/\\")).last() else ""
  name.percent_decode() else name
}

// The file's name without its extension, in characters that are safe in an EDL's reel column.
// It has a `_` for each digit of an image's number, so that it's the same for any range of them.
pub fn Media.plain_name(self) -> Text {
  name = match self {
    :movie(url) => file_name(url)
    :images(pattern, _) => file_name(pattern.path("_".repeat(pattern.digits)))
  }

  (stem, _) = name.cut_last('.')
  var plain = ""
  for char in stem.chars {
    plain.push_char(if char is 'a'..='z' | 'A'..='Z' | '0'..='9' { char } else { '_' })
  }

  trimmed = plain.trim_chars("_")
  if trimmed.is_empty() { "REEL" } else { trimmed }
}
