// Checks how the lists name sequences of images and files on the web, and which of them go
// together.
import random
import ./otio_samples { Scan }
import ./sheet_rows { number, pull_rows }
import ./turnover { Choices, Turnover, prepare }

// A clip of a scan of 20 frames, from `start`, for 4 of the episode's. All of its times are at 24.
fn short_clip(scan: Scan, start: Int) -> Text {
  whole = otio_samples.untrimmed_clip("scan", scan.media(otio_samples.range(100, 20)))
  otio_samples.trimmed(whole, 100 + start, 4)
}

// The numbers of the images that such a clip shows or skips.
fn needed_images(scan: Scan, start: Int) -> List<Int> {
  (pace, step) = (if scan.rate == 48.0 { 2 } else { 1 }, scan.step else 1)
  List.filled_by(3 * pace + 1, frame => scan.first + (start * pace + frame) / step * step)
}

// The numbers of the images that someone would fetch, with only pulls.csv to go by.
fn fetched_images(sheet: Str) -> Set<Int> {
  var numbers = Set<Int>()
  for row in pull_rows(sheet) {
    expect row.file.starts_with("/scans/R1.[") and row.file.ends_with("].dpx")
    fields = row.file.split_in(ascii_set("[-x]")).list()
    (first, last, step) = (number(fields[1]), number(fields[2]), fields[3].to_int() else 1)
    for frame in row.offset..row.offset + row.frames {
      expect first + frame <= last
      _ = numbers.add(first + frame / step * step)
    }
  }

  numbers
}

test "pulls.csv names just the images that are needed, whatever else has their name" {
  one = Scan { first: 1001, step: each(1, 2), rate: each(24.0, 48.0) }
  other = each(one, Scan { first: each(1, 1021, 86_400), step: each(1, 3), rate: each(24.0, 48.0) })
  start = each(0, 4, 16)
  file = otio_samples.episode([otio_samples.track([short_clip(one, 0), short_clip(other, start)])])
  lists = prepare(file, Choices { handles: 0 })
  expect fetched_images(lists.pulls) == Set.of(needed_images(one, 0) + needed_images(other, start))
}

// The same name, or one that differs in one part.
fn renamed(edit rng: random.Rng, scan: Scan) -> Scan {
  match rng.below(8) {
    0 => Scan { ..scan, folder: "/other" }
    1 => Scan { ..scan, prefix: "R2." }
    2 => Scan { ..scan, padding: [3, 5][rng.below(2)] }
    3 => Scan { ..scan, suffix: ".exr" }
    else => scan
  }
}

// A clip with no trim. Its folder may be written with or without a slash.
fn whole_clip(edit rng: random.Rng, scan: Scan, first: Int, available: Str) -> Text {
  folder = "{scan.folder}{["", "/"][rng.below(2)]}"
  otio_samples.untrimmed_clip("scan", Scan { ..scan, folder, first }.media(available))
}

// How the lists write 100 images from `first`. From 1001, a padding of 3 looks like one of 4.
fn location(scan: Scan, first: Int) -> Text {
  numbers = "{first.zero_pad(scan.padding)}-{(first + 99).zero_pad(scan.padding)}"
  "{scan.folder}/{scan.prefix}[{numbers}]{scan.suffix}"
}

test "hidden images with no range keep apart each sequence with their name, and no other" {
  usual = Scan { step: none, rate: none }
  for seed in 0..1000 {
    var rng = random.new(u64(seed))
    name = renamed(edit rng, usual)
    unmeasured =
      otio_samples.trimmed(whole_clip(edit rng, name, [1, 1001][rng.below(2)], "null"), 30, 5)
    nest = otio_samples.stack([unmeasured])
    choice = rng.below(4)
    lower = [unmeasured, nest, otio_samples.with_ramp(nest), otio_samples.disabled(nest)][choice]

    // Each sequence that's seen has two ranges to fetch, or one if they're joined.
    var shots = List<Text>(), wanted = Map<Text, Int>()
    for _ in 0..4 {
      (own, first) = (renamed(edit rng, usual), [1, 1001, 5001][rng.below(3)])
      whole = whole_clip(edit rng, own, first, otio_samples.range(0, 100))
      shots.append([otio_samples.trimmed(whole, 10, 5), otio_samples.trimmed(whole, 50, 5)])
      edit count = wanted.get_or_insert(location(own, first), 1)
      if own == name and choice < 3 { count = 2 }
    }

    file = otio_samples.episode([lower, otio_samples.track(shots)])
    var counts = Map<Text, Int>()
    for row in pull_rows(prepare(file, Choices { handles: 0, max_gap: 100 }).pulls) {
      counts.increment(row.file)
    }

    expect counts == wanted
  }
}

// The lists for a movie in this folder, or a sequence of images, with `ending` after its name.
fn lists_of_file(folder: Str, is_sequence: Bool, ending: Str) -> Turnover {
  available = otio_samples.range(0, 10)
  media = if is_sequence {
    Scan { folder, suffix: "_v2.dpx{ending}", first: 1 }.media(available)
  } else {
    otio_samples.movie("{folder}/A%3F1%23b.mxf{ending}", available)
  }

  shot = otio_samples.untrimmed_clip("shot", media)
  file = otio_samples.episode([otio_samples.track([shot, otio_samples.at_speed(shot, 0.5)])])
  prepare(file, Choices { handles: 0, wants_layers: true })
}

// Up to six pieces of a path or a query, after a `?` or a `#`.
fn random_ending(edit rng: random.Rng) -> Text {
  pieces = ["?", "#", "/", `\\`, ".", "=", "&", "%2F", "%", "sig", "b.c"]
  var ending = copy pieces[rng.below(2)]
  for _ in 0..rng.below(7) { ending.add(pieces[rng.below(pieces.size)]) }
  ending
}

test "a file on the web has the names that it would have on a disk, whatever follows its path" {
  folder = each("http://store.example", "https://store.example:8443/cam", "HTTPS://STORE.EXAMPLE")
  is_sequence = each(false, true)
  local = lists_of_file("/cam", is_sequence, "")
  for seed in 0..100 {
    var rng = random.new(u64(seed))
    ending = if seed == 0 { "" } else { random_ending(edit rng) }
    lists = lists_of_file(folder, is_sequence, ending)
    expect lists == Turnover { ..local, pulls: lists.pulls }

    var rows = pull_rows(local.pulls)
    rows[0].file = rows[0].file.replace("/cam", folder) + ending.replace(`\\`, `\`)
    expect pull_rows(lists.pulls) == rows
  }
}

test "anywhere else, a question mark or a hash is part of a file's name" {
  folder = each("/cam", "file:///cam", "s3://cam", "httpd://cam", "http", "/copy/https://cam")
  mark = each("?", "#")
  cuts = lists_of_file(folder, false, "{mark}2.mov").cuts
  expect cuts.contains("001  A_1_b_mxf_2 V")
  expect cuts.contains("* FROM CLIP NAME: A?1#b.mxf{mark}2.mov\n")
}
