// Reads the three lists back, and compares them with the model's picture of every frame.
import csv
import random
import ./model { Canvas, Edit, Seen }
import ./otio_samples

const record_start = 86_400

fn number(text: Str) -> Int { text.to_int() else panic("that isn't a number") }

fn frame_of(timecode: Str) -> Int {
  [hours, minutes, seconds, frames] = timecode.split(':').map(number) else panic("not a timecode")
  ((hours * 60 + minutes) * 60 + seconds) * 24 + frames
}

// One frame of the EDL as a finishing system would play it.
data Played { seen: List<Seen>, effect: Text? }

fn played(reel: Str, frame: Int, share: F64) -> List<Seen> {
  if reel == "BL" { [] } else { [Seen { reel, frame, share }] }
}

fn play(list: Str) -> List<Played> {
  var frames = List<Played>(), previous_reel = "", previous_out = 0
  for line in list.lines() {
    words = line.words().list()
    if words.size < 8 { continue }
    reel = words[1]
    [source_in, source_out, record_in, record_out] =
      words.last_items(4).map(frame_of) else panic("there are four")
    expect record_in == record_start + frames.size
    expect source_out - source_in == record_out - record_in

    overlap = if words[3] == "D" { number(words[4]) } else { 0 }
    expect overlap <= record_out - record_in
    if overlap == 0 and record_out > record_in and reel == previous_reel {
      expect reel != "BL" and source_in != previous_out  // The cut isn't needless.
    }

    for step in 0..record_out - record_in {
      progress = if step < overlap { F64(step) / F64(overlap) } else { 1.0 }
      var seen = played(reel, source_in + step, progress)
      if step < overlap {
        seen.append(played(previous_reel, previous_out + step, 1.0 - progress))
      }

      frames.push(Played { seen, effect: if reel.starts_with("FX") { reel } else { none } })
    }

    previous_reel = reel
    previous_out = source_out
  }

  frames
}

fn spelled(seen: [Seen]) -> List<Text> {
  seen.map(one => "{one.reel}{one.frame} at {one.share.to_fixed(6)}").sorted()
}

fn check_frames(lists: Turnover, painted: [Canvas]) {
  frames = play(lists.cuts)
  rows = csv.rows(lists.effects, ',')
  expect frames.size == painted.size
  for index, canvas in painted {
    listed = rows[1..].filter(row => frame_of(row[1]) <= record_start + index < frame_of(row[2]))
    effect = frames[index].effect else {
      expect not canvas.needs_work and listed.is_empty()
      expect spelled(frames[index].seen) == spelled(canvas.seen)
      continue
    }

    expect canvas.needs_work or canvas.has_transition
    expect listed.all(row => row[0] == effect)
    layers = listed.filter(row => row[6] != "")
    expect layers.map(row => row[6]).sorted() == canvas.seen.map(seen => seen.reel).sorted()
    for row in layers {
      shown = canvas.seen.filter(seen => seen.reel == row[6]).map(seen => seen.frame)
      if frame_of(row[1]) == record_start + index { expect shown.has(frame_of(row[7])) }
      if frame_of(row[2]) == record_start + index + 1 { expect shown.has(frame_of(row[8])) }
    }
  }
}

fn check_pulls(sheet: Str, seen: [Seen], handles: Int) {
  var wanted = Set<(Text, Int)>(), fetched = Set<(Text, Int)>()
  for one in seen {
    for frame in max(one.frame - handles, 100)..min(one.frame + handles + 1, 200) {
      _ = wanted.add((one.reel, frame))
    }
  }

  rows = csv.rows(sheet, ',')
  for row in rows[1..] {
    first = frame_of(row[3])
    end = frame_of(row[4])
    expect number(row[5]) == first - 100 and number(row[6]) == end - first
    expect wanted.has((row[0], first)) and wanted.has((row[0], end - 1))
    for frame in first..end { expect fetched.add((row[0], frame)) }
  }

  expect fetched == wanted
}

// Returns none if the episode is rightly refused.
fn check_episode(root: Edit, handles: Length) -> Turnover? {
  :stack(tracks) = root.kind else panic("an episode is a stack")
  file = otio_samples.episode(tracks.map(track => track.otio()))
  painted = List.filled_by(root.length, frame => root.paint(frame))
  seen = painted.flat_map(canvas => canvas.seen)
  choices = Choices { handles, hints: Hints { opaque: ["blurred"] } }
  if seen.any(one => one.frame < 100 or one.frame >= 200) {
    expect prepare(file, choices) fails Refusal { .. }
    return none
  }

  lists = prepare(file, choices)
  check_frames(lists, painted)
  var needed = seen
  for frame in 1..root.length { needed.append(root.sweep(frame - 1, frame)) }
  check_pulls(lists.pulls, needed, handles)
  lists
}

test "the lists agree with the model" {
  set_time_limit(120s)
  var refused = 0, with_dissolves = 0, with_effects = 0
  for seed in 0..2000 {
    var rng = random.new(u64(seed))
    lists = check_episode(model.random_stack(edit rng, "V", seed % 3), rng.below(4)) else {
      refused += 1
      continue
    }

    if lists.cuts.contains(" D  ") { with_dissolves += 1 }
    if lists.cuts.contains("FX") { with_effects += 1 }
  }

  // The random episodes have to reach each kind of outcome.
  expect 20 < refused < 400 and with_dissolves > 200 and with_effects > 200
}

test "fast nests agree with the model" {
  set_time_limit(120s)
  var interrupted = 0
  for seed in 0..1000 {
    var rng = random.new(u64(seed))
    root = model.random_time_lapse(edit rng, seed % 2)
    _ = check_episode(root, rng.below(2)) else continue
    is_seen = [0, 1].all(frame => root.paint(frame).seen.any(one => one.clip == "base"))
    if is_seen and not root.sweep(0, 1).any(one => one.clip == "base") { interrupted += 1 }
  }

  // Enough of them have to hide the long clip between two frames that show it.
  expect interrupted > 30
}
