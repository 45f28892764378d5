// Reads the three lists back, and compares them with the model's picture of every frame.
import csv
import random
import ./model { Canvas, Edit, Layer, Seen }
import ./otio_samples

const record_start = 86_400

fn number(text: Str) -> Int { text.to_int() else panic("that isn't a number") }

fn frame_of(timecode: Str) -> Int {
  [hours, minutes, seconds, frames] = timecode.split(':').map(number) else panic("not a timecode")
  ((hours * 60 + minutes) * 60 + seconds) * 24 + frames
}

// One frame of the EDL as a finishing system would play it.
data Played { seen: List<Seen>, effect: Text? }

fn played(reel: Str, frame: Int, share: F64) -> List<Seen> {
  if reel == "BL" { [] } else { [Seen { reel, frame, share }] }
}

fn play(list: Str) -> List<Played> {
  var frames = List<Played>(), previous_reel = "", previous_out = 0
  for line in list.lines() {
    words = line.words().list()
    if words.size < 8 { continue }
    reel = words[1]
    [source_in, source_out, record_in, record_out] =
      words.last_items(4).map(frame_of) else panic("there are four")
    expect record_in == record_start + frames.size
    expect source_out - source_in == record_out - record_in

    overlap = if words[3] == "D" { number(words[4]) } else { 0 }
    expect overlap <= record_out - record_in
    if overlap == 0 and record_out > record_in and reel == previous_reel {
      expect reel != "BL" and source_in != previous_out  // The cut isn't needless.
    }

    for step in 0..record_out - record_in {
      progress = if step < overlap { F64(step) / F64(overlap) } else { 1.0 }
      var seen = played(reel, source_in + step, progress)
      if step < overlap {
        seen.append(played(previous_reel, previous_out + step, 1.0 - progress))
      }

      frames.push(Played { seen, effect: if reel.starts_with("FX") { reel } else { none } })
    }

    previous_reel = reel
    previous_out = source_out
  }

  frames
}

fn spelled(seen: [Seen]) -> List<Text> {
  seen.map(one => "{one.reel}{one.frame} at {one.share.to_fixed(6)}").sorted()
}

fn check_frames(lists: Turnover, painted: [Canvas]) {
  frames = play(lists.cuts)
  rows = csv.rows(lists.effects, ',')
  expect frames.size == painted.size
  for index, canvas in painted {
    if simple_dissolve_at(painted, index) is some(length) {
      expect frames[index..index + length].all(frame => frame.effect is none)
    }

    listed = rows[1..].filter(row => frame_of(row[1]) <= record_start + index < frame_of(row[2]))
    effect = frames[index].effect else {
      expect not canvas.needs_work and listed.is_empty()
      expect spelled(frames[index].seen) == spelled(canvas.seen)
      continue
    }

    expect canvas.needs_work or canvas.layers.any(layer => layer.role is :transition(_, _))
    expect listed.all(row => row[0] == effect)
    expect listed.map(row => row[4]).sorted() == canvas.layers.map(layer => layer.name).sorted()
    for row in listed { check_row(row, canvas, record_start + index) }
  }
}

// Returns the length of the dissolve that starts at this frame, if it's seen whole and alone, and
// the same footage runs on through each of its sides.
fn simple_dissolve_at(painted: [Canvas], start: Int) -> Int? {
  first = try painted[start].layers.first_where(layer => layer.role is :transition(0, _))
  :transition(_, length) = first.role else panic("it's a transition")
  for step in 0..length {
    canvas = try painted.get(start + step)
    transitions = canvas.layers.filter(layer => layer.role is :transition(_, _))
    is_simple = not canvas.needs_work
      and transitions == [Layer { ..first, role: :transition(step, length) }]
      and rewound(canvas, step) == rewound(painted[start], 0)
    if not is_simple { return none }
  }

  length
}

fn rewound(canvas: Canvas, frames: Int) -> List<Text> {
  canvas.seen.map(one => "{one.side} {one.reel}{one.frame - frames}").sorted()
}

// Checks a row of effects.csv against the canvas at one of its frames.
fn check_row(row: [Text], canvas: Canvas, frame: Int) {
  layer = canvas.layers.first_where(one => one.name == row[4]) else panic("the names match")
  is_first = frame_of(row[1]) == frame
  is_last = frame_of(row[2]) == frame + 1
  if layer.role is not :transition(_, _) { expect row[5] == layer.work }
  match layer.role {
    :footage => {
      seen = canvas.seen.first_where(one => one.clip == layer.name) else panic("it's footage")
      expect row[6] == seen.reel
      if is_first { expect frame_of(row[7]) == seen.frame }
      if is_last { expect frame_of(row[8]) == seen.frame }
    }
    :ramped(reel) => expect (row[6], frame_of(row[7]), frame_of(row[8])) == (reel, 100, 199)
    :transition(step, length) => {
      if is_first {
        expect row[5].starts_with("{layer.work}: frames {step + 1} to ")
      }

      if is_last { expect row[5].ends_with(" to {step + 1} of {length}") }
    }
    :black => expect row[6] == "BL"
    :untraceable | :other => expect row[6] == ""
  }
}

fn check_pulls(sheet: Str, seen: [Seen], handles: Int) {
  var wanted = Set<(Text, Int)>(), fetched = Set<(Text, Int)>()
  for one in seen {
    for frame in max(one.frame - handles, 100)..min(one.frame + handles + 1, 200) {
      _ = wanted.add((one.reel, frame))
    }
  }

  rows = csv.rows(sheet, ',')
  for row in rows[1..] {
    first = frame_of(row[3])
    end = frame_of(row[4])
    expect number(row[5]) == first - 100 and number(row[6]) == end - first
    expect wanted.has((row[0], first)) and wanted.has((row[0], end - 1))
    for frame in first..end { expect fetched.add((row[0], frame)) }
  }

  expect fetched == wanted
}

// The names of the layers that can't be traced to recorded frames.
fn flawed(canvas: Canvas) -> List<Text> {
  canvas.layers.filter(layer => layer.role == :untraceable).map(layer => layer.name)
    + canvas.seen.filter(one => one.frame < 100 or one.frame >= 200).map(one => one.clip)
}

// Each flawed item has to be named once, at the first frame where it's seen.
fn check_refusal(reasons: [Text], painted: [Canvas]) {
  var wanted = Map<Text, Int>()
  for index, canvas in painted {
    for name in flawed(canvas) { _ = wanted.get_or_insert(name, record_start + index) }
  }

  named = Map.of(reasons, reason => {
    [timecode, path, _] = reason.split_text(": ").list() else panic("a reason has three parts")
    (copy path.words().last() else "", frame_of(timecode))
  })

  expect named == wanted and reasons.size == wanted.size
}

fn needed_frames(root: Edit, painted: [Canvas]) -> List<Seen> {
  var needed = painted.flat_map(canvas => canvas.seen)
  for frame in 1..root.length { needed.append(root.sweep(frame - 1, frame)) }
  for layer in painted.flat_map(canvas => canvas.layers) {
    :ramped(reel) = layer.role else continue
    for frame in 100..200 { needed.push(Seen { reel, frame }) }
  }

  needed
}

// Returns none if the episode is rightly refused.
fn check_episode(root: Edit, handles: Length) -> Turnover? {
  :stack(tracks) = root.kind else panic("an episode is a stack")
  file = otio_samples.episode(tracks.map(track => track.otio()))
  painted = List.filled_by(root.length, frame => root.paint(frame))
  hints = Hints {
    opaque: ["blurred", "card"],
    ignored: ["graded", "burn_in"],
    with_alpha: root.with_alpha(),
  }

  lists = prepare(file, Choices { handles, hints }) catch Refusal { reasons } {
    expect not reasons.is_empty()
    check_refusal(reasons, painted)
    return none
  }

  expect painted.all(canvas => flawed(canvas).is_empty())
  check_frames(lists, painted)
  check_pulls(lists.pulls, needed_frames(root, painted), handles)
  lists
}

test "the lists agree with the model" {
  set_time_limit(120s)
  var refused = 0, with_dissolves = 0, with_effects = 0, works = Set<Text>()
  for seed in 0..2000 {
    var rng = random.new(u64(seed))
    lists = check_episode(model.random_stack(edit rng, "V", seed % 3), rng.below(4)) else {
      refused += 1
      continue
    }

    if lists.cuts.contains(" D  ") { with_dissolves += 1 }
    if lists.cuts.contains("FX") { with_effects += 1 }
    for row in csv.rows(lists.effects, ',') { _ = works.add(row[5].words().first() else "") }
  }

  // The random episodes have to reach each kind of outcome.
  expect 20 < refused < 400 and with_dissolves > 200 and with_effects > 200
  expect ["alpha", "card", "title", "freeze", "speed", "Wipe:"].all(work => works.has(work))
}

test "fast nests agree with the model" {
  set_time_limit(120s)
  var interrupted = 0
  for seed in 0..1000 {
    var rng = random.new(u64(seed))
    root = model.random_time_lapse(edit rng, seed % 2)
    _ = check_episode(root, rng.below(2)) else continue
    is_seen = [0, 1].all(frame => root.paint(frame).seen.any(one => one.clip == "base"))
    if is_seen and not root.sweep(0, 1).any(one => one.clip == "base") { interrupted += 1 }
  }

  // Enough of them have to hide the long clip between two frames that show it.
  expect interrupted > 30
}
