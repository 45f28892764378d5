// Reads the three lists or a refusal back, and compares them with the model's picture of each
// frame.
import ./model { Canvas, Edit, Layer, Seen }
import ./setups { Setup }
import ./sheet_rows { EffectRow, effect_rows, number, pull_rows }
import ./turnover { Turnover }

// One frame of the EDL as a finishing system would play it.
pub data Played { seen: List<Seen>, effect: Text? }

fn played(reel: Str, frame: Int, share: F64) -> List<Seen> {
  if reel == "BL" { [] } else { [Seen { reel, frame, share }] }
}

pub fn play(setup: Setup, list: Str) -> List<Played> {
  var frames = List<Played>(), previous_reel = "", previous_out = 0
  for line in list.lines() {
    words = line.words().list()
    if words.size < 8 { continue }
    reel = words[1]
    times = words.last_items(4)
    (source_in, source_out) = (setup.source(reel, times[0]), setup.source(reel, times[1]))
    (record_in, record_out) = (setup.record(times[2]), setup.record(times[3]))
    expect record_in == frames.size
    if reel.starts_with("FX") { expect times[0] == times[2] }
    expect source_out - source_in == record_out - record_in

    overlap = if words[3] == "D" { number(words[4]) } else { 0 }
    expect overlap <= record_out - record_in
    if overlap == 0 and record_out > record_in and reel == previous_reel {
      expect reel != "BL" and source_in != previous_out  // The cut isn't needless.
    }

    for step in 0..record_out - record_in {
      progress = if step < overlap { F64(step) / F64(overlap) } else { 1.0 }
      var seen = played(reel, source_in + step, progress)
      if step < overlap {
        seen.append(played(previous_reel, previous_out + step, 1.0 - progress))
      }

      frames.push(Played { seen, effect: if reel.starts_with("FX") { reel } else { none } })
    }

    previous_reel = reel
    previous_out = source_out
  }

  frames
}

// The first FCM line is the episode's. Any other changes the count, for the edit line right after
// it.
pub fn check_modes(setup: Setup, list: Str) {
  lines = list.lines()
  var drops = setup.is_drop_frame
  expect lines[1] == mode_line(drops)
  for index in 2..lines.size {
    words = lines[index].words().list()
    if lines[index].starts_with("FCM") {
      drops = not drops
      expect lines[index] == mode_line(drops) and lines[index + 1].words().count() >= 8
    } else if words.size >= 8 {
      expect words.last_items(4)[0].contains(";") == drops
    }
  }
}

fn mode_line(drops: Bool) -> Str {
  if drops { "FCM: DROP FRAME" } else { "FCM: NON-DROP FRAME" }
}

fn spelled(seen: [Seen]) -> List<Text> {
  seen.map(one => "{one.reel}{one.frame} at {one.share.to_fixed(6)}").sorted()
}

pub fn check_frames(setup: Setup, lists: Turnover, painted: [Canvas]) {
  frames = play(setup, lists.cuts)
  rows = effect_rows(lists.effects)
  expect frames.size == painted.size
  for index, canvas in painted {
    if simple_dissolve_at(painted, index) is some(length) {
      expect frames[index..index + length].all(frame => frame.effect is none)
    }

    listed = rows.filter(row => setup.record(row.record_in) <= index < setup.record(row.record_out))
    effect = frames[index].effect else {
      expect not canvas.needs_work and listed.is_empty()
      expect spelled(frames[index].seen) == spelled(canvas.seen)
      continue
    }

    expect canvas.needs_work or canvas.layers.any(layer => layer.role is :transition(_, _))
    expect listed.all(row => row.effect == effect)
    expect listed.map(row => row.item).sorted() == canvas.layers.map(layer => layer.name).sorted()
    for row in listed { check_row(setup, row, canvas, index) }
  }
}

// Returns the length of the dissolve that starts at this frame, if it's seen whole and alone, and
// the same footage runs on through each of its sides.
fn simple_dissolve_at(painted: [Canvas], start: Int) -> Int? {
  first = try painted[start].layers.first_where(layer => layer.role is :transition(0, _))
  :transition(_, length) = first.role else panic("it's a transition")
  for step in 0..length {
    canvas = try painted.get(start + step)
    transitions = canvas.layers.filter(layer => layer.role is :transition(_, _))
    is_simple = not canvas.needs_work
      and transitions == [Layer { ..first, role: :transition(step, length) }]
      and rewound(canvas, step) == rewound(painted[start], 0)
    if not is_simple { return none }
  }

  length
}

fn rewound(canvas: Canvas, frames: Int) -> List<Text> {
  canvas.seen.map(one => "{one.side} {one.reel}{one.frame - frames}").sorted()
}

// Checks a row of effects.csv against the canvas at one of its frames.
fn check_row(setup: Setup, row: EffectRow, canvas: Canvas, frame: Int) {
  layer = canvas.layers.first_where(one => one.name == row.item) else panic("the names match")
  is_first = setup.record(row.record_in) == frame
  is_last = setup.record(row.record_out) == frame + 1
  if layer.role is not :transition(_, _) { expect row.work == layer.work }
  match layer.role {
    :footage => {
      seen = canvas.seen.first_where(one => one.clip == layer.name) else panic("it's footage")
      expect row.reel == seen.reel
      if is_first { expect setup.source(row.reel, row.first_frame) == seen.frame }
      if is_last { expect setup.source(row.reel, row.last_frame) == seen.frame }
    }
    :ramped(reel) => {
      expect row.reel == reel
      expect setup.source(reel, row.first_frame) == 100
        and setup.source(reel, row.last_frame) == 199
    }
    :transition(step, length) => {
      if is_first {
        expect row.work.starts_with("{layer.work}: frames {step + 1} to ")
      }

      if is_last { expect row.work.ends_with(" to {step + 1} of {length}") }
    }
    :black => expect row.reel == "BL"
    :untraceable | :other => expect row.reel == ""
  }
}

pub fn check_pulls(setup: Setup, sheet: Str, seen: [Seen]) {
  handles = setup.handles
  var wanted = Set<(Text, Int)>(), fetched = Set<(Text, Int)>()
  for one in seen {
    for frame in max(one.frame - handles, 100)..min(one.frame + handles + 1, 200) {
      _ = wanted.add((one.reel, frame))
    }
  }

  for row in pull_rows(sheet) {
    first = setup.source(row.reel, row.source_in)
    end = setup.source(row.reel, row.source_out)
    expect row.offset == first - 100 and row.frames == end - first
    expect wanted.has((row.reel, first)) and wanted.has((row.reel, end - 1))
    expect row.file == "/media/{row.reel}.mov" and row.fps == setup.rates.of_reel(row.reel).name()
    for frame in first..end { expect fetched.add((row.reel, frame)) }

    used =
      seen.filter(one => one.reel == row.reel and first <= one.frame < end).map(one => one.frame)
    expect used.min() == first + row.spare_head and used.max() == end - 1 - row.spare_tail
  }

  expect fetched == wanted
}

// The names of the layers that can't be traced to recorded frames.
pub fn flawed(canvas: Canvas) -> List<Text> {
  canvas.layers.filter(layer => layer.role == :untraceable).map(layer => layer.name)
    + canvas.seen.filter(one => one.frame < 100 or one.frame >= 200).map(one => one.clip)
}

// Each flawed item has to be named once, at the first frame where it's seen.
pub fn check_refusal(setup: Setup, reasons: [Text], painted: [Canvas]) {
  var wanted = Map<Text, Int>()
  for index, canvas in painted {
    for name in flawed(canvas) { _ = wanted.get_or_insert(name, index) }
  }

  named = Map.of(reasons, reason => {
    [timecode, path, _] = reason.split_text(": ").list() else panic("a reason has three parts")
    (copy path.words().last() else "", setup.record(timecode))
  })

  expect named == wanted and reasons.size == wanted.size
}

pub fn needed_frames(root: Edit, painted: [Canvas]) -> List<Seen> {
  var needed = painted.flat_map(canvas => canvas.seen)
  for frame in 1..root.length { needed.append(root.sweep(frame - 1, frame)) }
  for layer in painted.flat_map(canvas => canvas.layers) {
    :ramped(reel) = layer.role else continue
    for frame in 100..200 { needed.push(Seen { reel, frame }) }
  }

  needed
}
