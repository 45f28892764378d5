// Compares all the lists, or the reasons for a refusal, with the model's, on random episodes.
import random
import ./layer_model { Layout, Row }
import ./model { Canvas, Edit, Layer, Seen }
import ./setups { Setup, choices_for, file_of, random_setup }
import ./sheet_rows { EffectRow, PullRow, effect_rows, number, pull_rows }

// One frame of the EDL as a finishing system would play it.
data Played { seen: List<Seen>, effect: Text? }

fn played(reel: Str, frame: Int, share: F64) -> List<Seen> {
  if reel == "BL" { [] } else { [Seen { reel, frame, share }] }
}

fn play(setup: Setup, list: Str) -> List<Played> {
  var frames = List<Played>(), previous_reel = "", previous_out = 0
  for line in list.lines() {
    words = line.words().list()
    if words.size < 8 { continue }
    reel = words[1]
    times = words.last_items(4)
    (source_in, source_out) = (setup.source(reel, times[0]), setup.source(reel, times[1]))
    (record_in, record_out) = (setup.record(times[2]), setup.record(times[3]))
    expect record_in == frames.size
    if reel.starts_with("FX") { expect times[0] == times[2] }
    expect source_out - source_in == record_out - record_in

    overlap = if words[3] == "D" { number(words[4]) } else { 0 }
    expect overlap <= record_out - record_in
    if overlap == 0 and record_out > record_in and reel == previous_reel {
      expect reel != "BL" and source_in != previous_out  // The cut isn't needless.
    }

    for step in 0..record_out - record_in {
      progress = if step < overlap { F64(step) / F64(overlap) } else { 1.0 }
      var seen = played(reel, source_in + step, progress)
      if step < overlap {
        seen.append(played(previous_reel, previous_out + step, 1.0 - progress))
      }

      frames.push(Played { seen, effect: if reel.starts_with("FX") { reel } else { none } })
    }

    previous_reel = reel
    previous_out = source_out
  }

  frames
}

// The first FCM line is the episode's. Any other changes the count, for the edit line right after
// it.
fn check_modes(setup: Setup, list: Str) {
  lines = list.lines()
  var drops = setup.is_drop_frame
  expect lines[1] == mode_line(drops)
  for index in 2..lines.size {
    words = lines[index].words().list()
    if lines[index].starts_with("FCM") {
      drops = not drops
      expect lines[index] == mode_line(drops) and lines[index + 1].words().count() >= 8
    } else if words.size >= 8 {
      expect words.last_items(4)[0].contains(";") == drops
    }
  }
}

fn mode_line(drops: Bool) -> Str {
  if drops { "FCM: DROP FRAME" } else { "FCM: NON-DROP FRAME" }
}

fn spelled(seen: [Seen]) -> List<Text> {
  seen.map(one => "{one.reel}{one.frame} at {one.share.to_fixed(6)}").sorted()
}

fn check_frames(setup: Setup, lists: Turnover, painted: [Canvas]) {
  frames = play(setup, lists.cuts)
  rows = effect_rows(lists.effects)
  expect frames.size == painted.size
  for index, canvas in painted {
    if simple_dissolve_at(painted, index) is some(length) {
      expect frames[index..index + length].all(frame => frame.effect is none)
    }

    listed = rows.filter(row => setup.record(row.record_in) <= index < setup.record(row.record_out))
    effect = frames[index].effect else {
      expect not canvas.needs_work and listed.is_empty()
      expect spelled(frames[index].seen) == spelled(canvas.seen)
      continue
    }

    expect canvas.needs_work or canvas.layers.any(layer => layer.role is :transition(_, _))
    expect listed.all(row => row.effect == effect)
    expect listed.map(row => row.item).sorted() == canvas.layers.map(layer => layer.name).sorted()
    for row in listed { check_row(setup, row, canvas, index) }
  }
}

// Returns the length of the dissolve that starts at this frame, if it's seen whole and alone, and
// the same footage runs on through each of its sides.
fn simple_dissolve_at(painted: [Canvas], start: Int) -> Int? {
  first = try painted[start].layers.first_where(layer => layer.role is :transition(0, _))
  :transition(_, length) = first.role else panic("it's a transition")
  for step in 0..length {
    canvas = try painted.get(start + step)
    transitions = canvas.layers.filter(layer => layer.role is :transition(_, _))
    is_simple = not canvas.needs_work
      and transitions == [Layer { ..first, role: :transition(step, length) }]
      and rewound(canvas, step) == rewound(painted[start], 0)
    if not is_simple { return none }
  }

  length
}

fn rewound(canvas: Canvas, frames: Int) -> List<Text> {
  canvas.seen.map(one => "{one.side} {one.reel}{one.frame - frames}").sorted()
}

// Checks a row of effects.csv against the canvas at one of its frames.
fn check_row(setup: Setup, row: EffectRow, canvas: Canvas, frame: Int) {
  layer = canvas.layers.first_where(one => one.name == row.item) else panic("the names match")
  is_first = setup.record(row.record_in) == frame
  is_last = setup.record(row.record_out) == frame + 1
  if layer.role is not :transition(_, _) { expect row.work == layer.work }
  match layer.role {
    :footage => {
      seen = canvas.seen.first_where(one => one.clip == layer.name) else panic("it's footage")
      expect row.reel == seen.reel
      if is_first { expect setup.source(row.reel, row.first_frame) == seen.frame }
      if is_last { expect setup.source(row.reel, row.last_frame) == seen.frame }
    }
    :ramped(reel) => {
      expect row.reel == reel
      expect setup.source(reel, row.first_frame) == 100
        and setup.source(reel, row.last_frame) == 199
    }
    :transition(step, length) => {
      if is_first {
        expect row.work.starts_with("{layer.work}: frames {step + 1} to ")
      }

      if is_last { expect row.work.ends_with(" to {step + 1} of {length}") }
    }
    :black => expect row.reel == "BL"
    :untraceable | :other => expect row.reel == ""
  }
}

fn check_pulls(setup: Setup, sheet: Str, seen: [Seen]) {
  handles = setup.handles
  var wanted = Set<(Text, Int)>(), fetched = Set<(Text, Int)>()
  for one in seen {
    for frame in max(one.frame - handles, 100)..min(one.frame + handles + 1, 200) {
      _ = wanted.add((one.reel, frame))
    }
  }

  for row in pull_rows(sheet) {
    first = setup.source(row.reel, row.source_in)
    end = setup.source(row.reel, row.source_out)
    expect row.offset == first - 100 and row.frames == end - first
    expect wanted.has((row.reel, first)) and wanted.has((row.reel, end - 1))
    expect row.file == "/media/{row.reel}.mov" and row.fps == setup.rates.of_reel(row.reel).name()
    for frame in first..end { expect fetched.add((row.reel, frame)) }

    used =
      seen.filter(one => one.reel == row.reel and first <= one.frame < end).map(one => one.frame)
    expect used.min() == first + row.spare_head and used.max() == end - 1 - row.spare_tail
  }

  expect fetched == wanted
}

// The names of the layers that can't be traced to recorded frames.
fn flawed(canvas: Canvas) -> List<Text> {
  canvas.layers.filter(layer => layer.role == :untraceable).map(layer => layer.name)
    + canvas.seen.filter(one => one.frame < 100 or one.frame >= 200).map(one => one.clip)
}

// Each flawed item has to be named once, at the first frame where it's seen.
fn check_refusal(setup: Setup, reasons: [Text], painted: [Canvas]) {
  var wanted = Map<Text, Int>()
  for index, canvas in painted {
    for name in flawed(canvas) { _ = wanted.get_or_insert(name, index) }
  }

  named = Map.of(reasons, reason => {
    [timecode, path, _] = reason.split_text(": ").list() else panic("a reason has three parts")
    (copy path.words().last() else "", setup.record(timecode))
  })

  expect named == wanted and reasons.size == wanted.size
}

fn needed_frames(root: Edit, painted: [Canvas]) -> List<Seen> {
  var needed = painted.flat_map(canvas => canvas.seen)
  for frame in 1..root.length { needed.append(root.sweep(frame - 1, frame)) }
  for layer in painted.flat_map(canvas => canvas.layers) {
    :ramped(reel) = layer.role else continue
    for frame in 100..200 { needed.push(Seen { reel, frame }) }
  }

  needed
}

// `plain` has the same episode's lists, without --layers.
fn check_layers(setup: Setup, root: Edit, painted: [Canvas], plain: Turnover, lists: Turnover) {
  expect lists.cuts == plain.cuts and lists.pulls == plain.pulls
  sheet = effect_rows(lists.effects, has_layers: true)
  expect sheet.map(row => EffectRow { ..row, layer: none }) == effect_rows(plain.effects)

  rows = sheet.map(row => {
    Row {
      effect: row.effect,
      name: row.item,
      start: setup.record(row.record_in),
      end: setup.record(row.record_out),
    }
  })

  layout = Layout(root, painted, rows)
  for index, row in sheet { expect row.layer == layout.cell(rows[index]) }
  expect lists.layers.size == layout.layer_count()
  var event_count = 0
  for index, list in lists.layers {
    expect list.starts_with("TITLE: Pilot layer {index + 1}\n")
    check_modes(setup, list)
    expect in_frames(setup, list) == layout.lines(index + 1)
    event_count += list.count("\n\n")
  }

  layer_count = layout.layer_count().with_noun("layer", "layers")
  expect lists.summary
    == "{plain.summary}, {layer_count} with {event_count.with_noun("event", "events")}"
}

// What a layer shows at one frame. Its `frame` is only known for footage with no M2 line.
data Conformed { reel: Text, frame: Int? }

// Plays a layer over those in `frames`, and checks that it only names frames that are `fetched`.
fn play_layer(setup: Setup, list: Str, fetched: Set<(Text, Int)>, edit frames: [List<Conformed>]) {
  var end = 0
  for event in list.split_text("\n\n").list()[1..] {
    lines = event.lines().map(line => line.words().list())
    sides = lines.filter(words => words.size >= 8)
    motions = lines.filter(words => words[0] == "M2")
    own = sides[sides.size - 1].last_items(2)
    start = setup.record(own[0])
    expect end <= start
    end = setup.record(own[1])
    for words in motions {
      expect fetched.has((words[1], setup.source(words[1], words[3])))
    }

    for index, words in sides {
      (reel, times) = (words[1], words.last_items(4))
      (source_in, source_out) = (setup.source(reel, times[0]), setup.source(reel, times[1]))
      length = if index + 1 < sides.size { number(sides[1][4]) } else { end - start }
      expect 0 < length <= end - start

      is_footage = reel is not "AX" | "BL"
      if is_footage {
        for frame in source_in..max(source_out, source_in + 1) { expect fetched.has((reel, frame)) }
      }

      is_exact = is_footage and not motions.any(motion => motion[1] == reel)
      for step in 0..length {
        frames[start + step].push(Conformed {
          reel,
          frame: if is_exact { source_in + step } else { none },
        })
      }
    }
  }
}

// Plays the layers with no help from effects.csv. Under a stand-in they have to show just the
// clips that the editor saw, in the same order, and elsewhere nothing.
fn check_conform(setup: Setup, lists: Turnover, root: Edit, painted: [Canvas]) {
  var fetched = Set<(Text, Int)>()
  for row in pull_rows(lists.pulls) {
    for frame in setup.source(row.reel, row.source_in)..setup.source(row.reel, row.source_out) {
      _ = fetched.add((row.reel, frame))
    }
  }

  var frames = List.filled(painted.size, List<Conformed>())
  for list in lists.layers { play_layer(setup, list, fetched, edit frames) }
  groups = root.group_names()
  for index, flat in play(setup, lists.cuts) {
    canvas = painted[index]
    clips = canvas.layers.filter(layer => {
      flat.effect is not none and layer.role is not :transition(_, _) and not groups.has(layer.name)
    })

    expect frames[index].size == clips.size
    for height, shown in frames[index] {
      if canvas.seen.first_where(one => one.clip == clips[height].name) is some(seen) {
        expect shown.reel == seen.reel and (shown.frame is none or shown.frame == seen.frame)
      } else {
        expect shown.reel == if clips[height].role == :black { "BL" } else { "AX" }
      }
    }
  }
}

// The lines of a layer's events, as the model writes them.
fn in_frames(setup: Setup, list: Str) -> List<Text> {
  list.lines()[1..]
    .filter(line => not line.is_empty() and not line.starts_with("FCM"))
    .map(line => {
      var words = line.words().map(word => copy word)
      if words[0] == "M2" { words[3] = "{setup.source(words[1], words[3])}" }
      if words.size >= 8 {
        for index in words.size - 4..words.size {
          is_record = index >= words.size - 2 or words[1] == "AX"
          frame = if is_record {
            setup.record(words[index])
          } else {
            setup.source(words[1], words[index])
          }

          words[index] = "{frame}"
        }
      }

      words.join(" ")
    })
}

// Returns the lists with --layers, or none if the episode is rightly refused.
fn check_episode(setup: Setup, root: Edit) -> Turnover? {
  (file, choices) = (file_of(setup, root), choices_for(setup, root))
  painted = List.filled_by(root.length, frame => root.paint(frame))
  lists = prepare(file, choices) catch Refusal { reasons } {
    expect not reasons.is_empty()
    check_refusal(setup, reasons, painted)
    return none
  }

  expect painted.all(canvas => flawed(canvas).is_empty())
  check_frames(setup, lists, painted)
  check_modes(setup, lists.cuts)
  check_pulls(setup, lists.pulls, needed_frames(root, painted))
  layered = prepare(file, Choices { ..choices, wants_layers: true })
  check_layers(setup, root, painted, lists, layered)
  check_conform(setup, layered, root, painted)
  layered
}

test "the lists agree with the model" {
  set_time_limit(120s)
  var refused = 0, with_dissolves = 0, with_effects = 0, works = Set<Text>()
  for seed in 0..2000 {
    var rng = random.new(u64(seed))
    setup = random_setup(edit rng, seed % 4)
    root = model.random_stack(edit rng, "V", seed % 3).at_rates(setup.rates)
    lists = check_episode(setup, root) else {
      refused += 1
      continue
    }

    if lists.cuts.contains(" D  ") { with_dissolves += 1 }
    if lists.cuts.contains("FX") { with_effects += 1 }
    for row in effect_rows(lists.effects, has_layers: true) {
      _ = works.add(row.work.words().first() else "")
    }
  }

  // The random episodes have to reach each kind of outcome.
  expect 20 < refused < 400 and with_dissolves > 200 and with_effects > 200
  expect ["alpha", "card", "convert", "title", "freeze", "speed", "Wipe:"].all(
    work => works.has(work)
  )
}

test "the layers under a title agree with the model" {
  set_time_limit(120s)
  var with_dissolves = 0, with_retimed_dissolves = 0, with_rejoins = 0
  for seed in 0..3000 {
    var rng = random.new(u64(seed))
    setup = random_setup(edit rng, 0)
    root = model.random_stack(edit rng, "V", seed % 3).titled().at_rates(setup.rates)
    lists = check_episode(setup, root) else continue
    events = lists.layers.flat_map(list => list.split_text("\n\n").list()[1..].map(one => copy one))
    dissolves = events.filter(event => event.contains("V     D"))
    if not dissolves.is_empty() { with_dissolves += 1 }
    if dissolves.any(event => event.contains("M2")) { with_retimed_dissolves += 1 }

    // Only a dissolve or a rejoined cut can leave a row without an event of its own.
    rows = effect_rows(lists.effects, has_layers: true).count(row => row.layer != "")
    if events.size + dissolves.size < rows { with_rejoins += 1 }
  }

  expect with_dissolves > 200 and with_retimed_dissolves > 50 and with_rejoins > 20
}

test "fast nests agree with the model" {
  set_time_limit(120s)
  var interrupted = 0
  for seed in 0..1000 {
    var rng = random.new(u64(seed))
    setup = random_setup(edit rng, seed / 2 % 2)
    root = model.random_time_lapse(edit rng, seed % 2).at_rates(setup.rates)
    _ = check_episode(setup, root) else continue
    is_seen = [0, 1].all(frame => root.paint(frame).seen.any(one => one.clip == "base"))
    if is_seen and not root.sweep(0, 1).any(one => one.clip == "base") { interrupted += 1 }
  }

  // Enough of them have to hide the long clip between two frames that show it.
  expect interrupted > 30
}

// The rows of pulls.csv that --join should make of the rows that it has without.
fn joined_rows(plain: [PullRow], max_gap: Int, buried: Set<(Text, Int)>) -> List<PullRow> {
  var rows = List<PullRow>()
  for row in plain {
    if edit rows.last() is some(last) and last.reel == row.reel {
      end = last.offset + last.frames
      between = List.filled_by(row.offset - end, frame => (row.reel, 100 + end + frame))
      if between.size <= max_gap and not between.any(frame => buried.has(frame)) {
        last.source_out = row.source_out
        last.frames += between.size + row.frames
        last.spare_tail = row.spare_tail
        continue
      }
    }

    rows.push(row)
  }

  rows
}

test "--join agrees with the model, and changes nothing else" {
  set_time_limit(120s)
  var with_joins = 0, kept_apart = 0
  for seed in 0..6000 {
    var rng = random.new(u64(seed))
    setup = random_setup(edit rng, rng.below(3))
    edited = if seed % 4 == 3 {
      model.random_time_lapse(edit rng, rng.below(2))
    } else {
      model.random_stack(edit rng, "V", seed % 4)
    }

    root = edited.at_rates(setup.rates)
    file = file_of(setup, root)
    choices = Choices { ..choices_for(setup, root), wants_layers: rng.below(2) == 0 }
    max_gap = 1 + rng.below(if rng.below(2) == 0 { 10 } else { 100 })
    plain = prepare(file, choices) catch Refusal { reasons } {
      expect prepare(file, Choices { ..choices, max_gap }) fails Refusal { reasons }
      continue
    }

    var buried = Set<(Text, Int)>()
    for frame in 0..root.length {
      root.bury(frame, min(frame + 1, root.length - 1), [], edit buried)
    }

    before = pull_rows(plain.pulls)
    after = joined_rows(before, max_gap, buried)
    lists = prepare(file, Choices { ..choices, max_gap })
    expect pull_rows(lists.pulls) == after
    summary = plain.summary.replace(
      "{before.size.with_noun("range", "ranges")} to fetch",
      "{after.size.with_noun("range", "ranges")} to fetch",
    )
    expect lists == Turnover { ..plain, pulls: lists.pulls, summary }
    if after.size < before.size { with_joins += 1 }
    if after != joined_rows(before, max_gap, Set()) { kept_apart += 1 }
  }

  expect with_joins > 500 and kept_apart > 200
}
