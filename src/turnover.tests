// Compares all the lists, or the reasons for a refusal, with the model's, on random episodes.
import random
import ./layer_checks { check_conform, check_layers }
import ./list_checks {
  check_frames, check_modes, check_pulls, check_refusal, flawed, needed_frames,
}
import ./model { Edit }
import ./setups { Setup, choices_for, file_of, random_setup }
import ./sheet_rows { PullRow, effect_rows, pull_rows }

// Returns the lists with --layers, or none if the episode is rightly refused.
fn check_episode(setup: Setup, root: Edit) -> Turnover? {
  (file, choices) = (file_of(setup, root), choices_for(setup, root))
  painted = List.filled_by(root.length, frame => root.paint(frame))
  lists = prepare(file, choices) catch Refusal { reasons } {
    expect not reasons.is_empty()
    check_refusal(setup, reasons, painted)
    return none
  }

  expect painted.all(canvas => flawed(canvas).is_empty())
  check_frames(setup, lists, painted)
  check_modes(setup, lists.cuts)
  check_pulls(setup, lists.pulls, needed_frames(root, painted))
  layered = prepare(file, Choices { ..choices, wants_layers: true })
  check_layers(setup, root, painted, lists, layered)
  check_conform(setup, layered, root, painted)
  layered
}

test "the lists agree with the model" {
  set_time_limit(120s)
  var refused = 0, with_dissolves = 0, with_effects = 0, works = Set<Text>()
  for seed in 0..2000 {
    var rng = random.new(u64(seed))
    setup = random_setup(edit rng, seed % 4)
    root = model.random_stack(edit rng, "V", seed % 3).at_rates(setup.rates)
    lists = check_episode(setup, root) else {
      refused += 1
      continue
    }

    if lists.cuts.contains(" D  ") { with_dissolves += 1 }
    if lists.cuts.contains("FX") { with_effects += 1 }
    for row in effect_rows(lists.effects, has_layers: true) {
      _ = works.add(row.work.words().first() else "")
    }
  }

  // The random episodes have to reach each kind of outcome.
  expect 20 < refused < 400 and with_dissolves > 200 and with_effects > 200
  expect ["alpha", "card", "convert", "title", "freeze", "speed", "Wipe:"].all(
    work => works.has(work)
  )
}

test "the layers under a title agree with the model" {
  set_time_limit(120s)
  var with_dissolves = 0, with_retimed_dissolves = 0, with_rejoins = 0
  for seed in 0..3000 {
    var rng = random.new(u64(seed))
    setup = random_setup(edit rng, 0)
    root = model.random_stack(edit rng, "V", seed % 3).titled().at_rates(setup.rates)
    lists = check_episode(setup, root) else continue
    events = lists.layers.flat_map(list => list.split_text("\n\n").list()[1..].map(one => copy one))
    dissolves = events.filter(event => event.contains("V     D"))
    if not dissolves.is_empty() { with_dissolves += 1 }
    if dissolves.any(event => event.contains("M2")) { with_retimed_dissolves += 1 }

    // Only a dissolve or a rejoined cut can leave a row without an event of its own.
    rows = effect_rows(lists.effects, has_layers: true).count(row => row.layer != "")
    if events.size + dissolves.size < rows { with_rejoins += 1 }
  }

  expect with_dissolves > 200 and with_retimed_dissolves > 50 and with_rejoins > 20
}

test "fast nests agree with the model" {
  set_time_limit(120s)
  var interrupted = 0
  for seed in 0..1000 {
    var rng = random.new(u64(seed))
    setup = random_setup(edit rng, seed / 2 % 2)
    root = model.random_time_lapse(edit rng, seed % 2).at_rates(setup.rates)
    _ = check_episode(setup, root) else continue
    is_seen = [0, 1].all(frame => root.paint(frame).seen.any(one => one.clip == "base"))
    if is_seen and not root.sweep(0, 1).any(one => one.clip == "base") { interrupted += 1 }
  }

  // Enough of them have to hide the long clip between two frames that show it.
  expect interrupted > 30
}

// The rows of pulls.csv that --join should make of the rows that it has without.
fn joined_rows(plain: [PullRow], max_gap: Int, buried: Set<(Text, Int)>) -> List<PullRow> {
  var rows = List<PullRow>()
  for row in plain {
    if edit rows.last() is some(last) and last.reel == row.reel {
      end = last.offset + last.frames
      between = List.filled_by(row.offset - end, frame => (row.reel, 100 + end + frame))
      if between.size <= max_gap and not between.any(frame => buried.has(frame)) {
        last.source_out = row.source_out
        last.frames += between.size + row.frames
        last.spare_tail = row.spare_tail
        continue
      }
    }

    rows.push(row)
  }

  rows
}

test "--join agrees with the model, and changes nothing else" {
  set_time_limit(120s)
  var with_joins = 0, kept_apart = 0
  for seed in 0..6000 {
    var rng = random.new(u64(seed))
    setup = random_setup(edit rng, rng.below(3))
    edited = if seed % 4 == 3 {
      model.random_time_lapse(edit rng, rng.below(2))
    } else {
      model.random_stack(edit rng, "V", seed % 4)
    }

    root = edited.at_rates(setup.rates)
    file = file_of(setup, root)
    choices = Choices { ..choices_for(setup, root), wants_layers: rng.below(2) == 0 }
    max_gap = 1 + rng.below(if rng.below(2) == 0 { 10 } else { 100 })
    plain = prepare(file, choices) catch Refusal { reasons } {
      expect prepare(file, Choices { ..choices, max_gap }) fails Refusal { reasons }
      continue
    }

    var buried = Set<(Text, Int)>()
    for frame in 0..root.length {
      root.bury(frame, min(frame + 1, root.length - 1), [], edit buried)
    }

    before = pull_rows(plain.pulls)
    after = joined_rows(before, max_gap, buried)
    lists = prepare(file, Choices { ..choices, max_gap })
    expect pull_rows(lists.pulls) == after
    summary = plain.summary.replace(
      "{before.size.with_noun("range", "ranges")} to fetch",
      "{after.size.with_noun("range", "ranges")} to fetch",
    )
    expect lists == Turnover { ..plain, pulls: lists.pulls, summary }
    if after.size < before.size { with_joins += 1 }
    if after != joined_rows(before, max_gap, Set()) { kept_apart += 1 }
  }

  expect with_joins > 500 and kept_apart > 200
}
