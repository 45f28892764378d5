// Reads the layers back, and compares them with the model's layout and with what the editor saw.
import ./layer_model { Layout, Row }
import ./list_checks { check_modes, play }
import ./model { Canvas, Edit }
import ./setups { Setup }
import ./sheet_rows { EffectRow, effect_rows, number, pull_rows }
import ./turnover { Turnover }

// `plain` has the same episode's lists, without --layers.
pub fn check_layers(setup: Setup, root: Edit, painted: [Canvas], plain: Turnover, lists: Turnover) {
  expect lists.cuts == plain.cuts and lists.pulls == plain.pulls
  sheet = effect_rows(lists.effects, has_layers: true)
  expect sheet.map(row => EffectRow { ..row, layer: none }) == effect_rows(plain.effects)

  rows = sheet.map(row => {
    Row {
      effect: row.effect,
      name: row.item,
      start: setup.record(row.record_in),
      end: setup.record(row.record_out),
    }
  })

  layout = Layout(root, painted, rows)
  for index, row in sheet { expect row.layer == layout.cell(rows[index]) }
  expect lists.layers.size == layout.layer_count()
  var event_count = 0
  for index, list in lists.layers {
    expect list.starts_with("TITLE: Pilot layer {index + 1}\n")
    check_modes(setup, list)
    expect in_frames(setup, list) == layout.lines(index + 1)
    event_count += list.count("\n\n")
  }

  layer_count = layout.layer_count().with_noun("layer", "layers")
  expect lists.summary
    == "{plain.summary}, {layer_count} with {event_count.with_noun("event", "events")}"
}

// What a layer shows at one frame. Its `frame` is only known for footage with no M2 line.
data Conformed { reel: Text, frame: Int? }

// Plays a layer over those in `frames`, and checks that it only names frames that are `fetched`.
fn play_layer(setup: Setup, list: Str, fetched: Set<(Text, Int)>, edit frames: [List<Conformed>]) {
  var end = 0
  for event in list.split_text("\n\n").list()[1..] {
    lines = event.lines().map(line => line.words().list())
    sides = lines.filter(words => words.size >= 8)
    motions = lines.filter(words => words[0] == "M2")
    own = sides[sides.size - 1].last_items(2)
    start = setup.record(own[0])
    expect end <= start
    end = setup.record(own[1])
    for words in motions {
      expect fetched.has((words[1], setup.source(words[1], words[3])))
    }

    for index, words in sides {
      (reel, times) = (words[1], words.last_items(4))
      (source_in, source_out) = (setup.source(reel, times[0]), setup.source(reel, times[1]))
      length = if index + 1 < sides.size { number(sides[1][4]) } else { end - start }
      expect 0 < length <= end - start

      is_footage = reel is not "AX" | "BL"
      if is_footage {
        for frame in source_in..max(source_out, source_in + 1) { expect fetched.has((reel, frame)) }
      }

      is_exact = is_footage and not motions.any(motion => motion[1] == reel)
      for step in 0..length {
        frames[start + step].push(Conformed {
          reel,
          frame: if is_exact { source_in + step } else { none },
        })
      }
    }
  }
}

// Plays the layers with no help from effects.csv. Under a stand-in they have to show just the
// clips that the editor saw, in the same order, and elsewhere nothing.
pub fn check_conform(setup: Setup, lists: Turnover, root: Edit, painted: [Canvas]) {
  var fetched = Set<(Text, Int)>()
  for row in pull_rows(lists.pulls) {
    for frame in setup.source(row.reel, row.source_in)..setup.source(row.reel, row.source_out) {
      _ = fetched.add((row.reel, frame))
    }
  }

  var frames = List.filled(painted.size, List<Conformed>())
  for list in lists.layers { play_layer(setup, list, fetched, edit frames) }
  groups = root.group_names()
  for index, flat in play(setup, lists.cuts) {
    canvas = painted[index]
    clips = canvas.layers.filter(layer => {
      flat.effect is not none and layer.role is not :transition(_, _) and not groups.has(layer.name)
    })

    expect frames[index].size == clips.size
    for height, shown in frames[index] {
      if canvas.seen.first_where(one => one.clip == clips[height].name) is some(seen) {
        expect shown.reel == seen.reel and (shown.frame is none or shown.frame == seen.frame)
      } else {
        expect shown.reel == if clips[height].role == :black { "BL" } else { "AX" }
      }
    }
  }
}

// The lines of a layer's events, as the model writes them.
fn in_frames(setup: Setup, list: Str) -> List<Text> {
  list.lines()[1..]
    .filter(line => not line.is_empty() and not line.starts_with("FCM"))
    .map(line => {
      var words = line.words().map(word => copy word)
      if words[0] == "M2" { words[3] = "{setup.source(words[1], words[3])}" }
      if words.size >= 8 {
        for index in words.size - 4..words.size {
          is_record = index >= words.size - 2 or words[1] == "AX"
          frame = if is_record {
            setup.record(words[index])
          } else {
            setup.source(words[1], words[index])
          }

          words[index] = "{frame}"
        }
      }

      words.join(" ")
    })
}
