import ./cut_list { Source }
import ./samples { clip, gap, item, label, stack, track }

fn describe(source: Source) -> Text {
  match source {
    :black => "black"
    :footage(footage) => "{footage.recording.reel}{footage.frame}"
  }
}

// Describes each event by its first frame and its length.
fn events(episode: Item) -> Text {
  flatten(episode).events.map(event => "{describe(event.source)}+{event.record.length()}").join(" ")
}

test "the top clip is seen, and the one under it shows through gaps" {
  lower = track([clip("A", 100, 30)])
  upper = track([gap(10), clip("B", 150, 5), gap(20)])
  expect events(stack([lower, upper])) == "A100+10 B150+5 A115+15 black+5"
}

test "a nest is followed through its trim, and is empty beyond its content" {
  nest = stack([track([clip("B", 100, 10), clip("C", 120, 10)])])
  upper = track([gap(2), Item { ..nest, start: 7, length: 15 }])
  expect events(stack([clip("A", 100, 17), upper])) == "A100+2 B107+3 C120+10 A115+2"
}

test "footage that runs on is rejoined across cuts and tracks" {
  lower = track([clip("A", 100, 5), clip("B", 100, 0), clip("A", 105, 5)])
  upper = track([gap(10), clip("A", 110, 5)])
  expect events(stack([lower, upper])) == "A100+15"
}

expect events(stack([])) == ""

test "every visible item with a problem is reported once" {
  offline = item("Offline", 0, 5, :unusable(:offline))
  expect flatten(track([clip("A", 99, 5), offline, clip("B", 197, 5)])) fails Unflattenable {
    problems: [
      Problem { label: label("A"), flaw: :before_recording, frame: 0 },
      Problem { label: label("Offline"), flaw: :offline, frame: 5 },
      Problem { label: label("B"), flaw: :after_recording, frame: 13 },
    ],
  }
}

test "a problem that's hidden doesn't matter" {
  lower = track([item("Offline", 0, 5, :unusable(:offline)), clip("B", 500, 5)])
  expect events(stack([lower, clip("A", 100, 10)])) == "A100+10"
}
