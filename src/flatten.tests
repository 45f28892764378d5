import ./cut_list { Source }
import ./samples { clip, dissolving, gap, item, label, stack, track, with_effect }

fn describe(source: Source) -> Text {
  match source {
    :black => "black"
    :footage(footage) => "{footage.recording.reel}{footage.frame}"
    :rebuild(index) => rebuilds.reel(index)
  }
}

// Describes each event by its first frame and its length, after those of any dissolve into it.
fn events(episode: Item) -> Text {
  described = flatten(episode).cuts.events.map(event => {
    main = "{describe(event.source)}+{event.record.length()}"
    dissolve = event.dissolve else return main
    "({describe(dissolve.outgoing)}+{dissolve.length}){main}"
  })

  described.join(" ")
}

test "the top clip is seen, and the one under it shows through gaps" {
  lower = track([clip("A", 100, 30)])
  upper = track([gap(10), clip("B", 150, 5), gap(20)])
  expect events(stack([lower, upper])) == "A100+10 B150+5 A115+15 black+5"
}

test "a nest is followed through its trim, and is empty beyond its content" {
  nest = stack([track([clip("B", 100, 10), clip("C", 120, 10)])])
  upper = track([gap(2), Item { ..nest, start: 7, length: 15 }])
  expect events(stack([clip("A", 100, 17), upper])) == "A100+2 B107+3 C120+10 A115+2"
}

test "footage that runs on is rejoined across cuts and tracks" {
  lower = track([clip("A", 100, 5), clip("B", 100, 0), clip("A", 105, 5)])
  upper = track([gap(10), clip("A", 110, 5)])
  expect events(stack([lower, upper])) == "A100+15"
}

expect events(stack([])) == ""

test "every visible item with a problem is reported once" {
  offline = item("Offline", 0, 5, :unusable(:offline, []))
  expect flatten(track([clip("A", 99, 5), offline, clip("B", 197, 5)])) fails Unflattenable {
    problems: [
      Problem { label: label("A"), flaw: :before_recording, frame: 0 },
      Problem { label: label("Offline"), flaw: :offline, frame: 5 },
      Problem { label: label("B"), flaw: :after_recording, frame: 13 },
    ],
  }
}

test "a problem that's hidden doesn't matter" {
  lower = track([item("Offline", 0, 5, :unusable(:offline, [])), clip("B", 500, 5)])
  expect events(stack([lower, clip("A", 100, 10)])) == "A100+10"
}

// Describes each rebuild by its elements and their frames in the episode.
fn elements(episode: Item) -> List<Text> {
  flatten(episode).rebuilds.map(rebuild => {
    rebuild.elements
      .map(element => "{element.label.name}{element.record.start}-{element.record.end}")
      .join(" ")
  })
}

test "a see-through clip is set aside with what's under it, down to the first opaque clip" {
  keyed = track([gap(5), with_effect(clip("K", 100, 10), "Key", true)])
  episode = stack([clip("Hidden", 100, 20), track([clip("A", 100, 10), clip("B", 100, 10)]), keyed])
  expect events(episode) == "A100+5 FX001+10 B105+5"
  expect elements(episode) == ["K5-15 A5-10 B10-15"]
}

test "an opaque effect is set aside alone, and neighbors are separate effects" {
  blurred = ["B", "C"].map(reel => with_effect(clip(reel, 100, 5), "Blur", false))
  episode = stack([clip("A", 100, 12), track(blurred)])
  expect events(episode) == "FX001+5 FX002+5 A110+2"
  expect elements(episode) == ["B0-5", "C5-10"]
}

test "an effect on a nest covers its clips, but not its gaps" {
  nest = with_effect(stack([track([clip("B", 100, 2), clip("C", 100, 2), gap(3)])]), "Resize", true)
  episode = stack([clip("A", 100, 7), nest])
  expect events(episode) == "FX001+4 A104+3"
  expect elements(episode) == ["stack0-4 B0-2 A0-4 C2-4"]
}

test "a hidden effect isn't set aside, and a problem under a see-through clip is found" {
  keyed = with_effect(clip("K", 100, 5), "Key", true)
  expect events(stack([keyed, clip("A", 100, 5)])) == "A100+5"
  expect flatten(stack([clip("A", 198, 5), keyed])) fails Unflattenable {
    problems: [Problem { label: label("A"), flaw: :after_recording, frame: 2 }],
  }
}

test "a simple dissolve is kept, even in a nest or from black" {
  expect events(stack([track([stack([dissolving(clip("A", 110, 5), clip("B", 110, 5))])])]))
    == "A110+3 (A113+4)B108+7"
  expect events(dissolving(gap(2), clip("B", 110, 5))) == "(black+4)B108+7"
}

test "a fade on an upper track is a dissolve with the track under it" {
  under = clip("A", 100, 10)
  expect events(stack([under, dissolving(gap(5), clip("B", 110, 5))])) == "A100+3 (A103+4)B108+7"
  expect events(stack([under, dissolving(clip("B", 110, 5), gap(5))])) == "B110+3 (B113+4)A103+7"
}

test "a dissolve that's partly covered, trimmed or across a cut is set aside" {
  both = dissolving(clip("A", 110, 5), clip("B", 110, 5))
  expect events(stack([both, track([gap(6), clip("C", 100, 4)])])) == "A110+3 FX001+3 C100+4"
  expect events(Item { ..both, start: 4, length: 6 }) == "FX001+3 B112+3"
  expect events(Item { ..both, length: 6 }) == "A110+3 FX001+3"

  cut = track([clip("A", 100, 5), clip("C", 100, 5)])
  expect events(stack([cut, dissolving(gap(5), clip("B", 110, 5))])) == "A100+3 FX001+4 B112+3"
}

test "a dissolve can't use frames that weren't recorded" {
  expect flatten(dissolving(clip("A", 194, 5), clip("B", 101, 5))) fails Unflattenable {
    problems: [
      Problem { label: label("B"), flaw: :before_recording, frame: 3 },
      Problem { label: label("A"), flaw: :after_recording, frame: 6 },
    ],
  }
}
