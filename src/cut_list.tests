import ./samples { footage }

fn shot(reel: Str, frame: Int) -> Source { :footage(footage(reel, frame)) }

fn lengths_of_events(frames: [Source]) -> List<Int> {
  var list = CutList()
  for frame in frames { list.add_frame(frame) }
  list.events.map(event => event.record.length())
}

test "frames that run on are one event" {
  expect lengths_of_events([shot("A", 100), shot("A", 101), shot("A", 102), :black, :black])
    == [3, 2]
}

test "a jump, a repeated frame or another recording is a cut" {
  next = each(shot("A", 103), shot("A", 101), shot("A", 100), shot("B", 102))
  expect lengths_of_events([shot("A", 100), shot("A", 101), next]) == [2, 1]
}

test "a dissolve starts an event, which the frames after it join" {
  var list = CutList()
  list.add_frame(shot("A", 100))
  list.add_dissolve(Dissolve { outgoing: :black, length: 4 }, shot("A", 101))
  list.add_frame(shot("A", 105))
  expect list.events.map(event => event.record.length()) == [1, 5]
}
