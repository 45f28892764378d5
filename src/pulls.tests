import ./samples

fn span(start: Int, end: Int) -> Span { Span { start, end } }

fn need(reel: Str, start: Int, end: Int) -> Need {
  Need { recording: samples.recording(reel), frames: span(start, end) }
}

fn fetched(needs: [Need], handles: Length) -> Text {
  plan(needs, handles)
    .flat_map(
      pull => pull.ranges.map(range => "{pull.recording.reel}{range.fetch.start}-{range.fetch.end}")
    )
    .join(" ")
}

test "spare frames stop at the ends of the recording" {
  expect fetched([need("A", 103, 110), need("A", 190, 200)], 8) == "A100-118 A182-200"
  expect fetched([need("A", 150, 151)], 1_000_000_000) == "A100-200"
}

test "ranges are joined only if they meet, whatever order they come in" {
  needs = [need("B", 120, 130), need("A", 140, 150), need("A", 120, 130), need("A", 122, 125)]
  expect fetched(needs, 4) == "A116-134 A136-154 B116-134"
  expect fetched(needs, 5) == "A115-155 B115-135"
  expect plan(needs, 5)[0].ranges[0].used == span(120, 150)
}

test "recordings are told apart even if they have the same reel" {
  other = Frozen.of(Recording { ..samples.recording("A").value, location: "/other/A.mov" })
  needs = [need("A", 120, 130), Need { recording: other, frames: span(125, 135) }]
  expect plan(needs, 0).map(pull => pull.recording.location) == ["/media/A.mov", "/other/A.mov"]
}

expect fetched([], 8) == ""
