fn span(start: Int, end: Int) -> Span { Span { start, end } }

// Joins three ranges, with the frames from 20 to 29 and from 40 to 44 between them.
fn fetched(max_gap: Length, forbidden: [Span] = []) -> Text {
  ranges = [span(10, 20), span(30, 40), span(45, 50)].map(fetch => Range { used: fetch, fetch })
  joined(ranges, max_gap, forbidden).map(one => "{one.fetch.start}-{one.fetch.end}").join(" ")
}

test "ranges are joined if few enough frames lie between them" {
  expect fetched(4) == "10-20 30-40 45-50"
  expect fetched(each(5, 9)) == "10-20 30-50"
  expect fetched(each(10, 1_000_000_000)) == "10-50"
  expect joined([], 10, []).is_empty()
}

test "one forbidden frame keeps just the ranges on either side of it apart" {
  expect fetched(10, [span(0, 20), span(30, 40), span(45, 60)]) == "10-50"
  expect fetched(10, [each(span(0, 21), span(29, 30))]) == "10-20 30-50"
  expect fetched(10, [span(30, 41), span(31, 32)]) == "10-40 45-50"
  expect fetched(10, [span(0, 60), span(1, 2)]) == "10-20 30-40 45-50"
}
