const rate = Rate { base: 24 }
const frames = Span { start: 0, end: 10 }

fn reels(locations: [Str]) -> List<Text> {
  var catalog = Catalog()
  locations.map(location => catalog.add(:movie(location), rate, frames)?.reel else "refused")
}

test "a reel is named after its file" {
  expect reels(["file:///day%201/A001%20C002.mov", `D:\cards\B.1.mxf`, "é", "cards/", "100%.mov"])
    == ["A001_C002", "B_1", "REEL", "REEL_2", "100"]
}

test "files with the same name get different reels" {
  expect reels(["a/C1.mp4", "b/c1.mp4", "a/C1.mp4", "C1_3.mp4", "c/C1.mp4", "black.mov"])
    == ["C1", "c1_2", "C1", "C1_3", "C1_4", "black_2"]
}

test "a file can't have two extents" {
  var catalog = Catalog()
  expect catalog.add(:movie("a.mov"), rate, frames) is not none
  expect catalog.add(:movie("a.mov"), rate, Span { start: 0, end: 11 }) is none
  expect catalog.add(:movie("a.mov"), Rate { base: 25 }, frames) is none
}

expect reels(["fx001.mov", "FX6_001.mov"]) == ["fx001_2", "FX6_001"]
