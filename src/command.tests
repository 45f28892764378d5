// Helpers for the tests that run the real main on a simulated machine.
import server/scenarios { read_file }
import ./main
import ./sheet_rows { pull_rows }

// Runs the scene on a machine that has the timeline as in.otio.
pub fn with_timeline(timeline: Str, scene: fn()) {
  scenarios.run(main.main, autostart: false, files: [("in.otio", timeline)], scene)
}

// Describes each range in out/pulls.csv by its reel, offset and length, as in `R1@88+44`.
pub fn fetched() -> Text {
  rows = pull_rows(read_file("out/pulls.csv") else "")
  rows.map(row => "{row.reel}@{row.offset}+{row.frames}").join(" ")
}

// The rows of out/pulls.csv, without its headings.
pub fn pulled() -> List<Text> {
  (read_file("out/pulls.csv") else "").lines()[1..].map(line => copy line)
}
