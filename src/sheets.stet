// Writes the lists that are CSV files. As in an EDL, each "out" is the frame after the last one.
import csv
import ./clocks { Clocks }
import ./pulls { Pull }

pub fn pull_list(planned: [Pull], clocks: Clocks) -> Text {
  var sheet = csv.Writer.for_programs(',', line_ending: :lf)
  sheet.write_row([
    "reel", "file", "fps", "source_in", "source_out", "offset", "frames", "spare_head",
    "spare_tail",
  ])
  for pull in planned {
    recording = pull.recording
    for range in pull.ranges {
      sheet.write_row([
        recording.reel,
        recording.location,
        "{recording.rate}",
        clocks.source(recording, range.fetch.start),
        clocks.source(recording, range.fetch.end),
        "{range.fetch.start - recording.frames.start}",
        "{range.fetch.length()}",
        "{range.used.start - range.fetch.start}",
        "{range.fetch.end - range.used.end}",
      ])
    }
  }

  sheet.take_text()
}
