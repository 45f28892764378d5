// Writes the lists that are CSV files. As in an EDL, each "out" is the frame after the last one.
import csv
import ./clocks { Clocks }
import ./layering { Layers }
import ./pulls { Pull }
import ./rebuilds { Element, Rebuild }

pub fn pull_list(planned: [Pull], clocks: Clocks) -> Text {
  var sheet = csv.Writer.for_programs(',', line_ending: :lf)
  sheet.write_row([
    "reel", "file", "fps", "source_in", "source_out", "offset", "frames", "spare_head",
    "spare_tail",
  ])
  for pull in planned {
    recording = pull.recording
    for range in pull.ranges {
      sheet.write_row([
        recording.reel,
        recording.location,
        "{recording.rate}",
        clocks.source(recording, range.fetch.start),
        clocks.source(recording, range.fetch.end),
        "{range.fetch.start - recording.frames.start}",
        "{range.fetch.length()}",
        "{range.used.start - range.fetch.start}",
        "{range.fetch.end - range.used.end}",
      ])
    }
  }

  sheet.take_text()
}

// A row for each element of each effect. People open this one, so no name may run as a formula.
pub fn effect_list(set_aside: [Rebuild], laid_out: Layers?, clocks: Clocks) -> Text {
  var sheet = csv.Writer.for_people(',', line_ending: :lf)
  var headings: List<Text> = [
    "effect", "record_in", "record_out", "track", "item", "work", "reel", "first_frame",
    "last_frame",
  ]
  if laid_out is not none { headings.push("layer") }
  sheet.write_row(headings)
  for index, rebuild in set_aside {
    for row, element in rebuild.elements {
      var cells: List<Text> = [
        rebuilds.reel(index),
        clocks.record(element.record.start),
        clocks.record(element.record.end),
        element.label.place,
        element.label.name,
        work(element),
      ]
      cells.append(source_cells(element, clocks))
      if laid_out is some(found) {
        cells.push(if found.numbers[index][row] is some(layer) { "{layer}" } else { "" })
      }

      sheet.write_row(cells)
    }
  }

  sheet.take_text()
}

fn work(element: Element) -> Text {
  effects = element.label.effects.join("; ")
  if element.first is :blend(first) and element.last is :blend(last) {
    "{effects}: frames {first.step + 1} to {last.step + 1} of {first.length}"
  } else {
    effects
  }
}

fn source_cells(element: Element, clocks: Clocks) -> List<Text> {
  if element.first is :image(:black) { return ["BL", "", ""] }
  (first, last) = element.footage() else return ["", "", ""]
  recording = first.recording
  [recording.reel, clocks.source(recording, first.frame), clocks.source(recording, last.frame)]
}
