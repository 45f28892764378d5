// Writes the flat list as a CMX 3600 edit decision list.
import printf
import ./catalog
import ./clocks { Clocks }
import ./cut_list { CutList, Source }
import ./span { Span }

pub fn write(title: Str, cuts: CutList, clocks: Clocks) -> Text {
  mode = if clocks.counter().is_drop_frame() { "DROP FRAME" } else { "NON-DROP FRAME" }
  var text = "TITLE: {one_line(title)}\nFCM: {mode}\n"
  for index, event in cuts.events {
    text.add("\n")
    text.add(edit_line(index + 1, event.source, "C", event.record, clocks))
    text.add(comments("FROM", event.source))
  }

  text
}

fn edit_line(number: Int, source: Source, kind: Str, record: Span, clocks: Clocks) -> Text {
  times = [
    source_timecode(source, 0, clocks),
    source_timecode(source, record.length(), clocks),
    clocks.record(record.start),
    clocks.record(record.end),
  ]
  "{number.zero_pad(3)}  {reel(source).pad_end(8)} V     {kind.pad_end(8)} {times.join(" ")}\n"
}

fn reel(source: Source) -> Text {
  match source {
    :black => "BL"
    :footage(footage) => footage.recording.reel
  }
}

// The source's timecode after it has played for `frames`.
fn source_timecode(source: Source, frames: Int, clocks: Clocks) -> Text {
  match source {
    :black => clocks.counter().timecode(frames)
    :footage(footage) => clocks.source(footage.recording, footage.frame + frames)
  }
}

fn comments(side: Str, source: Source) -> Text {
  match source {
    :black => ""
    :footage(footage) => {
      "* {side} CLIP NAME: {one_line(catalog.file_name(footage.recording.location))}\n"
    }
  }
}

// A name with a line break in it could otherwise add events to the list.
fn one_line(name: Str) -> Text { printf.replace_control_chars(name) }
