// Writes the flat list as a CMX 3600 edit decision list.
import printf
import ./catalog
import ./clocks { Clocks }
import ./cut_list { CutList, Event, Source }
import ./rebuilds
import ./span { Span }

pub fn write(title: Str, cuts: CutList, clocks: Clocks) -> Text {
  mode = if clocks.counter().is_drop_frame() { "DROP FRAME" } else { "NON-DROP FRAME" }
  var text = "TITLE: {one_line(title)}\nFCM: {mode}\n"
  for index, event in cuts.events { text.add("\n{event_lines(index + 1, event, clocks)}") }
  text
}

// A dissolve takes two lines. The first has no length, and says where the outgoing side plays from.
fn event_lines(number: Int, event: Event, clocks: Clocks) -> Text {
  dissolve = event.dissolve
    else return edit_line(number, event.source, "C", event.record, clocks)
      + comments("FROM", event.source)

  moment = Span { start: event.record.start, end: event.record.start }
  edit_line(number, dissolve.outgoing, "C", moment, clocks)
    + edit_line(number, event.source, "D    {dissolve.length.zero_pad(3)}", event.record, clocks)
    + comments("FROM", dissolve.outgoing)
    + comments("TO", event.source)
}

fn edit_line(number: Int, source: Source, kind: Str, record: Span, clocks: Clocks) -> Text {
  times = [
    source_timecode(source, record.start, 0, clocks),
    source_timecode(source, record.start, record.length(), clocks),
    clocks.record(record.start),
    clocks.record(record.end),
  ]
  "{number.zero_pad(3)}  {reel(source).pad_end(8)} V     {kind.pad_end(8)} {times.join(" ")}\n"
}

fn reel(source: Source) -> Text {
  match source {
    :black => "BL"
    :footage(footage) => footage.recording.reel
    :rebuild(index) => rebuilds.reel(index)
  }
}

// The source's timecode after it has played for `frames`, from the episode's frame `start`. A
// rebuilt effect has the episode's own timecode.
fn source_timecode(source: Source, start: Int, frames: Int, clocks: Clocks) -> Text {
  match source {
    :black => clocks.counter().timecode(frames)
    :footage(footage) => clocks.source(footage.recording, footage.frame + frames)
    :rebuild(_) => clocks.record(start + frames)
  }
}

fn comments(side: Str, source: Source) -> Text {
  match source {
    :black => ""
    :rebuild(index) => "* EFFECT TO REBUILD: {rebuilds.reel(index)}\n"
    :footage(footage) => {
      "* {side} CLIP NAME: {one_line(catalog.file_name(footage.recording.location))}\n"
    }
  }
}

// A name with a line break in it could otherwise add events to the list.
fn one_line(name: Str) -> Text { printf.replace_control_chars(name) }
