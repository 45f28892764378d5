// Writes the flat list as a CMX 3600 edit decision list.
import printf
import ./catalog
import ./clocks { Clocks }
import ./cut_list { CutList, Event, Source }
import ./rebuilds
import ./span { Span }
import ./timecode { Counter }

pub fn write(title: Str, cuts: CutList, clocks: Clocks) -> Text {
  var is_drop_frame = clocks.counter().is_drop_frame()
  var text = "TITLE: {one_line(title)}\n{mode_line(is_drop_frame)}"
  for index, event in cuts.events {
    text.add("\n")

    // Each side of a dissolve is black or footage at the episode's rate, so both are counted alike.
    if counter(event.source, clocks).is_drop_frame() != is_drop_frame {
      is_drop_frame = not is_drop_frame
      text.add(mode_line(is_drop_frame))
    }

    text.add(event_lines(index + 1, event, clocks))
  }

  text
}

// The first says how the episode is counted, and each says how the sources after it are.
fn mode_line(is_drop_frame: Bool) -> Str {
  if is_drop_frame { "FCM: DROP FRAME\n" } else { "FCM: NON-DROP FRAME\n" }
}

// A dissolve takes two lines. The first has no length, and says where the outgoing side plays from.
fn event_lines(number: Int, event: Event, clocks: Clocks) -> Text {
  dissolve = event.dissolve
    else return edit_line(number, event.source, "C", event.record, clocks)
      + comments("FROM", event.source)

  moment = Span { start: event.record.start, end: event.record.start }
  edit_line(number, dissolve.outgoing, "C", moment, clocks)
    + edit_line(number, event.source, "D    {dissolve.length.zero_pad(3)}", event.record, clocks)
    + comments("FROM", dissolve.outgoing)
    + comments("TO", event.source)
}

fn edit_line(number: Int, source: Source, kind: Str, record: Span, clocks: Clocks) -> Text {
  times = [
    source_timecode(source, record.start, 0, clocks),
    source_timecode(source, record.start, record.length(), clocks),
    clocks.record(record.start),
    clocks.record(record.end),
  ]
  "{number.zero_pad(3)}  {reel(source).pad_end(8)} V     {kind.pad_end(8)} {times.join(" ")}\n"
}

fn reel(source: Source) -> Text {
  match source {
    :black => "BL"
    :footage(footage) => footage.recording.reel
    :rebuild(index) => rebuilds.reel(index)
  }
}

fn counter(source: Source, clocks: Clocks) -> Counter {
  match source {
    :black => clocks.source_counter(clocks.rate)
    :footage(footage) => clocks.source_counter(footage.recording.rate)
    :rebuild(_) => clocks.counter()
  }
}

// The source's timecode after it has played for `frames`, from the episode's frame `start`. A
// rebuilt effect has the episode's own timecode.
fn source_timecode(source: Source, start: Int, frames: Int, clocks: Clocks) -> Text {
  first = match source {
    :black => 0
    :footage(footage) => footage.frame
    :rebuild(_) => clocks.start + start
  }

  counter(source, clocks).timecode(first + frames)
}

fn comments(side: Str, source: Source) -> Text {
  match source {
    :black => ""
    :rebuild(index) => "* EFFECT TO REBUILD: {rebuilds.reel(index)}\n"
    :footage(footage) => {
      "* {side} CLIP NAME: {one_line(catalog.file_name(footage.recording.location))}\n"
    }
  }
}

// A name with a line break in it could otherwise add events to the list.
fn one_line(name: Str) -> Text { printf.replace_control_chars(name) }
