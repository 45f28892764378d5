// Writes the flat list and the layers as CMX 3600 edit decision lists.
import big
import printf
import ./clocks { Clocks }
import ./cut_list { CutList, Source }
import ./dissolve { Dissolve }
import ./layer { Layer, Shot }
import ./media
import ./rebuilds
import ./recording { Recording }
import ./span { Span }
import ./timecode { Counter }

pub fn write(title: Str, cuts: CutList, clocks: Clocks) -> Text {
  var list = Writer(title, clocks)
  for event in cuts.events {
    list.add_event(event.record, event.source, event.dissolve, source_cue)
    if event.source is :rebuild(index) {
      list.add_comment("EFFECT TO REBUILD", rebuilds.reel(index))
    }
  }

  list.text
}

pub fn write_layer(title: Str, layer: Layer, clocks: Clocks) -> Text {
  var list = Writer(title, clocks)
  for event in layer.events {
    list.add_event(event.record, event.shot, event.dissolve, shot_cue)
    list.add_comment("PART OF", rebuilds.reel(event.effect))
  }

  list.text
}

// What an edit line says of its source. `counter` turns its `frames` into timecodes.
data Cue {
  reel: Text,
  counter: Counter,
  frames: Span,
  clip_name: Text? = none,
  motion: Motion? = none,
}

// What an M2 line says: a speed in tenths of a frame a second, and the first frame that's shown.
data Motion { speed: big.Integer, first: Int }

// Only footage with an M2 line can play backward.
fn Cue.first_shown(self) -> Int { @motion?.first else @frames.start }

fn source_cue(source: Source, record: Span, clocks: Clocks) -> Cue {
  match source {
    :black => black_cue(record, clocks)
    :footage(first) => {
      frames = Span { start: first.frame, end: first.frame + record.length() }
      footage_cue(first.recording, frames, clocks)
    }
    :rebuild(index) => stand_in_cue(rebuilds.reel(index), record, clocks)
  }
}

fn shot_cue(shot: Shot, record: Span, clocks: Clocks) -> Cue {
  match shot {
    :black => black_cue(record, clocks)
    :auxiliary => stand_in_cue("AX", record, clocks)
    :footage(shown) => Cue {
      ..footage_cue(shown.first.recording, shown.frames(), clocks),
      motion: shown.speed.map(speed => Motion { speed, first: shown.first.frame }),
    }
  }
}

fn black_cue(record: Span, clocks: Clocks) -> Cue {
  frames = Span { start: 0, end: record.length() }
  Cue { reel: "BL", counter: clocks.source_counter(clocks.rate), frames }
}

fn footage_cue(recording: Recording, frames: Span, clocks: Clocks) -> Cue {
  counter = clocks.source_counter(recording.rate)
  Cue { reel: recording.reel, counter, frames, clip_name: media.file_name(recording.location) }
}

// What has yet to be made has the episode's own timecode.
fn stand_in_cue(take reel: Text, record: Span, clocks: Clocks) -> Cue {
  frames = Span { start: clocks.start + record.start, end: clocks.start + record.end }
  Cue { reel, counter: clocks.counter(), frames }
}

// `number` is that of the last event, and `is_drop_frame` is what the last FCM line says.
type Writer { text: Text, clocks: Clocks, number: Int, is_drop_frame: Bool }

fn Writer.new(title: Str, clocks: Clocks) -> Writer {
  is_drop_frame = clocks.counter().is_drop_frame()
  text = "TITLE: {one_line(title)}\n{mode_line(is_drop_frame)}"
  Writer { text, clocks, number: 0, is_drop_frame }
}

// `cue_of` gives what an edit line says of either side.
fn Writer.add_event<S>(
  edit self,
  record: Span,
  source: S,
  dissolve: Dissolve<S>?,
  cue_of: fn(S, Span, Clocks) -> Cue,
) {
  @number += 1
  @text.add("\n")
  cue = cue_of(source, record, @clocks)
  if dissolve is some(fade) {
    @add_dissolve(record, cue_of(fade.outgoing, record, @clocks), cue, fade.length)
  } else {
    @add_cut(record, cue)
  }
}

fn Writer.add_cut(edit self, record: Span, cue: Cue) {
  @add_edit_line(cue, "C", record)
  @add_motion(cue)
  @add_clip_name("FROM", cue)
}

// A dissolve takes two lines. The first has no length, and says where the outgoing side plays from.
fn Writer.add_dissolve(edit self, record: Span, outgoing: Cue, incoming: Cue, length: Int) {
  @add_edit_line(
    Cue { ..outgoing, frames: span.at(outgoing.first_shown()) },
    "C",
    span.at(record.start),
  )
  @add_edit_line(incoming, "D    {length.zero_pad(3)}", record)
  @add_motion(outgoing)
  @add_motion(incoming)
  @add_clip_name("FROM", outgoing)
  @add_clip_name("TO", incoming)
}

fn Writer.add_edit_line(edit self, cue: Cue, kind: Str, record: Span) {
  if cue.counter.is_drop_frame() != @is_drop_frame {
    @is_drop_frame = not @is_drop_frame
    @text.add(mode_line(@is_drop_frame))
  }

  times = [
    cue.counter.timecode(cue.frames.start),
    cue.counter.timecode(cue.frames.end),
    @clocks.record(record.start),
    @clocks.record(record.end),
  ].join(" ")
  @text.add("{@number.zero_pad(3)}  {cue.reel.pad_end(8)} V     {kind.pad_end(8)} {times}\n")
}

fn Writer.add_motion(edit self, cue: Cue) {
  Motion { speed, first } = cue.motion else return
  digits = speed.abs().decimal().pad_start(4, '0')
  written =
    "{if speed.negative { "-" } else { "" }}{digits[..digits.size - 1]}.{digits.last_bytes(1)}"
  @text.add("M2   {cue.reel.pad_end(8)} {written} {cue.counter.timecode(first)}\n")
}

fn Writer.add_clip_name(edit self, side: Str, cue: Cue) {
  if cue.clip_name is some(name) { @add_comment("{side} CLIP NAME", name) }
}

fn Writer.add_comment(edit self, heading: Str, name: Str) {
  @text.add("* {heading}: {one_line(name)}\n")
}

// The first says how the episode is counted, and each says how the sources after it are.
fn mode_line(is_drop_frame: Bool) -> Str {
  if is_drop_frame { "FCM: DROP FRAME\n" } else { "FCM: NON-DROP FRAME\n" }
}

// A name with a line break in it could otherwise add events to the list.
fn one_line(name: Str) -> Text { printf.replace_control_chars(name) }
