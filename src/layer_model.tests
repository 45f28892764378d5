// A slow model of the layers. It calls none of the program's code, and takes the order of two clips
// from the canvases that they were painted on.
import ./model { Canvas, Cut, Edit }

// A row of effects.csv, with its frames in the episode.
pub data Row { effect: Text, name: Text, start: Int, end: Int }

// What the model knows of a clip or a gap, and of each track and nest around it. `into` is the cut
// into it, and the name of the item before that.
data Facts { item: Edit, around: List<Wrapper>, into: (Cut, Text)? = none }

data Wrapper { halves: Int, work: Text }

fn add_facts(edit known: Map<Text, Facts>, item: Edit, around: [Wrapper]) {
  inside = around.list() + [Wrapper { halves: item.halves, work: item.work() }]
  match item.kind {
    :stack(tracks) => for track in tracks { add_facts(edit known, track, inside) }
    :track(cuts) => for index, cut in cuts {
      add_facts(edit known, cut.item, inside)
      if index > 0 and edit known.get(cut.item.name) is some(facts) {
        facts.into = (copy cut, copy cuts[index - 1].item.name)
      }
    }
    else => known[item.name] = Facts { item, around }
  }
}

fn Facts.is_in_retimed_nest(self) -> Bool { @around.any(wrapper => wrapper.halves != 2) }

fn Facts.is_plain(self) -> Bool {
  @item.work() == "" and @around.all(wrapper => wrapper.work == "")
}

// The speed for its M2 line, if footage here would need one.
fn Facts.speed(self) -> Text? {
  (content, episode) = (@item.content_rate(), @item.rates.episode)
  if @item.halves == 2 and content == episode and not @is_in_retimed_nest() { return none }

  // A second of the episode's timecode lasts `episode.milliseconds()`.
  var tenths = 10 * @item.halves * content.base * episode.milliseconds()
  var per = 2 * content.milliseconds()
  for wrapper in @around {
    tenths *= wrapper.halves
    per *= 2
  }

  rounded = (2 * tenths.abs() + per) / (2 * per)
  "{if tenths < 0 and rounded > 0 { "-" } else { "" }}{(rounded / 10).zero_pad(3)}.{rounded % 10}"
}

// `rows` are those of clips and gaps, and `layers` has the layer of each.
pub type Layout {
  painted: List<Canvas>,
  known: Map<Text, Facts>,
  rows: List<Row>,
  layers: List<Int>,
}

// Every row starts in layer 1, and is raised until no rule is broken.
pub fn Layout.new(root: Edit, painted: [Canvas], all_rows: [Row]) -> Layout {
  var known = Map<Text, Facts>()
  add_facts(edit known, root, [])
  rows = all_rows.filter(row => known.has(row.name))
  var layout = Layout { painted, known, rows, layers: List.filled(rows.size, 1) }
  loop {
    before = copy layout.layers
    for frame in 0..painted.size { layout.raise_at(frame) }
    if layout.layers == before { return layout }
  }
}

// The indexes of the rows that are seen at a frame, from the bottom up.
fn Layout.rows_at(self, frame: Int) -> List<Int> {
  @painted[frame].layers.filter_map(layer => {
    @rows.find_where(row => row.name == layer.name and row.start <= frame < row.end)
  })
}

fn Layout.raise_at(edit self, frame: Int) {
  seen = @rows_at(frame)
  for index in 1..seen.size {
    (lower, upper) = (seen[index - 1], seen[index])
    if @dissolves(@rows[lower], @rows[upper]) {
      shared_layer = max(@layers[lower], @layers[upper])
      @layers[lower] = shared_layer
      @layers[upper] = shared_layer
    } else {
      @layers[upper] = max(@layers[upper], @layers[lower] + 1)
    }
  }
}

fn Layout.facts(self, row: Row) -> read Facts {
  @known.get(row.name) else panic("it's a clip or a gap")
}

// Whether a dissolve that's kept leads from one row to the other.
fn Layout.dissolves(self, outgoing: Row, incoming: Row) -> Bool {
  facts = @facts(incoming)
  (cut, previous) = facts.into else return false
  length = cut.before + cut.after
  steps_seen = @painted.count(canvas => canvas.layers.any(layer => layer.name == cut.name()))
  previous == outgoing.name
    and incoming.start < outgoing.end
    and not cut.is_wipe
    and steps_seen == length
    and facts.item.kind is not :gap
    and @facts(outgoing).item.kind is not :gap
    and not facts.is_in_retimed_nest()
}

// What the row has in the column `layer`.
pub fn Layout.cell(self, row: Row) -> Text {
  if @rows.find(row) is some(index) { "{@layers[index]}" } else { "" }
}

pub fn Layout.layer_count(self) -> Int { @layers.max() else 0 }

// A row's frames from `start` to `end`, and the frame of its recording at each, if it's footage.
data Piece { row: Row, facts: Facts, start: Int, end: Int, shown: List<Int> }

fn Layout.piece(self, row: Row, start: Int, end: Int) -> Piece {
  seen = @painted[start..end].flat_map(canvas => canvas.seen.filter(one => one.clip == row.name))
  Piece { row, facts: @facts(row), start, end, shown: seen.map(one => one.frame) }
}

fn Piece.reel(self) -> Str {
  match @facts.item.kind {
    :clip(reel) if not @facts.item.is_ramped => reel
    :generator(:black) => "BL"
    else => "AX"
  }
}

// Its source in and out. An AX's are frames of the episode.
fn Piece.source(self) -> (Int, Int) {
  if @shown.min() is some(lowest) and @shown.max() is some(highest) { return (lowest, highest + 1) }
  if @reel() == "BL" { (0, @end - @start) } else { (@start, @end) }
}

fn Piece.motion(self) -> List<Text> {
  if @shown.first() is some(first) and @facts.speed() is some(speed) {
    ["M2 {@reel()} {speed} {first}"]
  } else {
    []
  }
}

fn Piece.clip_name(self, side: Str) -> List<Text> {
  if @shown.is_empty() { [] } else { ["* {side} CLIP NAME: {@reel()}.mov"] }
}

fn Piece.runs_into(self, next: Piece) -> Bool {
  @facts.is_plain()
    and next.facts.is_plain()
    and @row.effect == next.row.effect
    and @end == next.start
    and @reel() == next.reel()
    and (@reel() == "BL" or @source().1 == next.source().0)
}

// `outgoing` is what dissolves into it.
data Event { piece: Piece, outgoing: Piece? }

fn Layout.events(self, layer: Int) -> List<Event> {
  rows = @rows.filter(row => @cell(row) == "{layer}")
  var events = List<Event>()
  for row in rows.sorted_by(row => row.start) {
    end = rows.first_where(next => @dissolves(row, next))?.start else row.end
    earlier = rows.first_where(other => @dissolves(other, row))
    outgoing = earlier.map(other => @piece(other, row.start, other.end))
    if row.start == end { continue }
    piece = @piece(row, row.start, end)
    if outgoing is none and edit events.last() is some(last) and last.piece.runs_into(piece) {
      last.piece.end = end
      last.piece.shown.extend(piece.shown)
    } else {
      events.push(Event { piece, outgoing })
    }
  }

  events
}

// The lines of a layer's events, with single spaces, and frame numbers in place of timecodes.
pub fn Layout.lines(self, layer: Int) -> List<Text> {
  var lines = List<Text>()
  for index, event in @events(layer) {
    (number, piece) = ((index + 1).zero_pad(3), event.piece)
    (source_in, source_out) = piece.source()
    times = "{source_in} {source_out} {piece.start} {piece.end}"
    if event.outgoing is some(outgoing) {
      first = outgoing.shown.first() else outgoing.source().0
      length = (outgoing.end - outgoing.start).zero_pad(3)
      lines.push("{number} {outgoing.reel()} V C {first} {first} {piece.start} {piece.start}")
      lines.push("{number} {piece.reel()} V D {length} {times}")
      lines.append(outgoing.motion() + piece.motion())
      lines.append(outgoing.clip_name("FROM") + piece.clip_name("TO"))
    } else {
      lines.push("{number} {piece.reel()} V C {times}")
      lines.append(piece.motion() + piece.clip_name("FROM"))
    }

    lines.push("* PART OF: {piece.row.effect}")
  }

  lines
}
