// Sorts the shots inside the effects into layers, each of which one track can show.
import ./contexts { Context, Handover }
import ./dissolve { Dissolve }
import ./layer { LayerEvent, Layer, Shot, Take }
import ./rebuilds { Element, Rebuild }
import ./recording { Recording }
import ./span { Span }
import ./stacking
import ./timeline { Timeline }

// `all` is from the bottom up. `numbers` has the layer of each element of each rebuild, if it has
// one, counting from 1.
pub data Layers { all: List<Layer>, numbers: List<List<Int?>> }

spec fn Layers.names(self, recording: Frozen<Recording>, frame: Int) -> Bool {
  any layer in @all { layer.names(recording, frame) }
}

pub fn lay_out(episode: Timeline, set_aside: [Rebuild]) -> Layers {
  // The layers only name frames that a rebuild takes, and all of those are fetched.
  claim every recording: Frozen<Recording>, frame: Int {
    if result.names(recording, frame) {
      any rebuild in set_aside { rebuild.spans(recording, frame) }
    }
  }

  known = contexts.of_clips(episode.root, episode.rate)
  var layers = Layers { all: [], numbers: [] }
  for effect, rebuild in set_aside { layers.add_effect(effect, rebuild, known) }
  layers
}

fn Layers.add_effect(edit self, effect: Int, rebuild: Rebuild, known: Map<Int, Context>) {
  claim every recording: Frozen<Recording>, frame: Int {
    if @names(recording, frame) {
      (old self).names(recording, frame) or rebuild.spans(recording, frame)
    }
  }

  chains = chains_of(rows_of(rebuild, known))
  spans = chains.map(chain => chain.record)
  placed = stacking.layers_of(spans)
  var numbers = List<Int?>.filled(rebuild.elements.size, none)
  for index in spans.sorted_indexes((one, other) => one.start < other.start) {
    (chain, number) = (chains[index], placed[index])
    for row in chain.rows { numbers[row.index] = number }
    @all.grow_to(number, Layer())
    chain.add_events(edit @all[number - 1], effect)
  }

  @numbers.push(numbers)
}

// An element that needs a layer, and its index in its rebuild.
data Row { index: Int, element: read Element, context: read Context }

fn Row.shot(self) -> Shot {
  claim every recording: Frozen<Recording>, frame: Int {
    if result.names(recording, frame) { @element.spans(recording, frame) }
  }

  match (@element.first, @element.last) {
    (:image(:black), _) => :black
    (:image(:generated | :somewhere(_, _)), _) => :auxiliary
    (:image(:footage(first)), :image(:footage(last))) =>
      :footage(Take { first, last, speed: @context.speed })
    else => panic("a row that can't be traced has been refused")
  }
}

// Lists them from the bottom up, and a clip's own in the order that they're seen.
fn rows_of(rebuild: Rebuild, known: Map<Int, Context>) -> List<Row> {
  claim every row in result { rebuild.elements.has(row.element) }

  var rows = List<Row>()
  for index, element in rebuild.elements {
    if element.first is not :image(_) { continue }
    context = known.get(element.label.id) else panic("every clip has a context")
    rows.push(Row { index, element, context })
  }

  rows.sort_by(row => row.context.rank)
  rows
}

// Rows that share a layer, because each dissolves into the next. Most chains have just one.
data Chain { record: Span, rows: List<Row> }

// Two clips that dissolve are neighbors in rank, so the chains are from the bottom up too.
fn chains_of(take rows: List<Row>) -> List<Chain> {
  claim every chain in result {
    every row in chain.rows { (old rows).has(row) }
  }

  var chains = List<Chain>()
  for row in take rows {
    record = row.element.record
    if edit chains.last() is some(chain) and chain.rows[chain.rows.size - 1].dissolves_into(row) {
      chain.record.end = record.end
      chain.rows.push(row)
    } else {
      chains.push(Chain { record, rows: [row] })
    }
  }

  chains
}

// Neighbors on a track only share the frames of their transition, so all of it is seen if their
// rows share that many.
fn Row.dissolves_into(self, next: Row) -> Bool {
  (own, other) = (@element.record, next.element.record)
  @context.handover is some(handover)
    and handover.incoming == next.element.label.id
    and min(own.end, other.end) - max(own.start, other.start) == handover.length
}

// As in the flat list, a dissolve is the start of the incoming row's event. So a row that's only
// seen as it fades away has no event of its own.
fn Chain.add_events(self, edit layer: Layer, effect: Int) {
  claim every recording: Frozen<Recording>, frame: Int {
    if layer.names(recording, frame) {
      (old layer).names(recording, frame)
        or any row in @rows { row.element.spans(recording, frame) }
    }
  }

  var dissolve: Dissolve<Shot>? = none
  for index, row in @rows {
    invariant every recording: Frozen<Recording>, frame: Int {
      if layer.names(recording, frame)
          or (dissolve is some(pending) and pending.outgoing.names(recording, frame)) {
        (old layer).names(recording, frame)
          or any own in @rows { own.element.spans(recording, frame) }
      }
    }

    var event = LayerEvent {
      record: row.element.record,
      shot: row.shot(),
      effect,
      has_work: row.context.has_work,
      dissolve,
    }

    if index + 1 < @rows.size {
      Handover { length, last_alone, first_mixed, .. } =
        row.context.handover else panic("it dissolves into the next row")
      var outgoing = row.shot()
      outgoing.start_on(first_mixed)
      dissolve = Dissolve { outgoing, length }
      if event.record.length() == length { continue }
      event.record.end -= length
      event.shot.end_on(last_alone)
    }

    layer.add(event)
  }
}
