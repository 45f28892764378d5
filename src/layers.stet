// Sorts the shots inside the effects into layers, each of which one track can show.
import ./contexts { Context }
import ./layer { Event, Layer, Shot, Take }
import ./rebuilds { Element, Rebuild }
import ./stacking
import ./timeline { Timeline }

// `all` is from the bottom up. `numbers` has the layer of each element of each rebuild, if it has
// one, counting from 1.
pub data Layers { all: List<Layer>, numbers: List<List<Int?>> }

pub fn lay_out(episode: Timeline, set_aside: [Rebuild]) -> Layers {
  known = contexts.of_clips(episode.root, episode.rate)
  var layers = Layers { all: [], numbers: [] }
  for effect, rebuild in set_aside { layers.add_effect(effect, rebuild, known) }
  layers
}

fn Layers.add_effect(edit self, effect: Int, rebuild: Rebuild, known: Map<Int, Context>) {
  rows = rows_of(rebuild, known)
  placed = stacking.layers_of(rows.map(row => row.element.record))
  var numbers = List<Int?>.filled(rebuild.elements.size, none)
  for index in rows.sorted_indexes(
    (one, other) => one.element.record.start < other.element.record.start
  ) {
    (row, number) = (rows[index], placed[index])
    numbers[row.index] = number
    @all.grow_to(number, Layer())
    @all[number - 1].add(Event { record: row.element.record, shot: row.shot(), effect })
  }

  @numbers.push(numbers)
}

// An element that needs a layer, and its index in its rebuild.
data Row { index: Int, element: read Element, context: read Context }

fn Row.shot(self) -> Shot {
  match (@element.first, @element.last) {
    (:image(:black), _) => :black
    (:image(:generated | :somewhere(_, _)), _) => :auxiliary
    (:image(:footage(first)), :image(:footage(last))) =>
      :footage(Take { first, last, speed: @context.speed })
    else => panic("a row that can't be traced has been refused")
  }
}

// Lists them from the bottom up, and a clip's own in the order that they're seen.
fn rows_of(rebuild: Rebuild, known: Map<Int, Context>) -> List<Row> {
  var rows = List<Row>()
  for index, element in rebuild.elements {
    if element.first is not :image(_) { continue }
    context = known.get(element.label.id) else panic("every clip has a context")
    rows.push(Row { index, element, context })
  }

  rows.sort_by(row => row.context.rank)
  rows
}
