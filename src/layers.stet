// Sorts the shots inside the effects into layers, each of which one track can show.
import ./contexts { Context }
import ./rebuilds { Element, Rebuild }
import ./stacking
import ./timeline { Item }

// `numbers` has the layer of each element of each rebuild, if it has one. The lowest is 1.
pub data Layers { numbers: List<List<Int?>> }

pub fn lay_out(episode: Item, set_aside: [Rebuild]) -> Layers {
  known = contexts.of_clips(episode)
  var layers = Layers { numbers: [] }
  for rebuild in set_aside { layers.add_effect(rebuild, known) }
  layers
}

fn Layers.add_effect(edit self, rebuild: Rebuild, known: Map<Int, Context>) {
  rows = rows_of(rebuild, known)
  placed = stacking.layers_of(rows.map(row => row.element.record))
  var numbers = List<Int?>.filled(rebuild.elements.size, none)
  for index, row in rows { numbers[row.index] = placed[index] }
  @numbers.push(numbers)
}

// An element that needs a layer, and its index in its rebuild.
data Row { index: Int, element: read Element, context: read Context }

// Lists them from the bottom up, and a clip's own in the order that they're seen.
fn rows_of(rebuild: Rebuild, known: Map<Int, Context>) -> List<Row> {
  var rows = List<Row>()
  for index, element in rebuild.elements {
    if element.first is not :image(_) { continue }
    context = known.get(element.label.id) else panic("every clip has a context")
    rows.push(Row { index, element, context })
  }

  rows.sort_by(row => row.context.rank)
  rows
}
