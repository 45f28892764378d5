// A slow model of the layers. It calls none of the program's code, and takes the order of two clips
// from the canvases that they were painted on.
import ./model { Canvas, Edit }

// A row of effects.csv, with its frames in the episode.
pub data Row { effect: Text, name: Text, start: Int, end: Int }

// What the model knows of a clip or a gap.
data Facts { item: Edit }

fn add_facts(edit known: Map<Text, Facts>, item: Edit) {
  match item.kind {
    :stack(tracks) => for track in tracks { add_facts(edit known, track) }
    :track(cuts) => for cut in cuts { add_facts(edit known, cut.item) }
    else => known[item.name] = Facts { item }
  }
}

// `rows` are those of clips and gaps, and `layers` has the layer of each.
pub type Layout {
  painted: List<Canvas>,
  known: Map<Text, Facts>,
  rows: List<Row>,
  layers: List<Int>,
}

// Every row starts in layer 1, and is raised until no rule is broken.
pub fn Layout.new(root: Edit, painted: [Canvas], all_rows: [Row]) -> Layout {
  var known = Map<Text, Facts>()
  add_facts(edit known, root)
  rows = all_rows.filter(row => known.has(row.name))
  var layout = Layout { painted, known, rows, layers: List.filled(rows.size, 1) }
  loop {
    before = copy layout.layers
    for frame in 0..painted.size { layout.raise_at(frame) }
    if layout.layers == before { return layout }
  }
}

// The indexes of the rows that are seen at a frame, from the bottom up.
fn Layout.rows_at(self, frame: Int) -> List<Int> {
  @painted[frame].layers.filter_map(layer => {
    @rows.find_where(row => row.name == layer.name and row.start <= frame < row.end)
  })
}

fn Layout.raise_at(edit self, frame: Int) {
  seen = @rows_at(frame)
  for index in 1..seen.size {
    (lower, upper) = (seen[index - 1], seen[index])
    @layers[upper] = max(@layers[upper], @layers[lower] + 1)
  }
}

// What the row has in the column `layer`.
pub fn Layout.cell(self, row: Row) -> Text {
  if @rows.find(row) is some(index) { "{@layers[index]}" } else { "" }
}
