// Turns a timeline into the flat list, a frame at a time.
import ./cut_list { CutList }
import ./picture
import ./timeline { Flaw, Item, Label }

// An item that can't be traced to a recording, and the first frame where that shows.
pub data Problem { label: Frozen<Label>, flaw: Flaw, frame: Int }

pub data Unflattenable { problems: List<Problem> }

// Fails with every item that has a problem, so that they can all be mended at once.
pub fn flatten(episode: Item) -> CutList {
  claim if succeeds { result.length == episode.length }

  var cuts = CutList(), problems = Map<Int, Problem>()
  for frame in 0..episode.length {
    match picture.of_item(episode, frame) {
      :empty | :layer(_, :black) => cuts.add_frame(:black)
      :layer(_, :footage(footage)) => cuts.add_frame(:footage(footage))
      :layer(label, :unusable(flaw)) => {
        _ = problems.get_or_insert(label.id, Problem { label, flaw, frame })
        cuts.add_frame(:black)
      }
    }
  }

  if not problems.is_empty() { fail Unflattenable { problems: problems.values() } }
  cuts
}
