// The stretches of an episode that one track can't show, and what each is made of.
import ./picture { Detail, Part }
import ./recording { Footage }
import ./skips
import ./span { Span }
import ./timeline { Item, Label }

// One item's unbroken appearance, with what it shows at its first frame and at its last.
pub data Element { label: Frozen<Label>, record: Span, first: Detail, last: Detail }

// The first and last frames that it shows, if it's a recording. Played backward, the first is the
// later one.
pub fn Element.footage(self) -> (Footage, Footage)? {
  if @first is :image(:somewhere(first, last)) { return (first, last) }
  if @first is :image(:footage(first)) and @last is :image(:footage(last)) {
    (first, last)
  } else {
    none
  }
}

// Whether fast motion would pass over frames of the recording to get to `next`.
fn Element.skips_to(self, next: Detail) -> Bool {
  @last is :image(:footage(last))
    and next is :image(:footage(footage))
    and (footage.frame - last.frame).abs() > 1
}

// The elements are in the order that they appear in, and from the top down if they appear together.
pub data Rebuild { record: Span, elements: List<Element> }

// `showing` has the items in the latest frame by their ids, each with the index of its element.
pub type Rebuilds { pub readonly all: List<Rebuild>, showing: Map<Int, Int> }

pub fn Rebuilds.new() -> Rebuilds { Rebuilds { all: [], showing: Map() } }

// Sets a frame aside, and returns the index of its rebuild. A frame continues the rebuild just
// before it, unless they have no item in common.
pub fn Rebuilds.add_frame(edit self, episode: Item, frame: Int, parts: [Part]) -> Int {
  record = Span { start: frame, end: frame + 1 }
  continues = @all.last()?.record.end == frame and parts.any(part => @showing.has(part.label.id))
  if not continues {
    @all.push(Rebuild { record, elements: [] })
    @showing.clear()
  }

  edit rebuild = @all[@all.size - 1]
  rebuild.record.end = record.end

  // All of an element's frames are fetched, so it can't skip over any that are hidden. Few frames
  // have fast motion, and only those need the search.
  has_skip = parts.any(part => {
    @showing.get(part.label.id) is some(index) and rebuild.elements[index].skips_to(part.detail)
  })

  in_sight = if has_skip { skips.clips_in_sight(episode, frame) } else { Set<Int>() }

  var showing = Map<Int, Int>()
  for part in parts {
    id = part.label.id
    if @showing.get(id) is some(index)
        and (not rebuild.elements[index].skips_to(part.detail) or in_sight.has(id)) {
      rebuild.elements[index].record.end = record.end
      rebuild.elements[index].last = part.detail
      showing[id] = index
    } else {
      showing[id] = rebuild.elements.size
      rebuild.elements.push(Element {
        label: part.label,
        record,
        first: part.detail,
        last: part.detail,
      })
    }
  }

  @showing = showing
  @all.size - 1
}

// What the lists call the rebuild with this index.
pub fn reel(index: Int) -> Text { "FX{(index + 1).zero_pad(3)}" }
