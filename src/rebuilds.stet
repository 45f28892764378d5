// The stretches of an episode that one track can't show, and what each is made of.
import ./picture { Detail, Part }
import ./recording { Footage }
import ./span { Span }
import ./timeline { Label }

// One item's unbroken appearance, with what it shows at its first frame and at its last.
pub data Element { label: Frozen<Label>, record: Span, first: Detail, last: Detail }

// The first and last frames that it shows, if it's a recording. Played backward, the first is the
// later one.
pub fn Element.footage(self) -> (Footage, Footage)? {
  if @first is :image(:somewhere(first, last)) { return (first, last) }
  if @first is :image(:footage(first)) and @last is :image(:footage(last)) {
    (first, last)
  } else {
    none
  }
}

// The elements are in the order that they appear in, and from the top down if they appear together.
pub data Rebuild { record: Span, elements: List<Element> }

// `showing` has the items in the latest frame by their ids, each with the index of its element.
pub type Rebuilds { pub readonly all: List<Rebuild>, showing: Map<Int, Int> }

pub fn Rebuilds.new() -> Rebuilds { Rebuilds { all: [], showing: Map() } }

// Sets a frame aside, and returns the index of its rebuild. A frame continues the rebuild just
// before it, unless they have no item in common.
pub fn Rebuilds.add_frame(edit self, frame: Int, parts: [Part]) -> Int {
  record = Span { start: frame, end: frame + 1 }
  continues = @all.last()?.record.end == frame and parts.any(part => @showing.has(part.label.id))
  if not continues {
    @all.push(Rebuild { record, elements: [] })
    @showing.clear()
  }

  edit rebuild = @all[@all.size - 1]
  rebuild.record.end = record.end
  var showing = Map<Int, Int>()
  for part in parts {
    index = @showing.get(part.label.id) else rebuild.elements.size
    if edit rebuild.elements.get(index) is some(element) {
      element.record.end = record.end
      element.last = part.detail
    } else {
      rebuild.elements.push(Element {
        label: part.label,
        record,
        first: part.detail,
        last: part.detail,
      })
    }

    showing[part.label.id] = index
  }

  @showing = showing
  @all.size - 1
}

// What the lists call the rebuild with this index.
pub fn reel(index: Int) -> Text { "FX{(index + 1).zero_pad(3)}" }
