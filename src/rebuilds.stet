// The stretches of an episode that one track can't show, and what each is made of.
import ./picture { Detail, Part }
import ./recording { Footage, Recording }
import ./skips
import ./span { Span }
import ./timeline { Item, Label }
import ./visibility { draws_on, is_between, is_in_sight, shows, stays_in_sight }

// One item's unbroken appearance, with what it shows at its first frame and at its last.
pub data Element { label: Frozen<Label>, record: Span, first: Detail, last: Detail }

// The first and last frames that it shows, if it's a recording. Played backward, the first is the
// later one.
pub fn Element.footage(self) -> (Footage, Footage)? {
  if @first is :image(:somewhere(first, last)) { return (first, last) }
  if @first is :image(:footage(first)) and @last is :image(:footage(last)) {
    (first, last)
  } else {
    none
  }
}

// Whether that frame of the recording is among those from its first to its last.
pub spec fn Element.spans(self, recording: Frozen<Recording>, source: Int) -> Bool {
  if @first is :image(:footage(first)) {
    @last is :image(:footage(last))
      and first.recording == recording
      and is_between(source, first.frame, last.frame)
  } else {
    draws_on(@first, recording, source)
  }
}

// Whether its item is seen at each of its frames, starts and ends as it says, and has no hidden
// frames in between.
pub spec fn Element.is_true_to(self, episode: Item) -> Bool {
  0 <= @record.start < @record.end <= episode.length
    and shows(episode, @record.start, Part { label: @label, detail: @first })
    and shows(episode, @record.end - 1, Part { label: @label, detail: @last })
    and (every frame in @record.start..@record.end {
      any part: Part { part.label == @label and shows(episode, frame, part) }
    })
    and every recording: Frozen<Recording>, source: Int {
      if @spans(recording, source) { is_in_sight(episode, recording, source) }
    }
}

// Whether it has the part's item at this frame of the episode, with the footage that's shown there.
pub spec fn Element.accounts_for(self, frame: Int, part: Part) -> Bool {
  @label == part.label
    and @record.start <= frame < @record.end
    and every recording: Frozen<Recording>, source: Int {
      if draws_on(part.detail, recording, source) { @spans(recording, source) }
    }
}

// Whether fast motion would pass over frames of the recording to get to `next`.
fn Element.skips_to(self, next: Detail) -> Bool {
  @last is :image(:footage(last))
    and next is :image(:footage(footage))
    and (footage.frame - last.frame).abs() > 1
}

// Whether the part at this frame carries the element on. All of an element's frames are fetched,
// and no others, so its footage can't turn back, or skip frames unless it's `in_sight` there.
fn Element.runs_into(self, frame: Int, part: Part, in_sight: Set<Int>) -> Bool {
  if @record.end != frame or @label != part.label { return false }
  if @first is :blend(_) { return part.detail is :blend(_) }
  :image(:footage(next)) = part.detail else return part.detail == @first and part.detail == @last
  @first is :image(:footage(first))
    and @last is :image(:footage(last))
    and first.recording == next.recording
    and last.recording == next.recording
    and (first.frame <= last.frame <= next.frame or next.frame <= last.frame <= first.frame)
    and (not @skips_to(part.detail) or in_sight.has(part.label.id))
}

// Returns false, and changes nothing, unless the part carries the element on.
fn Element.extend(edit self, frame: Int, part: Part, in_sight: Set<Int>) -> Bool {
  claim result or self == old self
  claim @record.start == old @record.start
  claim if result { @record.end == frame + 1 and @accounts_for(frame, part) }
  claim every earlier: Int, listed: Part {
    if (old self).accounts_for(earlier, listed) { @accounts_for(earlier, listed) }
  }

  claim every episode: Item {
    if (old self).is_true_to(episode) and is_shown(episode, frame, part, in_sight) {
      @is_true_to(episode)
    }
  }

  if not @runs_into(frame, part, in_sight) { return false }
  @record.end = frame + 1
  @last = part.detail
  true
}

// Whether the episode shows the part at this frame, and the clips `in_sight` really are.
spec fn is_shown(episode: Item, frame: Int, part: Part, in_sight: Set<Int>) -> Bool {
  0 <= frame < episode.length
    and shows(episode, frame, part)
    and every id in in_sight { stays_in_sight(episode, frame - 1, frame, id) }
}

// The elements are in the order that they appear in, and from the top down if they appear together.
pub data Rebuild { record: Span, elements: List<Element> }

pub spec fn Rebuild.lists(self, frame: Int, part: Part) -> Bool {
  any element in @elements { element.accounts_for(frame, part) }
}

pub spec fn Rebuild.spans(self, recording: Frozen<Recording>, source: Int) -> Bool {
  any element in @elements { element.spans(recording, source) }
}

spec fn Rebuild.has_true_elements(self, episode: Item) -> Bool {
  every element in @elements {
    @record.start <= element.record.start
      and element.record.end <= @record.end
      and element.is_true_to(episode)
  }
}

// Whether it lists all that's seen at each of its frames, and nothing else.
pub spec fn Rebuild.is_true_to(self, episode: Item) -> Bool {
  @has_true_elements(episode) and every frame in @record.start..@record.end {
    every part: Part {
      if shows(episode, frame, part) { @lists(frame, part) }
    }
  }
}

// Adds a part of the rebuild's last frame, and returns the index of its element. That's `known` if
// the part carries that element on.
fn Rebuild.add_part(edit self, part: Part, known: Int?, in_sight: Set<Int>) -> Int {
  proved require @record.start < @record.end
  claim @record == old @record
  claim @lists(@record.end - 1, part)
  claim every frame: Int, listed: Part {
    if (old self).lists(frame, listed) { @lists(frame, listed) }
  }

  claim every episode: Item {
    if (old self).has_true_elements(episode)
        and is_shown(episode, @record.end - 1, part, in_sight) {
      @has_true_elements(episode)
    }
  }

  frame = @record.end - 1
  if known is some(index) and @elements[index].extend(frame, part, in_sight) { return index }
  record = Span { start: frame, end: frame + 1 }
  @elements.push(Element { label: part.label, record, first: part.detail, last: part.detail })
  @elements.size - 1
}

// Adds the frame after its last one, which has these parts. `showing` has the items in its last
// frame by their ids, each with the index of its element.
fn Rebuild.add_frame(edit self, episode: Item, parts: [Part], edit showing: Map<Int, Int>) {
  proved require 0 <= @record.end < episode.length and @is_true_to(episode)
  proved require every part: Part { parts.has(part) == shows(episode, @record.end, part) }
  claim @record.start == old @record.start and @record.end == old @record.end + 1
  claim @is_true_to(episode)

  // Few frames have fast motion, and only those need the search.
  has_skip = parts.any(part => {
    showing.get(part.label.id) is some(index) and @elements[index].skips_to(part.detail)
  })

  frame = @record.end
  in_sight = if has_skip { skips.clips_in_sight(episode, frame) } else { Set<Int>() }
  before = replace(edit showing, Map())
  @record.end += 1
  for done, part in parts {
    invariant @has_true_elements(episode)
    invariant every added in parts[..done] { @lists(frame, added) }
    invariant every earlier: Int, listed: Part {
      if (old self).lists(earlier, listed) { @lists(earlier, listed) }
    }

    showing[part.label.id] = @add_part(part, before.get(part.label.id), in_sight)
  }
}

// `showing` is that of the last rebuild.
pub type Rebuilds { pub readonly all: List<Rebuild>, showing: Map<Int, Int> }

pub fn Rebuilds.new() -> Rebuilds { Rebuilds { all: [], showing: Map() } }

// Sets a frame aside, and returns the index of its rebuild. A frame continues the rebuild just
// before it, unless they have no item in common.
pub fn Rebuilds.add_frame(edit self, episode: Item, frame: Int, parts: [Part]) -> Int {
  proved require 0 <= frame < episode.length
  proved require every part: Part { parts.has(part) == shows(episode, frame, part) }
  proved require every rebuild in @all { rebuild.is_true_to(episode) }
  claim every rebuild in @all { rebuild.is_true_to(episode) }

  // The frame is the end of the last rebuild, and the others stay as they were.
  claim 0 <= result == @all.size - 1 and @all[result].record.end == frame + 1
  claim if result == old @all.size {
    @all[result].record.start == frame
  } else {
    result == old @all.size - 1
      and (old @all)[result].record.end == frame
      and (old @all)[result].record.start == @all[result].record.start
  }

  claim every index in 0..result { @all[index] == (old @all)[index] }

  continues = @all.last()?.record.end == frame and parts.any(part => @showing.has(part.label.id))
  if not continues {
    @all.push(Rebuild { record: Span { start: frame, end: frame }, elements: [] })
    @showing.clear()
  }

  @all[@all.size - 1].add_frame(episode, parts, edit @showing)
  @all.size - 1
}

// What the lists call the rebuild with this index.
pub fn reel(index: Int) -> Text { "FX{(index + 1).zero_pad(3)}" }
