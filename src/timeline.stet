// An episode as it was edited: stacks of tracks, which hold clips and further stacks.
import ./catalog { Catalog }
import ./media { MediaName }
import ./recording { Recording }
import ./span { Span }
import ./speed { Speed }
import ./timecode { Rate }
import ./visibility

// Over a year at 24 frames a second. The bound keeps the arithmetic on frames from overflowing.
pub const max_frames = 1_000_000_000

pub type Length = Int where 0 <= it <= max_frames
pub type Position = Int where -max_frames <= it <= max_frames

// `start` is the timecode of the first frame, in frames from midnight.
pub data Timeline { name: Text, rate: Rate, start: Position, root: Item, catalog: Catalog }

// What an item is called, and what's done to it. Every picture that shows the item shares this.
pub data Label {
  id: Int,      // tells it from other items with the same names
  place: Text,  // the tracks and nests around it
  name: Text,
  effects: List<Text> = [],
  is_see_through: Bool = false,  // whether its effects may let lower tracks show
} where effects.size > 0 or not is_see_through

pub fn Label.path(self) -> Text { path(@place, @name) }

pub fn path(place: Str, name: Str) -> Text {
  [place, name].filter(part => not part.is_empty()).join(" > ")
}

// An item lasts for `length` frames, and shows its content from the frame `start` on. Unless its
// speed is normal, its label has an effect that says so.
pub data Item {
  label: Frozen<Label>,
  length: Length,
  start: Position,
  speed: Speed = Speed {},
  content: Content,
}

// The frame of its content that the item shows `offset` frames after its start.
pub fn Item.frame_at(self, offset: Int) -> Int {
  claim result == visibility.content_frame(self, offset)

  @start + @speed.advance(offset)
}

pub type Content =
  | nothing  // a gap, or anything that's disabled
  | black
  | generated   // a title, for instance, which no camera recorded
  | adjustment  // an effect on a gap
  | recording(Frozen<Recording>)
  | ramped(Frozen<Recording>)        // at a speed that varies in a way that the file doesn't give
  | unusable(Flaw, List<MediaName>)  // a problem if it's seen, but it may play any of these
  | track(Track)
  | stack(Stack)

// Only a track or a stack has a length in the episode's frames.
pub fn Content.length(self) -> Length? {
  match self {
    :track(track) => track.length
    :stack(stack) => stack.length()
    else => none
  }
}

pub fn Content.is_clip(self) -> Bool {
  match self {
    :black | :generated | :recording(_) | :ramped(_) | :unusable(_, _) => true
    :nothing | :adjustment | :track(_) | :stack(_) => false
  }
}

// What its clips call their media, at any depth.
pub fn Content.media_names(self) -> List<MediaName> {
  match self {
    :recording(recording) | :ramped(recording) => [recording.own_name()]
    :unusable(_, names) => names
    :track(track) => track.slots.flat_map(slot => slot.item.content.media_names())
    :stack(stack) => stack.layers.flat_map(layer => layer.content.media_names())
    :nothing | :black | :generated | :adjustment => []
  }
}

// Whether any clip in it, at any depth, is of that recording.
pub spec fn Content.refers_to(self, recording: Frozen<Recording>) -> Bool {
  match self {
    :recording(own) | :ramped(own) => own == recording
    :track(track) => track.refers_to(recording)
    :stack(stack) => stack.refers_to(recording)
    :nothing | :black | :generated | :adjustment | :unusable(_, _) => false
  }
}

pub spec fn Track.refers_to(self, recording: Frozen<Recording>) -> Bool {
  any slot in @slots { slot.item.content.refers_to(recording) }
}

pub spec fn Stack.refers_to(self, recording: Frozen<Recording>) -> Bool {
  any layer in @layers { layer.content.refers_to(recording) }
}

// Why an item's frames can't be traced to a recording.
pub table Flaw     | message: Str {
  offline          | "its media is offline"
  unknown_extent   | "its media has no available_range, so there's no telling which frames exist"
  ramped_nest      | "it has a speed ramp, so there's no telling which of its clips are seen"
  before_nest      | "it plays backward past its own first frame"
  before_recording | "it needs frames from before the start of its recording"
  after_recording  | "it needs frames from after the end of its recording"
}

// Items that play one after another, and the transitions between them, both in order.
pub type Track {
  pub readonly slots: List<Slot>,
  pub readonly transitions: List<Transition>,
  pub readonly length: Length,
}
  // The slots fill the track from 0 to its length, with no gap and no overlap.
  claim @length == if @slots.size == 0 { 0 } else { @slots[@slots.size - 1].end() }
  claim @slots.size == 0 or @slots[0].start == 0
  claim every i in 1..@slots.size { @slots[i - 1].end() == @slots[i].start }
  claim every j in 0..@slots.size {
    every i in 0..j { @slots[i].end() <= @slots[j].start }
  }

  // No two transitions overlap, and each stays within the items beside it.
  claim every j in 0..@transitions.size {
    every i in 0..j {
      @transitions[i].frames.end <= @transitions[j].frames.start
        and @transitions[i].next < @transitions[j].next
    }
  }
  claim every transition in @transitions { transition.fits(@slots, @length) }

  // A transition of no frames is a cut, and is left out.
  claim every transition in @transitions { transition.frames.start < transition.frames.end }

pub data Slot { start: Length, item: Item }

pub spec fn Slot.end(self) -> Int { @start + @item.length }

// A transition lies across the cut before the slot `next`, and takes up no time of its own. At
// either end of a track, it has an item on only one side.
pub data Transition { label: Frozen<Label>, is_dissolve: Bool, frames: Span, next: Size }

spec fn Transition.fits(self, slots: [Slot], length: Int) -> Bool {
  if @next > slots.size { return false }
  cut = if @next < slots.size { slots[@next].start } else { length }
  @frames.start <= cut <= @frames.end
    and (@next == 0 or slots[@next - 1].start <= @frames.start)
    and (@next == slots.size or @frames.end <= slots[@next].end())
}

// Whether a slot is seen on its track at this frame. In a transition, the items on both sides play
// on past their cut.
pub spec fn Track.plays(self, index: Int, frame: Int) -> Bool {
  0 <= index < @slots.size
    and 0 <= frame < @length
    and (@slots[index].start <= frame < @slots[index].end() or any transition in @transitions {
      transition.frames.has(frame) and transition.next - 1 <= index <= transition.next
    })
}

pub fn Track.new() -> Track { Track { slots: [], transitions: [], length: 0 } }

// Why a track can't take another item or transition.
pub table Misfit    | message: Literal {
  too_long          | "makes its track too long"
  too_short         | "is shorter than the transition before it needs"
  no_room           | "is longer than the item before it has room for"
  second_transition | "is on the same cut as another transition"
}

pub fn Track.add(edit self, take item: Item) {
  claim if succeeds {
    @slots == old @slots + [Slot { start: old @length, item: old item }]
  }

  claim @transitions == old @transitions

  end = Length.of(@length + item.length) else fail Misfit.too_long
  if @transitions.last() is some(last) and last.frames.end > end { fail Misfit.too_short }
  @slots.push(Slot { start: @length, item })
  @length = end
}

// Adds a transition that starts `before` the end of the track so far, and lasts until `after` it.
pub fn Track.add_transition(
  edit self,
  label: Frozen<Label>,
  is_dissolve: Bool,
  before: Length,
  after: Length,
) {
  if before + after == 0 { return }
  frames = Span { start: @length - before, end: @length + after }
  if @slots.last() is some(slot) and frames.start < slot.start { fail Misfit.no_room }
  if @transitions.last() is some(last) {
    if last.next == @slots.size { fail Misfit.second_transition }
    if frames.start < last.frames.end { fail Misfit.no_room }
  }

  @transitions.push(Transition { label, is_dissolve, frames, next: @slots.size })
}

// Returns none if the frame is outside the track.
pub fn Track.index_at(self, frame: Int) -> Int? {
  claim (result is not none) == (0 <= frame < @length)
  claim if result is some(index) { 0 <= index < @slots.size }
  claim every index, slot in @slots { (result == index) == (slot.start <= frame < slot.end()) }

  if not (0 <= frame < @length) { return none }
  @slots.partition_point(slot => slot.start <= frame) - 1
}

pub fn Track.transition_at(self, frame: Int) -> read Transition? {
  claim if result is some(found) { @transitions.has(found) and found.frames.has(frame) }
  claim every transition in @transitions {
    if transition.frames.has(frame) { result == transition }
  }

  next = try @transitions.get(@transitions.partition_point(earlier => earlier.frames.end <= frame))
  if next.frames.has(frame) { next } else { none }
}

// The indexes of the slots that play at a frame. In a transition, those on both sides do.
pub fn Track.playing_at(self, frame: Int) -> Span {
  claim every index: Int { result.has(index) == @plays(index, frame) }

  index = @index_at(frame) else return Span { start: 0, end: 0 }
  transition = @transition_at(frame) else return Span { start: index, end: index + 1 }
  Span { start: max(transition.next - 1, 0), end: min(transition.next + 1, @slots.size) }
}

// The frames at which a slot plays, which include all of the transitions on either side of it.
pub fn Track.frames_of(self, index: Int) -> Span {
  require 0 <= index < @slots.size
  claim every frame: Int { result.has(frame) == @plays(index, frame) }

  slot = @slots[index]
  var start: Int = slot.start, end = slot.start + slot.item.length
  if @transition_at(start - 1) is some(before) and before.next == index {
    start = max(before.frames.start, 0)
  }

  if @transition_at(end) is some(after) and after.next == index + 1 {
    end = min(after.frames.end, @length)
  }

  Span { start, end }
}

// Items that play at the same time. The first is at the bottom.
pub data Stack { layers: List<Item> }

pub fn Stack.length(self) -> Length { @layers.map(layer => layer.length).max() else 0 }
