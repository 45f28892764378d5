// Works out what's visible at one frame of a timeline.
import ./recording { Footage, Recording }
import ./timeline { Flaw, Item, Label, Stack, Track, Transition }
import ./visibility { Side }

// What's visible at one frame. Whatever is hidden isn't in it.
pub type Picture =
  | empty
  | layer(Frozen<Label>, Image)      // a clip, with any effects of its own
  | treated(Frozen<Label>, Picture)  // a track or a nest that has effects
  | overrun(Frozen<Label>)           // one that has played backward past its first frame
  | over(Picture, Picture)           // the first lets the second show through
  | mix(Blend, Picture, Picture)     // from the first to the second

pub type Image =
  | black
  | footage(Footage)
  | somewhere(first: Footage, last: Footage)  // one of these frames, or one between them
  | generated
  | unusable(Flaw)

// One frame of a transition, whose steps count from 0.
pub data Blend { label: Frozen<Label>, is_dissolve: Bool, step: Int, length: Int }
  where 0 <= step < length

// Whether no part of the frame is left for a lower track to show through.
spec fn Picture.fills_frame(self) -> Bool {
  match self {
    :empty | :overrun(_) => false
    :layer(label, _) => not label.is_see_through
    :treated(label, inner) => inner.fills_frame() and not label.is_see_through
    :over(top, under) => top.fills_frame() or under.fills_frame()
    :mix(_, outgoing, incoming) => outgoing.fills_frame() and incoming.fills_frame()
  }
}

// Whether anything in it, at any depth, is an empty layer, or lies under one that fills the frame.
spec fn Picture.has_needless_layer(self) -> Bool {
  match self {
    :empty | :layer(_, _) | :overrun(_) => false
    :treated(_, inner) => inner is :empty or inner.has_needless_layer()
    :over(:empty, _) | :over(_, :empty) => true
    :over(top, under) => top.fills_frame() or top.has_needless_layer() or under.has_needless_layer()
    :mix(_, outgoing, incoming) => outgoing.has_needless_layer() or incoming.has_needless_layer()
  }
}

pub spec fn Picture.has(self, part: Part) -> Bool {
  match self {
    :empty => false
    :layer(label, image) => part.label == label and part.detail == :image(image)
    :treated(label, inner) => (part.label == label and part.detail is :group) or inner.has(part)
    :overrun(label) => part.label == label and part.detail is :image(:unusable(:before_nest))
    :over(top, under) => top.has(part) or under.has(part)
    :mix(blend, outgoing, incoming) => {
      (part.label == blend.label and part.detail == :blend(blend))
        or outgoing.has(part)
        or incoming.has(part)
    }
  }
}

spec fn Picture.has_on(self, side: Side, part: Part) -> Bool {
  match self {
    :empty | :layer(_, _) | :overrun(_) => false
    :treated(_, inner) => inner.has_on(side, part)
    :over(top, under) => top.has_on(side, part) or under.has_on(side, part)
    :mix(_, outgoing, incoming) => {
      (if side is :outgoing { outgoing.has(part) } else { incoming.has(part) })
        or outgoing.has_on(side, part)
        or incoming.has_on(side, part)
    }
  }
}

// Whether it's just what a viewer sees of the item, with each side of a transition in its place.
pub spec fn Picture.is_view_of(self, item: Item, offset: Int) -> Bool {
  (every part: Part { @has(part) == visibility.shows(item, offset, part) })
    and (every side: Side, part: Part {
      if visibility.shows_on(side, item, offset, part) { @has_on(side, part) }
    })
    and (self is :empty) == visibility.is_blank(item, offset)
    and @fills_frame() == visibility.covers(item, offset)
    and not @has_needless_layer()
}

// Whether it hides all that's under it.
pub fn Picture.is_opaque(self) -> Bool {
  claim result == @fills_frame()

  match self {
    :empty | :overrun(_) => false
    :layer(label, _) => not label.is_see_through
    :treated(label, inner) => not label.is_see_through and inner.is_opaque()
    :over(top, under) => under.is_opaque() or top.is_opaque()
    :mix(_, outgoing, incoming) => outgoing.is_opaque() and incoming.is_opaque()
  }
}

// An item that contributes to a picture.
pub data Part { label: Frozen<Label>, detail: Detail }

pub type Detail = image(Image) | group | blend(Blend)

// Lists them from the top down.
pub fn Picture.parts(self) -> List<Part> {
  claim every part: Part { result.has(part) == @has(part) }

  var parts = List<Part>()
  @add_parts(edit parts)
  parts
}

fn Picture.add_parts(self, edit parts: List<Part>) {
  claim every part: Part { parts.has(part) == ((old parts).has(part) or @has(part)) }

  match self {
    :empty => {}
    :layer(label, image) => parts.push(Part { label, detail: :image(image) })
    :treated(label, inner) => {
      parts.push(Part { label, detail: :group })
      inner.add_parts(edit parts)
    }
    :overrun(label) => parts.push(Part { label, detail: :image(:unusable(:before_nest)) })
    :over(top, under) => {
      top.add_parts(edit parts)
      under.add_parts(edit parts)
    }
    :mix(blend, outgoing, incoming) => {
      parts.push(Part { label: blend.label, detail: :blend(blend) })
      outgoing.add_parts(edit parts)
      incoming.add_parts(edit parts)
    }
  }
}

// Returns what the item shows `offset` frames after its start.
pub fn of_item(item: Item, offset: Int) -> Picture {
  claim result.is_view_of(item, offset)

  frame = item.frame_at(offset)
  match item.content {
    :nothing => :empty
    :black => :layer(item.label, :black)
    :generated | :adjustment => :layer(item.label, :generated)
    :recording(recording) => :layer(item.label, image_of(recording, frame))
    :ramped(recording) => :layer(item.label, any_image_of(recording))
    :unusable(flaw, _) => :layer(item.label, :unusable(flaw))
    :track(_) | :stack(_) if item.speed.frames < 0 and frame < 0 => :overrun(item.label)
    :track(track) => with_effects(item.label, of_track(track, frame))
    :stack(stack) => with_effects(item.label, of_stack(stack, frame))
  }
}

fn image_of(recording: Frozen<Recording>, frame: Int) -> Image {
  if Footage.of(recording, frame) is some(footage) { return :footage(footage) }
  :unusable(if frame < recording.frames.start { :before_recording } else { :after_recording })
}

fn any_image_of(recording: Frozen<Recording>) -> Image {
  first = Footage.of(recording, recording.frames.start) else return :unusable(:after_recording)
  last = Footage.of(recording, recording.frames.end - 1) else panic("it has a first frame")
  :somewhere(first, last)
}

fn with_effects(label: Frozen<Label>, take inner: Picture) -> Picture {
  if label.effects.is_empty() or inner is :empty { inner } else { :treated(label, inner) }
}

fn of_track(track: Track, frame: Int) -> Picture {
  claim every part: Part {
    result.has(part) == visibility.track_shows(track, frame, part)
  }

  claim (result is :empty) == visibility.is_track_blank(track, frame)
  claim result.fills_frame() == visibility.track_covers(track, frame)
  claim every side: Side, part: Part {
    if visibility.track_shows_on(side, track, frame, part) { result.has_on(side, part) }
  }

  claim not result.has_needless_layer()

  index = track.index_at(frame) else return :empty
  transition = track.transition_at(frame) else return of_slot(track, index, frame)

  // Both items play on past their cut, into frames that their trims leave out.
  outgoing = of_slot(track, transition.next - 1, frame)
  incoming = of_slot(track, transition.next, frame)
  if outgoing is :empty and incoming is :empty { return :empty }
  Transition { label, is_dissolve, frames, .. } = transition
  :mix(
    Blend { label, is_dissolve, step: frame - frames.start, length: frames.length() },
    outgoing,
    incoming,
  )
}

fn of_slot(track: Track, index: Int, frame: Int) -> Picture {
  claim if track.slots.get(index) is some(slot) {
    result.is_view_of(slot.item, frame - slot.start)
  } else {
    result is :empty
  }

  slot = track.slots.get(index) else return :empty
  of_item(slot.item, frame - slot.start)
}

// Looks down from the top, and no further than the first opaque layer.
fn of_stack(stack: Stack, frame: Int) -> Picture {
  claim every part: Part {
    result.has(part) == visibility.stack_shows(stack, 0, frame, part)
  }

  claim (result is :empty) == visibility.is_stack_blank(stack, frame)
  claim result.fills_frame() == visibility.stack_covers(stack, 0, frame)
  claim every side: Side, part: Part {
    if visibility.stack_shows_on(side, stack, 0, frame, part) { result.has_on(side, part) }
  }

  claim not result.has_needless_layer()

  var seen = Picture.empty
  for index, layer in reverse stack.layers {
    // The loop only goes on while there's somewhere left to see through.
    invariant not seen.fills_frame() and not seen.has_needless_layer()
    invariant not visibility.stack_covers(stack, index, frame)
    invariant every side: Side, part: Part {
      if visibility.stack_shows_on(side, stack, index, frame, part) { seen.has_on(side, part) }
    }

    invariant every part: Part {
      seen.has(part) == visibility.stack_shows(stack, index, frame, part)
    }

    if not (0 <= frame < layer.length) { continue }
    next = of_item(layer, frame)
    hides_the_rest = next.is_opaque()
    seen = laid_over(seen, next)
    if hides_the_rest { break }
  }

  seen
}

fn laid_over(take top: Picture, take under: Picture) -> Picture {
  proved require not top.fills_frame()
  proved require not top.has_needless_layer() and not under.has_needless_layer()
  claim not result.has_needless_layer()
  claim result.fills_frame() == (old under).fills_frame()
  claim every side: Side, part: Part {
    if (old top).has_on(side, part) or (old under).has_on(side, part) { result.has_on(side, part) }
  }

  claim (result is :empty) == (old top is :empty and old under is :empty)
  claim every part: Part {
    result.has(part) == ((old top).has(part) or (old under).has(part))
  }

  if under is :empty { return top }
  match take top {
    :empty => under

    // To fade an opaque clip in or out is to dissolve between it and what's under it.
    :mix(blend, :empty, incoming) if blend.is_dissolve and incoming.is_opaque() =>
      :mix(blend, under, incoming)
    :mix(blend, outgoing, :empty) if blend.is_dissolve and outgoing.is_opaque() =>
      :mix(blend, outgoing, under)
    other => :over(other, under)
  }
}
