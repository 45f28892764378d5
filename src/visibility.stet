// What a viewer sees of a timeline, for the claims of the other modules. It asks of one part at a
// time whether it's on the screen, and shares no code with the search that builds a picture.
import ./picture { Blend, Detail, Image, Part }
import ./recording { Recording }
import ./timeline { Content, Item, Stack, Track, Transition }

// The frame of its content that an item has reached, `offset` frames after its start.
pub spec fn content_frame(item: Item, offset: Int) -> Int {
  opaque
  item.start + (item.speed.phase + offset * item.speed.frames).floor_div(item.speed.per)
}

pub spec fn is_playing(layer: Item, frame: Int) -> Bool { 0 <= frame < layer.length }

// Whether it's a track or a nest that itself plays backward, and is before its own first frame.
// It's unusable there, but covers nothing, like any other nest that has run out.
pub spec fn has_overrun(item: Item, offset: Int) -> Bool {
  item.content is :track(_) | :stack(_)
    and item.speed.frames < 0
    and content_frame(item, offset) < 0
}

// Whether the item puts nothing at all on the screen.
pub spec fn is_blank(item: Item, offset: Int) -> Bool {
  not has_overrun(item, offset) and match item.content {
    :nothing => true
    :track(track) => is_track_blank(track, content_frame(item, offset))
    :stack(stack) => is_stack_blank(stack, content_frame(item, offset))
    :black | :generated | :adjustment | :recording(_) | :ramped(_) | :unusable(_, _) => false
  }
}

pub spec fn is_track_blank(track: Track, frame: Int) -> Bool {
  every index, slot in track.slots {
    if track.plays(index, frame) { is_blank(slot.item, frame - slot.start) }
  }
}

pub spec fn is_stack_blank(stack: Stack, frame: Int) -> Bool {
  every layer in stack.layers {
    if is_playing(layer, frame) { is_blank(layer, frame) }
  }
}

// Whether the item hides all that's under it.
pub spec fn covers(item: Item, offset: Int) -> Bool {
  not item.label.is_see_through and match item.content {
    :nothing => false
    :track(track) => track_covers(track, content_frame(item, offset))
    :stack(stack) => stack_covers(stack, 0, content_frame(item, offset))
    :black | :generated | :adjustment | :recording(_) | :ramped(_) | :unusable(_, _) => true
  }
}

// A transition only covers if it has an item on each side, and both do.
pub spec fn track_covers(track: Track, frame: Int) -> Bool {
  0 <= frame < track.length
    and (every index, slot in track.slots {
      if track.plays(index, frame) { covers(slot.item, frame - slot.start) }
    })
    and every transition in track.transitions {
      if transition.frames.has(frame) { 0 < transition.next < track.slots.size }
    }
}

// Whether any layer covers, from the index `lowest` up.
pub spec fn stack_covers(stack: Stack, lowest: Int, frame: Int) -> Bool {
  any index, layer in stack.layers {
    index >= lowest and is_playing(layer, frame) and covers(layer, frame)
  }
}

// Whether the part is on the screen, `offset` frames after the item's start. A track or a nest is
// only a part itself if it has overrun, or has effects and something to apply them to.
pub spec fn shows(item: Item, offset: Int, part: Part) -> Bool {
  if has_overrun(item, offset) {
    return part.label == item.label and part.detail is :image(:unusable(:before_nest))
  }

  frame = content_frame(item, offset)
  is_own_group = part.label == item.label
    and part.detail is :group
    and item.label.effects.size > 0
    and not is_blank(item, offset)
  match item.content {
    :track(track) => is_own_group or track_shows(track, frame, part)
    :stack(stack) => is_own_group or stack_shows(stack, 0, frame, part)
    else => {
      part.label == item.label
        and part.detail is :image(image)
        and is_image(item.content, frame, image)
    }
  }
}

pub spec fn is_image(content: Content, frame: Int, image: Image) -> Bool {
  match content {
    :black => image is :black
    :generated | :adjustment => image is :generated
    :unusable(flaw, _) => image == :unusable(flaw)
    :recording(recording) if frame < recording.frames.start => image is :unusable(:before_recording)
    :recording(recording) if frame >= recording.frames.end => image is :unusable(:after_recording)
    :recording(recording) => {
      image is :footage(footage) and footage.recording == recording and footage.frame == frame
    }
    :ramped(recording) if recording.frames.start == recording.frames.end => {
      image is :unusable(:after_recording)
    }
    :ramped(recording) => {
      image is :somewhere(first, last)
        and first.recording == recording
        and last.recording == recording
        and first.frame == recording.frames.start
        and last.frame == recording.frames.end - 1
    }
    :nothing | :track(_) | :stack(_) => false
  }
}

pub spec fn track_shows(track: Track, frame: Int, part: Part) -> Bool {
  (any index, slot in track.slots {
    track.plays(index, frame) and shows(slot.item, frame - slot.start, part)
  })
    or (not is_track_blank(track, frame)
      and part.detail is :blend(blend)
      and part.label == blend.label
      and any transition in track.transitions { is_step(transition, frame, blend) })
}

pub spec fn is_step(transition: Transition, frame: Int, blend: Blend) -> Bool {
  blend.label == transition.label
    and blend.is_dissolve == transition.is_dissolve
    and blend.step == frame - transition.frames.start
    and blend.length == transition.frames.end - transition.frames.start
}

// Whether the part is seen in a layer from the index `lowest` up, which no higher layer covers.
pub spec fn stack_shows(stack: Stack, lowest: Int, frame: Int, part: Part) -> Bool {
  any index, layer in stack.layers {
    index >= lowest
      and is_playing(layer, frame)
      and shows(layer, frame, part)
      and not stack_covers(stack, index + 1, frame)
  }
}

pub spec type Side = outgoing | incoming

// Whether the part is seen on this side of a transition, at any depth.
pub spec fn shows_on(side: Side, item: Item, offset: Int, part: Part) -> Bool {
  match item.content {
    :track(track) => track_shows_on(side, track, content_frame(item, offset), part)
    :stack(stack) => stack_shows_on(side, stack, 0, content_frame(item, offset), part)
    else => false
  }
}

pub spec fn track_shows_on(side: Side, track: Track, frame: Int, part: Part) -> Bool {
  any index, slot in track.slots {
    is_on_side = any transition in track.transitions {
      transition.frames.start <= frame < transition.frames.end
        and index == if side is :outgoing { transition.next - 1 } else { transition.next }
    }

    track.plays(index, frame)
      and (shows_on(side, slot.item, frame - slot.start, part)
        or (is_on_side and shows(slot.item, frame - slot.start, part)))
  }
}

pub spec fn stack_shows_on(side: Side, stack: Stack, lowest: Int, frame: Int, part: Part) -> Bool {
  any index, layer in stack.layers {
    index >= lowest
      and is_playing(layer, frame)
      and shows_on(side, layer, frame, part)
      and not stack_covers(stack, index + 1, frame)
  }
}

// Whether the clip with this id plays uncovered between two of the item's offsets. That has to hold
// at every frame of each track and nest around it, even those that fast motion passes over.
pub spec fn stays_in_sight(item: Item, from: Int, to: Int, id: Int) -> Bool {
  first = min(content_frame(item, from), content_frame(item, to))
  last = max(content_frame(item, from), content_frame(item, to))
  match item.content {
    :track(track) => stays_in_track(track, first, last, id)
    :stack(stack) => stays_in_stack(stack, first, last, id)
    else => item.label.id == id
  }
}

pub spec fn stays_in_track(track: Track, first: Int, last: Int, id: Int) -> Bool {
  any index, slot in track.slots {
    (every frame in first..=last { track.plays(index, frame) })
      and stays_in_sight(slot.item, first - slot.start, last - slot.start, id)
  }
}

pub spec fn stays_in_stack(stack: Stack, first: Int, last: Int, id: Int) -> Bool {
  any index, layer in stack.layers {
    (every frame in first..=last {
      is_playing(layer, frame) and not stack_covers(stack, index + 1, frame)
    }) and stays_in_sight(layer, first, last, id)
  }
}

pub spec fn is_between(frame: Int, one_end: Int, other_end: Int) -> Bool {
  one_end <= frame <= other_end or other_end <= frame <= one_end
}

// Whether showing this takes that frame of the recording. A speed ramp may take any in its range.
pub spec fn draws_on(detail: Detail, recording: Frozen<Recording>, source: Int) -> Bool {
  match detail {
    :image(:footage(footage)) => footage.recording == recording and footage.frame == source
    :image(:somewhere(first, last)) => {
      first.recording == recording and is_between(source, first.frame, last.frame)
    }
    else => false
  }
}

// Whether a frame of a recording is on the screen anywhere in the episode.
pub spec fn is_seen(episode: Item, recording: Frozen<Recording>, source: Int) -> Bool {
  any frame in 0..episode.length {
    any part: Part {
      shows(episode, frame, part) and draws_on(part.detail, recording, source)
    }
  }
}

// Whether a clip passes over a frame of a recording, from one frame of the episode to the next,
// and stays in sight as it does.
pub spec fn is_skipped(episode: Item, recording: Frozen<Recording>, source: Int) -> Bool {
  any frame in 1..episode.length {
    any before: Part, after: Part {
      shows(episode, frame - 1, before)
        and shows(episode, frame, after)
        and before.label == after.label
        and before.detail is :image(:footage(from))
        and after.detail is :image(:footage(to))
        and from.recording == recording
        and to.recording == recording
        and is_between(source, from.frame, to.frame)
        and stays_in_sight(episode, frame - 1, frame, after.label.id)
    }
  }
}

// Whether there's a reason to fetch a frame of a recording, other than as a spare one.
pub spec fn is_in_sight(episode: Item, recording: Frozen<Recording>, source: Int) -> Bool {
  is_seen(episode, recording, source) or is_skipped(episode, recording, source)
}

// Whether a clip plays or skips a frame of a recording under an opaque layer, between two of the
// item's offsets. The item `is_covered` if something outside it hides it all that time. A clip
// whose frames aren't known may be on any of them.
pub spec fn hides(
  item: Item,
  from: Int,
  to: Int,
  is_covered: Bool,
  recording: Frozen<Recording>,
  source: Int,
) -> Bool {
  first = min(content_frame(item, from), content_frame(item, to))
  last = max(content_frame(item, from), content_frame(item, to))
  match item.content {
    :track(track) => track_hides(track, first, last, is_covered, recording, source)
    :stack(stack) => stack_hides(stack, first, last, is_covered, recording, source)
    :recording(own) => is_covered and own == recording and first <= source <= last
    :ramped(own) => is_covered and own == recording and recording.frames.has(source)
    :unusable(_, names) => {
      is_covered
        and names.any(name => name.text == recording.location)
        and recording.frames.has(source)
    }
    :nothing | :black | :generated | :adjustment => false
  }
}

pub spec fn track_hides(
  track: Track,
  first: Int,
  last: Int,
  is_covered: Bool,
  recording: Frozen<Recording>,
  source: Int,
) -> Bool {
  any index, slot in track.slots {
    any from: Int, to: Int {
      first <= from <= to <= last
        and track.plays(index, from)
        and track.plays(index, to)
        and hides(slot.item, from - slot.start, to - slot.start, is_covered, recording, source)
    }
  }
}

pub spec fn stack_hides(
  stack: Stack,
  first: Int,
  last: Int,
  is_covered: Bool,
  recording: Frozen<Recording>,
  source: Int,
) -> Bool {
  any index, layer in stack.layers {
    any from: Int, to: Int {
      first <= from <= to <= last
        and is_playing(layer, from)
        and is_playing(layer, to)
        and hides(
          layer,
          from,
          to,
          is_covered or stays_covered(stack, index, from, to),
          recording,
          source,
        )
    }
  }
}

// Whether some higher layer covers the one at this index, at each of these frames.
pub spec fn stays_covered(stack: Stack, index: Int, first: Int, last: Int) -> Bool {
  every frame in first..=last { stack_covers(stack, index + 1, frame) }
}

// Whether a frame of a recording is under an opaque layer anywhere in the episode. It may be seen
// somewhere else.
pub spec fn is_hidden(episode: Item, recording: Frozen<Recording>, source: Int) -> Bool {
  episode.length > 0 and hides(episode, 0, episode.length - 1, false, recording, source)
}
