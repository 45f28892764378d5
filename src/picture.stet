// Works out what's visible at one frame of a timeline.
import ./recording { Footage, Recording }
import ./timeline { Flaw, Item, Label, Stack, Track }

// What's visible at one frame. Whatever is hidden isn't in it.
pub type Picture = empty | layer(Frozen<Label>, Image)

pub type Image = black | footage(Footage) | unusable(Flaw)

// Whether it hides all that's under it.
pub fn Picture.is_opaque(self) -> Bool { self is not :empty }

// Returns what the item shows `offset` frames after its start.
pub fn of_item(item: Item, offset: Int) -> Picture {
  frame = item.start + offset
  match item.content {
    :nothing => :empty
    :black => :layer(item.label, :black)
    :recording(recording) => :layer(item.label, image_of(recording, frame))
    :unusable(flaw) => :layer(item.label, :unusable(flaw))
    :track(track) => of_track(track, frame)
    :stack(stack) => of_stack(stack, frame)
  }
}

fn image_of(recording: Frozen<Recording>, frame: Int) -> Image {
  if Footage.of(recording, frame) is some(footage) { return :footage(footage) }
  :unusable(if frame < recording.frames.start { :before_recording } else { :after_recording })
}

fn of_track(track: Track, frame: Int) -> Picture {
  if not (0 <= frame < track.length) { return :empty }

  slot = track.slots[track.slots.partition_point(each_slot => each_slot.start <= frame) - 1]
  of_item(slot.item, frame - slot.start)
}

// Looks down from the top, and no further than the first opaque layer.
fn of_stack(stack: Stack, frame: Int) -> Picture {
  for layer in reverse stack.layers {
    if not (0 <= frame < layer.length) { continue }
    picture = of_item(layer, frame)
    if picture.is_opaque() { return picture }
  }

  :empty
}
