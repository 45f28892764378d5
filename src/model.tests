// Random episodes, and a slow model of what they show. It calls none of the program's code: it
// paints every track from the bottom up, where the program searches from the top down.
import random
import ./otio_samples

pub type Finish = untouched | blurred | keyed  // A blur is opaque, and a key isn't.

pub data Edit {
  name: Text,  // which no other item of the episode has
  kind: Kind,
  start: Int,
  length: Int,
  halves: Int = 2,  // the speed, in halves of normal speed
  finish: Finish = :untouched,
  is_enabled: Bool = true,
}

pub type Kind = gap | clip(Text) | track(List<Cut>) | stack(List<Edit>)

// An item of a track, and the transition into it, which has no frames if it's a plain cut.
pub data Cut { item: Edit, before: Int = 0, after: Int = 0, is_wipe: Bool = false }

fn random_track(edit rng: random.Rng, name: Str, depth: Int) -> Edit {
  var cuts = List<Cut>(), length = 0, room = 0
  for index in 0..1 + rng.below(4) {
    var cut = Cut { item: random_item(edit rng, "{name}.{index}", depth, length) }
    if not cuts.is_empty() and rng.below(3) == 0 {
      cut.before = rng.below(min(room, 3) + 1)
      cut.after = rng.below(min(cut.item.length, 3) + 1)
      cut.is_wipe = rng.below(6) == 0
    }

    room = cut.item.length - cut.after
    length += cut.item.length
    cuts.push(cut)
  }

  Edit { name, kind: :track(cuts), start: 0, length, is_enabled: rng.below(12) > 0 }
}

pub fn random_stack(edit rng: random.Rng, name: Str, depth: Int) -> Edit {
  var tracks = List<Edit>()
  for index in 0..1 + rng.below(3) { tracks.push(random_track(edit rng, "{name}.{index}", depth)) }
  length = tracks.map(track => track.length).max() else 0
  Edit { name, kind: :stack(tracks), start: 0, length }
}

// One fast nest, which passes over short clips on top of a long one, in either direction. Other
// random episodes hardly ever hide a clip between two frames that show it.
pub fn random_time_lapse(edit rng: random.Rng, depth: Int) -> Edit {
  base = Edit { name: "base", kind: :clip("D"), start: 100, length: 40, halves: 1 + rng.below(4) }
  upper = Edit { ..random_stack(edit rng, "V", depth), start: -rng.below(8), length: 40 }
  halves = (3 + rng.below(18)) * [1, -1][rng.below(2)]
  start = if halves < 0 { 30 + rng.below(10) } else { rng.below(5) }
  nest = Edit { name: "nest", kind: :stack([base, upper]), start, length: 8, halves }
  Edit { name: "", kind: :stack([nest]), start: 0, length: nest.length }
}

// Many clips start at 130 plus their position, so that their footage runs on from a neighbor's.
fn random_item(edit rng: random.Rng, name: Str, depth: Int, position: Int) -> Edit {
  length = rng.below(9)
  choice = rng.below(10)
  if choice < 3 { return Edit { name, kind: :gap, start: 0, length } }

  var item = if choice < 5 and depth > 0 {
    Edit { ..random_stack(edit rng, name, depth - 1), start: rng.below(8) - 1, length }
  } else {
    start = if rng.below(2) == 0 { 130 + position } else { 100 + rng.below(98) }
    Edit { name, kind: :clip(["A", "B", "C"][rng.below(3)]), start, length }
  }

  item.is_enabled = rng.below(10) > 0
  if rng.below(8) == 0 { item.halves = rng.below(9) - 4 }
  if rng.below(8) == 0 {
    item.finish = if rng.below(2) == 0 { :blurred } else { :keyed }
  }

  item
}

pub fn Edit.otio(self) -> Text {
  body = match @kind {
    :gap => otio_samples.object("Gap.1", [])
    :clip(reel) => otio_samples.untrimmed_clip(reel, otio_samples.media(reel))
    :stack(tracks) => otio_samples.stack(tracks.map(track => track.otio()))
    :track(cuts) => otio_samples.track(cuts.flat_map(cut => cut.otio()))
  }

  var effects = List<Text>()
  if @finish != :untouched { effects.push(otio_samples.effect(@finish.name)) }
  if @halves != 2 {
    effects.push(otio_samples.object("LinearTimeWarp.1", ["\"time_scalar\":{F64(@halves) / 2.0}"]))
  }

  written = otio_samples.with_effects(otio_samples.trimmed(body, @start, @length), effects)
  if @is_enabled { written } else { otio_samples.disabled(written) }
}

fn Cut.otio(self) -> List<Text> {
  if @before + @after == 0 { return [@item.otio()] }
  kind = if @is_wipe { "Wipe" } else { "SMPTE_Dissolve" }
  [otio_samples.transition(@before, @after, kind), @item.otio()]
}

// A frame of a recording, and the share of the screen's light that comes from it.
pub data Seen { clip: Text = "", reel: Text, frame: Int, share: F64 = 1.0 }

// `cover` is how much it blocks of what's under it. Neither it nor a share means much if the frame
// `needs_work`.
pub data Canvas {
  seen: List<Seen> = [],
  cover: F64 = 0.0,
  is_opaque: Bool = false,
  needs_work: Bool = false,
  has_transition: Bool = false,
}

// Adds two canvases, each dimmed to its share.
fn added(first: Canvas, first_share: F64, second: Canvas, second_share: F64) -> Canvas {
  Canvas {
    seen: first.seen.map(seen => Seen { ..seen, share: seen.share * first_share })
      + second.seen.map(seen => Seen { ..seen, share: seen.share * second_share }),
    cover: first.cover * first_share + second.cover * second_share,
    needs_work: first.needs_work or second.needs_work,
    has_transition: first.has_transition or second.has_transition,
  }
}

fn Edit.content_frame(self, elapsed: Int) -> Int {
  moved = elapsed * @halves
  @start + if @halves < 0 { moved.ceil_div(2) } else { moved.floor_div(2) }
}

pub fn Edit.paint(self, elapsed: Int) -> Canvas {
  if not @is_enabled { return Canvas {} }
  frame = @content_frame(elapsed)
  var canvas = match @kind {
    :gap => Canvas {}
    :clip(reel) => Canvas { seen: [Seen { clip: @name, reel, frame }], cover: 1.0, is_opaque: true }
    :stack(tracks) => paint_stack(tracks, frame)
    :track(cuts) => paint_track(cuts, frame)
  }

  if canvas.seen.is_empty() { return canvas }
  if @halves != 2 or @finish != :untouched { canvas.needs_work = true }
  if @finish == :keyed { canvas.is_opaque = false }
  canvas
}

fn paint_stack(tracks: [Edit], frame: Int) -> Canvas {
  var canvas = Canvas {}
  for track in tracks {
    if frame < 0 or frame >= track.length { continue }
    top = track.paint(frame)
    canvas = if top.is_opaque {
      top
    } else {
      Canvas { ..added(canvas, 1.0 - top.cover, top, 1.0), is_opaque: canvas.is_opaque }
    }
  }

  canvas
}

fn paint_track(cuts: [Cut], frame: Int) -> Canvas {
  var canvas = Canvas {}, start = 0
  for index, cut in cuts {
    if start - cut.before <= frame < start + cut.after {
      previous = cuts[index - 1].item
      outgoing = previous.paint(frame - start + previous.length)
      incoming = cut.item.paint(frame - start)
      progress = F64(frame - start + cut.before) / F64(cut.before + cut.after)
      mixed = added(outgoing, 1.0 - progress, incoming, progress)
      if mixed.seen.is_empty() { return Canvas {} }
      return Canvas {
        ..mixed,
        is_opaque: outgoing.is_opaque and incoming.is_opaque,
        needs_work: mixed.needs_work or cut.is_wipe,
        has_transition: true,
      }
    }

    if start <= frame < start + cut.item.length { canvas = cut.item.paint(frame - start) }
    start += cut.item.length
  }

  canvas
}

// Every frame that a clip shows or skips between two moments, if it's on the canvas of each track
// and nest around it at every one of their frames in between.
pub fn Edit.sweep(self, from: Int, to: Int) -> List<Seen> {
  if not @is_enabled { return [] }
  first = min(@content_frame(from), @content_frame(to))
  last = max(@content_frame(from), @content_frame(to))
  var swept = List<Seen>()
  match @kind {
    :gap => {}
    :clip(reel) => for frame in first..=last { swept.push(Seen { clip: @name, reel, frame }) }
    :stack(tracks) => {
      for track in tracks { swept.append(track.sweep(first, last)) }
      for frame in first..=last { keep_seen(edit swept, paint_stack(tracks, frame)) }
    }
    :track(cuts) => {
      var start = 0
      for cut in cuts {
        swept.append(cut.item.sweep(first - start, last - start))
        start += cut.item.length
      }

      for frame in first..=last { keep_seen(edit swept, paint_track(cuts, frame)) }
    }
  }

  swept
}

fn keep_seen(edit swept: List<Seen>, canvas: Canvas) {
  swept.retain(one => canvas.seen.any(seen => seen.clip == one.clip))
}
