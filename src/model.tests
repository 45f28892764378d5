// Random episodes, and a slow model of what they show. It calls none of the program's code: it
// paints every track from the bottom up, where the program searches from the top down.
import random
import ./otio_samples { named }

// A blur is opaque, a key isn't, and a grade is ignored.
pub type Finish = untouched | blurred | keyed | graded

// A card is opaque, a title isn't, and a burn-in is ignored.
pub type Generator = black | card | title | burn_in

// What a track carries, and its `kind` in the file.
pub table Medium | kind: Str {
  video          | "Video"
  sound          | "Audio"
  subtitles      | "Subtitle"
  metadata       | "AAF_DataEssenceTrack"
}

pub data FrameRate { base: Int = 24, is_ntsc: Bool = false }

// How long `base` frames take.
pub fn FrameRate.milliseconds(self) -> Int {
  if @is_ntsc { 1001 } else { 1000 }
}

pub fn FrameRate.per_second(self) -> F64 { F64(@base * 1000) / F64(@milliseconds()) }

pub fn FrameRate.name(self) -> Text {
  if @is_ntsc { @per_second().to_fixed(3) } else { "{@base}" }
}

pub fn random_rate(edit rng: random.Rng) -> FrameRate {
  base = [24, 25, 30, 48, 60][rng.below(5)]
  FrameRate { base, is_ntsc: base != 25 and rng.below(2) == 0 }
}

// The reel D was shot at the `other` rate, and the rest at the episode's.
pub data Rates { episode: FrameRate = FrameRate {}, other: FrameRate = FrameRate {} }

pub fn Rates.of_reel(self, reel: Str) -> FrameRate {
  if reel == "D" { @other } else { @episode }
}

pub data Edit {
  name: Text,  // which no other item of the episode has
  kind: Kind,
  start: Int,
  length: Int,
  halves: Int = 2,  // the speed, in halves of normal speed
  is_ramped: Bool = false,
  finish: Finish = :untouched,
  has_alpha: Bool = false,
  is_enabled: Bool = true,
  medium: Medium = :video,
  proxy: FrameRate? = none,  // the rate of a proxy that's active in place of a clip's own media
  rates: Rates = Rates {},
}

pub type Kind =
  | gap
  | clip(Text)
  | offline
  | generator(Generator)
  | track(List<Cut>)
  | stack(List<Edit>)

// An item of a track, and the transition into it, which has no frames if it's a plain cut. The gap
// that a track's last transition leads into `is_implied`, and isn't in the file.
pub data Cut {
  item: Edit,
  before: Int = 0,
  after: Int = 0,
  is_wipe: Bool = false,
  is_implied: Bool = false,
}

fn random_finish(edit rng: random.Rng, one_in: Int) -> Finish {
  if rng.below(one_in) == 0 { Finish.all[1 + rng.below(3)] } else { :untouched }
}

fn random_track(edit rng: random.Rng, name: Str, depth: Int) -> Edit {
  var cuts = List<Cut>(), length = 0, room = 3
  for index in 0..1 + rng.below(4) {
    var cut = Cut { item: random_item(edit rng, "{name}.{index}", depth, length) }
    if rng.below(if index == 0 { 8 } else { 3 }) == 0 {
      cut.before = rng.below(min(room, 3) + 1)
      cut.after = rng.below(min(cut.item.length, 3) + 1)
      cut.is_wipe = rng.below(6) == 0
    }

    room = cut.item.length - cut.after
    length += cut.item.length
    cuts.push(cut)
  }

  if rng.below(8) == 0 {
    item = Edit { name: "{name}.end", kind: :gap, start: 0, length: rng.below(3) }
    cuts.push(Cut {
      item,
      before: rng.below(min(room, 3) + 1),
      after: item.length,
      is_implied: true,
    })

    length += item.length
  }

  finish = random_finish(edit rng, 20)
  Edit { name, kind: :track(cuts), start: 0, length, finish, is_enabled: rng.below(12) > 0 }
}

pub fn random_stack(edit rng: random.Rng, name: Str, depth: Int) -> Edit {
  var tracks = List<Edit>()
  for index in 0..1 + rng.below(3) { tracks.push(random_track(edit rng, "{name}.{index}", depth)) }
  if rng.below(3) == 0 {
    medium = Medium.all[rng.below(Medium.all.size)]
    extra = Edit { ..random_track(edit rng, "{name}.extra", depth), medium }
    tracks.insert(rng.below(tracks.size + 1), extra)
  }

  length = tracks.map(track => track.length).max() else 0
  Edit { name, kind: :stack(tracks), start: 0, length }
}

// One fast nest, which passes over short clips on top of a long one, in either direction. Other
// random episodes hardly ever hide a clip between two frames that show it.
pub fn random_time_lapse(edit rng: random.Rng, depth: Int) -> Edit {
  kind = Kind.clip(["D", "E"][rng.below(2)])
  base = Edit { name: "base", kind, start: 100, length: 40, halves: 1 + rng.below(4) }
  upper = Edit { ..random_stack(edit rng, "V", depth), start: -rng.below(8), length: 40 }
  halves = (3 + rng.below(18)) * [1, -1][rng.below(2)]
  start = if halves < 0 { 30 + rng.below(10) } else { rng.below(5) }

  // Most of the reversed ones stop at their first frame, so that they aren't refused.
  length = if halves < 0 and rng.below(8) > 0 { min(2 * start / -halves + 1, 8) } else { 8 }
  nest = Edit { name: "nest", kind: :stack([base, upper]), start, length, halves }
  Edit { name: "", kind: :stack([nest]), start: 0, length: nest.length }
}

// A fast clip in a few nests, each at its own speed, and with short clips on top of it. Other
// random episodes hardly ever go straight from a cover inside a nest to one outside it.
pub fn random_covered_run(edit rng: random.Rng, depth: Int) -> Edit {
  halves = (4 + rng.below(9)) * [1, -1][rng.below(2)]
  var item = Edit { name: "base", kind: :clip("E"), start: 150, length: 8, halves }
  for level in 0..=depth {
    covers = List.filled_by(8, frame => {
      kind: Kind = if rng.below(4) == 0 { :clip("A") } else { :gap }
      Cut { item: Edit { name: "cover{level}.{frame}", kind, start: 100, length: 1 } }
    })

    upper = Edit { name: "upper{level}", kind: :track(covers), start: 0, length: 8 }
    lower = Edit { name: "lower{level}", kind: :track([Cut { item }]), start: 0, length: 8 }
    item = Edit { name: "nest{level}", kind: :stack([lower, upper]), start: 0, length: 8 }
    if level < depth { item.halves = [2, 2, 1, 4, -2][rng.below(5)] }
    if item.halves < 0 { item.start = 7 }
  }

  item
}

// Puts a title over all of the stack, so that every shot in it is part of an effect.
pub fn Edit.titled(self) -> Edit {
  :stack(tracks) = @kind else panic("it's a stack")
  title = Edit { name: "title", kind: :generator(:title), start: 0, length: @length }
  Edit { ..self, kind: :stack(tracks + [title]) }
}

// Many clips start at 130 plus their position, so that their footage runs on from a neighbor's.
fn random_item(edit rng: random.Rng, name: Str, depth: Int, position: Int) -> Edit {
  length = rng.below(9)
  choice = rng.below(10)
  if choice < 3 {
    return Edit { name, kind: :gap, start: 0, length, finish: random_finish(edit rng, 12) }
  }

  var item = if choice < 5 and depth > 0 {
    Edit { ..random_stack(edit rng, name, depth - 1), start: rng.below(8) - 1, length }
  } else {
    start = if rng.below(2) == 0 { 130 + position } else { 100 + rng.below(98) }
    proxy: FrameRate? = if rng.below(4) == 0 { random_rate(edit rng) } else { none }
    Edit { name, kind: random_media(edit rng), start, length, has_alpha: rng.below(20) == 0, proxy }
  }

  item.is_enabled = rng.below(10) > 0
  if rng.below(8) == 0 { item.halves = rng.below(9) - 4 }
  item.is_ramped = rng.below(60) == 0
  item.finish = random_finish(edit rng, 6)
  item
}

fn random_media(edit rng: random.Rng) -> Kind {
  if rng.below(100) == 0 { return :offline }
  if rng.below(8) == 0 { return :generator(Generator.all[rng.below(4)]) }
  if rng.below(10) == 0 { return :clip("D") }
  :clip(["A", "B", "C"][rng.below(3)])
}

// Gives these rates to the item and to all that's in it.
pub fn Edit.at_rates(self, rates: Rates) -> Edit {
  kind: Kind = match @kind {
    :stack(tracks) => :stack(tracks.map(track => track.at_rates(rates)))
    :track(cuts) => :track(cuts.map(cut => Cut { ..cut, item: cut.item.at_rates(rates) }))
    else => @kind
  }

  Edit { ..self, kind, rates }
}

pub fn Edit.content_rate(self) -> FrameRate {
  if @kind is :clip(reel) { @rates.of_reel(reel) } else { @rates.episode }
}

// The clips of picture, at any depth, even if they're hidden or disabled.
pub fn Edit.clips(self) -> List<Edit> {
  if @medium != :video { return [] }
  match @kind {
    :stack(tracks) => tracks.flat_map(track => track.clips())
    :track(cuts) => cuts.flat_map(cut => cut.item.clips())
    :clip(_) | :offline | :generator(_) => [self]
    :gap => []
  }
}

// The names of the item and of all that's in it.
pub fn Edit.names(self) -> List<Text> {
  var names: List<Text> = [@name]
  if @kind is :stack(tracks) { names.append(tracks.flat_map(track => track.names())) }
  if @kind is :track(cuts) {
    names.append(cuts.flat_map(cut => cut.item.names() + [cut.name()]))
  }

  names
}

// The names of the tracks and nests, at any depth.
pub fn Edit.group_names(self) -> List<Text> {
  match @kind {
    :stack(tracks) => tracks.flat_map(track => track.group_names()) + [@name]
    :track(cuts) => cuts.flat_map(cut => cut.item.group_names()) + [@name]
    :gap | :clip(_) | :offline | :generator(_) => []
  }
}

// A proxy has the same file name as a recording, and a range that's sure to be too short.
fn Edit.clip_of(self, media: Str) -> Text {
  rate = @proxy else return otio_samples.untrimmed_clip(@name, media)
  available = otio_samples.range(@start, 1, rate.per_second())
  otio_samples.proxied_clip(@name, otio_samples.movie("/proxies/{@name}/A.mov", available), media)
}

// The trim's start, which a clip with a proxy gives as the same timecode at the proxy's rate.
fn Edit.start_time(self) -> Text {
  rate = @proxy else @content_rate()
  otio_samples.time(F64(@start * rate.base) / F64(@content_rate().base), rate.per_second())
}

// The speeds in the file. Half of the items at normal speed get some that multiply to nearly 1.
fn Edit.factors(self) -> List<F64> {
  if @halves != 2 { return [F64(@halves) / 2.0] }
  match (@start + @length + @name.size).floor_mod(8) {
    0 => [1.0000001]
    1 => [0.99999901]
    2 => [3.0, 0.3333333]
    3 => [1.000002, -1.0, -0.9999989]
    else => []
  }
}

pub fn Edit.otio(self) -> Text {
  body = match @kind {
    :gap => named(otio_samples.object("Gap.1", []), @name)
    :clip(reel) => @clip_of(otio_samples.media(reel, @content_rate().per_second()))
    :offline => @clip_of(otio_samples.missing_media())
    :generator(kind) => @clip_of(otio_samples.generated(kind.name))
    :stack(tracks) => named(otio_samples.stack(tracks.map(track => track.otio())), @name)
    :track(cuts) => {
      named(otio_samples.track_of(@medium.kind, cuts.flat_map(cut => cut.otio())), @name)
    }
  }

  var effects = List<Text>()
  if @finish != :untouched { effects.push(otio_samples.effect(@finish.name)) }
  if @is_ramped { effects.push(otio_samples.time_ramp()) }
  effects.append(@factors().map(factor => otio_samples.time_warp(factor)))

  // Half of the tracks leave their length to be worked out.
  is_whole = @kind is :track(_) and @length % 2 == 0
  duration = otio_samples.time(F64(@length), @rates.episode.per_second())
  timed = if is_whole { body } else { otio_samples.trimmed_by(body, @start_time(), duration) }
  written = otio_samples.with_effects(timed, effects)
  if @is_enabled { written } else { otio_samples.disabled(written) }
}

pub fn Cut.name(self) -> Text { "into {@item.name}" }

fn Cut.kind(self) -> Str {
  if @is_wipe { "Wipe" } else { "SMPTE_Dissolve" }
}

// Half of the cuts also get a transition of no frames, before or after any that they have.
fn Cut.otio(self) -> List<Text> {
  var written = List<Text>()
  rate = @item.rates.episode.per_second()
  if @before + @after > 0 {
    written.push(named(otio_samples.transition(@before, @after, @kind(), rate), @name()))
  }

  match (@item.start + @item.length).floor_mod(6) {
    0 => written.insert(0, otio_samples.transition(0, 0, "SMPTE_Dissolve", rate))
    1 => written.push(otio_samples.transition(0, 0, "SMPTE_Dissolve", rate))
    2 => written.push(otio_samples.transition(0, 0, "Wipe", rate))
    else => {}
  }

  if not @is_implied { written.push(@item.otio()) }
  written
}

// Where a layer is in the last transition that it went through.
pub type Side = neither | outgoing | incoming

// A frame of a recording, and the share of the screen's light that comes from it.
pub data Seen { clip: Text = "", reel: Text, frame: Int, share: F64 = 1.0, side: Side = :neither }

// Something that's on the screen, and the work that it needs.
pub data Layer { name: Text, work: Text, role: Role }

pub type Role =
  | footage  // which is in the canvas's `seen`
  | ramped(reel: Text)
  | untraceable
  | black
  | transition(step: Int, length: Int)
  | other

// `cover` is how much it blocks of what's under it. Neither it nor a share means much if the frame
// `needs_work`.
pub data Canvas {
  layers: List<Layer> = [],
  seen: List<Seen> = [],
  cover: F64 = 0.0,
  is_opaque: Bool = false,
  needs_work: Bool = false,
}

// Adds two canvases, each dimmed to its share.
fn added(first: Canvas, first_share: F64, second: Canvas, second_share: F64) -> Canvas {
  Canvas {
    layers: first.layers + second.layers,
    seen: first.seen.map(seen => Seen { ..seen, share: seen.share * first_share })
      + second.seen.map(seen => Seen { ..seen, share: seen.share * second_share }),
    cover: first.cover * first_share + second.cover * second_share,
    needs_work: first.needs_work or second.needs_work,
  }
}

fn Canvas.on_side(self, side: Side) -> Canvas {
  Canvas { ..self, seen: @seen.map(seen => Seen { ..seen, side }) }
}

fn Edit.content_frame(self, elapsed: Int) -> Int {
  (content, episode) = (@content_rate(), @rates.episode)
  moved = elapsed * @halves * content.base * episode.milliseconds()
  per = 2 * episode.base * content.milliseconds()
  @start + if @halves < 0 { moved.ceil_div(per) } else { moved.floor_div(per) }
}

pub fn Edit.work(self) -> Text {
  var work = List<Text>()
  if @finish is :blurred | :keyed { work.push(@finish.name) }
  if @has_alpha { work.push("alpha") }
  if @kind is :generator(kind) and kind != :black { work.push(kind.name) }
  if @kind is :clip(_) | :track(_) | :stack(_) {
    if @is_ramped {
      work.push("speed ramp, for which the whole recording is fetched")
    } else if @halves != 2 {
      work.push(if @halves == 0 { "freeze frame" } else { "speed {@halves * 50}%" })
    }
  }

  if @content_rate() != @rates.episode { work.push("convert from {@content_rate().name()} fps") }
  work.join("; ")
}

// A canvas that this item fills by itself.
fn Edit.alone(self, role: Role) -> Canvas {
  Canvas { layers: [Layer { name: @name, work: @work(), role }], cover: 1.0, is_opaque: true }
}

// A track or a nest is only a layer of its own if it needs work and has something on its canvas.
fn Edit.around(self, frame: Int, take inner: Canvas) -> Canvas {
  if @is_ramped { return @alone(:untraceable) }
  if @halves < 0 and frame < 0 { return Canvas { layers: @alone(:untraceable).layers } }
  if inner.layers.is_empty() or @work().is_empty() { return inner }
  Canvas { ..inner, layers: @alone(:other).layers + inner.layers }
}

pub fn Edit.paint(self, elapsed: Int) -> Canvas {
  if not @is_enabled or @medium != :video { return Canvas {} }
  frame = @content_frame(elapsed)
  var canvas = match @kind {
    :gap => if @work().is_empty() { Canvas {} } else { @alone(:other) }
    :clip(reel) if @is_ramped => @alone(:ramped(reel))
    :clip(reel) => Canvas { ..@alone(:footage), seen: [Seen { clip: @name, reel, frame }] }
    :offline => @alone(:untraceable)
    :generator(:black) => @alone(:black)
    :generator(:burn_in) => Canvas {}
    :generator(:card | :title) => @alone(:other)
    :stack(tracks) => @around(frame, paint_stack(tracks, frame))
    :track(cuts) => @around(frame, paint_track(cuts, frame))
  }

  if canvas.layers.is_empty() { return canvas }
  if not @work().is_empty() { canvas.needs_work = true }
  if @finish == :keyed or @has_alpha or @kind is :gap | :generator(:title) {
    canvas.is_opaque = false
  }

  canvas
}

fn paint_stack(tracks: [Edit], frame: Int) -> Canvas {
  var canvas = Canvas {}
  for track in tracks {
    if frame < 0 or frame >= track.length { continue }
    top = track.paint(frame)
    canvas = if top.is_opaque {
      top
    } else {
      Canvas { ..added(canvas, 1.0 - top.cover, top, 1.0), is_opaque: canvas.is_opaque }
    }
  }

  canvas
}

fn paint_track(cuts: [Cut], frame: Int) -> Canvas {
  var canvas = Canvas {}, start = 0
  if frame < 0 { return canvas }
  for index, cut in cuts {
    if start - cut.before <= frame < start + cut.after {
      outgoing = if cuts.get(index - 1) is some(previous) {
        previous.item.paint(frame - start + previous.item.length)
      } else {
        Canvas {}
      }

      return paint_transition(cut, frame - start, outgoing, cut.item.paint(frame - start))
    }

    if start <= frame < start + cut.item.length { canvas = cut.item.paint(frame - start) }
    start += cut.item.length
  }

  canvas
}

// `offset` counts frames from the cut.
fn paint_transition(cut: Cut, offset: Int, outgoing: Canvas, incoming: Canvas) -> Canvas {
  (step, length) = (offset + cut.before, cut.before + cut.after)
  progress = F64(step) / F64(length)
  mixed = added(outgoing.on_side(:outgoing), 1.0 - progress, incoming.on_side(:incoming), progress)
  if mixed.layers.is_empty() { return Canvas {} }
  layer = Layer { name: cut.name(), work: cut.kind(), role: :transition(step, length) }
  Canvas {
    ..mixed,
    layers: [layer] + mixed.layers,
    is_opaque: outgoing.is_opaque and incoming.is_opaque,
    needs_work: mixed.needs_work or cut.is_wipe,
  }
}

// Every frame that a clip shows or skips between two moments, if it's on the canvas of each track
// and nest around it at every one of their frames in between.
pub fn Edit.sweep(self, from: Int, to: Int) -> List<Seen> {
  if not @is_enabled or @medium != :video or @is_ramped { return [] }
  first = min(@content_frame(from), @content_frame(to))
  last = max(@content_frame(from), @content_frame(to))
  var swept = List<Seen>()
  match @kind {
    :gap | :offline | :generator(_) => {}
    :clip(reel) => for frame in first..=last { swept.push(Seen { clip: @name, reel, frame }) }
    :stack(tracks) => {
      for track in tracks { swept.append(track.sweep(first, last)) }
      for frame in first..=last { keep_seen(edit swept, paint_stack(tracks, frame)) }
    }
    :track(cuts) => {
      var start = 0
      for cut in cuts {
        swept.append(cut.item.sweep(first - start, last - start))
        start += cut.item.length
      }

      for frame in first..=last { keep_seen(edit swept, paint_track(cuts, frame)) }
    }
  }

  swept
}

fn keep_seen(edit swept: List<Seen>, canvas: Canvas) {
  swept.retain(one => canvas.seen.any(seen => seen.clip == one.clip))
}

// The reels of the clips that are switched on, at any depth.
fn Edit.reels(self) -> List<Text> {
  if not @is_enabled or @medium != :video { return [] }
  match @kind {
    :stack(tracks) => tracks.flat_map(track => track.reels())
    :track(cuts) => cuts.flat_map(cut => cut.item.reels())
    :clip(reel) => [reel]
    :gap | :offline | :generator(_) => []
  }
}

// Adds every frame that a clip plays under something opaque between two moments, which are the same
// or one frame apart. `covered` has those of the two at which a track outside the item hides it.
pub fn Edit.bury(self, from: Int, to: Int, covered: [Int], edit buried: Set<(Text, Int)>) {
  if not @is_enabled or @medium != :video { return }
  stays_covered = covered.has(from) and covered.has(to)
  if @is_ramped {
    for reel in @reels() {
      if stays_covered {
        buried.extend(List.filled_by(100, frame => (reel, 100 + frame)))
      }
    }

    return
  }

  first = min(@content_frame(from), @content_frame(to))
  last = max(@content_frame(from), @content_frame(to))
  for frame in max(first, 0)..=last {
    for next in frame..=min(frame + 1, last) {
      inside = [frame, next].filter(one => {
        stays_covered or covered.any(moment => @content_frame(moment) == one)
      })

      match @kind {
        :gap | :offline | :generator(_) => {}
        :clip(reel) => if inside.has(frame) { _ = buried.add((reel, frame)) }
        :stack(tracks) => for index, track in tracks {
          if next >= track.length { continue }
          under = [frame, next].filter(one => paint_stack(tracks[index + 1..], one).is_opaque)
          track.bury(frame, next, inside + under, edit buried)
        }
        :track(cuts) => {
          var start = 0
          for index, cut in cuts {
            end = start + cut.item.length
            if start - cut.before <= frame and next < end + (cuts.get(index + 1)?.after else 0) {
              cut.item.bury(
                frame - start,
                next - start,
                inside.map(one => one - start),
                edit buried,
              )
            }

            start = end
          }
        }
      }
    }
  }
}
