// Turns a timeline into the flat list, a frame at a time.
part flatten_lemmas

import ./cut_list { CutList, Event, Source }
import ./dissolve { Dissolve }
import ./picture { Blend, Part, Picture }
import ./rebuilds { Rebuild, Rebuilds }
import ./recording { Recording }
import ./timeline { Flaw, Item, Label }
import ./visibility { draws_on, is_in_sight, is_seen, shows }

// Each rebuild has one event in `cuts` that stands in for it.
pub data Flattened { cuts: CutList, rebuilds: List<Rebuild> }

// Whether the flat list or a rebuild takes that frame of the recording.
pub spec fn Flattened.takes(self, recording: Frozen<Recording>, frame: Int) -> Bool {
  (any event in @cuts.events { event.plays(recording, frame) })
    or any rebuild in @rebuilds { rebuild.spans(recording, frame) }
}

pub spec fn Flattened.takes_what_is_seen(self, episode: Item) -> Bool {
  every recording: Frozen<Recording>, frame: Int {
    (if is_seen(episode, recording, frame) { @takes(recording, frame) })
      and if @takes(recording, frame) { is_in_sight(episode, recording, frame) }
  }
}

// An item that can't be traced to a recording, and the first frame where that shows.
pub data Problem { label: Frozen<Label>, flaw: Flaw, frame: Int }

pub data Unflattenable { problems: List<Problem> }

// Whether a source that has played for `elapsed` frames shows just this picture. A rebuild may
// stand in for anything but a gap or a clip with no effects, and `stands_in` says which one.
spec fn source_shows(source: Source, elapsed: Int, seen: Picture) -> Bool {
  match seen {
    :empty => source is :black
    :layer(label, :black) if label.effects.size == 0 => source is :black
    :layer(label, :footage(visible)) if label.effects.size == 0 => {
      source is :footage(first)
        and visible.recording == first.recording
        and visible.frame == first.frame + elapsed
    }
    else => source is :rebuild(_)
  }
}

spec fn dissolve_shows(
  dissolve: Dissolve<Source>,
  incoming: Source,
  elapsed: Int,
  seen: Picture,
) -> Bool {
  seen is :mix(blend, fading, arriving)
    and blend.is_dissolve
    and blend.step == elapsed
    and blend.length == dissolve.length
    and dissolve.outgoing is not :rebuild(_)
    and incoming is not :rebuild(_)
    and source_shows(dissolve.outgoing, elapsed, fading)
    and source_shows(incoming, elapsed, arriving)
}

spec fn event_shows(event: Event, frame: Int, seen: Picture) -> Bool {
  elapsed = frame - event.record.start
  if event.dissolve is some(dissolve) and elapsed < dissolve.length {
    dissolve_shows(dissolve, event.source, elapsed, seen)
  } else {
    source_shows(event.source, elapsed, seen)
  }
}

// Whether the event shows what a viewer of the episode sees at this frame.
spec fn is_right_at(event: Event, episode: Item, frame: Int) -> Bool {
  any seen: Picture {
    seen.is_view_of(episode, frame) and event_shows(event, frame, seen)
  }
}

spec fn is_dissolve_right_at(
  dissolve: Dissolve<Source>,
  incoming: Source,
  elapsed: Int,
  episode: Item,
  frame: Int,
) -> Bool {
  any seen: Picture {
    seen.is_view_of(episode, frame) and dissolve_shows(dissolve, incoming, elapsed, seen)
  }
}

// Whether each stand-in names a rebuild of just its frames, and each rebuild has a stand-in.
spec fn stands_in(events: [Event], set_aside: [Rebuild]) -> Bool {
  (every event in events {
    if event.source is :rebuild(index) {
      0 <= index < set_aside.size and set_aside[index].record == event.record
    }
  })
    and every index in 0..set_aside.size {
      any event in events { event.source == :rebuild(index) }
    }
}

spec fn Problem.is_real(self, episode: Item) -> Bool {
  0 <= @frame < episode.length
    and shows(episode, @frame, Part { label: @label, detail: :image(:unusable(@flaw)) })
}

// Whether the part is unusable, and is seen somewhere in these frames.
spec fn is_seen_flaw(part: Part, episode: Item, start: Int, end: Int) -> Bool {
  part.detail is :image(:unusable(_)) and any frame in start..end { shows(episode, frame, part) }
}

// Fails with every item that has a problem, so that they can all be mended at once.
pub fn flatten(episode: Item) -> Flattened {
  // It's refused if anything unusable is visible, and not otherwise. All of that is named.
  claim fails == any part: Part { is_seen_flaw(part, episode, 0, episode.length) }
  claim if fails Unflattenable { problems } {
    (every problem in problems { problem.is_real(episode) }) and every part: Part {
      if is_seen_flaw(part, episode, 0, episode.length) {
        any problem in problems { problem.label.id == part.label.id }
      }
    }
  }

  // The list is as long as the episode, and shows what's visible at every frame.
  claim if succeeds { result.cuts.length == episode.length }
  claim if succeeds {
    every event in result.cuts.events {
      every frame in event.record.start..event.record.end { is_right_at(event, episode, frame) }
    }
  }

  // Where it has a stand-in, the rebuild that's named lists just what's visible.
  claim if succeeds { stands_in(result.cuts.events, result.rebuilds) }
  claim if succeeds {
    every rebuild in result.rebuilds { rebuild.is_true_to(episode) }
  }

  // All the footage that's seen is taken, and none that's hidden.
  claim if succeeds { result.takes_what_is_seen(episode) }

  var cuts = CutList(), set_aside = Rebuilds(), problems = Map<Int, Problem>()
  while cuts.length < episode.length {
    invariant every id, problem in problems { problem.label.id == id and problem.is_real(episode) }
    invariant every part: Part {
      if is_seen_flaw(part, episode, 0, cuts.length) { problems.has(part.label.id) }
    }

    invariant every event in cuts.events {
      every frame in event.record.start..event.record.end { is_right_at(event, episode, frame) }
    }

    invariant stands_in(cuts.events, set_aside.all)
    invariant every rebuild in set_aside.all { rebuild.is_true_to(episode) }

    frame = cuts.length
    seen = picture.of_item(episode, frame)
    if plain_source(seen) is some(source) {
      cuts.add_frame(source)
    } else if simple_dissolve(episode, frame, seen) is some((dissolve, incoming)) {
      cuts.add_dissolve(dissolve, incoming)
    } else {
      parts = seen.parts()
      note_problems(edit problems, parts, frame)
      cuts.add_frame(:rebuild(set_aside.add_frame(episode, frame, parts)))
    }
  }

  if not problems.is_empty() { fail Unflattenable { problems: problems.values() } }
  flat = Flattened { cuts, rebuilds: set_aside.all }
  proof takes_just_what_is_seen(flat, episode)
  flat
}

// Returns none if one track can't show the picture as it is.
fn plain_source(seen: Picture) -> Source? {
  match seen {
    :empty => :black
    :layer(label, :black) if label.effects.is_empty() => :black
    :layer(label, :footage(footage)) if label.effects.is_empty() => :footage(footage)
    else => none
  }
}

// One frame of a dissolve between two plain sources.
data PlainMix { blend: Blend, outgoing: Source, incoming: Source }

fn plain_mix(seen: Picture) -> PlainMix? {
  :mix(blend, outgoing, incoming) = seen else return none
  if not blend.is_dissolve { return none }
  PlainMix { blend, outgoing: try plain_source(outgoing), incoming: try plain_source(incoming) }
}

// Returns the dissolve that begins with `seen`, at the frame `start`, and its incoming source.
// An EDL can only say that all of a dissolve plays, between two sources that both run on unbroken.
fn simple_dissolve(episode: Item, start: Int, seen: Picture) -> (Dissolve<Source>, Source)? {
  proved require seen.is_view_of(episode, start)
  claim if result is some((dissolve, incoming)) {
    0 < dissolve.length <= episode.length - start
      and dissolve.outgoing.lasts(dissolve.length)
      and incoming.lasts(dissolve.length)
      and every frame in start..start + dissolve.length {
        is_dissolve_right_at(dissolve, incoming, frame - start, episode, frame)
      }
  }

  claim if result is some((dissolve, _)) {
    every part: Part {
      not is_seen_flaw(part, episode, start, start + dissolve.length)
    }
  }

  first = try plain_mix(seen)
  length = first.blend.length
  if first.blend.step != 0 or length > episode.length - start { return none }

  for step in 1..length {
    invariant first.outgoing.lasts(step) and first.incoming.lasts(step)
    invariant every frame in start..start + step {
      is_dissolve_right_at(
        Dissolve { outgoing: first.outgoing, length },
        first.incoming,
        frame - start,
        episode,
        frame,
      )
    }

    later = try plain_mix(picture.of_item(episode, start + step))
    runs_on = later.blend.label.id == first.blend.label.id
      and later.blend.step == step
      and later.blend.length == length
      and first.outgoing.leads_to(later.outgoing, step)
      and first.incoming.leads_to(later.incoming, step)
    if not runs_on { return none }
  }

  (Dissolve { outgoing: first.outgoing, length }, first.incoming)
}

// Keeps the first problem of each item, by its id.
fn note_problems(edit problems: Map<Int, Problem>, parts: [Part], frame: Int) {
  claim every id, _ in old problems { problems.has(id) }
  claim every part in parts {
    if part.detail is :image(:unusable(_)) { problems.has(part.label.id) }
  }

  claim every id, problem in problems {
    (old problems).get(id) == problem
      or (problem.label.id == id
        and problem.frame == frame
        and parts.has(Part { label: problem.label, detail: :image(:unusable(problem.flaw)) }))
  }

  for part in parts {
    if part.detail is :image(:unusable(flaw)) and not problems.has(part.label.id) {
      problems[part.label.id] = Problem { label: part.label, flaw, frame }
    }
  }
}
