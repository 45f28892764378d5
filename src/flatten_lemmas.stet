// Why a flat list that's right at every frame takes the right footage.
part of flatten

// Whether the event plays that frame of the recording at this frame of the episode.
spec fn plays_at(event: Event, frame: Int, recording: Frozen<Recording>, source: Int) -> Bool {
  elapsed = frame - event.record.start
  event.source.plays(1, recording, source - elapsed)
    or (event.dissolve is some(dissolve)
      and elapsed < dissolve.length
      and dissolve.outgoing.plays(1, recording, source - elapsed))
}

// Whether it plays just the footage that's seen at this frame. A stand-in plays none.
spec fn has_seen_footage(event: Event, episode: Item, frame: Int) -> Bool {
  opaque
  every recording: Frozen<Recording>, source: Int {
    plays_at(event, frame, recording, source)
      == (event.source is not :rebuild(_) and any part: Part {
        shows(episode, frame, part) and draws_on(part.detail, recording, source)
      })
  }
}

proof fn plays_what_is_seen(event: Event, episode: Item, frame: Int, seen: Picture) {
  require seen.is_view_of(episode, frame), event_shows(event, frame, seen)
  claim has_seen_footage(event, episode, frame)

  prove every recording: Frozen<Recording>, source: Int {
    if plays_at(event, frame, recording, source) {
      any part: Part { seen.has(part) and draws_on(part.detail, recording, source) }
    }
  } by {
    if seen is :layer(label, image) { prove seen.has(Part { label, detail: :image(image) }) }
    if seen is :mix(_, :layer(label, image), _) {
      prove seen.has(Part { label, detail: :image(image) })
    }

    if seen is :mix(_, _, :layer(label, image)) {
      prove seen.has(Part { label, detail: :image(image) })
    }
  }
}

proof fn takes_just_what_is_seen(flat: Flattened, episode: Item) {
  require flat.cuts.length == episode.length, stands_in(flat.cuts.events, flat.rebuilds)
  require every rebuild in flat.rebuilds { rebuild.is_true_to(episode) }
  require every event in flat.cuts.events {
    every frame in event.record.start..event.record.end { is_right_at(event, episode, frame) }
  }

  claim flat.takes_what_is_seen(episode)

  prove every event in flat.cuts.events {
    every frame in event.record.start..event.record.end { has_seen_footage(event, episode, frame) }
  } by {
    prove every seen: Picture {
      if seen.is_view_of(episode, frame) and event_shows(event, frame, seen) {
        has_seen_footage(event, episode, frame)
      }
    } by {
      plays_what_is_seen(event, episode, frame, seen)
    }
  }

  prove every event in flat.cuts.events {
    every recording: Frozen<Recording>, source: Int {
      if event.plays(recording, source) { is_seen(episode, recording, source) }
    }
  } by {
    plays_only_what_is_seen(event, episode)
  }

  // Without this step, the claim takes a much longer search.
  prove every event in flat.cuts.events {
    every frame in event.record.start..event.record.end {
      every part: Part, recording: Frozen<Recording>, source: Int {
        if shows(episode, frame, part) and draws_on(part.detail, recording, source) {
          flat.takes(recording, source)
        }
      }
    }
  } by {
    if event.source is :rebuild(index) {
      prove flat.rebuilds[index].lists(frame, part)
      prove flat.rebuilds[index].spans(recording, source)
    } else {
      prove has_seen_footage(event, episode, frame)
      prove event.plays(recording, source)
    }
  }
}

proof fn plays_only_what_is_seen(event: Event, episode: Item) {
  require 0 <= event.record.start, event.record.end <= episode.length
  require if event.dissolve is some(dissolve) {
    dissolve.length <= event.record.end - event.record.start
  }

  require every frame in event.record.start..event.record.end {
    has_seen_footage(event, episode, frame)
  }

  claim every recording: Frozen<Recording>, source: Int {
    if event.plays(recording, source) { is_seen(episode, recording, source) }
  } by {
    if event.source is :footage(first)
        and event.source.plays(event.record.end - event.record.start, recording, source) {
      prove has_seen_footage(event, episode, event.record.start + source - first.frame)
    } else if event.dissolve is some(dissolve) and dissolve.outgoing is :footage(first) {
      prove has_seen_footage(event, episode, event.record.start + source - first.frame)
    }
  }
}
