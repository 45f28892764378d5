// The whole job, with no files involved: from a timeline's bytes to the lists that finishing gets.
import json
import printf
import ./clocks { Clocks }
import ./edl
import ./flatten { Flattened, Problem, Unflattenable }
import ./joins
import ./layering { Layers }
import ./otio
import ./otio_effects { Hints }
import ./otio_names { UnknownNames }
import ./pulls { Pull, fetches }
import ./recording { Recording }
import ./sheets
import ./timecode { Counting, Rate }
import ./timeline { Item, Length, Timeline }
import ./visibility { is_hidden, is_in_sight, is_seen }

pub data Choices {
  handles: Length,
  max_gap: Length = 0,  // the most frames between two ranges that are fetched as one
  counting: Counting = :non_drop,
  wants_layers: Bool = false,
  hints: Hints = Hints {},
}

// `layers` has an EDL for each, from the bottom up.
pub data Turnover { cuts: Text, pulls: Text, effects: Text, layers: List<Text>, summary: Text }

// Each reason is one line for the user.
pub data Refusal { reasons: List<Text> }

pub fn prepare(source: [u8], choices: Choices) -> Turnover {
  Choices { handles, max_gap, counting, wants_layers, hints } = choices
  episode = read_episode(source, hints, counting)
  clocks = Clocks { rate: episode.rate, start: episode.start, counting }
  (flat, planned) = work_out(episode, handles, max_gap) catch Unflattenable { problems } {
    fail Refusal { reasons: problems.map(problem => describe(problem, clocks)) }
  }

  laid_out: Layers? = if wants_layers { layering.lay_out(episode, flat.rebuilds) } else { none }
  Turnover {
    cuts: edl.write(episode.name, flat.cuts, clocks),
    pulls: sheets.pull_list(planned, clocks),
    effects: sheets.effect_list(flat.rebuilds, laid_out, clocks),
    layers: if laid_out is some(found) { layer_lists(episode.name, found, clocks) } else { [] },
    summary: summary(episode.rate, flat, planned, laid_out),
  }
}

fn read_episode(source: [u8], hints: Hints, counting: Counting) -> Timeline {
  episode = otio.read(source, hints, counting) catch e {
    fail match e {
      UnknownNames { reasons } => Refusal { reasons: reasons.map(printf.replace_control_chars) }
      json.Error(error) => Refusal { reasons: ["{error}"] }
    }
  }

  if counting != :non_drop and not episode.rate.can_drop_frames() {
    fail Refusal { reasons: ["there's no drop-frame timecode at {episode.rate} frames a second"] }
  }

  episode
}

// Whether the frame is in sight, or within `handles` of one that is.
spec fn is_near_sight(
  episode: Item,
  handles: Int,
  recording: Frozen<Recording>,
  frame: Int,
) -> Bool {
  any needed in frame - handles..=frame + handles { is_in_sight(episode, recording, needed) }
}

// Returns all that the three lists say, before any of it is text.
fn work_out(episode: Timeline, handles: Length, max_gap: Length) -> (Flattened, List<Pull>) {
  // Every frame that's seen, or that an event or an effect takes, is fetched, with its spare frames
  // wherever the recording has them.
  claim if succeeds {
    every recording: Frozen<Recording>, needed: Int, frame: Int {
      if (is_seen(episode.root, recording, needed) or result.0.takes(recording, needed))
          and needed - handles <= frame <= needed + handles
          and recording.frames.has(frame) {
        fetches(result.1, recording, frame)
      }
    }
  }

  // Nothing is fetched but recorded frames that are in sight, their spare frames, and frames that
  // fill a short gap between two of those and aren't hidden.
  claim if succeeds {
    every recording: Frozen<Recording>, frame: Int {
      if fetches(result.1, recording, frame) {
        recording.frames.has(frame)
          and (is_near_sight(episode.root, handles, recording, frame)
            or (not is_hidden(episode.root, recording, frame) and any before: Int, after: Int {
              before < frame < after <= before + max_gap + 1
                and is_near_sight(episode.root, handles, recording, before)
                and is_near_sight(episode.root, handles, recording, after)
            }))
      }
    }
  }

  // No frame is fetched twice.
  claim if succeeds { pulls.is_tidy(result.1) }

  flat = flatten.flatten(episode.root)
  needs = pulls.needs_of(flat)
  planned = pulls.plan(needs, handles)
  prove every need in needs {
    every frame: Int {
      if need.frames.start - handles <= frame < need.frames.end + handles {
        any needed in frame - handles..=frame + handles {
          is_in_sight(episode.root, need.recording, needed)
        }
      }
    }
  } by {
    prove pulls.is_needed(
      needs,
      need.recording,
      min(max(frame, need.frames.start), need.frames.end - 1),
    )
  }

  (flat, joins.join_nearby(episode, planned, max_gap))
}

fn describe(problem: Problem, clocks: Clocks) -> Text {
  path = printf.replace_control_chars(problem.label.path())
  "{clocks.record(problem.frame)}: {path}: {problem.flaw.message}"
}

fn layer_lists(title: Str, laid_out: Layers, clocks: Clocks) -> List<Text> {
  List.filled_by(laid_out.all.size, index => {
    edl.write_layer("{title} layer {index + 1}", laid_out.all[index], clocks)
  })
}

fn summary(rate: Rate, flat: Flattened, planned: [Pull], laid_out: Layers?) -> Text {
  var counts: List<Text> = [
    "{flat.cuts.length.with_noun("frame", "frames")} at {rate} fps",
    flat.cuts.events.size.with_noun("event", "events"),
    "{flat.rebuilds.size.with_noun("effect", "effects")} to rebuild",
    "{planned.sum(pull => pull.ranges.size).with_noun("range", "ranges")} to fetch",
  ]
  if laid_out is some(found) {
    events = found.all.sum(layer => layer.events.size).with_noun("event", "events")
    counts.push("{found.all.size.with_noun("layer", "layers")} with {events}")
  }

  counts.join(", ")
}
