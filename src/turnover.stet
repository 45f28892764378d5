// The whole job, with no files involved: from a timeline's bytes to the lists that finishing gets.
import printf
import ./clocks { Clocks }
import ./edl
import ./flatten { Problem, Unflattenable }
import ./otio
import ./otio_effects { Hints }
import ./pulls
import ./sheets
import ./timeline { Length }

pub data Choices { handles: Length, is_drop_frame: Bool = false, hints: Hints = Hints {} }

pub data Turnover { cuts: Text, pulls: Text, effects: Text, summary: Text }

// Each reason is one line for the user.
pub data Refusal { reasons: List<Text> }

pub fn prepare(source: [u8], choices: Choices) -> Turnover {
  episode = otio.read(source, choices.hints) catch e { fail Refusal { reasons: ["{e}"] } }
  if choices.is_drop_frame and not episode.rate.can_drop_frames() {
    fail Refusal { reasons: ["there's no drop-frame timecode at {episode.rate} frames a second"] }
  }

  clocks = Clocks {
    rate: episode.rate,
    start: episode.start,
    prefers_drop_frame: choices.is_drop_frame,
  }

  flat = flatten.flatten(episode.root) catch Unflattenable { problems } {
    fail Refusal { reasons: problems.map(problem => describe(problem, clocks)) }
  }

  cuts = flat.cuts
  planned = pulls.plan(pulls.needs_of(flat), choices.handles)
  counts = [
    "{cuts.length.with_noun("frame", "frames")} at {episode.rate} fps",
    cuts.events.size.with_noun("event", "events"),
    "{flat.rebuilds.size.with_noun("effect", "effects")} to rebuild",
    "{planned.sum(pull => pull.ranges.size).with_noun("range", "ranges")} to fetch",
  ]
  Turnover {
    cuts: edl.write(episode.name, cuts, clocks),
    pulls: sheets.pull_list(planned, clocks),
    effects: sheets.effect_list(flat.rebuilds, clocks),
    summary: counts.join(", "),
  }
}

fn describe(problem: Problem, clocks: Clocks) -> Text {
  path = printf.replace_control_chars(problem.label.path())
  "{clocks.record(problem.frame)}: {path}: {problem.flaw.message}"
}
