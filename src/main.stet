// cutlist TIMELINE FOLDER
//
// Reads the timeline, and saves its lists in a new folder. Only this module uses files.
import cli
import file_trees
import io
import system
import ./otio_effects { Hints }
import ./timecode { Counting }
import ./timeline { Length }
import ./turnover { Choices, Refusal, Turnover }

// Flattens an OpenTimelineIO file into one track, and saves the lists in a new or empty folder.
data Options {
  timeline: cli.File,
  folder: cli.File,
  handles: Length = 12,    // spare frames to fetch at each end of a range
  join: Length = 0,        // fetch ranges as one if at most N frames, none hidden, lie between them
  drop_frame: Bool,        // write drop-frame timecode, at 29.97 or 59.94
  non_drop_cameras: Bool,  // with --drop-frame, still write source timecodes as non-drop
  opaque: List<Text>,      // an effect or a generator that hides the tracks under it
  ignore: List<Text>,      // an effect or a generator to leave out
  alpha: List<Text>,       // a clip whose media lets the tracks under it show
  media: Text?,            // the media reference to follow, in each clip that has it
  layers: Bool,            // also list the shots inside the effects, with an EDL for each layer
}

Options is cli.Cli {
  timeline as "TIMELINE",
  folder as "FOLDER",
  opaque as "--opaque NAME",
  ignore as "--ignore NAME",
  alpha as "--alpha NAME",
  media as "--media NAME"
}

const exit_refused = 1
const exit_unreadable = 2
const exit_unsaved = 3

// The folder appears whole or not at all, so lists from different runs are never mixed.
fn save(folder: Path, lists: Turnover) {
  claim never uses files except [file_trees.save_tree_with, file_trees.TreeWriter.add_file]
  claim file_trees.save_tree_with.calls.size <= 1
  claim before file_trees.save_tree_with(_, how, _) { not how.replace_target }

  options = system.TreeOptions {
    max_total_bytes: Size.largest(),
    max_entries: Size.largest(),
    mode: 0o666,
    allow_empty_target: true,
  }

  file_trees.save_tree_with(folder, options, tree => {
    tree.add_file("cuts.edl", fill: add => add(lists.cuts))
    tree.add_file("pulls.csv", fill: add => add(lists.pulls))
    tree.add_file("effects.csv", fill: add => add(lists.effects))
    for index, list in lists.layers {
      tree.add_file("layer{index + 1}.edl", fill: add => add(list))
    }
  })
}

fn main() -> u8 {
  // Nothing is written but the lists of a timeline that wasn't refused, in one save.
  claim never uses files except [io.read, save]
  claim before save(_, saved) { turnover.prepare returned saved }
  claim save.calls.size <= 1

  options = cli.read<Options>("cutlist") catch e { return cli.report(e) }
  source = io.read(options.timeline.path()) catch e {
    return io.report(exit_unreadable, "cutlist: {e}")
  }

  hints = Hints {
    opaque: options.opaque,
    ignored: options.ignore,
    with_alpha: options.alpha,
    media: options.media,
  }

  choices = Choices {
    handles: options.handles,
    max_gap: options.join,
    counting: Counting.of(options.drop_frame, options.non_drop_cameras),
    wants_layers: options.layers,
    hints,
  }

  lists = turnover.prepare(source, choices) catch Refusal { reasons } {
    for reason in reasons {
      io.print_error("cutlist: {options.timeline.text()}: {reason}")
    }

    return exit_refused
  }

  save(options.folder.path(), lists) catch e {
    return io.report(exit_unsaved, "cutlist: the lists weren't saved: {e}")
  }

  Console.print(lists.summary)
  0
}
