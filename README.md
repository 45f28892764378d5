# cutlist

Flattens an episode's stacked and nested timeline into one track of cuts and dissolves, for color
finishing. It works out what's visible at each frame, and follows that down to the camera's
recording.

    stet build
    tmp/main example/pilot.otio tmp/pilot --handles 8

That prints `312 frames at 24 fps, 6 events, 2 effects to rebuild, 5 ranges to fetch`. The timeline
is an OpenTimelineIO file, and the folder has to be new or empty. It gets three lists:

| File | What's in it |
|-|-|
| cuts.edl | The flat list, as a CMX 3600 EDL. Each effect has a stand-in event, on a reel such as `FX001`. |
| pulls.csv | The ranges to fetch, for the flat list and the effects. `offset` counts frames from the start of the file, and `spare_head` and `spare_tail` say how many spare frames there was room for. |
| effects.csv | What to rebuild: layered pictures, speed changes, wipes, titles and dissolves that aren't simple. Each has a row for every clip, transition or treated nest that's seen in it. |

An "out" is the frame after the last one, but `last_frame` is the last one shown.

| Option | What it does |
|-|-|
| `--handles N` | Fetches N spare frames at each end of a range. The default is 12. |
| `--opaque NAME` | Says that an effect or a generator fills the frame. Otherwise each is taken to be see-through, and the footage under it is fetched. |
| `--ignore NAME` | Leaves out an effect or a generator, such as a temporary grade or a burn-in. |
| `--alpha NAME` | Says that the clips with this name are partly transparent, as a logo is. |
| `--drop-frame` | Writes drop-frame timecode, at 29.97 or 59.94. |

The three with a NAME can be repeated, and take the names that effects.csv shows.

The exit code is 1 if the timeline is refused, 2 for a wrong command line or a file that can't be
read, and 3 if the lists couldn't be saved. A timeline is refused if it's malformed, or if a visible
clip is offline, has no `available_range` or needs frames that weren't recorded. All such clips are
named, and nothing is saved.

## What's proved
These hold for every timeline that isn't refused, from after it's read until before the lists are
written as text.
- The flat list has exactly the episode's frames, with no gap, and no overlap but its dissolves.
- At each frame, it has the footage, black or step of a dissolve that was found to be visible, or
  else a stand-in for an effect. A plain clip or a gap never gets a stand-in.
- What's found to be visible never has a layer under an opaque one, at any depth.
- No event, side of a dissolve or range to fetch reaches beyond its recording.
- No cut is left where footage or black runs on unbroken.
- Given the ranges that a recording shows, just those and their spare frames are fetched, and none
  twice. Collecting those ranges is only tested.

## What's only tested
- Finding the right frame through trims, nests, transitions and speed changes, which dissolves are
  kept, what each effect lists, and that hidden footage stays out of pulls.csv. All three files are
  read back and compared with a separate model, on 2,000 random episodes.
- Reading OpenTimelineIO, timecode, reel names and the text of the files. The test files were
  written for this project: no editing system's export or finishing system has been tried.
- That all three lists are saved or none, through kills, power cuts and disk failures.
- Size: an episode of almost 24 hours and 62,000 clips. Measured by hand, it took under a second
  and about 170 MB.

NOTES.md has the open questions, and the smaller rules.
