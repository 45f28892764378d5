# cutlist

Flattens an episode's stacked and nested timeline into one track of cuts and dissolves, for color
finishing. It works out what's visible at each frame, and follows that down to the camera's
recording.

    stet build
    tmp/main example/pilot.otio tmp/pilot --handles 8

That prints `312 frames at 24 fps, 6 events, 2 effects to rebuild, 5 ranges to fetch`. The timeline
is an OpenTimelineIO file, and the folder has to be new or empty. A new folder takes an empty one's
place, so that can't be `.` or a link, and may lose permissions. It gets three lists:

| File | What's in it |
|-|-|
| cuts.edl | The flat list, as a CMX 3600 EDL. Each effect has a stand-in event, on a reel such as `FX001`. |
| pulls.csv | The ranges to fetch, for the flat list and the effects. `offset` counts frames from the start of the file, and `spare_head` and `spare_tail` say how many spare frames there was room for. |
| effects.csv | What to rebuild: layered pictures, speed changes, wipes, titles and dissolves that aren't simple. Each has a row for every clip, transition or treated nest that's seen in it, in the order that they first appear. |

An "out" is the frame after the last one, but `last_frame` is the last one shown.

| Option | What it does |
|-|-|
| `--handles N` | Fetches N spare frames at each end of a range. The default is 12. |
| `--join N` | Fetches two neighboring ranges of a recording as one if, once they have their spare frames, at most N of its frames lie between them. The joined range has the `spare_head` of its first part and the `spare_tail` of its last, and may join the next. Ranges stay apart if a frame between them is hidden by an opaque layer. The default is 0. |
| `--opaque NAME` | Says that an effect or a generator fills the frame. Otherwise each is taken to be see-through, and the footage under it is fetched. |
| `--ignore NAME` | Leaves out an effect or a generator, such as a temporary grade or a burn-in. |
| `--alpha NAME` | Says that the clips with this name are partly transparent, as a logo is. |
| `--media NAME` | Follows each clip to its media reference with this key, such as the camera's original, if it has one. Otherwise a clip is followed to its active reference, which may be a proxy. The clip keeps its place, length and first source timecode, and the recording that's followed gives the reel, rate and available range. If it's given twice, only the last counts. |
| `--drop-frame` | Writes drop-frame timecode, at 29.97 or 59.94. |
| `--non-drop-cameras` | With `--drop-frame`, writes the source timecodes of recordings and black as non-drop, in every list. Record, stand-in and `AX` timecodes stay the episode's. The EDL's first FCM line is the episode's, and another goes directly before each edit line whose source is counted otherwise than the last one says. |
| `--layers` | Also writes layer1.edl, layer2.edl and so on, with the shots inside the effects. See below. |

`--opaque`, `--ignore` and `--alpha` can be repeated, and take the names that effects.csv shows.
They don't apply to speed changes or transitions. The first two accept any name. But the timeline is
refused unless each `--alpha` is exactly the name of a clip of picture, and some clip of picture has
the key that `--media` gives. A hidden or disabled clip counts, even in a disabled track or nest,
but a nest's own name doesn't.

The exit code is 1 if the timeline is refused, 2 for a wrong command line or a file that can't be
read, and 3 if the lists couldn't be saved. A timeline is refused if it's malformed, if a visible
clip is offline, has no `available_range` or needs frames that weren't recorded, or if a reversed
nest would be seen before its first frame. All such items are named, and nothing is saved.

## Layers
`--layers` writes as many layers as the effects need, numbered from the bottom. Each holds that
layer of every effect, at the episode's record timecodes, and has no event where it has nothing.
It's written like cuts.edl, and each event ends with its effect, as in `* PART OF: FX001`.
effects.csv gains a last column, `layer`, and the summary ends as in `, 2 layers with 4 events`.
- **Placing.** Each row of effects.csv goes in one layer, except those of transitions, tracks and
  nests. Of two rows that share a frame, the one on the higher track is above, or in a transition,
  the later one on its track. Each takes the lowest layer that this allows, so a run of wipes inside
  one effect takes a new layer for each shot.
- **Dissolves.** One is kept if all of it is seen, it's directly between two clips that have rows,
  and no track or nest around it changes speed. Those rows share the lowest layer that suits both.
  In any other transition or fade, each side plays through on its own layer.
- **Sources.** Footage's source in and out span the frames that the event shows, lowest first, and a
  dissolve's outgoing line has its first frame in the dissolve. Black is `BL`. Any other generator,
  an effect on a gap or a ramped clip is `AX`, at the episode's timecode.
- **Speeds.** Footage has an M2 line if it has a speed change or another rate, or a track or nest
  around it changes speed. `M2   A        048.0 00:00:50:00` gives the reel, the speed and the first
  frame shown. The speed is the recording's frames for each second of the episode's timecode, with
  all speeds multiplied, to the nearest tenth.
- **Needless cuts** are rejoined within one effect and layer, unless either clip, or a track or nest
  around it, has work listed.

## Limits
- **A speed ramp's curve isn't in the file** (a `TimeEffect`). So a visible clip with one has its
  whole recording fetched, whatever its trim says and however much of it is covered. A visible nest
  with one is refused.
- **`--join` doesn't fetch hidden footage.** If a take runs on under a cutaway on a higher track, its
  ranges on either side stay apart, unless their spare frames reach all that's hidden. A hidden item
  with a speed ramp or no `available_range` keeps apart all the ranges of each file that it names.
  Images with no range name each sequence with their folder, prefix, suffix and padding.
  The search looks at each frame that a nest plays or passes over, even a hidden nest, which takes
  about 5 seconds for a billion frames, or for 1,000 frames in 1,000 nests of two layers each. It's
  slower if every nest keeps cutting: 11 seconds for 100 nests that each cut at all of 1,000 frames.
- **`--join` takes each recording by itself.** A URL that's spelled or signed in two ways is two
  recordings, and so are the same images under two ranges of numbers or two paddings. A frame that's
  hidden in one may be added in the other.
- **`--media` keeps only a clip's first timecode.** The clip plays in real time from there, so a long
  take at another rate ends on another timecode. Ten minutes from 10:00:00:00 in a proxy at 24 end on
  10:09:59:08 of an original at 23.976.
- **A trim is in real time if its proxy gives another rate,** or has its range in seconds. `--media`
  may then be 36 seconds off, as it is at 10:00:00:00 of an original at 23.976.
- **Non-drop cameras need `--non-drop-cameras` to be matched rightly.** The file doesn't say how a
  camera counted. With just `--drop-frame`, `--media` takes every proxy and original at 29.97 or
  59.94 to be drop-frame, which for a non-drop one is 3.6 seconds off for each hour since midnight.
- **A drop-frame camera can't be listed as one in an episode at 23.976,** since `--drop-frame` is
  refused there. Its 10:00:00;00 is written as 09:59:24:00, though the `offset` is right.
- **A retime that's exported as a plain `Effect` has only its trim fetched.** One named `Time Remap`
  is listed as work, but isn't known to change the speed.
- **A range may start after the first image that's shown,** if a sequence has an image for every
  second frame. With `--handles 0`, a clip that starts at 1102 is fetched from there, but shows 1101.
- **A reel keeps a `_` for each digit of an image number in the middle of its name.** The images
  `R1_1001_v2.exr` and so on get the reel `R1______v2`.
- **effects.csv writes `@logo` as `'@logo`,** so that a spreadsheet can't run it as a formula. The
  options take the name without the `'`.
- **A reversed item starts at its trim's `start_time`,** and plays back from there. With no trim, it
  plays back from its last frame. If an exporter means the trim to be played from its end, the wrong
  frames are fetched.
- **A nest that runs out shows nothing there,** with no warning. A trim, a speed change or a
  transition may reach past either of its ends. It's only refused if it plays backward itself, and
  would be seen before its own first frame.
- **Lengths aren't rounded.** Each piece of picture has to last a whole number of the episode's
  frames. A clip of 37 frames at 25 refuses an episode at 24, even if it's hidden.
- **A movie's rate is the one that its `available_range`'s duration is written at.** If that's in
  seconds, it's taken for a recording at 1 frame a second.
- **An M2 line may not pick the editor's exact frames.** Its speed is rounded, and it can't say how
  far into a frame the shot starts, or that each retimed nest picks whole frames. So a finishing
  system may drift from the edit, even past the event's source in or out.
- **Long fields aren't cut** to fit the EDL's columns. A reel's name may have more than 8
  characters, and event numbers and dissolve lengths go past 999.

## What's proved
These rules hold for every timeline as it was read. Reading the file and writing the lists as text
are only tested, so a misread clip can still give a wrong list.

What's "seen" is found by following trims, nests, transitions and steady speeds down to a source
frame, and leaving out whatever is under an opaque layer. It's defined in src/visibility.stet, apart
from the code that finds it. A nest shows nothing beyond its own ends. A visible clip with a speed
ramp counts as showing its whole recording, so its trim isn't checked, and its hidden frames are
fetched.

The rules take each recording by itself. A file whose URL is spelled in two ways counts as two
recordings, and so does a sequence of images that's given two ranges of numbers. The same frame may
then be fetched from both, or be hidden in one and added by `--join` in the other.
- Once it's read, a timeline is refused just when one of these is seen: a clip that's offline, has
  no `available_range` or is beyond its recording, a nest with a speed ramp, or a reversed nest
  before its first frame. All such items are named, and no others.
- The flat list has exactly the episode's frames, with no gap, and no overlap but its dissolves.
- At each frame, it has the source frame or the black that's seen, or the right step of a dissolve
  with its sides the right way round, or else a stand-in. There's never a stand-in where all that's
  seen is one clip with no effects, or nothing.
- The flat list has no cut where footage or black runs on unbroken.
- A stand-in names an effect that covers just its frames. At each of them, the effect lists every
  item that's seen and no other, and each row starts and ends on the source frame that's seen there.
- No event, side of a dissolve or range to fetch reaches beyond its recording.
- Every frame that's seen, or that an event or an effect takes, is fetched once, with its spare
  frames wherever the recording has them.
- Nothing else is fetched but the frames that fast motion skips while their clip stays uncovered,
  their spare frames, and what `--join` adds. Spare frames may be hidden ones.
- `--join` loses no frame and fetches none twice. It only adds frames in gaps of at most N, and
  never one that a clip plays under an opaque layer. For a hidden clip that has no
  `available_range`, or is in a nest with a speed ramp, that last part is only tested.
- No two recordings of an episode have the same reel, in any mix of upper and lower case.
- With `--layers`, each row of an effect gets the lowest layer that's above the rows under it. Rows
  that are joined by kept dissolves count as one. Only the choice of the layer's number is proved.
  Finding which rows are under which and which dissolves are kept, and then putting each row in its
  layer, are only tested.

It's also proved that a run saves at most once, only for a timeline that wasn't refused, and never
asks to replace a folder that has anything in it. The save itself is the standard library's.

## What's only tested
- Reading OpenTimelineIO: the episode's rate, start and length, which tracks are picture, each
  item's recording, place, trim and speed, whether it's opaque, what the options do, and telling
  items with the same name apart. That includes which reference `--media` follows, where a clip
  starts in it, and refusing a name that no clip has. The proofs take all of that as it was read.
  The test files were written for this project: no editing system's export or finishing system has
  been tried.
- Where one effect or row of effects.csv ends and the next begins. The proofs would allow one for
  each frame.
- That every simple dissolve is kept, and that the frames which uncovered fast motion skips are all
  fetched.
- The rest of `--join`: that it joins all the ranges that it may, that it leaves out all the frames
  which hidden fast motion skips, a joined row's spare frames, and that nothing changes but
  pulls.csv and the count of ranges.
- The rest of `--layers`: that every clip that's seen is in just one layer and on the right frames,
  which cuts are rejoined, the M2 lines, that cuts.edl and pulls.csv don't change, and that it
  accepts every timeline that's accepted without it.
- Timecode and FCM lines, how reels and clip names are spelled, the order of an effect's rows, and
  the text of the files and of a refusal.
- That all the files are saved or none, through kills, power cuts and disk failures.
- Size: episodes of almost 24 hours and 62,000 clips, with and without proxies, 23 hours of footage
  in one fast nest, a day-long effect in layers, 1,000 layers, and 20,700 ranges of one take or
  31,000 sequences to join. Measured by hand, each took at most 2 seconds and 170 MB.

All the files, or the reasons for a refusal, are read back and compared with a separate model, on
6,000 random episodes, with and without `--layers`. Those have nests, transitions, speed changes and
ramps, generators, offline clips, proxies, effects on gaps, tracks of sound and data, mixed rates
and every other option. What's fetched has to match to the frame. On 6,000 more, `--join` has to
join just the rows that the model does. Those episodes also have transitions of no frames, and speeds
within a millionth of normal. Another 6,000 clips have to start on their proxy's timecode, at mixed
rates and any time of day, with and without drop-frame.

## What's checked as it runs
Overflow and indexes are checked where they aren't proved, and so are a few facts about values, such
as that a see-through item has an effect. If a check failed while the lists were being worked out,
the run would stop and save nothing. The proofs are about runs that finish.

Every run with `--layers` checks that a layer's events don't overlap, and that a kept dissolve
starts among its outgoing row's frames. Given that, it's proved that no event's source in and out
span a frame that isn't fetched.

NOTES.md has the rules that must always hold, and the smaller rules that this page leaves out.
