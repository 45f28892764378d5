# cutlist

An episode of a drama is edited on several tracks, one above another. But the system that finishes
its color reads only one track of cuts and dissolves. cutlist turns the first into the second. It
works out what's visible at each frame, and follows that down to the camera's recording. Then it
writes three lists: the single track, the footage to fetch for it, and the effects that someone has
to rebuild because one track can't show them.

## An example
cutlist reads a timeline in the OpenTimelineIO format, and saves its lists in a new folder. From the
top of this project, run:

    stet build
    tmp/main example/pilot.otio tmp/pilot --handles 8

That prints:

    312 frames at 24 fps, 6 events, 2 effects to rebuild, 5 ranges to fetch

**tmp/pilot/cuts.edl** is the single track, which this page calls the *flat list*. It's an edit
decision list (EDL) in the CMX 3600 format. Each numbered entry is an *event*. An event gives a
*reel*, which is a short name for a recording, then its in and out timecodes in that recording, and
then its *record* timecodes, which are its place in the episode. An out is the frame after the last.

    001  A001C001 V     C        10:00:00:04 10:00:03:16 01:00:00:00 01:00:03:12
    * FROM CLIP NAME: A001C001.mxf

    002  A001C001 V     C        10:00:03:16 10:00:03:16 01:00:03:12 01:00:03:12
    002  A002C004 V     D    024 11:00:09:12 11:00:12:00 01:00:03:12 01:00:06:00
    * FROM CLIP NAME: A001C001.mxf
    * TO CLIP NAME: A002C004.mxf

    003  FX001    V     C        01:00:06:00 01:00:08:00 01:00:06:00 01:00:08:00
    * EFFECT TO REBUILD: FX001

The editor cut the first shot in two, but its footage runs on unbroken, so it's one event. The
second event is a dissolve of 24 frames. The third is a *stand-in*, an event that holds the place of
an effect until that has been rebuilt.

**tmp/pilot/effects.csv** says what each stand-in is for. An effect may be a layered picture, a speed
change, a wipe, a title or a dissolve that isn't simple, such as one that's partly covered. It has a
row for each item that's seen in it, in the order that they first appear, and `last_frame` is the
last frame that's shown. Here, a resized shot of a phone lies over a street.

    effect,record_in,record_out,track,item,work,reel,first_frame,last_frame
    FX001,01:00:06:00,01:00:08:00,V2,Phone screen,Resize,B002C003,12:00:02:00,12:00:03:23
    FX001,01:00:06:00,01:00:08:00,V1,Street,,A002C004,11:00:12:00,11:00:13:23

**tmp/pilot/pulls.csv** has the ranges of frames to fetch, for both the flat list and the effects.
Each range has a few *spare frames*, or handles, at each end, so that a cut can still be moved.
`offset` counts frames from the start of the file, and `spare_head` and `spare_tail` say how many
spare frames there was room for. The first shot starts 4 frames into its recording, so it gets only
4 of the 8 that were asked for.

    reel,file,fps,source_in,source_out,offset,frames,spare_head,spare_tail
    A001C001,file:///camera/A001C001.mxf,24,10:00:00:00,10:00:05:00,0,120,4,8
    A002C004,file:///camera/A002C004.mxf,24,11:00:09:04,11:00:15:08,220,148,8,8

The example also has a disabled clip, and one that's covered by a flashback. Neither is in any list.

## Other words on this page
- A *recording* is a movie file or a numbered sequence of images. Its `available_range` in the
  timeline says which frames it has.
- A *clip* plays part of a recording, and its *trim* says which part. A clip is *offline* if the
  timeline doesn't say where its recording is.
- A *generator* is a clip that no camera recorded, such as a title or black.
- A *nest* is a group of tracks that's used as if it were one clip.
- An item is *opaque* if nothing under it shows through. Footage under an opaque item is *hidden*.
- A *speed ramp* is a speed that varies during a clip or a nest.
- A *proxy* is a light copy of a recording, made for editing. A clip may have several *media
  references*, such as a proxy and the camera's original. The editor played the *active* one.
- *Drop-frame* timecode skips a few numbers in most minutes, to keep up with the clock at 29.97 or
  59.94 frames a second. An EDL's *FCM lines* say whether its timecodes are drop-frame.

## Running it
    tmp/main TIMELINE FOLDER [options]

The folder has to be new or empty. A new folder takes an empty one's place, so that can't be `.` or
a link, and may lose its permissions.

| Option | What it does |
|-|-|
| `--handles N` | Fetches N spare frames at each end of a range. The default is 12. |
| `--join N` | Fetches two neighboring ranges of a recording as one if, once they have their spare frames, at most N frames lie between them and none of those is hidden. The joined range has the `spare_head` of its first part and the `spare_tail` of its last, and may join the next. The default is 0. |
| `--opaque NAME` | Says that an effect or a generator fills the frame. Otherwise each is taken to be see-through, and the footage under it is fetched. |
| `--ignore NAME` | Leaves out an effect or a generator, such as a temporary grade. |
| `--alpha NAME` | Says that the clips with this name are partly transparent, as a logo is. Otherwise a clip with no effects is opaque. |
| `--media NAME` | Follows each clip to its media reference with this key, such as the camera's original. A clip that has none is followed to its active reference, as it is without this option. The clip keeps its place, length and first source timecode, and the recording that's followed gives the reel, rate and available range. If it's given twice, only the last counts. |
| `--drop-frame` | Writes drop-frame timecode. The episode has to be at 29.97 or 59.94. |
| `--non-drop-cameras` | With `--drop-frame`, writes the source timecodes of recordings and black as non-drop, in every list. All other timecodes stay the episode's. The EDL's first FCM line is the episode's, and another goes directly before each edit line whose source is counted otherwise than the last one says. |
| `--layers` | Also writes layer1.edl, layer2.edl and so on, with the shots inside the effects. See below. |

`--opaque`, `--ignore` and `--alpha` can be repeated, and take the names that effects.csv shows.
They don't apply to speed changes or transitions. The first two accept any name. But the timeline is
refused unless each `--alpha` is exactly the name of a clip of picture, and some clip of picture has
the key that `--media` gives. A hidden or disabled clip counts, even in a disabled track or nest,
but a nest's own name doesn't.

A timeline is also refused if it's malformed, if a visible clip is offline, has no `available_range`
or needs frames that weren't recorded, or if a reversed nest would be seen before its first frame.
All such items are named, and nothing is saved. The exit code is 1 if the timeline is refused, 2 for
a wrong command line or a file that can't be read, and 3 if the lists couldn't be saved.

## Layers
With `--layers`, the shots inside the effects are sorted into *layers*, each of which one track can
show. There are as many as the effects need, numbered from the bottom. Each has an EDL that holds
that layer of every effect, at the episode's record timecodes, with no event where it has nothing.
It's written like cuts.edl, and each event ends with its effect, as in `* PART OF: FX001`.
effects.csv gains a last column, `layer`, and the summary ends as in `, 2 layers with 3 events`.
- **Each row of effects.csv goes in one layer,** except those of transitions, tracks and nests. Of
  two rows that share a frame, the one on the higher track is above, or in a transition, the later
  one on its track. Each takes the lowest layer that this allows, so a run of wipes inside one effect
  takes a new layer for each shot.
- **A dissolve is kept** if all of it is seen, it's directly between two clips that have rows, and no
  track or nest around it changes speed. Those rows share the lowest layer that suits both. In any
  other transition or fade, each side plays through on its own layer.
- **Footage's source in and out span the frames that the event shows,** lowest first, and a
  dissolve's outgoing line has its first frame in the dissolve. Black is on the reel `BL`. Any other
  generator, an effect on a gap or a clip with a speed ramp is on `AX`, at the episode's timecode.
- **An *M2 line* gives an event's speed.** Footage has one if it has a speed change or another rate,
  or if a track or nest around it changes speed. `M2   A        048.0 00:00:50:00` gives the reel,
  the speed and the first frame shown. The speed is the recording's frames for each second of the
  episode's timecode, with all speeds multiplied, to the nearest tenth.
- **Needless cuts are rejoined** within one effect and layer, unless either clip, or a track or nest
  around it, has work listed.

## Limits
### Speeds and lengths
- **A speed ramp's curve isn't in the file,** which only has a `TimeEffect`. So a visible clip with
  one has its whole recording fetched, whatever its trim says and however much of it is covered. A
  visible nest with one is refused.
- **A retime that's exported as a plain `Effect` has only its trim fetched.** One named `Time Remap`
  is listed as work, but isn't known to change the speed.
- **A reversed item starts at its trim's `start_time`,** and plays back from there. With no trim, it
  plays back from its last frame. If an exporter means the trim to be played from its end, the wrong
  frames are fetched.
- **A nest that runs out shows nothing there,** with no warning. A trim, a speed change or a
  transition may reach past either of its ends. It's only refused if it plays backward itself, and
  would be seen before its own first frame.
- **Lengths aren't rounded.** Each piece of picture has to last a whole number of the episode's
  frames. A clip of 37 frames at 25 refuses an episode at 24, even if it's hidden.
- **A movie's rate is the one that its `available_range`'s duration is written at.** If that's in
  seconds, it's taken for a recording at 1 frame a second.

### What's fetched
- **`--join` doesn't fetch hidden footage.** If a take runs on under a shot on a higher track, its
  ranges on either side stay apart, unless their spare frames reach all that's hidden. A hidden item
  with a speed ramp or no `available_range` keeps apart all the ranges of each file that it names.
- **`--join` takes each recording by itself.** A URL that's spelled or signed in two ways is two
  recordings, and so are the same images under two ranges of numbers. A frame that's hidden in one
  may be added in the other, and a frame may be fetched from both. Hidden images with no range only
  count for sequences with their own padding, even if another padding names the same files.
- **`--join` can be slow in deep or very fast nests.** It looks at each frame that a nest plays or
  passes over, even a hidden nest. That takes about 5 seconds for a billion frames, or for 1,000
  frames in 1,000 nests of two layers each, and 11 seconds for 100 nests that each cut at all of
  1,000 frames.
- **A range may start after the first image that's shown,** if a sequence has an image for every
  second frame. With `--handles 0`, a clip that starts at 1102 is fetched from there, but shows 1101.

### Timecode
- **`--media` keeps only a clip's first timecode.** The clip plays in real time from there, so a long
  take at another rate ends on another timecode. Ten minutes from 10:00:00:00 in a proxy at 24 end on
  10:09:59:08 of an original at 23.976.
- **A trim is in real time if its proxy gives another rate,** or has its range in seconds. `--media`
  may then be 36 seconds off: a trim at 10:00:00:00 at 24 starts on 09:59:24:00 at 23.976.
- **Non-drop cameras need `--non-drop-cameras` to be matched rightly.** The file doesn't say how a
  camera counted. With just `--drop-frame`, `--media` takes every proxy and original at 29.97 or
  59.94 to be drop-frame, which for a non-drop one is 3.6 seconds off for each hour since midnight.
- **A drop-frame camera can't be listed as one in an episode at 23.976,** since `--drop-frame` is
  refused there. Its 10:00:00;00 is written as 09:59:24:00, though the `offset` is right.

### How the lists are written
- **An M2 line may not pick the editor's exact frames.** Its speed is rounded, and it can't say how
  far into a frame the shot starts, or that each retimed nest picks whole frames. So a finishing
  system may drift from the edit, even past the event's source in or out.
- **Long fields aren't cut** to fit the EDL's columns. A reel's name may have more than 8
  characters, and event numbers and dissolve lengths go past 999.
- **A reel keeps a `_` for each digit of an image number in the middle of its name.** The images
  `R1_1001_v2.exr` and so on get the reel `R1______v2`.
- **effects.csv writes `@logo` as `'@logo`,** so that a spreadsheet can't run it as a formula. The
  options take the name without the `'`.

## What's proved
`stet prove` shows that these rules hold for every timeline as it was read. Reading the file and
writing the lists as text are only tested, so a misread clip can still give a wrong list.

What's *seen* is found by following trims, nests, transitions and steady speeds down to a source
frame, and leaving out whatever is under an opaque item. It's defined in src/visibility.stet, apart
from the code that finds it. A nest shows nothing beyond its own ends. A visible clip with a speed
ramp counts as showing its whole recording, so its trim isn't checked, and its hidden frames are
fetched. Like `--join`, the rules take each recording by itself.
- Once it's read, a timeline is refused just when one of these is seen: a clip that's offline, has
  no `available_range` or is beyond its recording, a nest with a speed ramp, or a reversed nest
  before its first frame. All such items are named, and no others.
- The flat list has exactly the episode's frames, with no gap, and no overlap but its dissolves.
- At each frame, it has the source frame or the black that's seen, or the right step of a dissolve
  with its sides the right way round, or else a stand-in. There's never a stand-in where all that's
  seen is one clip with no effects, or nothing.
- The flat list has no cut where footage or black runs on unbroken.
- A stand-in names an effect that covers just its frames. At each of them, the effect lists every
  item that's seen and no other, and each row starts and ends on the source frame that's seen there.
- No event, side of a dissolve or range to fetch reaches beyond its recording.
- Every frame that's seen, or that an event or an effect takes, is fetched once, with its spare
  frames wherever the recording has them.
- Nothing else is fetched but the frames that fast motion skips while their clip stays uncovered,
  their spare frames, and what `--join` adds. Spare frames may be hidden ones.
- `--join` loses no frame and fetches none twice. It only adds frames in gaps of at most N, and
  never one that a clip plays under an opaque item. For a hidden clip that has no
  `available_range`, or is in a nest with a speed ramp, that last part is only tested.
- No two recordings of an episode have the same reel, in any mix of upper and lower case.
- With `--layers`, each row of an effect gets the lowest layer that's above the rows under it. Rows
  that are joined by kept dissolves count as one. Only the choice of the layer's number is proved.
  Finding which rows are under which and which dissolves are kept, and then putting each row in its
  layer, are only tested.
- A run saves at most once, only for a timeline that wasn't refused, and never asks to replace a
  folder that has anything in it. The save itself is the standard library's.

## What's checked as it runs
Overflow and indexes are checked where they aren't proved, and so are a few facts about values, such
as that a see-through item has an effect. If a check failed while the lists were being worked out,
the run would stop and save nothing. The proofs are about runs that finish.

Every run with `--layers` checks that a layer's events don't overlap, and that a kept dissolve
starts among its outgoing row's frames. Given that, it's proved that no event's source in and out
span a frame that isn't fetched.

## What's only tested
`stet test --scripts` runs the tests. Their timelines were written for this project, so no editing
system's export and no finishing system has been tried.
- Reading the timeline is only tested. That gives the episode's rate, start and length, which tracks
  are picture, and each item's identity, recording, place, trim, speed and opacity. It includes what
  the options do to those, such as which reference `--media` follows and where a clip starts in it,
  and refusing a name that no clip has.
- Tests check where one effect or row of effects.csv ends and the next begins. The proofs would allow
  one for each frame.
- They check that every simple dissolve is kept, and that the frames which uncovered fast motion
  skips are all fetched.
- They check that `--join` joins all the ranges that it may, leaves out all the frames which hidden
  fast motion skips, gives a joined row the right spare frames, and changes nothing but pulls.csv
  and the count of ranges.
- They check that `--layers` has every clip that's seen in just one layer and on the right frames,
  rejoins the right cuts and writes the right M2 lines. They also check that it changes neither
  cuts.edl nor pulls.csv, and refuses no more timelines.
- The text of the files and of a refusal is only tested. That includes timecodes, FCM lines, how
  reels and clip names are spelled, and the order of an effect's rows.
- Simulated kills, power cuts and disk failures check that all the files are saved or none.
- A script runs episodes of almost 24 hours and 62,000 clips, with and without proxies. It also runs
  23 hours of footage in one fast nest, a day-long effect in layers, 1,000 layers, and 20,700 ranges
  of one take or 31,000 sequences to join. Measured by hand, each took at most 2 seconds and 180 MB.

The main test reads back all the files, or the reasons for a refusal, and compares them with a slow,
separate model. It does that for 6,000 random episodes, with and without `--layers`, and what's
fetched has to match to the frame. Those episodes have nests, transitions (some of no frames), speed
changes and ramps, speeds within a millionth of normal, generators, offline clips, proxies, effects
on gaps, tracks of sound and data, mixed rates and every other option. On 6,000 more, `--join` has
to join just the rows that the model does. Another 6,000 clips have to start on their proxy's
timecode, at mixed rates and any time of day, with and without drop-frame.

NOTES.md has the rules that must always hold, and the smaller rules that this page leaves out.
