# Reviews

All the bugs below have since been fixed, except the second review's third, about a reel's spelling.

## 2027-01-09, at ef38005
Four bugs. Unless it says otherwise, an episode is at 24, a recording has frames 0 to 999, and
"A 100+24" is a clip of A that's trimmed from frame 100 and lasts 24 frames.

### What was tried
- 30,000 random episodes, against a model written for this review, with nests, transitions, speed
  changes, and disabled and empty items. The flat list and the layers played back right, all that's
  seen was fetched, and `--join` lost nothing and changed nothing else. None had a transition of no
  frames, a proxy or a sequence of images: those were tried by hand.
- The edges of `--join` and `--handles`, midnight, mixed rates, an empty episode, odd names and URLs,
  and JSON that's cut short, doubled, or has a byte order mark or NaN.
- Links, a pipe, a folder that's in use, and four runs at once into one folder. Nothing was lost.
- Day-long episodes, one with 62,000 files of the same name. Each took under 2 seconds.

### Bugs
1. **`--media` fetches footage that's 36 seconds off if the proxy has no `available_range`.**
   - Input: one clip, 864000+48 at rate 24, which is 10:00:00:00. Its active reference, `proxy`, has
     a null `available_range`. Its reference `original` has 860000+10000 at 23.976. Run with
     `--media original --handles 0`.
   - Right: the range starts at 10:00:00:00, as it does once the proxy has a range at 24. README.md
     says that the clip keeps its source timecodes, and NOTES.md that a reference that isn't followed
     needn't meet the rules for a recording. NOTES.md excepts a start that's "not at the active
     reference's rate", but this proxy gives no rate to differ from.
   - Seen: exit 0, and pulls.csv has 09:59:24:00 to 09:59:26:00. None of the shot is fetched. It's
     the same if the proxy is a `MissingReference` with no range.
2. **`--layers` panics on a dissolve of no frames inside an effect.**
   - Input: V1 has A 100+24, an `SMPTE_Dissolve` whose `in_offset` and `out_offset` are both 0, and
     B 200+24. V2 has a 48-frame generator of the kind `Title`. Run with `--layers`.
   - Right: A and B in layer 1 with a cut between them, and the title in layer 2. The timeline is
     accepted without `--layers`, where that dissolve is a cut.
   - Seen: exit 101, `stopped: Requires at src/layer.stet:42`, and nothing is saved. If A is a freeze
     frame or a black generator, it exits 0, but layer1.edl has a dissolve of no frames, `D    000`.
3. **`--join` fetches the frames of a hidden sequence of images that has no `available_range`.**
   - Input: R is the sequence `R1.####.dpx` with `start_frame` 1001. V2 has R 100+20 and R 200+20.
     Under them, V1 has R 150+20, whose reference is the same but for a null `available_range`. Run
     with `--join 100`.
   - Right: two ranges, of 44 frames at offsets 88 and 188. Rule 3 says that hidden footage is never
     requested, and README.md that such an item keeps apart all the ranges of each file that it
     names. They do stay apart if R is a movie, or if the hidden clip has its range.
   - Seen: one range of 144 frames at offset 88, which includes the 20 hidden frames.
4. **`--join` fetches frames that hidden fast motion skips, if the cover changes from inside a nest
   to outside it.** It's rare, and only fetches too much.
   - Input: V1 is a nest of two tracks. The lower has A 0+4 at 1000%, and the upper has a 1-frame gap
     and B 0+1. V2 has a 2-frame gap and B 1+1. So A's frames 10 and 20 are hidden. Run with
     `--handles 10 --join 9`.
   - Right: A has two ranges, 11 frames at offset 0 and 21 at offset 20. NOTES.md says that frames
     which a clip skips between two hidden ones are hidden. That's the answer with no nest, when V2
     has a 1-frame gap and B 0+2.
   - Seen: one range of 41 frames.

### For the owner to decide
README.md or NOTES.md gives each of these, and some were settled by earlier tickets. Each was tried,
and could hurt a user. All but the last exit 0 with no warning.
- **A nest that runs out turns black.** A 48-frame nest that's trimmed from 86400, as if by its own
  timecode, gives 48 frames of `BL` and fetches nothing. At 200% with no trim, its second half is
  black. A clip would be refused.
- **A reversed clip plays back from its trim's start.** A 100+48 at -100% fetches frames 53 to 100.
  If the exporter means 147 down to 100, that's the wrong footage. No real export has been tried.
- **Times in seconds can give 1 fps.** With no `global_start_time`, a first gap of length 0 at rate 1
  turns 48 frames at 24 into "2 frames at 1 fps". A movie whose range is in seconds is listed at 1
  fps. A disabled first clip at 48 makes the episode 48.
- **Hidden footage is fetched, despite SPEC.md.** A ramped clip that's seen for one frame fetches all
  1,000, and its trim of 5000+48, which is beyond the recording, isn't refused. Spare frames fetch
  all that's under a 24-frame cutaway.
- **`--join` doesn't join across a cutaway on a higher track,** though its ticket asks for any ranges
  that are near enough. A 100+240 under a 48-frame cutaway stays two ranges, 24 frames apart, with
  `--join 48`. This is the open question in NOTES.md.
- **One file can count as two recordings.** `/cam/A.mxf` and `file:///cam/A.mxf` get two reels, and
  their shared frames are fetched twice. So do `R1.[1001-2000].dpx` and `R1.[1051-1250].dpx`, and
  `--join` fetches from one the images that are hidden in the other.
- **A disabled sound track lengthens the episode.** One of 20 seconds, beside 1 second of picture,
  adds 19 seconds of black.
- **An M2 line drifts.** 1,000 frames at 50.2% are written as `012.0`, which ends 2 frames early.
- **A hidden clip of 37 frames at 25 refuses an episode at 24.**

## 2027-01-09, second review, at 3b887c2
Three more bugs, of which only the first fetches the wrong footage. No code has changed since the
review above, so its four are still open. Inputs are written as they are there.

### What was tried
- 6,000 random episodes, against a new model that uses exact fractions. They had eleven rates,
  timecodes all through the day, starts between frames, proxies, sequences of images, drop-frame,
  `--non-drop-cameras`, `--opaque`, `--ignore`, `--alpha`, and episode-long effects. The flat
  list and the layers played back right, with the right FCM lines and M2 speeds, and all that's seen
  was fetched. That compared a proxy and its original by frame number, at rates such as 24 and
  23.976. Their timecodes, and other pairs of rates, were compared by hand.
- 40,000 files with extreme numbers, wrong types, or items that were dropped or doubled. None
  panicked or hung, and none that was refused left a folder.
- Odd metadata, 300 MB of it in one file, odd folder names, and a save that hits a limit on file size.
- 100 see-through tracks for an hour, 5,000 wipes under a title, 60,000 offline clips, and 62,000
  proxies with no range. Each took under 2 seconds.

### Bugs
1. **`--media` with `--drop-frame` fetches footage that's 36 seconds off, if only one of the two
   references has drop-frame timecode.**
   - Input: an episode at 29.97 has one clip of 60 frames, trimmed from 1080000 at rate 30. Its
     active reference, `proxy`, has 1070000+20000 at 30, and its `original` has 1070000+20000 at
     29.97. Run with `--drop-frame --media original --handles 0`.
   - Right: the range starts at 10:00:00;00, at offset 8920. Without `--media`, the lists start the
     clip at 10:00:00:00. README.md and NOTES.md both say that `--media` keeps a clip's timecode,
     and without `--non-drop-cameras` the original's is drop-frame.
   - Seen: exit 0, and cuts.edl and pulls.csv have 10:00:36;00 to 10:00:38;00, at offset 10000. If
     the original has just the 600 frames from 10:00:00;00, the clip is refused as beyond its end.
   - The other way round, a clip at 10:00:00;00 in a proxy at 29.97 (frame 1078920) is fetched from
     09:59:24:00 of an original at 23.976 that has 860000+10000.
2. **A speed within a millionth of normal is set aside as an effect.** It takes a rounding error in
   the export, and only makes needless work.
   - Input: A 100+24 with a `LinearTimeWarp` of 1.0000001, a dissolve of 4 frames on each side of the
     cut, and B 100+24.
   - Right: A dissolves to B in cuts.edl, with no effect, as at a speed of 1. NOTES.md says that such
     a speed "plays as normal, and isn't a change".
   - Seen: A and the dissolve become FX001, whose work is `speed 100%`. It's the same at 0.99999994.
     With that first speed on the track, the whole track is one stand-in.
3. **A reel keeps a `_` for each digit of an image number that's in the middle of the name.** It only
   affects the reel's spelling.
   - Input: a clip of a sequence with `name_prefix` `R1_`, `name_suffix` `_v2.exr` and
     `frame_zero_padding` 4.
   - Right: `R1__v2`. NOTES.md says that a reel is named after its file, "less any image numbers".
   - Seen: `R1______v2`, or `R1_________v2` with a padding of 7.

### For the owner to decide
Each of these follows from README.md or NOTES.md, or may be deliberate. Each was tried, could hurt a
user, and exits 0 with no warning unless it says otherwise.
- **`--media` keeps only a clip's first timecode when the rates differ.** Ten minutes from 10:00:00:00
  in a proxy at 24 end on 10:09:59:08 of an original at 23.976, since that plays in real time. If
  the two match frame for frame, the last 15 frames that the editor saw are dropped, and 3 of
  them aren't even among the 12 spare ones. With the rates swapped, a clip that uses a whole take
  of 2,400 frames is refused.
- **A drop-frame camera can't be listed as one in an episode at 23.976.** `--drop-frame` is refused
  there, so its 10:00:00;00 is written as 09:59:24:00. The `offset` is right.
- **A reel can have another file's name.** `/day1/A.mxf`, `/day2/A.mxf` and `/day1/A_2.mxf` get `A`,
  `A_2` and `A_2_2`. Scans that are named only by their folders, as `/scan/A001/1001.dpx` is, get
  `REEL`, `REEL_2` and so on.
- **A range may miss its first image if a sequence has one for every second frame.** With
  `--handles 0`, R 101+20 of `R1.[1001-2000x2].dpx` is fetched from offset 101, which is number 1102.
  The image that's shown there is 1101.
- **A retime that's exported as a plain `Effect`,** such as one named `Time Remap`, is listed as work,
  but only its trim's frames are fetched, and its layer has no M2 line.
- **`--media` fetches the proxy of any clip whose original is null or left out,** provided that one
  other clip has the key.
- **effects.csv shows some names in a form that the options don't take.** It writes `@logo` as
  `'@logo`, and `+grade` as `'+grade`, so that they can't run as formulas. Given those spellings,
  `--alpha` is refused and `--ignore` does nothing.
