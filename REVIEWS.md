# Reviews

## 2027-01-09, at ef38005
Four bugs. Unless it says otherwise, an episode is at 24, a recording has frames 0 to 999, and
"A 100+24" is a clip of A that's trimmed from frame 100 and lasts 24 frames.

### What was tried
- 30,000 random episodes, against a model written for this review, with nests, transitions, speed
  changes, and disabled and empty items. The flat list and the layers played back right, all that's
  seen was fetched, and `--join` lost nothing and changed nothing else. None had a transition of no
  frames, a proxy or a sequence of images: those were tried by hand.
- The edges of `--join` and `--handles`, midnight, mixed rates, an empty episode, odd names and URLs,
  and JSON that's cut short, doubled, or has a byte order mark or NaN.
- Links, a pipe, a folder that's in use, and four runs at once into one folder. Nothing was lost.
- Day-long episodes, one with 62,000 files of the same name. Each took under 2 seconds.

### Bugs
1. **`--media` fetches footage that's 36 seconds off if the proxy has no `available_range`.**
   - Input: one clip, 864000+48 at rate 24, which is 10:00:00:00. Its active reference, `proxy`, has
     a null `available_range`. Its reference `original` has 860000+10000 at 23.976. Run with
     `--media original --handles 0`.
   - Right: the range starts at 10:00:00:00, as it does once the proxy has a range at 24. README.md
     says that the clip keeps its source timecodes, and NOTES.md that a reference that isn't followed
     needn't meet the rules for a recording. NOTES.md excepts a start that's "not at the active
     reference's rate", but this proxy gives no rate to differ from.
   - Seen: exit 0, and pulls.csv has 09:59:24:00 to 09:59:26:00. None of the shot is fetched. It's
     the same if the proxy is a `MissingReference` with no range.
2. **`--layers` panics on a dissolve of no frames inside an effect.**
   - Input: V1 has A 100+24, an `SMPTE_Dissolve` whose `in_offset` and `out_offset` are both 0, and
     B 200+24. V2 has a 48-frame generator of the kind `Title`. Run with `--layers`.
   - Right: A and B in layer 1 with a cut between them, and the title in layer 2. The timeline is
     accepted without `--layers`, where that dissolve is a cut.
   - Seen: exit 101, `stopped: Requires at src/layer.stet:42`, and nothing is saved. If A is a freeze
     frame or a black generator, it exits 0, but layer1.edl has a dissolve of no frames, `D    000`.
3. **`--join` fetches the frames of a hidden sequence of images that has no `available_range`.**
   - Input: R is the sequence `R1.####.dpx` with `start_frame` 1001. V2 has R 100+20 and R 200+20.
     Under them, V1 has R 150+20, whose reference is the same but for a null `available_range`. Run
     with `--join 100`.
   - Right: two ranges, of 44 frames at offsets 88 and 188. Rule 3 says that hidden footage is never
     requested, and README.md that such an item keeps apart all the ranges of each file that it
     names. They do stay apart if R is a movie, or if the hidden clip has its range.
   - Seen: one range of 144 frames at offset 88, which includes the 20 hidden frames.
4. **`--join` fetches frames that hidden fast motion skips, if the cover changes from inside a nest
   to outside it.** It's rare, and only fetches too much.
   - Input: V1 is a nest of two tracks. The lower has A 0+4 at 1000%, and the upper has a 1-frame gap
     and B 0+1. V2 has a 2-frame gap and B 1+1. So A's frames 10 and 20 are hidden. Run with
     `--handles 10 --join 9`.
   - Right: A has two ranges, 11 frames at offset 0 and 21 at offset 20. NOTES.md says that frames
     which a clip skips between two hidden ones are hidden. That's the answer with no nest, when V2
     has a 1-frame gap and B 0+2.
   - Seen: one range of 41 frames.

### For the owner to decide
README.md or NOTES.md gives each of these, and some were settled by earlier tickets. Each was tried,
and could hurt a user. All but the last exit 0 with no warning.
- **A nest that runs out turns black.** A 48-frame nest that's trimmed from 86400, as if by its own
  timecode, gives 48 frames of `BL` and fetches nothing. At 200% with no trim, its second half is
  black. A clip would be refused.
- **A reversed clip plays back from its trim's start.** A 100+48 at -100% fetches frames 53 to 100.
  If the exporter means 147 down to 100, that's the wrong footage. No real export has been tried.
- **Times in seconds can give 1 fps.** With no `global_start_time`, a first gap of length 0 at rate 1
  turns 48 frames at 24 into "2 frames at 1 fps". A movie whose range is in seconds is listed at 1
  fps. A disabled first clip at 48 makes the episode 48.
- **Hidden footage is fetched, despite SPEC.md.** A ramped clip that's seen for one frame fetches all
  1,000, and its trim of 5000+48, which is beyond the recording, isn't refused. Spare frames fetch
  all that's under a 24-frame cutaway.
- **`--join` doesn't join across a cutaway on a higher track,** though its ticket asks for any ranges
  that are near enough. A 100+240 under a 48-frame cutaway stays two ranges, 24 frames apart, with
  `--join 48`. This is the open question in NOTES.md.
- **One file can count as two recordings.** `/cam/A.mxf` and `file:///cam/A.mxf` get two reels, and
  their shared frames are fetched twice. So do `R1.[1001-2000].dpx` and `R1.[1051-1250].dpx`, and
  `--join` fetches from one the images that are hidden in the other.
- **A disabled sound track lengthens the episode.** One of 20 seconds, beside 1 second of picture,
  adds 19 seconds of black.
- **An M2 line drifts.** 1,000 frames at 50.2% are written as `012.0`, which ends 2 frames early.
- **A hidden clip of 37 frames at 25 refuses an episode at 24.**
