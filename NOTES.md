# Notes

## Rules that must always hold
1. The flat list has exactly the episode's frames, with no gaps, and no overlaps except declared dissolves.
2. Every frame of the flat list shows what the editor saw there, or else belongs to an effect that's listed for rebuilding.
3. The flat list has no needless cut: footage that runs on unbroken is one event.
4. Footage that's completely hidden by an opaque clip is never requested, and `--join` never adds a hidden frame, even under a cutaway.
5. Every frame that the flat list or an effect needs is fetched just once, with its spare frames wherever the recording has them, with or without `--join`.
6. No entry and no spare margin reaches beyond the frames of the recording that's followed.
7. Which reference is followed, and how timecode is counted, never change the episode's rate or length, or move a clip. A clip that's trimmed by its proxy's timecode starts there in the original.
8. At each frame of a stand-in, every clip that's seen is in exactly one layer, above all that it's seen over, and the layers have nothing else. Footage with no M2 line is on the very frame that the editor saw.
9. A layer's events never overlap, except in declared dissolves, and never name a frame that isn't fetched.
10. `--join` affects only pulls.csv and the summary's count of ranges. `--layers` has no effect on cuts.edl, on pulls.csv, or on whether a timeline is accepted.
11. A run writes all of its lists or none, and never replaces a file.

## Other rules

### The episode
- A track is picture if its `kind` is "Video", in any case, or is blank. Any other, such as sound or subtitles, shows nothing.
- The episode lasts as long as its longest track, even one that isn't picture or is disabled. Where nothing is visible, it's black.
- Its rate and first timecode come from `global_start_time`. Without one, it starts at 00:00:00:00, at the rate of the first length that's given for picture: a trimmed track's or nest's, or else a clip's or a gap's.
- A `global_start_time` at rate 1 is in seconds. The rate is then found as if there were none, and the episode starts on the frame in which that moment falls. So at 23.976, 3600 seconds is 00:59:56:09.
- Rates are whole or NTSC, up to 1000.
- Timecode starts again at midnight, so an episode or a recording of 24 hours or more is refused.
- A hidden item may be offline, reach beyond its recording or run out, but it has to be well formed.
- A track counts as a nest, and a nest plays backward if its own speed is negative, whatever those around it do. Before its first frame it hides nothing, so a refusal also names any flawed item under it.

### Recordings
- Two clips that give one URL different rates or available ranges are refused.
- A sequence of images plays at its own `rate`. The lists write it as `R1.[1001-1100].dpx`, or with `[1001-1100x2]` if it has an image for every second frame. An `offset` counts frames from the first number.
- A reel is named after its file, with `_` for all but letters and digits, and no `_` or image number at either end. It gets `_2` and so on if the name is reserved, or is taken by an earlier clip, even a hidden one.
- In a URL that starts with `http://` or `https://`, in any case, the file's name for the reel and the clip name is found in what comes before the first `?` or `#`. The whole URL identifies the recording, and is in pulls.csv.

### Proxies
- A reference that isn't followed only gives a clip its times. It needn't meet the rules for a recording, and takes no reel's name. A clip with no trim needs an `available_range` in its active reference, even with `--media`.
- A clip with a single `media_reference` has no key, not even DEFAULT_MEDIA, and a key whose value is null counts as missing.
- If the active reference gives no rate, `--media` reads a clip's start as a timecode at the start's own rate. A start that's written in seconds, or at a rate that has no timecode, is taken in real time.
- A proxy's timecode and its original's are both counted as the lists would write them, so `--drop-frame` may change which frames `--media` fetches. Within a second, frames convert in proportion. If drop-frame skips the timecode, the clip starts at the beginning of the next one that exists, even if it plays backward.

### Transitions
- A dissolve is simple if all of it is seen, and each side is black or one unbroken run of footage with no effects. A fade on an upper track is a dissolve with what's under it.
- Any transition between two opaque clips is opaque. One that's longer than the clips beside it, or overlaps another, is refused.
- A transition of no frames, of any kind, is a cut, and every list is as if it weren't there. So it may share its cut with another transition.
- A transition that runs past its track's end makes the track longer. What comes before a track's start is never seen, and adds nothing to its length.

### Effects and speeds
- An effect's stand-in has the episode's timecode as its source timecode. A new effect starts wherever two frames have no item in common.
- An effect on a gap adjusts the tracks under it, and never hides them. A generator of the kind "black" is plain black.
- A speed change is opaque, and doesn't alter an item's length. It picks whole frames of a clip or a nest, and may pass over at most 1000 for each one shown.
- If the speeds of one clip, track or nest multiply to less than a millionth from normal, every list is as at a speed of 1.
- A recording at another rate than the episode's plays in real time, and is set aside like a speed change.
- No list gives a generator's trim or speed, or where a ramped clip starts, so whoever rebuilds an effect needs the timeline too.

### What's fetched
- The frames that fast motion skips between two frames of a clip are fetched with them, unless an opaque layer hides the clip anywhere between the two. Then none of those are fetched, and the clip starts a new row in effects.csv.
- Ranges of one recording that meet or overlap once they have their spare frames are fetched as one. A clip that's never seen gets no spare frames.
- For `--join`, a frame is hidden if a clip plays it under an opaque layer, even in the frames of a nest that fast motion passes over, or skips it between two such frames. Hidden images with no `available_range` hide every frame of each sequence with their folder, prefix, suffix and padding, whatever its numbers. What's only trimmed off or disabled isn't hidden.

### Layers
- A clip that fades out on an upper track stays above what it fades to, since only the two sides of a transition go by their order on a track.
- Rows that are joined by a run of kept dissolves all share one layer. A dissolve to or from an effect on a gap isn't kept.
- A row that's only the outgoing side of a kept dissolve gets no event of its own, and isn't counted in the summary.
- Rows are given their layers before needless cuts are rejoined. A layer rejoins black with black, and footage from different tracks, and a transition isn't work on the clips beside it.
- A track or a nest changes speed even if another one undoes that, so footage may have an M2 line at normal speed.
- An M2 line's timecode is counted as its source is, and no FCM line goes before it. A speed that rounds to zero has no sign, and one of 1000 or more takes more digits.
- A black generator is `BL` in a layer even if it has effects or a ramp.
