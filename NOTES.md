# Notes

## Open questions
- Should `--join` also leave out images that are hidden under another spelling? A sequence that's given two ranges of numbers is two recordings, and so is a URL that's spelled or signed in two ways. A hidden clip with no `available_range` only names sequences with its own padding, though from 1000 on a padding of 3 names the same files as one of 4. For now, rule 14 takes each recording by itself.
- Is a trim at 24 a timecode if its proxy's range is at another rate, or is written in seconds? For now it's taken in real time, since the proxy does give a rate. So it's 36 seconds off at 10:00:00:00 of an original at 23.976.

## Rules that must always hold
1. The flat list has exactly the episode's frames, with no gaps, and no overlaps except declared dissolves.
2. Every frame of the flat list shows what the editor saw there, or else belongs to an effect that's listed for rebuilding.
3. Footage that's completely hidden by an opaque clip is never requested, and a hidden nest is never refused for running out.
4. No entry and no spare margin reaches beyond the frames of the recording that's followed.
5. Every frame that the flat list or an effect needs is fetched, with its spare frames wherever the recording has them.
6. The flat list has no needless cut: footage that runs on unbroken is one event.
7. A run writes all of its lists or none, and never replaces a file.
8. Which reference is followed, and how timecode is counted, never change the episode's rate or length, or move a clip.
9. At each frame of a stand-in, every clip that's seen is in exactly one layer, above all that it's seen over, and the layers have nothing else. Footage with no M2 line is on the very frame that the editor saw.
10. A layer's events never overlap, except in declared dissolves, and never name a frame that isn't fetched.
11. `--layers` never changes cuts.edl or pulls.csv.
12. Every frame that's fetched without `--join` is fetched with it, and no frame is fetched twice.
13. `--join` changes only pulls.csv and the summary's count of ranges.
14. `--join` never adds a hidden frame, even under a cutaway.
15. A clip that's trimmed by its proxy's timecode starts there in the original.
16. A timeline that's accepted without `--layers` is accepted with it.

## Other rules
- A track is picture if its `kind` is "Video", in any case, or is blank. Any other, such as sound or subtitles, shows nothing.
- The episode lasts as long as its longest track, even one that isn't picture or is disabled. Where nothing is visible, it's black.
- Its rate and first timecode come from `global_start_time`. Without one, it starts at 00:00:00:00, at the rate of the first length that's given for picture: a trimmed track's or nest's, or else a clip's or a gap's.
- A `global_start_time` at rate 1 is in seconds. The rate is then found as if there were none, and the episode starts on the frame in which that moment falls. So at 23.976, 3600 seconds is 00:59:56:09.
- Rates are whole or NTSC, up to 1000.
- Timecode starts again at midnight, so an episode or a recording of 24 hours or more is refused.
- A recording is known by its URL, as it's spelled. Two clips that give one URL different rates or available ranges are refused.
- A reference that isn't followed only gives a clip its times. It needn't meet the rules for a recording, and takes no reel's name. A clip with no trim needs an `available_range` in its active reference, even with `--media`.
- `--media` keeps a clip's timecode, and not its time in seconds, so 10:00:00:00 in a proxy at 24 is 10:00:00:00 in a recording at 23.976. If the active reference gives no rate, the start's own rate is taken for it. But a start that's written in seconds, at a rate that has no timecode, or not at a rate that the active reference gives, is taken in real time.
- Both of those timecodes are counted as the lists would write them, so `--drop-frame` may change which frames `--media` fetches. Within a second, frames convert in proportion. If drop-frame skips the timecode, the clip starts at the beginning of the next one that exists, even if it plays backward.
- A clip with a single `media_reference` has no key, not even DEFAULT_MEDIA, and a key whose value is null counts as missing.
- A sequence of images is known by its path and its numbers, and plays at its own `rate`. The lists write it as `R1.[1001-1100].dpx`, or with `[1001-1100x2]` if it has an image for every second frame. An `offset` counts frames from the first number.
- A reel is named after its file, less any image numbers, with `_` for all but letters and digits, and `_2` and so on if the name is reserved, or is taken by an earlier clip, even a hidden one.
- In a URL that starts with `http://` or `https://`, in any case, the file's name for the reel and the clip name is found in what comes before the first `?` or `#`. The whole URL still identifies the recording, and is in pulls.csv.
- A hidden clip may be offline or reach beyond its recording, but it has to be well formed.
- A track counts as a nest, and a nest plays backward if its own speed is negative, whatever those around it do. Before its first frame it hides nothing, so a refusal also names any flawed item under it.
- A dissolve is simple if all of it is seen, and each side is black or one unbroken run of footage with no effects. A fade on an upper track is a dissolve with what's under it.
- Any transition between two opaque clips is opaque. One that's longer than the clips beside it, or overlaps another, is refused.
- A transition of no frames, of any kind, is a cut, and every list is as if it weren't there. So it may share its cut with another transition.
- A transition that runs past its track's end makes the track longer. What comes before a track's start is never seen, and adds nothing to its length.
- An effect's stand-in has the episode's timecode as its source timecode. A new effect starts wherever two frames have no item in common.
- An effect on a gap adjusts the tracks under it, and never hides them. A generator of the kind "black" is plain black.
- A clip with no effects is opaque, and so is a speed change.
- A speed change is set aside as an effect, so cuts.edl has no M2 lines.
- A speed change doesn't alter an item's length. It picks whole frames of a clip or a nest, and may pass over at most 1000 for each one shown.
- The frames that fast motion skips between two frames of a clip are fetched with them, unless an opaque layer hides the clip anywhere between the two. Then none of those are fetched, and the clip starts a new row in effects.csv.
- A recording at another rate than the episode's plays in real time, and is set aside like a speed change.
- effects.csv only gives the order of layers that start at different times with `--layers`. No list gives a generator's trim or speed, or where a ramped clip starts, so whoever rebuilds an effect needs the timeline too.
- Spare frames lie next to visible ones, so where a clip is partly covered they may run under the cover. A clip that's never seen gets none.
- Ranges of one recording are fetched as one if they meet or overlap once they have their spare frames, or if at most `--join` frames then lie between them and none of those is hidden.
- For `--join`, a frame is hidden if a clip plays it under an opaque layer, even in the frames of a nest that fast motion passes over, or skips it between two such frames. What's only trimmed off or disabled isn't hidden.
- A hidden item whose frames aren't known, because it has a speed ramp or no `available_range`, counts as hiding every frame of each file that it names. A clip of images with no `available_range` names each sequence with its folder, prefix, suffix and padding, whatever their numbers.
- A clip that fades out on an upper track stays above what it fades to, since only the two sides of a transition go by their order on a track.
- A dissolve to or from an effect on a gap isn't kept. Each side plays through on its own layer.
- A row that's only the outgoing side of a kept dissolve gets no event of its own, and isn't counted in the summary.
- Rows that are joined by a run of kept dissolves all share one layer.
- Rows are given their layers before needless cuts are rejoined. A layer rejoins black with black, and footage from different tracks, and a transition isn't work on the clips beside it.
- A track or a nest changes speed even if another one undoes that, so footage may have an M2 line at normal speed.
- If the speeds of one clip, track or nest multiply to less than a millionth from normal, every list is as at a speed of 1. So 1.000001 is still an effect.
- An M2 line's timecode is counted as its source is, and no FCM line goes before it. A speed that rounds to zero has no sign, and one of 1000 or more takes more digits.
- A black generator is `BL` in a layer even if it has effects or a ramp.
