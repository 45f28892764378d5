# Notes

## Open questions
- **Which formats?** SPEC.md names none. The program reads OpenTimelineIO (`.otio`), and writes a CMX 3600 EDL and two CSV files.
- **Can the finishing system read speed changes?** SPEC.md says that it reads only cuts and dissolves, so a speed change is set aside as an effect, and the EDL has no M2 lines.
- **May spare frames be hidden ones?** They lie next to visible frames, so where a clip is partly covered they may run under the cover. A clip that's never seen gets none.

## Rules that must always hold
1. The flat list has exactly the episode's frames, with no gaps, and no overlaps except declared dissolves.
2. Every frame of the flat list shows what the editor saw there, or else belongs to an effect that's listed for rebuilding.
3. Footage that's completely hidden by an opaque clip is never requested.
4. No entry and no spare margin reaches beyond the frames that its recording contains.
5. Every frame that the flat list or an effect needs is fetched, with its spare frames wherever the recording has them.
6. The flat list has no needless cut: footage that runs on unbroken is one event.
7. A run writes all of its lists or none, and never replaces a file.
