// Follows random clips from their proxies to their originals, and reads their starts from the
// lists.
import random
import ./model { FrameRate, Rates }
import ./otio_effects { Hints }
import ./otio_samples { Scan }
import ./setups { Setup, random_setup }
import ./sheet_rows { effect_rows, number }
import ./timecode { Counting }
import ./turnover { Choices, prepare }

// How a clip says where it starts in its proxy. The last two have no trim.
type Opening = trimmed(proxy: Text) | first_frame | last_frame

// A clip that starts on this frame of its proxy, and lasts for three frames of the episode.
fn Opening.clip(self, rates: Rates, frame: Int, original: Str) -> Text {
  rate = rates.other.per_second()
  length = 3.0 * rate / rates.episode.per_second()
  start = if self is :last_frame { F64(frame + 1) - length } else { F64(frame) }
  (start_time, duration) = (otio_samples.time(start, rate), otio_samples.time(length, rate))
  if self is :trimmed(proxy) {
    shot = otio_samples.proxied_clip("shot", proxy, original)
    return otio_samples.at_speed(otio_samples.trimmed_by(shot, start_time, duration), 2.0)
  }

  used = otio_samples.range_of(start_time, duration)
  shot = otio_samples.proxied_clip("shot", otio_samples.movie("P.mov", used), original)
  otio_samples.at_speed(shot, if self is :last_frame { -1.0 } else { 2.0 })
}

fn random_opening(edit rng: random.Rng, rate: FrameRate) -> Opening {
  proxies: List<Text> = [
    otio_samples.media("P", rate.per_second()),
    otio_samples.movie("P.mov", "null"),
    Scan { first: 1, rate: rate.per_second() }.media("null"),
    otio_samples.missing_media(),
    "null",
  ]
  match rng.below(4) {
    0 => :first_frame
    1 => :last_frame
    else => :trimmed(proxies[rng.below(proxies.size)])
  }
}

// Most start near the turn of a minute, where drop-frame timecode may skip.
test "a clip starts on the same timecode in its original as in its proxy, as the lists write each" {
  set_time_limit(120s)
  var counted_apart = 0, skipped = 0
  for seed in 0..6000 {
    var rng = random.new(u64(seed))
    var camera = random_setup(edit rng, 0)
    if seed % 4 > 0 {
      camera.rates.episode = FrameRate { base: 30 + 30 * rng.below(2), is_ntsc: true }
      camera.is_drop_frame = true
      camera.has_non_drop_cameras = seed % 4 == 1
    }

    proxy = Setup { ..camera, rates: Rates { ..camera.rates, other: model.random_rate(edit rng) } }
    (from, to) = (proxy.rates.other, camera.rates.other)
    (day, second) =
      (rng.below(3) - 1, 60 * rng.below(1440) + [0, 0, 59, rng.below(60)][rng.below(4)])
    cut_at =
      proxy.timecode(second, [rng.below(5), from.base - 1, rng.below(from.base)][rng.below(3)])
    opening = random_opening(edit rng, from)

    // Played back from its end, it starts on the last frame that the proxy has any of.
    part = number(cut_at.last_bytes(2))
    frame = if opening is :last_frame {
      ((part + 1) * to.base).ceil_div(from.base) - 1
    } else {
      part * to.base / from.base
    }

    wanted = camera.timecode(second, frame)
    recorded = otio_samples.range(camera.frame_on(day, wanted) - 10_000, 20_000, to.per_second())
    shot =
      opening.clip(proxy.rates, proxy.frame_on(day, cut_at), otio_samples.movie("D.mov", recorded))
    lists = prepare(
      otio_samples.episode([shot], camera.start, camera.rates.episode.per_second()),
      Choices {
        handles: 0,
        counting: Counting.of(camera.is_drop_frame, camera.has_non_drop_cameras),
        hints: Hints { media: "original" },
      },
    )
    [row] = effect_rows(lists.effects) else panic("the clip is the only effect")
    expect row.first_frame == wanted
    expect camera.record(row.record_in) == 0 and camera.record(row.record_out) == 3
    if proxy.drops("D") != camera.drops("D") { counted_apart += 1 }
    if number(wanted.last_bytes(2)) != frame { skipped += 1 }
  }

  expect counted_apart > 500 and skipped > 20
}
