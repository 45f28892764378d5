// The rates and options that a random episode is run with, and how its lists' timecodes are read.
import random
import ./model { Edit, FrameRate, Rates }
import ./otio_effects { Hints }
import ./otio_samples
import ./sheet_rows { number }
import ./timecode { Counting }
import ./timeline { Length }
import ./turnover { Choices }

// All that varies from run to run, apart from the edit. `start` is the episode's first timecode.
pub data Setup {
  rates: Rates,
  start: Int,
  is_drop_frame: Bool,
  has_non_drop_cameras: Bool,
  handles: Length,
}

fn has_drop_frame(rate: FrameRate) -> Bool { rate.is_ntsc and rate.base % 30 == 0 }

// Each episode starts just before the end of a minute, where drop-frame timecode may skip.
pub fn random_setup(edit rng: random.Rng, handles: Length) -> Setup {
  rates = Rates { episode: model.random_rate(edit rng), other: model.random_rate(edit rng) }
  start = (1 + rng.below(10)) * 60 * rates.episode.base - rng.below(40)
  is_drop_frame = has_drop_frame(rates.episode) and rng.below(2) == 0
  Setup { rates, start, is_drop_frame, has_non_drop_cameras: rng.below(2) == 0, handles }
}

// Whether the lists write a reel's timecode as drop-frame. The episode itself is the reel "".
pub fn Setup.drops(self, reel: Str) -> Bool {
  is_episode = reel == "" or reel == "AX" or reel.starts_with("FX")
  @is_drop_frame
    and has_drop_frame(@rates.of_reel(reel))
    and (is_episode or not @has_non_drop_cameras)
}

// The frame of a reel that a timecode names.
pub fn Setup.source(self, reel: Str, timecode: Str) -> Int {
  (rate, drops) = (@rates.of_reel(reel), @drops(reel))
  expect timecode.contains(";") == drops
  [hours, minutes, seconds, frames] =
    timecode.replace(";", ":").split(':').map(number) else panic("that isn't a timecode")
  all_minutes = hours * 60 + minutes
  dropped = if drops { (all_minutes - all_minutes / 10) * rate.base / 15 } else { 0 }
  (all_minutes * 60 + seconds) * rate.base + frames - dropped
}

// The frame of the episode that a timecode names.
pub fn Setup.record(self, timecode: Str) -> Int { @source("", timecode) - @start }

// The reel D's timecode for this frame of this second, or the next one if drop-frame skips it.
pub fn Setup.timecode(self, second: Int, frame: Int) -> Text {
  is_short = @drops("D") and second % 60 == 0 and second % 600 != 0
  counted = if is_short { max(frame, @rates.other.base / 15) } else { frame }
  clock = [second / 3600, second / 60 % 60, second % 60].map(part => part.zero_pad(2)).join(":")
  "{clock}{if @drops("D") { ";" } else { ":" }}{counted.zero_pad(2)}"
}

// The frame of the reel D that has this timecode, some days after the one that it's counted from.
pub fn Setup.frame_on(self, day: Int, timecode: Str) -> Int {
  day * @source("D", @timecode(86_400, 0)) + @source("D", timecode)
}

pub fn file_of(setup: Setup, root: Edit) -> Text {
  :stack(tracks) = root.kind else panic("an episode is a stack")
  rate = setup.rates.episode.per_second()
  otio_samples.episode(tracks.map(track => track.otio()), setup.start, rate)
}

pub fn choices_for(setup: Setup, root: Edit) -> Choices {
  hints = Hints {
    opaque: ["blurred", "card"],
    ignored: ["graded", "burn_in"],
    with_alpha: root.clips().filter(clip => clip.has_alpha).map(clip => clip.name),
    media: if root.clips().any(clip => clip.proxy is not none) { "original" } else { none },
  }

  Choices {
    handles: setup.handles,
    counting: Counting.of(setup.is_drop_frame, setup.has_non_drop_cameras),
    hints,
  }
}
