// Tries the names that --alpha and --media give on random episodes.
import random
import ./model
import ./otio
import ./otio_samples
import ./turnover { Choices, Refusal, prepare }

test "--alpha is refused for just the names that no clip of picture has" {
  for seed in 0..300 {
    var rng = random.new(u64(seed))
    root = model.random_stack(edit rng, "V", seed % 3)
    names = root.names().flat_map(name => [copy name, name.lower_ascii(), "{name} "])
    clips = root.clips().map(clip => clip.name)
    wrong = Set.of(names.filter(name => not clips.has(name))).keys()
    reasons = wrong.map(name => "--alpha {name}: no clip of picture has that name")
    choices = Choices { handles: 0, hints: Hints { with_alpha: names } }
    expect prepare(otio_samples.episode([root.otio()]), choices) fails Refusal { reasons }
  }
}

test "--media is refused just when no clip of picture has that reference" {
  var refused = 0
  for seed in 0..300 {
    var rng = random.new(u64(seed))
    root = model.random_stack(edit rng, "V", seed % 3)
    hints = Hints { media: "original" }
    var is_refused = false
    _ = otio.read(otio_samples.episode([root.otio()]), hints) catch UnknownNames { .. } {
      is_refused = true
      refused += 1
    }

    expect is_refused == root.clips().all(clip => clip.proxy is none)
  }

  expect 30 < refused < 270
}
