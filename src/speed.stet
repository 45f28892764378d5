// Speeds as exact fractions, so that a third of normal speed shows each frame just three times.
import big

const max_speed = 1000
const max_per = 1_000_000

// The content advances by `frames` for every `per` frames that pass. At the start, it's already
// `phase` / `per` of the way through its first frame.
pub data Speed { frames: Int = 1, per: Int = 1, phase: Int = 0 }
  where 0 <= phase < per <= max_per, -max_speed * per <= frames <= max_speed * per

// Returns the simplest fraction that's as good as `factor`, or none if that's out of range. `head`
// is how much of the first frame has passed, from 0 to 1. Backward, that frame is shown in full.
pub fn Speed.of(factor: F64, head: F64 = 0.0) -> Speed? {
  if not (factor.abs() <= F64(max_speed)) { return none }

  (frames, per) = simplest_fraction(factor.abs())
  if factor < 0.0 { return Speed { frames: -frames, per, phase: per - 1 } }
  Speed { frames, per, phase: (head * F64(per) + 0.000001).to_int_clamped(0, per - 1) }
}

// Follows the number's continued fraction for as long as the denominator fits.
fn simplest_fraction(number: F64) -> (Int, Int) {
  var earlier = (1, 0), best = (number.to_int() else panic("a speed is in range"), 1)
  var rest = number - number.floor()
  while (1.0 / rest).to_int(1, max_per) is some(term) {
    next = (term * best.0 + earlier.0, term * best.1 + earlier.1)
    if next.1 > max_per { break }
    earlier = best
    best = next
    rest = 1.0 / rest - F64(term)
  }

  best
}

pub fn Speed.is_normal(self) -> Bool { @frames == @per }

// How many whole frames the content has advanced after `elapsed` frames.
pub fn Speed.advance(self, elapsed: Int) -> Int {
  claim result * @per <= @phase + elapsed * @frames < (result + 1) * @per

  (@phase + elapsed * @frames).floor_div(@per)
}

// Several speeds multiplied together. A few nests are enough to overflow an Int.
pub type Product { frames: big.Integer, per: big.Integer }

pub fn Product.new() -> Product {
  Product { frames: big.Integer.from_int(1), per: big.Integer.from_int(1) }
}

pub fn Product.times(self, speed: Speed) -> Product {
  Product { frames: @frames.mul_int(speed.frames), per: @per.mul_int(speed.per) }
}

// How far the content advances in `elapsed` frames, to the nearest frame, with halves away from 0.
pub fn Product.advance_rounded(self, elapsed: Int) -> big.Integer {
  @frames.mul_int(elapsed).div_rounded(@per, :half_up) else panic("no speed is per 0 frames")
}
