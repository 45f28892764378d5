fn advances(factor: F64, head: F64 = 0.0) -> List<Int> {
  speed = Speed.of(factor, head) else return []
  List.filled_by(7, elapsed => speed.advance(elapsed))
}

expect advances(1.0 / 3.0) == [0, 0, 0, 1, 1, 1, 2]
expect advances(1.0 / 3.0, 2.0 / 3.0) == [0, 1, 1, 1, 2, 2, 2]
expect advances(1.5) == [0, 1, 3, 4, 6, 7, 9]
expect advances(0.0) == [0, 0, 0, 0, 0, 0, 0]
expect advances(-0.5) == [0, 0, -1, -1, -2, -2, -3]
expect advances(1000.5) == []

test "a fraction is recovered from its float" {
  for per in 1..=120 {
    for frames in 0..=300 {
      speed = Speed.of(F64(frames) / F64(per)) else panic("it's in range")
      expect speed.frames * per == frames * speed.per
    }
  }
}

test "any speed is refused, or is kept to one part in a million" (factor: F64, head: F64) {
  if Speed.of(factor, head) is some(speed) {
    expect (F64(speed.frames) / F64(speed.per) - factor).abs() <= 0.000001
  } else {
    expect not (factor.abs() <= 1000.0)
  }
}
