test "NTSC rates are recognized however they were rounded" {
  expect Rate.of(each(23.98, 23.976, 24000.0 / 1001.0)) == Rate { base: 24, is_ntsc: true }
  expect Rate.of(29.97) == Rate { base: 30, is_ntsc: true }
  expect Rate.of(25.0) == Rate { base: 25 }
  expect "{Rate { base: 24, is_ntsc: true }}" == "23.976"
}

test "959.04 is the NTSC rate of 960" {
  expect Rate.of(959.04) == Rate { base: 960, is_ntsc: true }
}

test "every rate is recognized from its number, and from how the lists write it" {
  for base in 1..=1000 {
    for is_ntsc in [false, true] {
      rate = Rate { base, is_ntsc }
      expect Rate.of(rate.per_second()) == rate
      expect Rate.of("{rate}".to_float() else panic("a rate is written as a number")) == rate
    }
  }
}

test "a rate that timecode can't count is refused" {
  expect Rate.of(each(0.0, -24.0, 12.5, 24.02, 48000.0, F64.infinity())) is none
}

test "timecode starts again at midnight" {
  counter = Counter(Rate { base: 24 }, true)
  expect counter.timecode(86_400 + 23) == "01:00:00:23"
  expect counter.timecode(24 * 86_400) == "00:00:00:00"
  expect counter.timecode(-1) == "23:59:59:23"
}

test "drop-frame timecode keeps up with the clock" {
  counter = Counter(Rate { base: 30, is_ntsc: true }, true)
  expect counter.timecode(1799) == "00:00:59;29"
  expect counter.timecode(1800) == "00:01:00;02"
  expect counter.timecode(107_892) == "01:00:00;00"
  expect counter.timecode(-1) == "23:59:59;29"
}

test "timecodes agree with counting through the numbers one by one" {
  (base, skipped) = each((24, 0), (30, 0), (30, 2), (60, 4))
  counter = Counter(Rate { base, is_ntsc: true }, skipped > 0)
  separator = if skipped > 0 { ";" } else { ":" }
  var frame = 0
  for minute in 0..12 {
    for second in 0..60 {
      for number in 0..base {
        if minute % 10 != 0 and second == 0 and number < skipped { continue }
        expected = "00:{minute.zero_pad(2)}:{second.zero_pad(2)}{separator}{number.zero_pad(2)}"
        expect counter.timecode(frame) == expected
        frame += 1
      }
    }
  }
}
