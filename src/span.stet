// Ranges of frames.

// The frames from `start` up to, but not including, `end`.
pub data Span { start: Int, end: Int } where start <= end

pub fn Span.length(self) -> Int { @end - @start }

pub fn Span.has(self, frame: Int) -> Bool { @start <= frame < @end }

pub fn Span.contains(self, inner: Span) -> Bool { @start <= inner.start and inner.end <= @end }

// The span of no frames that starts at this one.
pub fn at(frame: Int) -> Span { Span { start: frame, end: frame } }

// The span that has both frames and all between them. Either may be the earlier one.
pub fn between(one: Int, other: Int) -> Span {
  Span { start: min(one, other), end: max(one, other) + 1 }
}

expect between(4, 2) == Span { start: 2, end: 5 } and between(2, 4) == between(4, 2)
expect Span { start: 2, end: 5 }.has(4) and not Span { start: 2, end: 5 }.has(5)
expect not Span { start: 2, end: 5 }.contains(Span { start: 3, end: 6 })
