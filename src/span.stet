// Ranges of frames.

// The frames from `start` up to, but not including, `end`.
pub data Span { start: Int, end: Int } where start <= end

pub fn Span.length(self) -> Int { @end - @start }

pub fn Span.has(self, frame: Int) -> Bool { @start <= frame < @end }

pub fn Span.contains(self, inner: Span) -> Bool { @start <= inner.start and inner.end <= @end }

// The span of no frames where this one starts.
pub fn Span.at_start(self) -> Span { Span { start: @start, end: @start } }

expect Span { start: 2, end: 5 }.has(4) and not Span { start: 2, end: 5 }.has(5)
expect not Span { start: 2, end: 5 }.contains(Span { start: 3, end: 6 })
