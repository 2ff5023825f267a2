// A stretch of a text.

// The positions from `start` up to, but not including, `end`.
pub data Span { start: Size, end: Size }

pub fn Span.of_one(at: Size) -> Span { Span { start: at, end: at + 1 } }
pub fn Span.has(self, at: Size) -> Bool { @start <= at < @end }
pub fn Span.overlaps(self, other: Span) -> Bool { max(@start, other.start) < min(@end, other.end) }
