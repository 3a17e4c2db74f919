// A stretch of a line, in bytes of UTF-8. It includes `start` and stops before `end`.
pub data Span { start: Size, end: Size } where start <= end

// Whether some byte is in both spans, so an empty span overlaps nothing.
pub fn Span.overlaps(self, other: Span) -> Bool { max(@start, other.start) < min(@end, other.end) }
