// A stretch of a line, in bytes of UTF-8. It includes `start` and stops before `end`.
pub data Span { start: Size, end: Size } where start <= end

// Whether some byte is in both spans, so an empty span overlaps nothing.
pub fn Span.overlaps(self, other: Span) -> Bool { max(@start, other.start) < min(@end, other.end) }

// Returns where this span's text is once `replaced` has been replaced with `new_size` bytes, or
// none if nothing is left of it. New text joins the span only if the span goes on at both sides of
// it.
pub fn Span.after_edit(self, replaced: Span, new_size: Size) -> Span? {
  new_end = replaced.start + new_size
  growth = new_end - replaced.end
  start = if @start < replaced.start { @start } else { max(@start + growth, new_end) }
  end = if @end > replaced.end { @end + growth } else { min(@end, replaced.start) }
  if start < end { Span { start, end } } else { none }
}
