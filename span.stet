// A stretch of a line, in bytes of UTF-8. It includes `start` and stops before `end`.
pub data Span { start: Size, end: Size } where start <= end

// Whether some byte is in both spans, so an empty span overlaps nothing.
pub fn Span.overlaps(self, other: Span) -> Bool {
  claim if result {
    holds(self, max(@start, other.start)) and holds(other, max(@start, other.start))
  }

  claim every at: Size {
    if holds(self, at) and holds(other, at) { result }
  }

  max(@start, other.start) < min(@end, other.end)
}

// Returns where this span's text is once `replaced` has been replaced with `new_size` bytes, or
// none if nothing is left of it. New text joins the span only if the span goes on at both sides of
// it.
pub fn Span.after_edit(self, replaced: Span, new_size: Size) -> Span? {
  // Each byte that the edit leaves is in the new span exactly if it was in the old one.
  claim every at: Size {
    if at < replaced.start { holds(result, at) == holds(self, at) }
  }

  claim every at: Size {
    if at >= replaced.end and at - replaced.end + replaced.start + new_size < Size.largest() {
      holds(result, at - replaced.end + replaced.start + new_size) == holds(self, at)
    }
  }

  // Each new byte is in it exactly if the bytes on both sides of the edit were.
  claim every at: Size {
    if replaced.start <= at < replaced.start + new_size and at < Size.largest() {
      holds(result, at) == (holds(self, replaced.start - 1) and holds(self, replaced.end))
    }
  }

  claim never panics

  new_end = replaced.start + new_size
  growth = new_end - replaced.end
  start = if @start < replaced.start { @start } else { max(@start + growth, new_end) }
  end = if @end > replaced.end { @end + growth } else { min(@end, replaced.start) }

  // A span that stands for "all the rest" may already end at the largest offset.
  capped_end = min(end, Size.largest())
  if start < capped_end { Span { start, end: capped_end } } else { none }
}

spec fn holds(span: Span?, at: Int) -> Bool {
  span is some(bytes) and bytes.start <= at < bytes.end
}
