// The spans that the user has dismissed, arranged so that a match needn't be compared with each.

import ./span { Span }

// No span is empty or lies inside an earlier one, so both their starts and their ends are in order.
pub type Dismissals { spans: List<Span> }

pub fn Dismissals.new(dismissed: [Span]) -> Dismissals {
  var spans = List<Span>(), reached = 0
  for each in dismissed.sorted_by(each => each.start) {
    if each.end > max(each.start, reached) {
      spans.push(each)
      reached = each.end
    }
  }

  Dismissals { spans }
}

// Whether any byte of the span was dismissed.
pub fn Dismissals.overlaps(self, span: Span) -> Bool {
  next = @spans.partition_point(each => each.end <= span.start)
  next < @spans.size and @spans[next].overlaps(span)
}
