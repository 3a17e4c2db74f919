// The spans that the user has dismissed, arranged so that a match needn't be compared with each.

import ./span { Span }

// No span is empty or lies inside an earlier one, so both their starts and their ends are in order.
pub type Dismissals { spans: List<Span> }
  claim are_staggered(@spans)

pub fn Dismissals.new(dismissed: [Span]) -> Dismissals {
  claim every span: Span {
    result.touches(span) == dismissed.any(each => each.overlaps(span))
  }

  sorted = dismissed.sorted_by(each => each.start)
  var spans = List<Span>(), reached = 0
  for at, each in sorted {
    invariant reached == if spans.is_empty() { 0 } else { spans[spans.size - 1].end }
    invariant every kept in spans { sorted[..at].has(kept) }

    // A span is only dropped if it's empty or one that was kept has all its bytes.
    invariant every done in sorted[..at] {
      done.start == done.end
        or any kept in spans { kept.start <= done.start and done.end <= kept.end }
    }

    if each.end > max(each.start, reached) {
      spans.push(each)
      reached = each.end
    }
  }

  Dismissals { spans }
}

// Whether any byte of the span was dismissed.
pub fn Dismissals.overlaps(self, span: Span) -> Bool {
  claim result == @touches(span)

  next = @spans.partition_point(each => each.end <= span.start)
  next < @spans.size and @spans[next].overlaps(span)
}

pub spec fn is_dismissed(span: Span, dismissed: [Span]) -> Bool {
  dismissed.any(text => text.overlaps(span))
}

pub spec fn Dismissals.touches(self, span: Span) -> Bool {
  any each in @spans { each.overlaps(span) }
}

spec fn are_staggered(spans: [Span]) -> Bool {
  (every each in spans { each.start < each.end }) and every j in 0..spans.size {
    every i in 0..j {
      spans[i].start <= spans[j].start and spans[i].end < spans[j].end
    }
  }
}
