fn span(start: Size, end: Size) -> Span { Span { start, end } }

test "a long dismissal isn't hidden by the short and empty ones around it" {
  dismissals = Dismissals.new([span(4, 5), span(30, 30), span(2, 20), span(1, 1), span(2, 3)])
  expect dismissals.overlaps(each(span(0, 3), span(10, 11), span(19, 40)))
  expect not dismissals.overlaps(each(span(0, 2), span(10, 10), span(20, 40)))
}

type Offset = Size where it <= 12

test "a span is dismissed exactly if one of its bytes is" (ends: List<(Offset, Offset)>) {
  dismissed = ends.map(((a, b)) => span(min(a, b), max(a, b)))
  is_dismissed = List.filled_by(13, at => dismissed.any(each => each.start <= at < each.end))
  dismissals = Dismissals.new(dismissed)
  for end in 0..=13 {
    for start in 0..=end {
      expect dismissals.overlaps(span(start, end)) == is_dismissed[start..end].has(true)
    }
  }
}
