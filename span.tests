test "spans overlap exactly when they share a byte" {
  start = each(0..4)
  other_start = each(0..4)
  span = Span { start, end: start + each(0..3) }
  other = Span { start: other_start, end: other_start + each(0..3) }
  shared_bytes =
    List.filled_by(6, at => span.start <= at < span.end and other.start <= at < other.end)
  expect span.overlaps(other) == shared_bytes.has(true)
}
