test "spans overlap exactly when they share a byte" {
  start = each(0..4)
  other_start = each(0..4)
  span = Span { start, end: start + each(0..3) }
  other = Span { start: other_start, end: other_start + each(0..3) }
  shared_bytes =
    List.filled_by(6, at => span.start <= at < span.end and other.start <= at < other.end)
  expect span.overlaps(other) == shared_bytes.has(true)
}

fn edited(start: Size, end: Size, new_size: Size) -> (Int, Int)? {
  moved = try Span { start: 5, end: 10 }.after_edit(Span { start, end }, new_size)
  (moved.start, moved.end)
}

test edited {
  0, 0, 3   => (8, 13)
  0, 5, 0   => (0, 5)
  5, 5, 3   => (8, 13)
  7, 7, 3   => (5, 13)
  10, 10, 3 => (5, 10)
  3, 7, 1   => (4, 7)
  8, 12, 9  => (5, 8)
  5, 10, 4  => none
  0, 20, 0  => none
}

test "a span that ends at the largest offset still does after text is typed" {
  rest = Span { start: 2, end: Size.largest() }
  expect rest.after_edit(Span { start: 0, end: 0 }, 1) == Span { start: 3, end: Size.largest() }
}
