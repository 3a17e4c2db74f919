fn single(start: Size, end: Size, score: Int, field: Size) -> Candidate {
  Candidate { span: Span { start, end }, score, single_field: field }
}

fn repeatable(start: Size, end: Size, score: Int) -> Candidate {
  Candidate { span: Span { start, end }, score, single_field: none }
}

test "no candidates give no choice" { expect choose([]).is_empty() }

test "two small matches beat the larger one that overlaps both" {
  expect choose([repeatable(0, 2, 5), repeatable(0, 1, 3), repeatable(1, 2, 3)]) == [1, 2]
}

test "a field gives up its best match when that frees words for another" {
  expect choose([single(0, 1, 5, 0), single(0, 1, 4, 1), single(1, 2, 3, 0)]) == [1, 2]
}

test "a tie goes to the earlier candidate" {
  expect choose([single(0, 1, 2, 0), single(1, 2, 2, 0)]) == [0]
}

test "a hundred fields that each appear once don't multiply the work" {
  expect choose(List.filled_by(100, at => single(at, at + 1, 1, at))).size == 100
}

type Small = Int where 0 <= it <= 3
data Sketch { gap: Bool, extra_size: Small, score: Small, single_field: Small? }
type Sketches = List<Sketch> where it.size <= 10

test "the choice is the first of the best subsets" (sketches: Sketches) {
  var candidates = List<Candidate>(), start = 0
  for sketch in sketches {
    if sketch.gap { start += 1 }
    span = Span { start, end: start + 1 + sketch.extra_size }
    candidates.push(Candidate { span, score: sketch.score, single_field: sketch.single_field })
  }

  expect choose(candidates) == best_of_all_subsets(candidates)
}

// The first candidate is the highest bit, so counting down tries the subsets in order of
// preference.
fn best_of_all_subsets(candidates: [Candidate]) -> List<Size> {
  var best = List<Size>(), best_score = -1
  for bits in reverse 0..(1 << candidates.size) {
    var subset = List<Size>()
    for index in 0..candidates.size {
      if ((bits >> (candidates.size - 1 - index)) & 1) == 1 { subset.push(index) }
    }

    score = subset.sum(index => candidates[index].score)
    has_clash = subset.any(a => subset.any(b => a != b and clash(candidates[a], candidates[b])))
    if score > best_score and not has_clash {
      best = subset
      best_score = score
    }
  }

  best
}

fn clash(a: Candidate, b: Candidate) -> Bool {
  (a.span.start < b.span.end and b.span.start < a.span.end)
    or (a.single_field is not none and a.single_field == b.single_field)
}
