// Chooses the highest-scoring compatible set of competing matches.
//
// What the rest of a line can earn depends only on which candidate comes next and on which
// single-valued fields are still open. So the search scores each such position once, from the end
// of the line backward. Its work is linear in the candidates, and at worst exponential in the
// single-valued fields, which no exact search avoids since the problem is NP-hard.

import ./span { Span }

// `single_field` is the number of the candidate's field, or none if that field can repeat.
pub data Candidate { span: Span, score: Int, single_field: Size? } where span.start < span.end

// The candidates from `next` on are undecided, and the single-valued fields in `open` may be
// filled.
data Position { next: Size, open: List<Size> }

// `last_chance` has the index of each single-valued field's last candidate.
type Search { candidates: [Candidate], last_chance: Map<Size, Size> }

// For each value of `next`, the most that can still be earned with each list of open fields. A
// score may be as large as any Int, so a total needs more room.
type Outlook = List<Map<List<Size>, i128>>

// Returns the indexes of the chosen candidates, in order. The candidates have to be sorted by where
// they start. Of two sets with the same score, the one with the earlier candidate wins.
pub fn choose(candidates: [Candidate]) -> List<Size> {
  proved require is_in_order(candidates)
  claim is_compatible(candidates, result)
  claim every other: List<Size> {
    if is_compatible(candidates, other) { total(candidates, other) <= total(candidates, result) }
  }

  search = Search.new(candidates)
  var outlook = search.reachable_positions()
  search.score_positions(edit outlook)

  var chosen = List<Size>(), position = search.start()
  while position.next < candidates.size {
    invariant position.next <= candidates.size
    invariant is_compatible(candidates, chosen)
    invariant every pick in chosen { pick < position.next }
    invariant every pick in chosen {
      every later in position.next..candidates.size {
        candidates[pick].span.end <= candidates[later].span.start
      }
    }

    invariant every pick in chosen {
      if candidates[pick].single_field is some(field) { not position.open.has(field) }
    }

    invariant total(candidates, chosen) + search.best(position) == search.best(search.start())
    decreases candidates.size - position.next

    if search.score_by_taking(outlook, position) == score_at(outlook, position) {
      chosen.push(position.next)
      position = search.after_taking(position)
    } else {
      position = search.after_skipping(position)
    }
  }

  prove every other: List<Size> {
    if is_compatible(candidates, other) { total(candidates, other) <= search.best(search.start()) }
  } by {
    best_is_unbeaten(search, search.start(), other)
  }

  chosen
}

fn Search.new(candidates: [Candidate]) -> Search {
  claim result.candidates == candidates and result.knows_every_chance()

  var last_chance = Map<Size, Size>()
  for index, candidate in candidates {
    if candidate.single_field is some(field) { last_chance[field] = index }
  }

  Search { candidates, last_chance }
}

fn Search.start(self) -> Position { Position { next: 0, open: @last_chance.keys() } }

fn Search.can_take(self, position: Position) -> Bool {
  field = @candidates[position.next].single_field else return true
  position.open.has(field)
}

fn Search.after_skipping(self, position: Position) -> Position {
  @moved_to(position.next + 1, position.open, filled: none)
}

fn Search.after_taking(self, position: Position) -> Position {
  require position.next < @candidates.size
  claim position.next < result.next <= @candidates.size
  claim every passed in position.next + 1..result.next {
    @candidates[passed].span.start < @candidates[position.next].span.end
  }

  claim result.next == @candidates.size
    or @candidates[result.next].span.start >= @candidates[position.next].span.end
  claim result == @moved_to(result.next, position.open, @candidates[position.next].single_field)

  taken = @candidates[position.next]
  var next = position.next + 1
  while next < @candidates.size and @candidates[next].span.start < taken.span.end { next += 1 }
  @moved_to(next, position.open, filled: taken.single_field)
}

// A field with no candidates left is closed whether or not it was filled. That merges positions, so
// a field that the line mentions only once doesn't multiply the work.
fn Search.moved_to(self, next: Size, open: [Size], filled: Size?) -> Position {
  Position { next, open: open.filter(field => filled != field and @has_chance(field, next)) }
}

fn Search.has_chance(self, field: Size, next: Size) -> Bool {
  @last_chance.get(field) is some(last) and last >= next
}

// Lists each position that some series of choices leads to, with a score of 0.
fn Search.reachable_positions(self) -> Outlook {
  claim result.size == @candidates.size + 1
  claim every _, score in result[@candidates.size] { score == 0 }

  var outlook = List.filled(@candidates.size + 1, Map<List<Size>, i128>())
  add_position(edit outlook, @start())
  for next in 0..@candidates.size {
    for open in outlook[next].keys() {
      position = Position { next, open }
      add_position(edit outlook, @after_skipping(position))
      if @can_take(position) { add_position(edit outlook, @after_taking(position)) }
    }
  }

  outlook
}

fn add_position(edit outlook: Outlook, position: Position) {
  outlook[position.next][position.open] = 0
}

fn Search.score_positions(self, edit outlook: Outlook) {
  proved require @is_scored_from(outlook, @candidates.size)
  claim @is_scored_from(outlook, 0)

  for next in reverse 0..@candidates.size {
    invariant @is_scored_from(outlook, next)

    var scores = Map<List<Size>, i128>()
    for open, _ in outlook[next] {
      invariant every done, score in scores { score == @best(Position { next, open: done }) }

      position = Position { next, open }
      by_skipping = score_at(outlook, @after_skipping(position))
      scores[open] = max(by_skipping, @score_by_taking(outlook, position) else by_skipping)
    }

    outlook[next] = scores
  }
}

// The most that can be earned by taking the next candidate, or none if its field is already filled.
fn Search.score_by_taking(self, outlook: Outlook, position: Position) -> i128? {
  if not @can_take(position) { return none }
  @candidates[position.next].score + score_at(outlook, @after_taking(position))
}

fn score_at(outlook: Outlook, position: Position) -> i128 {
  outlook[position.next].get(position.open) else panic("every reachable position is listed")
}

// The claims above are written in terms of these definitions.

pub spec fn is_in_order(candidates: [Candidate]) -> Bool {
  every j in 0..candidates.size {
    every i in 0..j { candidates[i].span.start <= candidates[j].span.start }
  }
}

// Whether the picks, listed from left to right, don't overlap or fill a single-valued field twice.
pub spec fn is_compatible(candidates: [Candidate], picks: [Size]) -> Bool {
  (every pick in picks { pick < candidates.size }) and every j in 0..picks.size {
    every i in 0..j { can_precede(candidates[picks[i]], candidates[picks[j]]) }
  }
}

spec fn can_precede(first: Candidate, second: Candidate) -> Bool {
  first.span.end <= second.span.start
    and (first.single_field is none or first.single_field != second.single_field)
}

pub spec fn total(candidates: [Candidate], picks: [Size]) -> Int {
  picks.sum(pick => if pick < candidates.size { candidates[pick].score } else { 0 })
}

spec fn Search.knows_every_chance(self) -> Bool {
  every index, candidate in @candidates {
    if candidate.single_field is some(field) { @has_chance(field, index) }
  }
}

// The most that can still be earned from a position.
spec fn Search.best(self, position: Position) -> Int {
  decreases @candidates.size - position.next

  if position.next >= @candidates.size { return 0 }
  by_skipping = @best(@after_skipping(position))
  if not @can_take(position) { return by_skipping }
  max(by_skipping, @candidates[position.next].score + @best(@after_taking(position)))
}

spec fn Search.is_scored_from(self, outlook: Outlook, first: Size) -> Bool {
  outlook.size == @candidates.size + 1 and every next in first..outlook.size {
    every open, score in outlook[next] { score == @best(Position { next, open }) }
  }
}

spec fn Search.allows(self, position: Position, picks: [Size]) -> Bool {
  every pick in picks {
    position.next <= pick < @candidates.size
      and if @candidates[pick].single_field is some(field) { position.open.has(field) }
  }
}

// No compatible set beats the search, since at each candidate it either takes it or skips it.
proof fn best_is_unbeaten(search: Search, position: Position, picks: [Size]) {
  require is_in_order(search.candidates), search.knows_every_chance()
  require is_compatible(search.candidates, picks), search.allows(position, picks)
  claim total(search.candidates, picks) <= search.best(position)
  decreases search.candidates.size - position.next

  if position.next >= search.candidates.size { return }
  if picks.size > 0 and picks[0] == position.next {
    best_is_unbeaten(search, search.after_taking(position), picks[1..])
  } else {
    best_is_unbeaten(search, search.after_skipping(position), picks)
  }
}
