// Chooses the highest-scoring compatible set of competing matches.
//
// What the rest of a line can earn depends only on which candidate comes next and on which
// single-valued fields are still open. So the search scores each such position once, from the end
// of the line backward. Its work is linear in the candidates, and at worst exponential in the
// single-valued fields, which no exact search avoids since the problem is NP-hard.

import ./span { Span }

// `single_field` is the number of the candidate's field, or none if that field can repeat.
pub data Candidate { span: Span, score: Int, single_field: Size? } where span.start < span.end

// The candidates from `next` on are undecided, and the single-valued fields in `open` may be
// filled.
data Position { next: Size, open: List<Size> }

// `last_chance` has the index of each single-valued field's last candidate.
type Search { candidates: [Candidate], last_chance: Map<Size, Size> }

// For each value of `next`, the most that can still be earned with each list of open fields.
type Outlook = List<Map<List<Size>, Int>>

// Returns the indexes of the chosen candidates, in order. The candidates have to be sorted by where
// they start. Of two sets with the same score, the one with the earlier candidate wins.
pub fn choose(candidates: [Candidate]) -> List<Size> {
  search = Search.new(candidates)
  var outlook = search.reachable_positions()
  search.score_positions(edit outlook)

  var chosen = List<Size>(), position = search.start()
  while position.next < candidates.size {
    if search.score_by_taking(outlook, position) == score_at(outlook, position) {
      chosen.push(position.next)
      position = search.after_taking(position)
    } else {
      position = search.after_skipping(position)
    }
  }

  chosen
}

fn Search.new(candidates: [Candidate]) -> Search {
  var last_chance = Map<Size, Size>()
  for index, candidate in candidates {
    if candidate.single_field is some(field) { last_chance[field] = index }
  }

  Search { candidates, last_chance }
}

fn Search.start(self) -> Position { Position { next: 0, open: @last_chance.keys() } }

fn Search.can_take(self, position: Position) -> Bool {
  field = @candidates[position.next].single_field else return true
  position.open.has(field)
}

fn Search.after_skipping(self, position: Position) -> Position {
  @moved_to(position.next + 1, position.open, filled: none)
}

fn Search.after_taking(self, position: Position) -> Position {
  taken = @candidates[position.next]
  var next = position.next + 1
  while next < @candidates.size and @candidates[next].span.start < taken.span.end { next += 1 }
  @moved_to(next, position.open, filled: taken.single_field)
}

// A field with no candidates left is closed whether or not it was filled. That merges positions, so
// a field that the line mentions only once doesn't multiply the work.
fn Search.moved_to(self, next: Size, open: [Size], filled: Size?) -> Position {
  Position { next, open: open.filter(field => filled != field and @has_chance(field, next)) }
}

fn Search.has_chance(self, field: Size, next: Size) -> Bool {
  @last_chance.get(field) is some(last) and last >= next
}

// Lists each position that some series of choices leads to, with a score of 0.
fn Search.reachable_positions(self) -> Outlook {
  var outlook = List.filled(@candidates.size + 1, Map<List<Size>, Int>())
  add_position(edit outlook, @start())
  for next in 0..@candidates.size {
    for open in outlook[next].keys() {
      position = Position { next, open }
      add_position(edit outlook, @after_skipping(position))
      if @can_take(position) { add_position(edit outlook, @after_taking(position)) }
    }
  }

  outlook
}

fn add_position(edit outlook: Outlook, position: Position) {
  outlook[position.next][position.open] = 0
}

fn Search.score_positions(self, edit outlook: Outlook) {
  for next in reverse 0..@candidates.size {
    var scores = Map<List<Size>, Int>()
    for open, _ in outlook[next] {
      position = Position { next, open }
      by_skipping = score_at(outlook, @after_skipping(position))
      scores[open] = max(by_skipping, @score_by_taking(outlook, position) else by_skipping)
    }

    outlook[next] = scores
  }
}

// The most that can be earned by taking the next candidate, or none if its field is already filled.
fn Search.score_by_taking(self, outlook: Outlook, position: Position) -> Int? {
  if not @can_take(position) { return none }
  @candidates[position.next].score + score_at(outlook, @after_taking(position))
}

fn score_at(outlook: Outlook, position: Position) -> Int {
  outlook[position.next].get(position.open) else panic("every reachable position is listed")
}
