// Finds the possible matches of all the fields in a line, and picks the best set of them.

import ./dismissals { Dismissals }
import ./field { Match, Matcher }
import ./selection { Candidate }
import ./token { Token, tokens_of }
import ./words { Word, are_in_order, is_claimable }

// Returns every match that isn't dismissed, in the order that settles ties: the earliest, then the
// longest, and then as they were declared.
pub fn possible_matches<Value: Copy + Owned>(
  matchers: [Matcher<Value>],
  words: [Word],
  dismissals: Dismissals,
) -> List<Match<Value>> {
  proved require are_in_order(words)

  spec tokens = tokens_of(words)

  claim every each in result { is_claimable(each.span, words) and each.score >= 0 }

  claim every each in result {
    declares(matchers, each, words, tokens) and not dismissals.touches(each.span)
  }

  claim every each: Match<Value> {
    if declares(matchers, each, words, tokens) and not dismissals.touches(each.span) {
      is_listed(each, result)
    }
  }

  claim are_sorted(result)
  claim identical(
    result,
    in_tie_order(
      all_matches(matchers, words, tokens).filter(each => not dismissals.touches(each.span))
    ),
  )

  var possible = all_matches(matchers, words, tokens_of(words))
  possible.retain(each => not dismissals.overlaps(each.span))
  in_tie_order(possible)
}

fn in_tie_order<Value: Copy + Owned>(take matches: List<Match<Value>>) -> List<Match<Value>> {
  matches.sort_by(each => (each.span.start, -each.span.end))
  matches
}

// Returns the matches of every field at every word, whether or not they were dismissed.
fn all_matches<Value: Owned>(
  matchers: [Matcher<Value>],
  words: [Word],
  tokens: [Token],
) -> List<Match<Value>> {
  proved require are_in_order(words)
  claim every each in result { is_claimable(each.span, words) and each.score >= 0 }

  claim every each in result { declares(matchers, each, words, tokens) }
  claim every each: Match<Value> {
    if declares(matchers, each, words, tokens) { is_listed(each, result) }
  }

  var matches = List<Match<Value>>()
  for first in 0..words.size {
    invariant every each in matches { declares(matchers, each, words, tokens) }
    invariant every earlier in 0..first {
      every other in matchers { other.is_covered(matches, earlier, words, tokens) }
    }

    for done, matcher in matchers {
      invariant every each in matches { declares(matchers, each, words, tokens) }
      invariant every earlier in 0..first {
        every other in matchers { other.is_covered(matches, earlier, words, tokens) }
      }

      invariant every other in matchers[..done] { other.is_covered(matches, first, words, tokens) }

      matches.append(matcher.matches_at(first, words, tokens))
    }
  }

  matches
}

// Returns the highest-scoring set of the matches that fit together.
pub fn best_of<Value: Copy + Owned>(
  matchers: [Matcher<Value>],
  possible: [Match<Value>],
) -> List<Match<Value>> {
  proved require are_sorted(possible)
  claim every each in result {
    any other in possible { identical(each, other) }
  }

  claim fit_together(matchers, result)
  claim every picks: List<Size> {
    if picks.all(pick => pick < possible.size)
        and fit_together(matchers, picks.map(pick => possible[pick])) {
      picks.sum(pick => possible[pick].score) <= result.sum(each => each.score)
    }
  }

  claim every rivals: List<Match<Value>> {
    if fit_together(matchers, rivals) and every each in rivals { is_listed(each, possible) } {
      rivals.sum(each => each.score) <= result.sum(each => each.score)
    }
  } by {
    if fit_together(matchers, rivals) and every each in rivals { is_listed(each, possible) } {
      spec picks = positions_in(possible, rivals)
      prove picks.all(pick => pick < possible.size)
      prove every at, pick in picks { identical(possible[pick], rivals[at]) }
      prove fit_together(matchers, picks.map(pick => possible[pick]))
      prove picks.sum(pick => possible[pick].score) == rivals.sum(each => each.score)
    }
  }

  candidates = possible.map(each => as_candidate(matchers, each))
  selection.choose(candidates).map(index => possible[index])
}

fn as_candidate<Value: Owned>(matchers: [Matcher<Value>], found: Match<Value>) -> Candidate {
  single_field =
    matchers.find_where(each => each.field.name == found.field and not each.field.can_repeat)
  Candidate { span: found.span, score: found.score, single_field }
}

// The claims above are written in terms of these definitions.

// Whether some field's declaration calls for this match, somewhere in the line.
pub spec fn declares<Value: Owned>(
  matchers: [Matcher<Value>],
  found: Match<Value>,
  words: [Word],
  tokens: [Token],
) -> Bool {
  opaque

  any first in 0..words.size {
    any matcher in matchers { matcher.declares(found, first, words, tokens) }
  }
}

spec fn is_listed<Value>(wanted: Match<Value>, matches: [Match<Value>]) -> Bool {
  any each in matches { identical(each, wanted) }
}

spec fn positions_in<Value>(matches: [Match<Value>], wanted: [Match<Value>]) -> List<Size> {
  require matches.size <= Size.largest()
  claim result.size == wanted.size
  claim every at, one in wanted {
    if is_listed(one, matches) {
      result[at] < matches.size and identical(matches[result[at]], one)
    }
  }

  wanted.map(one => matches.find_where(each => identical(each, one)) else 0)
}

spec fn are_sorted<Value>(found: [Match<Value>]) -> Bool {
  every j in 0..found.size {
    every i in 0..j { found[i].span.start <= found[j].span.start }
  }
}

// Whether the matches run from left to right without overlapping, and no single-valued field has
// two.
pub spec fn fit_together<Value: Owned>(
  matchers: [Matcher<Value>],
  matches: [Match<Value>],
) -> Bool {
  every j in 0..matches.size {
    every i in 0..j {
      matches[i].span.end <= matches[j].span.start
        and not (matches[i].field == matches[j].field
          and is_single_valued(matchers, matches[i].field))
    }
  }
}

spec fn is_single_valued<Value: Owned>(matchers: [Matcher<Value>], name: Str) -> Bool {
  any matcher in matchers { matcher.field.name == name and not matcher.field.can_repeat }
}

// Dismissals matter only by which matches they rule out.
pub proof fn same_matches_are_possible<Value: Copy + Owned>(
  matchers: [Matcher<Value>],
  words: [Word],
  one: Dismissals,
  other: Dismissals,
) {
  require are_in_order(words)

  spec tokens = tokens_of(words)

  claim if possible_matches(matchers, words, one) returns first
      and possible_matches(matchers, words, other) returns second
      and (every each: Match<Value> {
        if declares(matchers, each, words, tokens) {
          one.touches(each.span) == other.touches(each.span)
        }
      }) {
    identical(first, second)
  } by {
    filter_same(
      all_matches(matchers, words, tokens),
      each => not one.touches(each.span),
      each => not other.touches(each.span),
    )
  }
}
