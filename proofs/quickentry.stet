// What holds across several calls of `parse`.

part of quickentry

// Listing separators never changes which values come back, or their scores. That still holds as the
// user goes on dismissing matches, though each parser gives them spans of its own. If the two lists
// of spans rule out the same matches, as any two equal ones do, then so do the lists after one more
// dismissal.
pub proof fn dismissing_keeps_values_alike<Value: Copy + Owned>(
  a: Parser<Value>,
  b: Parser<Value>,
  line: Str,
  from_a: [Span],
  from_b: [Span],
) {
  require identical(a.matchers, b.matchers)

  spec typed = words.split(line)

  claim if a.parse(line, from_a) returns first
      and b.parse(line, from_b) returns second
      and a.rule_out_alike(typed, from_a, from_b) {
    first.matches.size == second.matches.size and every at, each in first.matches {
      identical(second.matches[at], Match { ..each, span: second.matches[at].span })
        and a.rule_out_alike(typed, from_a + [each.span], from_b + [second.matches[at].span])
    }
  } by {
    spec tokens = tokens_of(typed)
    search.same_matches_are_possible(
      a.matchers,
      typed,
      Dismissals.new(from_a),
      Dismissals.new(from_b),
    )
    prove identical(
      possible_matches(a.matchers, typed, Dismissals.new(from_a)),
      possible_matches(b.matchers, typed, Dismissals.new(from_b)),
    )
    prove every each: Match<Value> {
      declares(a.matchers, each, typed, tokens) == declares(b.matchers, each, typed, tokens)
    }
  }
}

spec fn Parser.rule_out_alike(
  self,
  line_words: [Word],
  some_spans: [Span],
  others: [Span],
) -> Bool {
  every each: Match<Value> {
    if declares(@matchers, each, line_words, tokens_of(line_words)) {
      is_dismissed(each.span, some_spans) == is_dismissed(each.span, others)
    }
  }
}
