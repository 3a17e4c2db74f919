// Lets the chosen matches take the dashes and bars that set them off from the title.

import ./dismissals { Dismissals }
import ./span { Span }
import ./words { Word, are_in_order, is_claimable }

// All that decides which separators the chosen matches of one line take.
pub data Surroundings {
  words: [Word],
  separators: [Text],
  dismissals: read Dismissals,
  // The span of each match that could have been chosen.
  possible: [Span],
}

// Returns the spans of the chosen matches, each grown over the separators that it takes. A match
// leaves one that a possible match beside it would read, or dismissing the first would rule out the
// second.
pub fn Surroundings.widen(self, chosen: [Span]) -> List<Span> {
  proved require @is_well_formed() and @can_claim(chosen)
  claim @can_claim(result)
  claim @is_widening(chosen, result)

  // A span that has grown overlaps no possible match that it didn't before.
  claim every at, span in chosen {
    every other in @possible { result[at].overlaps(other) == span.overlaps(other) }
  }

  if @separators.is_empty() { return copy chosen }
  @take_after(@take_before(chosen))
}

// Each match takes the separator just before it, unless the previous match has that word or a
// possible one ends with it.
fn Surroundings.take_before(self, chosen: [Span]) -> List<Span> {
  proved require @is_well_formed() and @can_claim(chosen)
  claim result.size == chosen.size and @can_claim(result)
  claim every at, span in chosen {
    @is_start(chosen, at, result[at].start) and result[at].end == span.end
  }

  ends = @possible.map(each => each.end).sorted()
  var spans = copy chosen
  for at, span in chosen {
    word = @word_before(span) else continue
    is_free =
      (at == 0 or chosen[at - 1].end <= word.span.start) and not has_offset(ends, word.span.end)
    if is_free and @can_take(word, Span { start: word.span.start, end: span.start }) {
      spans[at] = Span { start: word.span.start, end: span.end }
    }
  }

  spans
}

// Each match with nothing of the title before it takes the separator just after it, unless the next
// match has that word or a possible one starts with it. Taking one may leave the next match with
// nothing before it either.
fn Surroundings.take_after(self, chosen: [Span]) -> List<Span> {
  proved require @is_well_formed() and @can_claim(chosen)
  claim result.size == chosen.size and @can_claim(result)
  claim every at, span in chosen {
    result[at].start == span.start and @is_end(result, at, span.end)
  }

  starts = @possible.map(each => each.start).sorted()
  var spans = copy chosen
  for at, span in chosen {
    invariant spans.size == chosen.size and @can_claim(spans)
    invariant every other in 0..chosen.size { spans[other].start == chosen[other].start }
    invariant every later in at..chosen.size { spans[later] == chosen[later] }
    invariant every done in 0..at { @is_end(spans, done, chosen[done].end) }
    invariant at == 0 or @is_all_taken(spans, spans[at - 1].end)

    has_title_begun =
      @word_before(span) is some(before) and (at == 0 or spans[at - 1].end <= before.span.start)
    if has_title_begun { break }

    word = @word_after(span) else break
    is_free = (at == chosen.size - 1 or word.span.end <= chosen[at + 1].start)
      and not has_offset(starts, word.span.start)
    if is_free and @can_take(word, Span { start: span.end, end: word.span.end }) {
      spans[at] = Span { start: span.start, end: word.span.end }
    }
  }

  spans
}

// `gained` is the word and the whitespace between it and the match.
fn Surroundings.can_take(self, word: Word, gained: Span) -> Bool {
  @separators.any(each => each == word.text)
    and not word.is_quoted
    and not @dismissals.overlaps(gained)
}

fn Surroundings.word_before(self, span: Span) -> read Word? {
  @words.get(@words.partition_point(word => word.span.end <= span.start) - 1)
}

fn Surroundings.word_after(self, span: Span) -> read Word? {
  @words.get(@words.partition_point(word => word.span.start < span.end))
}

fn has_offset(offsets: [Size], wanted: Size) -> Bool {
  proved require offsets.is_sorted()
  claim result == offsets.has(wanted)

  offsets.get(offsets.partition_point(each => each < wanted)) == wanted
}

// The claims above are written in terms of these definitions.

spec fn Surroundings.is_well_formed(self) -> Bool {
  are_in_order(@words)
    and every each in @possible { each.start < each.end and is_claimable(each, @words) }
}

// Whether the spans are in order and apart, and made of whole words that aren't quoted or
// dismissed.
pub spec fn Surroundings.can_claim(self, spans: [Span]) -> Bool {
  (every each in spans {
    each.start < each.end and is_claimable(each, @words) and not @dismissals.touches(each)
  })
    and every j in 0..spans.size {
      every i in 0..j { spans[i].end <= spans[j].start }
    }
}

// Whether each chosen span has grown over just the separators that it's due.
pub spec fn Surroundings.is_widening(self, chosen: [Span], grown: [Span]) -> Bool {
  grown.size == chosen.size and every at, span in chosen {
    @is_start(chosen, at, grown[at].start) and @is_end(grown, at, span.end)
  }
}

// A match starts at the word that it takes before it, or else where it did.
spec fn Surroundings.is_start(self, chosen: [Span], at: Size, start: Size) -> Bool {
  at < chosen.size
    and (every word in @words {
      if @is_due_before(chosen, at, word) { start == word.span.start }
    })
    and (start == chosen[at].start or any word in @words { @is_due_before(chosen, at, word) })
}

// A match ends at the word that it takes after it, or else at `old_end`.
spec fn Surroundings.is_end(self, grown: [Span], at: Size, old_end: Size) -> Bool {
  at < grown.size
    and (every word in @words {
      if @is_due_after(grown, at, old_end, word) { grown[at].end == word.span.end }
    })
    and (grown[at].end == old_end or any word in @words { @is_due_after(grown, at, old_end, word) })
}

// Whether the word is a separator just before the match, and after all the earlier ones.
spec fn Surroundings.is_due_before(self, chosen: [Span], at: Size, word: Word) -> Bool {
  at < chosen.size
    and @has_no_word(word.span.end, chosen[at].start)
    and @is_separator(word, word.span.start, chosen[at].start)
    and not @is_needed(word, chosen[at].start, chosen[at].end)
    and every earlier in 0..at { chosen[earlier].end <= word.span.start }
}

// Whether the word is a separator just after the match, that would be the first word of the title.
spec fn Surroundings.is_due_after(
  self,
  grown: [Span],
  at: Size,
  old_end: Size,
  word: Word,
) -> Bool {
  at < grown.size
    and @has_no_word(old_end, word.span.start)
    and @is_separator(word, old_end, word.span.end)
    and not @is_needed(word, grown[at].start, old_end)
    and @is_all_taken(grown, old_end)
    and every later in at + 1..grown.size { word.span.end <= grown[later].start }
}

// Whether the word is listed and not quoted, and nothing is dismissed from `start` up to `end`.
spec fn Surroundings.is_separator(self, word: Word, start: Size, end: Size) -> Bool {
  (any each in @separators { each == word.text })
    and not word.is_quoted
    and start <= end
    and not @dismissals.touches(Span { start, end })
}

// Whether a possible match has the word, and nothing from `start` up to `end`.
spec fn Surroundings.is_needed(self, word: Word, start: Size, end: Size) -> Bool {
  any other in @possible {
    other.overlaps(word.span) and (other.end <= start or end <= other.start)
  }
}

// Whether there's only whitespace, if anything, from `start` up to `end`.
spec fn Surroundings.has_no_word(self, start: Size, end: Size) -> Bool {
  start <= end and every word in @words { word.span.end <= start or end <= word.span.start }
}

// Whether the title has none of the words that start before `end`.
spec fn Surroundings.is_all_taken(self, spans: [Span], end: Size) -> Bool {
  every word in @words {
    if word.span.start < end {
      any each in spans { each.overlaps(word.span) }
    }
  }
}
