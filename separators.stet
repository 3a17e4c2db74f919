// Lets the chosen matches take the dashes and bars that set them off from the title.

import ./dismissals { Dismissals }
import ./span { Span }
import ./words { Word, are_in_order, is_claimable }

// The separators that an author listed, and the line to look for them in.
pub data Separators { listed: [Text], words: [Word], off_limits: read Dismissals }

// Returns the spans of the chosen matches, each grown over the separators that it takes.
pub fn Separators.widen(self, chosen: [Span]) -> List<Span> {
  proved require are_in_order(@words) and @can_claim(chosen)
  claim @can_claim(result)
  claim @is_widening(chosen, result)

  if @listed.is_empty() { return copy chosen }
  @take_from_front(@take_before(chosen))
}

// Each match takes the separator just before it, unless the previous match has that word.
fn Separators.take_before(self, chosen: [Span]) -> List<Span> {
  proved require are_in_order(@words) and @can_claim(chosen)
  claim result.size == chosen.size and @can_claim(result)
  claim every at, span in chosen {
    @is_start(chosen, at, result[at].start) and result[at].end == span.end
  }

  var spans = copy chosen
  for at, span in chosen {
    word = @word_before(span) else continue
    is_free = at == 0 or chosen[at - 1].end <= word.span.start
    if is_free and @can_take(word, Span { start: word.span.start, end: span.start }) {
      spans[at] = Span { start: word.span.start, end: span.end }
    }
  }

  spans
}

// Each match with nothing of the title before it takes the separator just after it, unless the next
// match has that word. Taking one may leave the next match with nothing before it either.
fn Separators.take_from_front(self, chosen: [Span]) -> List<Span> {
  proved require are_in_order(@words) and @can_claim(chosen)
  claim result.size == chosen.size and @can_claim(result)
  claim every at, span in chosen {
    result[at].start == span.start and @is_end(result, at, span.end)
  }

  var spans = copy chosen
  for at, span in chosen {
    invariant spans.size == chosen.size and @can_claim(spans)
    invariant every other in 0..chosen.size { spans[other].start == chosen[other].start }
    invariant every later in at..chosen.size { spans[later] == chosen[later] }
    invariant every done in 0..at { @is_end(spans, done, chosen[done].end) }
    invariant at == 0 or @is_all_taken(spans, spans[at - 1].end)

    has_title_begun =
      @word_before(span) is some(before) and (at == 0 or spans[at - 1].end <= before.span.start)
    if has_title_begun { break }

    word = @word_after(span) else break
    is_free = at == chosen.size - 1 or word.span.end <= chosen[at + 1].start
    if is_free and @can_take(word, Span { start: span.end, end: word.span.end }) {
      spans[at] = Span { start: span.start, end: word.span.end }
    }
  }

  spans
}

// `gained` is the word and the whitespace between it and the match.
fn Separators.can_take(self, word: Word, gained: Span) -> Bool {
  @listed.any(each => each == word.text) and not word.is_quoted and not @off_limits.overlaps(gained)
}

fn Separators.word_before(self, span: Span) -> read Word? {
  @words.get(@words.partition_point(word => word.span.end <= span.start) - 1)
}

fn Separators.word_after(self, span: Span) -> read Word? {
  @words.get(@words.partition_point(word => word.span.start < span.end))
}

// The claims above are written in terms of these definitions.

// Whether the spans are in order and apart, and made of whole words that aren't quoted or
// dismissed.
pub spec fn Separators.can_claim(self, spans: [Span]) -> Bool {
  (every each in spans {
    each.start < each.end and is_claimable(each, @words) and not @off_limits.touches(each)
  })
    and every j in 0..spans.size {
      every i in 0..j { spans[i].end <= spans[j].start }
    }
}

// Whether each chosen span has grown over just the separators that it's due.
pub spec fn Separators.is_widening(self, chosen: [Span], grown: [Span]) -> Bool {
  grown.size == chosen.size and every at, span in chosen {
    @is_start(chosen, at, grown[at].start) and @is_end(grown, at, span.end)
  }
}

// A match starts at the word that it takes before it, or else where it did.
spec fn Separators.is_start(self, chosen: [Span], at: Size, start: Size) -> Bool {
  at < chosen.size
    and (every word in @words {
      if @takes_before(chosen, at, word) { start == word.span.start }
    })
    and (start == chosen[at].start or any word in @words { @takes_before(chosen, at, word) })
}

// A match ends at the word that it takes after it, or else at `old_end`.
spec fn Separators.is_end(self, grown: [Span], at: Size, old_end: Size) -> Bool {
  at < grown.size
    and (every word in @words {
      if @takes_after(grown, at, old_end, word) { grown[at].end == word.span.end }
    })
    and (grown[at].end == old_end or any word in @words { @takes_after(grown, at, old_end, word) })
}

// Whether the word is a separator just before the match, and after all the earlier ones.
spec fn Separators.takes_before(self, chosen: [Span], at: Size, word: Word) -> Bool {
  at < chosen.size
    and @has_no_word(word.span.end, chosen[at].start)
    and @is_separator(word, word.span.start, chosen[at].start)
    and every earlier in 0..at { chosen[earlier].end <= word.span.start }
}

// Whether the word is a separator just after the match, that would be the first word of the title.
spec fn Separators.takes_after(self, grown: [Span], at: Size, old_end: Size, word: Word) -> Bool {
  @has_no_word(old_end, word.span.start)
    and @is_separator(word, old_end, word.span.end)
    and @is_all_taken(grown, old_end)
    and every later in at + 1..grown.size { word.span.end <= grown[later].start }
}

// Whether the word is listed and not quoted, and nothing is dismissed from `start` up to `end`.
spec fn Separators.is_separator(self, word: Word, start: Size, end: Size) -> Bool {
  (any each in @listed { each == word.text })
    and not word.is_quoted
    and start <= end
    and not @off_limits.touches(Span { start, end })
}

// Whether there's only whitespace, if anything, from `start` up to `end`.
spec fn Separators.has_no_word(self, start: Size, end: Size) -> Bool {
  start <= end and every word in @words { word.span.end <= start or end <= word.span.start }
}

// Whether the title has none of the words that start before `end`.
spec fn Separators.is_all_taken(self, spans: [Span], end: Size) -> Bool {
  every word in @words {
    if word.span.start < end {
      any each in spans { each.overlaps(word.span) }
    }
  }
}
