// Lets the chosen matches take the dashes and bars that set them off from the title.

import ./dismissals { Dismissals }
import ./span { Span }
import ./words { Word }

// The separators that an author listed, and the line to look for them in.
pub data Separators { listed: [Text], words: [Word], off_limits: read Dismissals }

// Returns the spans of the chosen matches, each grown over the separators that it takes.
pub fn Separators.widen(self, chosen: [Span]) -> List<Span> {
  if @listed.is_empty() { return copy chosen }
  @take_from_front(@take_before(chosen))
}

// Each match takes the separator just before it, unless the previous match has that word.
fn Separators.take_before(self, chosen: [Span]) -> List<Span> {
  var spans = copy chosen
  for at, span in chosen {
    word = @word_before(span) else continue
    is_free = at == 0 or chosen[at - 1].end <= word.span.start
    if is_free and @can_take(word, Span { start: word.span.start, end: span.start }) {
      spans[at] = Span { start: word.span.start, end: span.end }
    }
  }

  spans
}

// Each match with nothing of the title before it takes the separator just after it, unless the next
// match has that word. Taking one may leave the next match with nothing before it either.
fn Separators.take_from_front(self, chosen: [Span]) -> List<Span> {
  var spans = copy chosen
  for at, span in chosen {
    has_title_begun =
      @word_before(span) is some(before) and (at == 0 or spans[at - 1].end <= before.span.start)
    if has_title_begun { break }

    word = @word_after(span) else break
    is_free = at == chosen.size - 1 or word.span.end <= chosen[at + 1].start
    if is_free and @can_take(word, Span { start: span.end, end: word.span.end }) {
      spans[at] = Span { start: span.start, end: word.span.end }
    }
  }

  spans
}

// `gained` is the word and the whitespace between it and the match.
fn Separators.can_take(self, word: Word, gained: Span) -> Bool {
  @listed.any(each => each == word.text) and not word.is_quoted and not @off_limits.overlaps(gained)
}

fn Separators.word_before(self, span: Span) -> read Word? {
  @words.get(@words.partition_point(word => word.span.end <= span.start) - 1)
}

fn Separators.word_after(self, span: Span) -> read Word? {
  @words.get(@words.partition_point(word => word.span.start < span.end))
}
