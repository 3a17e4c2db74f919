// Splits a line into words.

import unicode
import ./quotes
import ./span { Span }

// A run of text with no whitespace, apart from any that's inside quotes. So a quotation is one
// word, and reaches the title with its own spacing.
pub data Word { text: Str, span: Span, is_quoted: Bool } where span.start < span.end

pub fn split(line: Str) -> List<Word> {
  is_quoted = quotes.quoted_bytes(line)
  var words = List<Word>(), start = 0, end = 0
  for (at, char) in unicode.char_indices(line) {
    if not char.is_space() {
      if start == end { start = at }
      end = at + char.utf8_size()
    } else if start < end and not is_quoted[at] {
      words.push(word_at(line, Span { start, end }, is_quoted))
      start = end
    }
  }

  if start < end { words.push(word_at(line, Span { start, end }, is_quoted)) }
  words
}

fn word_at(line: Str, span: Span, is_quoted: [Bool]) -> Word {
  from line

  Word {
    text: line[span.start..span.end],
    span,
    is_quoted: is_quoted[span.start..span.end].has(true),
  }
}
