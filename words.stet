// Splits a line into words.

import ./quotes
import ./span { Span }

// A run of text with no whitespace, apart from any that's inside quotes. So a quotation is one
// word, and reaches the title with its own spacing.
pub data Word { text: Str, span: Span, is_quoted: Bool } where span.start < span.end

pub fn split(line: Str) -> List<Word> {
  claim are_in_order(result)
  claim every word in result {
    word.span.end <= line.size and word.text.bytes == line.bytes[word.span.start..word.span.end]
  }

  chars = line.char_list()
  is_quoted = quotes.quoted_chars(chars)
  var words = List<Word>(), start = 0, end = 0, at = 0, has_quote = false
  for index, char in chars {
    invariant 0 <= start <= end <= at
    invariant every word in words { word.span.end <= start }
    invariant every word in words {
      word.span.end <= line.size and word.text.bytes == line.bytes[word.span.start..word.span.end]
    }

    if not char.is_space() {
      if start == end { start = at }
      end = at + char.utf8_size()
      if is_quoted[index] { has_quote = true }
    } else if start < end and not is_quoted[index] {
      words.push(word_at(line, Span { start, end }, has_quote))
      start = end
      has_quote = false
    }

    at += char.utf8_size()
  }

  if start < end { words.push(word_at(line, Span { start, end }, has_quote)) }
  words
}

fn word_at(line: Str, span: Span, is_quoted: Bool) -> Word {
  from line

  Word { text: line[span.start..span.end], span, is_quoted }
}

// Returns the span of the words from `first` up to `end`, or none if one of them is quoted.
pub fn unquoted_span(words: [Word], first: Size, end: Size) -> Span? {
  require first < end <= words.size
  proved require are_in_order(words)
  claim if result is some(span) { is_claimable(span, words) }

  if words[first..end].any(word => word.is_quoted) { return none }
  Span { start: words[first].span.start, end: words[end - 1].span.end }
}

pub spec fn are_in_order(words: [Word]) -> Bool {
  every j in 0..words.size {
    every i in 0..j { words[i].span.end <= words[j].span.start }
  }
}

// Whether a span is made of whole words, none of which is quoted.
pub spec fn is_claimable(span: Span, words: [Word]) -> Bool {
  every word in words {
    if word.span.overlaps(span) {
      span.start <= word.span.start and word.span.end <= span.end and not word.is_quoted
    }
  }
}
