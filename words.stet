// Splits a line into words.

import ./quotes
import ./span { Span }

// A run of text with no whitespace, apart from any that's inside quotes. So a quotation is one
// word, and reaches the title with its own spacing.
pub data Word { text: Str, span: Span, is_quoted: Bool } where span.start < span.end

pub fn split(line: Str) -> List<Word> {
  spec typed = line.char_list()

  claim are_in_order(result)
  claim every word in result {
    word.span.end <= line.size and word.text.bytes == line.bytes[word.span.start..word.span.end]
  }

  // Nothing but whitespace is left out, and a word with a quoted character is quoted.
  claim every index, char in typed {
    if not char.is_space() {
      any word in result {
        has_char(word.span, typed, index)
          and (word.is_quoted or not quotes.quoted_chars(typed)[index])
      }
    }
  }

  // No other word is quoted.
  claim every word in result {
    if word.is_quoted {
      has_marked_char(word.span, typed, quotes.quoted_chars(typed))
    }
  }

  // No word runs across a space that isn't quoted.
  claim every index, char in typed {
    if char.is_space() and not quotes.quoted_chars(typed)[index] {
      every word in result { not has_char(word.span, typed, index) }
    }
  }

  // No word begins right after another character, unless that's a space.
  claim every word in result { follows_space(typed, word.span.start) }

  chars = line.char_list()
  is_quoted = quotes.quoted_chars(chars)
  var words = List<Word>(), start = 0, end = 0, at = 0, has_quote = false
  for index, char in chars {
    invariant 0 <= start <= end <= at
    invariant every word in words { word.span.end <= start }
    invariant at == offset(chars, index)

    // Each character so far is in a finished word or the current one, unless it's a space.
    invariant every done in 0..index {
      if not chars[done].is_space() {
        (has_char(Span { start, end }, chars, done) and (has_quote or not is_quoted[done]))
          or any word in words {
            has_char(word.span, chars, done) and (word.is_quoted or not is_quoted[done])
          }
      }
    }

    invariant every done in 0..index {
      if chars[done].is_space() and not is_quoted[done] {
        (start == end or offset(chars, done) < start)
          and every word in words { not has_char(word.span, chars, done) }
      }
    }

    invariant if start == end {
      index == 0 or chars[index - 1].is_space()
    } else {
      follows_space(chars, start)
    }

    invariant if has_quote { has_marked_char(Span { start, end }, chars, is_quoted) }

    if not char.is_space() {
      if start == end { start = at }
      end = at + char.utf8_size()
      if is_quoted[index] { has_quote = true }
    } else if start < end and not is_quoted[index] {
      words.push(word_at(line, Span { start, end }, has_quote))
      start = end
      has_quote = false
    }

    at += char.utf8_size()
  }

  if start < end { words.push(word_at(line, Span { start, end }, has_quote)) }
  words
}

fn word_at(line: Str, span: Span, is_quoted: Bool) -> Word {
  from line

  Word { text: line[span.start..span.end], span, is_quoted }
}

// Returns the span of the words from `first` up to `end`, or none if one of them is quoted.
pub fn unquoted_span(words: [Word], first: Size, end: Size) -> Span? {
  require first < end <= words.size
  proved require are_in_order(words)
  claim if result is some(span) { is_claimable(span, words) }

  if words[first..end].any(word => word.is_quoted) { return none }
  Span { start: words[first].span.start, end: words[end - 1].span.end }
}

pub spec fn are_in_order(words: [Word]) -> Bool {
  every j in 0..words.size {
    every i in 0..j { words[i].span.end <= words[j].span.start }
  }
}

// Whether a span is made of whole words, none of which is quoted.
pub spec fn is_claimable(span: Span, words: [Word]) -> Bool {
  (any first in words { first.span.start == span.start })
    and (any last in words { last.span.end == span.end })
    and every word in words {
      if word.span.overlaps(span) {
        span.start <= word.span.start and word.span.end <= span.end and not word.is_quoted
      }
    }
}

// Whether the span has all the bytes of the character at `index`.
pub spec fn has_char(span: Span, chars: [Char], index: Size) -> Bool {
  index < chars.size
    and span.start <= offset(chars, index)
    and offset(chars, index) + chars[index].utf8_size() <= span.end
}

spec fn has_marked_char(span: Span, chars: [Char], is_marked: [Bool]) -> Bool {
  any index, flag in is_marked { flag and has_char(span, chars, index) }
}

spec fn follows_space(chars: [Char], at: Size) -> Bool {
  any index in 0..chars.size {
    at == offset(chars, index) and (index == 0 or chars[index - 1].is_space())
  }
}

spec fn offset(chars: [Char], index: Size) -> Int {
  chars[..min(index, chars.size)].sum(char => char.utf8_size())
}
