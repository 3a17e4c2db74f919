// Prepares a word of the line once, for all the patterns that will read it.

import unicode
import ./punctuation { Brackets }
import ./words { Word }

// A word of the line, ready to be matched. Its core is what's left without the punctuation that a
// sentence puts around it. A placeholder can take only that, unless the pattern reads one of the
// pairs of brackets `around` it, which are in the order that they close.
pub type Token {
  pub readonly chars: List<Char>,
  pub readonly is_letter: List<Bool>,
  pub readonly core_start: Size,
  pub readonly core_end: Size,
  pub readonly around: List<Brackets>,
} where core_start <= core_end <= chars.size and is_letter.size == chars.size

pub fn Token.new(word: Str) -> Token {
  chars = unicode.nfc(word).char_list()
  is_letter = letters_in(chars)
  (start, end) = trimmed(chars)

  // A pair with a bracket in the word itself belongs to it, as in "f(x)" and "[WIP]fix".
  var core_start = start, core_end = end, around = List<Brackets>()
  for pair in punctuation.brackets_in(chars) {
    if start <= pair.opening < end or start <= pair.closing < end {
      core_start = min(core_start, pair.opening)
      core_end = max(core_end, pair.closing + 1)
    } else {
      around.push(pair)
    }
  }

  Token { chars, is_letter, core_start, core_end, around }
}

pub fn tokens_of(words: [Word]) -> List<Token> {
  claim result.size == words.size

  words.map(word => Token.new(word.text))
}

// Where a word starts and ends without the punctuation at its ends.
fn trimmed(chars: [Char]) -> (Size, Size) {
  start = chars.find_where(char => not punctuation.is_leading(char)) else 0
  last = chars.find_last_where(char => not punctuation.is_trailing(char))

  // A word such as "!!" is all punctuation, so none of it is ignored.
  if last is some(at) and start <= at { (start, at + 1) } else { (0, chars.size) }
}

// A combining mark is part of a letter only if it's on one. Those in a keycap emoji aren't.
fn letters_in(chars: [Char]) -> List<Bool> {
  var is_letter = List.filled(chars.size, false), is_on_letter = false
  for at, char in chars {
    if not unicode.category(char).label.starts_with("M") { is_on_letter = unicode.is_letter(char) }
    is_letter[at] = is_on_letter
  }

  is_letter
}
