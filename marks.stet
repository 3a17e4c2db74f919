// Where a quotation mark stands in its line. A word has two edges, the front and the back, as
// NOTES.md defines them. The other tests here are named for the characters that they look at.
//
// The spec in quote_rules.stet and the model in tests/ each have their own versions, and use these
// names for the same ideas.

import unicode
import ./punctuation
import ./quote_rules

// Whether a mark is at the front of a word. That includes the second one in `""Jaws" review"` and
// in `"Re:"Jaws" review"`, but not in `""` or `"Re:"`.
pub fn is_at_front(chars: [Char], at: Size) -> Bool {
  claim result == quote_rules.is_at_front(chars, at)

  if is_between_gap_and_text(chars, at) { return true }
  chars.get(at - 1) is some(previous)
    and (previous is ':' | '–' | '—'
      or (punctuation.is_quotation_mark(previous) and is_between_gap_and_text(chars, at - 1)))
    and precedes_wordy(chars, at)
}

// A gap is the start of the line, a space or leading punctuation. The text has to be more than
// trailing punctuation, unlike what follows the last mark in `" Le Monde ",`.
fn is_between_gap_and_text(chars: [Char], at: Size) -> Bool {
  claim result == quote_rules.is_between_gap_and_text(chars, at)

  (at == 0 or chars[at - 1].is_space() or punctuation.is_leading(chars[at - 1]))
    and chars[at + 1..].first_where(char => not punctuation.is_trailing(char)) is some(next)
    and not next.is_space()
}

// Whether a mark is at the back of a word, so that it could close the text that it touches.
pub fn is_at_back(chars: [Char], at: Size) -> Bool {
  chars.get(at - 1) is some(previous) and not previous.is_space() and not precedes_wordy(chars, at)
}

// Whether there's a space before a mark and none after it. The ends of the line count as spaces.
pub fn has_space_only_before(chars: [Char], at: Size) -> Bool {
  (at == 0 or chars[at - 1].is_space()) and chars.get(at + 1) is some(next) and not next.is_space()
}

// A pause is a space, trailing punctuation or the end of the line.
pub fn precedes_pause(chars: [Char], at: Size) -> Bool {
  next = chars.get(at + 1) else return true
  next.is_space() or punctuation.is_trailing(next)
}

pub fn is_inches(chars: [Char], at: Size) -> Bool {
  chars.get(at - 1) is some('0'..='9' | '¼' | '½' | '¾' | '⅛' | '⅜' | '⅝' | '⅞')
    and not precedes_wordy(chars, at)
}

pub fn precedes_wordy(chars: [Char], at: Size) -> Bool { is_wordy(chars.get(at + 1)) }

// An accent that's typed as a character of its own belongs to the one before it.
pub fn follows_wordy(chars: [Char], at: Size) -> Bool {
  claim if at == 0 or chars[at - 1].is_space() { not result }

  base = chars[..at].find_last_where(char => not unicode.category(char).label.starts_with("M"))

  // No whitespace is a letter, a digit or an accent, which takes a search of Unicode's tables.
  prove if chars.get(at - 1) is some(previous) and previous.is_space() {
    not is_wordy(previous) and not unicode.category(previous).label.starts_with("M")
  }

  base is some(index) and is_wordy(chars[index])
}

fn is_wordy(char: Char?) -> Bool {
  char is some(c) and (unicode.is_letter(c) or unicode.is_digit(c))
}
