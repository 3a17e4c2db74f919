// Finds the quoted parts of a line.

import unicode

// Says of each character whether it's quoted. The quotation marks themselves count as quoted.
pub fn quoted_chars(chars: [Char]) -> List<Bool> {
  claim result.size == chars.size

  var is_quoted = List.filled(chars.size, false)
  mark_double_quotes(chars, edit is_quoted)
  mark_single_quotes(chars, edit is_quoted)
  is_quoted
}

table closing_mark(opening: Char) -> Char? {
  '"'  => '"'
  '“'  => '”'
  '„'  => '“'
  '«'  => '»'
  '「' => '」'
  else => none
}

// A quotation that's never closed runs to the end of the line, since the user is still typing it.
fn mark_double_quotes(chars: [Char], edit is_quoted: [Bool]) {
  var awaited = List<Char>()
  for at, char in chars {
    if awaited.last() == char {
      is_quoted[at] = true
      _ = awaited.pop()
    } else {
      if closing_mark(char) is some(closing) and not is_inches(chars, at) { awaited.push(closing) }
      if not awaited.is_empty() { is_quoted[at] = true }
    }
  }
}

fn is_inches(chars: [Char], at: Size) -> Bool {
  chars[at] == '"' and chars.get(at - 1) is some('0'..='9') and not is_wordy(chars.get(at + 1))
}

// The same marks are apostrophes, so they only quote in a pair, at the outer edges of words.
fn mark_single_quotes(chars: [Char], edit is_quoted: [Bool]) {
  var opened_at: Size? = none
  for at, char in chars {
    if opened_at is some(start) {
      if char is '\'' | '’' and not is_wordy(chars.get(at + 1)) {
        for edit flag in is_quoted[start..=at] { flag = true }

        // In 'til '#1 at noon', the second mark looks like an end, but is where the quote begins.
        opened_at = if char == '\'' and starts_word(chars, at) { at } else { none }
      }
    } else if char is '\'' | '‘' and not follows_wordy(chars, at) {
      opened_at = at
    }
  }
}

fn starts_word(chars: [Char], at: Size) -> Bool {
  (at == 0 or chars[at - 1].is_space()) and chars.get(at + 1) is some(next) and not next.is_space()
}

// An accent that's typed as a character of its own belongs to the one before it.
fn follows_wordy(chars: [Char], at: Size) -> Bool {
  base = chars[..at].find_last_where(char => not unicode.category(char).label.starts_with("M"))
  base is some(index) and is_wordy(chars[index])
}

fn is_wordy(char: Char?) -> Bool {
  char is some(c) and (unicode.is_letter(c) or unicode.is_digit(c))
}
