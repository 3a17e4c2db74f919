// Finds the quoted parts of a line.

import unicode

// Says of each byte whether it's quoted. The quotation marks themselves count as quoted.
pub fn quoted_bytes(line: Str) -> List<Bool> {
  var is_quoted = List.filled(line.size, false)
  mark_double_quotes(line, edit is_quoted)
  mark_single_quotes(line, edit is_quoted)
  is_quoted
}

table closing_mark(opening: Char) -> Char? {
  '"'  => '"'
  '“'  => '”'
  '„'  => '“'
  '«'  => '»'
  '「' => '」'
  else => none
}

// A quotation that's never closed runs to the end of the line, since the user is still typing it.
fn mark_double_quotes(line: Str, edit is_quoted: [Bool]) {
  var awaited = List<Char>()
  for (at, char) in unicode.char_indices(line) {
    if not awaited.is_empty() or opens_double_quote(line, at, char) {
      mark(edit is_quoted[at..at + char.utf8_size()])
      if awaited.last() == char {
        _ = awaited.pop()
      } else if opens_double_quote(line, at, char) and closing_mark(char) is some(closing) {
        awaited.push(closing)
      }
    }
  }
}

fn opens_double_quote(line: Str, at: Size, char: Char) -> Bool {
  is_inches =
    char == '"' and char_before(line, at) is some('0'..='9') and not is_wordy(char_at(line, at + 1))
  closing_mark(char) is not none and not is_inches
}

// The same marks are apostrophes, so they only quote in a pair, at the outer edges of words.
fn mark_single_quotes(line: Str, edit is_quoted: [Bool]) {
  var opened_at: Size? = none
  for (at, char) in unicode.char_indices(line) {
    end = at + char.utf8_size()
    if opened_at is some(start) {
      if char is '\'' | '’' and not is_wordy(char_at(line, end)) {
        mark(edit is_quoted[start..end])
        opened_at = none
      }
    } else if char is '\'' | '‘' and not is_wordy(char_before(line, at)) {
      opened_at = at
    }
  }
}

fn mark(edit is_quoted: [Bool]) {
  for edit flag in is_quoted { flag = true }
}

fn is_wordy(char: Char?) -> Bool {
  char is some(c) and (unicode.is_letter(c) or unicode.is_digit(c))
}

fn char_at(line: Str, at: Int) -> Char? { (try line.bytes.decode_char(at)).0 }

fn char_before(line: Str, at: Size) -> Char? { line[..at].last_bytes(4).char_list().last() }
