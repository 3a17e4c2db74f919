// Matches one word of a pattern against one word of the line.

import unicode
import ./token { Token }

pub type Placeholder = digits | number | letters | text

// A literal matches in any case. A placeholder takes one or more characters.
pub type Part = literal(Char) | placeholder(Placeholder)

// One way to spell one word.
pub type Spelling = List<Part>

// What a pattern matched: each word in lower case, and each placeholder's text in its own case.
pub data Reading { words: List<Text> = [], captures: List<Text> = [] }

// How much of a token a spelling has to cover.
pub data Edges { latest_start: Size, earliest_end: Size }

// Where a spelling may lie in a token. Its literals may read any character, but its placeholders
// take only those from `capture_start` up to `capture_end`.
data Window { edges: Edges, capture_start: Size, capture_end: Size }

fn Window.allows(self, part: Part, at: Size) -> Bool {
  part is :literal(_) or @capture_start <= at < @capture_end
}

// Reads the word by the first of the spellings that fits. Its placeholders may take the token's
// core, or all that's between a pair of the spelling's own brackets.
pub fn read_word(token: Token, spellings: [Spelling], edges: Edges) -> Reading? {
  core = Window { edges, capture_start: token.core_start, capture_end: token.core_end }
  for spelling in spellings {
    // Most words fail here, which saves building a table. No wider window could help, since a
    // spelling with its own brackets begins with a literal.
    if not can_begin_with(token, spelling[0], core) { continue }

    // The wider windows go first, since a placeholder takes as much as it can. Held to the core,
    // `[<text>]` would read the inner pair of `[[a]]`, and capture `a` in place of `[a]`.
    if not token.around.is_empty() {
      for window in bracketed_windows(token, spelling, edges) {
        if read_in(token, spelling, window) is some(reading) { return reading }
      }
    }

    if read_in(token, spelling, core) is some(reading) { return reading }
  }

  none
}

// The windows that reach beyond the core, in which the spelling's literals read a pair of brackets
// around all its placeholders. The earliest and then the longest comes first.
fn bracketed_windows(token: Token, spelling: Spelling, edges: Edges) -> List<Window> {
  first = spelling.find_where(part => part is :placeholder(_)) else return []
  last = spelling.find_last_where(part => part is :placeholder(_)) else return []
  (head, tail) = (spelling[..=first], spelling[last..])

  var windows = List<Window>()
  for (start, end) in bracketed_extents(token, head, tail, edges) {
    (capture_start, capture_end) = (start + head.size - 1, end - tail.size + 1)
    takes_punctuation = capture_start < token.core_start or capture_end > token.core_end
    if capture_start < capture_end and takes_punctuation {
      covered = Edges { latest_start: start, earliest_end: end }
      windows.push(Window { edges: covered, capture_start, capture_end })
    }
  }

  windows.sort_by(window => (window.capture_start, -window.capture_end))
  windows
}

// Where in the token a spelling could start and end, if a literal in its head and one in its tail
// read a pair of brackets. The head ends with the spelling's first placeholder, and the tail starts
// with its last.
//
// For any two literals, only the outermost pair that fits is listed, or a deep nest would take
// quadratic time. An inner pair can only fit too if both placeholders are <text>, which could take
// the brackets in between as well.
fn bracketed_extents(token: Token, head: [Part], tail: [Part], edges: Edges) -> List<(Int, Int)> {
  var extents = List<(Int, Int)>()

  // These count the characters that the spelling reads outside the pair, one for each literal.
  for chars_before in 0..head.size - 1 {
    for chars_after in 0..tail.size - 1 {
      for pair in reverse token.around {
        (start, end) = (pair.opening - chars_before, pair.closing + 1 + chars_after)
        if start <= edges.latest_start
            and end >= edges.earliest_end
            and match_one_char_each(token, head, start)
            and match_one_char_each(token, tail, end - tail.size) {
          extents.push((start, end))
          break
        }
      }
    }
  }

  extents
}

// Each placeholder takes as much as it can while the rest of the spelling still fits.
fn read_in(token: Token, spelling: Spelling, window: Window) -> Reading? {
  can_finish = finishing_table(token, spelling, window)
  var at = try can_finish[0][..=window.edges.latest_start].find(true)
  var word = "", captures = List<Text>()
  for index, part in spelling {
    part_start = at
    at += 1
    match part {
      // What was typed may differ even in lower case, as the Greek mu does from the micro sign.
      :literal(declared) => word.push_char(declared)
      :placeholder(kind) => {
        while can_finish[index][resumes_at(token, kind, at)] {
          at = resumes_at(token, kind, at) + 1
        }

        capture = text_of(token.chars[part_start..at])
        word.add(capture)
        captures.push(capture)
      }
    }
  }

  Reading { words: [unicode.lower(word)], captures }
}

// Says at [index][at] whether the parts from `index` on match the characters from `at` on. Unlike
// backtracking, this takes linear time on any word.
fn finishing_table(token: Token, spelling: Spelling, window: Window) -> List<List<Bool>> {
  var can_finish = List.filled(spelling.size, List.filled(token.chars.size + 1, false))
  can_finish.push(List.filled_by(token.chars.size + 1, at => at >= window.edges.earliest_end))
  for index, part in reverse spelling {
    for at in reverse 0..token.chars.size {
      can_go_on = can_finish[index + 1][at + 1]
        or (part is :placeholder(kind) and can_finish[index][resumes_at(token, kind, at + 1)])
      can_finish[index][at] =
        can_go_on and window.allows(part, at) and matches_char(token, part, at)
    }
  }

  can_finish
}

// Whether a spelling's first part matches at some place where the spelling may start.
fn can_begin_with(token: Token, part: Part, window: Window) -> Bool {
  for at, _ in token.chars.first_items(window.edges.latest_start + 1) {
    if window.allows(part, at) and matches_char(token, part, at) { return true }
  }

  false
}

// Whether the parts match the characters from `start` on, which may be outside the token.
fn match_one_char_each(token: Token, parts: [Part], start: Int) -> Bool {
  if start < 0 or start + parts.size > token.chars.size { return false }
  for index, part in parts {
    if not matches_char(token, part, start + index) { return false }
  }

  true
}

fn matches_char(token: Token, part: Part, at: Size) -> Bool {
  require at < token.chars.size

  char = token.chars[at]
  match part {
    :literal(declared) => unicode.fold_char(char) == unicode.fold_char(declared)
    :placeholder(:digits | :number) => char is '0'..='9'
    :placeholder(:letters) => token.is_letter[at]
    :placeholder(:text) => true
  }
}

// Where a placeholder that has come as far as `at` looks for its next character. A number steps
// over a point or a comma, so it only gets one that's between two of its own digits.
fn resumes_at(token: Token, kind: Placeholder, at: Size) -> Size {
  if kind is :number and token.chars.get(at) is some('.' | ',') { at + 1 } else { at }
}

pub fn text_of(chars: [Char]) -> Text {
  var text = ""
  for char in chars { text.push_char(char) }
  text
}
