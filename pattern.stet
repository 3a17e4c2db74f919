// Word patterns, such as "<digits>:<digits> am|pm". README.md gives their syntax.

import unicode
import ./punctuation { Brackets }

type Placeholder = digits | number | letters | text

// A literal matches in any case. A placeholder takes one or more characters.
type Part = literal(Char) | placeholder(Placeholder)

// One way to spell one word.
type Spelling = List<Part>

// Each word has a list of alternative spellings.
pub type Pattern { words: List<List<Spelling>> } where words.size > 0

pub type Mistake =
  | blank
  | empty_alternative
  | unknown_placeholder(Text)
  | unclosed_placeholder
  | unfinished_escape

pub Mistake is Shown {
  fn text(self) -> Text {
    match self {
      :blank => "it has no words"
      :empty_alternative => "a | has nothing on one side"
      :unknown_placeholder(name) => "<{name}> isn't one of <digits>, <number>, <letters> and <text>"
      :unclosed_placeholder => "a < has no >"
      :unfinished_escape => "a word ends in a backslash"
    }
  }
}

pub fn Pattern.new(source: Str) -> Pattern fails Mistake {
  var words = List<List<Spelling>>()
  for word in unicode.words(unicode.nfc(source)) { words.push(read_spellings(word.char_list())) }
  if words.is_empty() { fail :blank }
  Pattern { words }
}

// How many words it reads.
pub fn Pattern.size(self) -> Size { @words.size }

fn read_spellings(chars: [Char]) -> List<Spelling> fails Mistake {
  var spellings = List<Spelling>(), parts = List<Part>(), at = 0
  while at < chars.size {
    match chars[at] {
      '|' => spellings.push(replace(edit parts, []))
      '<' => {
        size = chars[at..].find('>') else fail :unclosed_placeholder
        name = text_of(chars[at + 1..at + size])
        parts.push(:placeholder(Placeholder.from_name(name) else fail :unknown_placeholder(name)))
        at += size
      }
      '\\' => {
        at += 1
        parts.push(:literal(chars.get(at) else fail :unfinished_escape))
      }
      else => parts.push(:literal(chars[at]))
    }

    at += 1
  }

  spellings.push(parts)
  if spellings.any(spelling => spelling.is_empty()) { fail :empty_alternative }
  spellings
}

// A word of the line, ready to be matched. Its core is what's left without the punctuation that a
// sentence puts around it. A placeholder can take only that, unless the pattern reads one of the
// pairs of brackets `around` it, which are in the order that they close.
pub type Token {
  chars: List<Char>,
  is_letter: List<Bool>,
  core_start: Size,
  core_end: Size,
  around: List<Brackets>,
} where core_start <= core_end <= chars.size and is_letter.size == chars.size

pub fn Token.new(word: Str) -> Token {
  chars = unicode.nfc(word).char_list()
  is_letter = letters_in(chars)
  (start, end) = trimmed(chars)

  // A pair with a bracket in the word itself belongs to it, as in "f(x)" and "[WIP]fix".
  var core_start = start, core_end = end, around = List<Brackets>()
  for pair in punctuation.brackets_in(chars) {
    if start <= pair.opening < end or start <= pair.closing < end {
      core_start = min(core_start, pair.opening)
      core_end = max(core_end, pair.closing + 1)
    } else {
      around.push(pair)
    }
  }

  Token { chars, is_letter, core_start, core_end, around }
}

// Where a word starts and ends without the punctuation at its ends.
fn trimmed(chars: [Char]) -> (Size, Size) {
  start = chars.find_where(char => not punctuation.is_leading(char)) else 0
  last = chars.find_last_where(char => not punctuation.is_trailing(char))

  // A word such as "!!" is all punctuation, so none of it is ignored.
  if last is some(at) and start <= at { (start, at + 1) } else { (0, chars.size) }
}

// A combining mark is part of a letter only if it's on one. Those in a keycap emoji aren't.
fn letters_in(chars: [Char]) -> List<Bool> {
  var is_letter = List.filled(chars.size, false), is_on_letter = false
  for at, char in chars {
    if not unicode.category(char).label.starts_with("M") { is_on_letter = unicode.is_letter(char) }
    is_letter[at] = is_on_letter
  }

  is_letter
}

// What a pattern matched: each word in lower case, and each placeholder's text in its own case.
pub data Reading { words: List<Text> = [], captures: List<Text> = [] }

// Which part of a run of words a pattern is read as. A cue is the first, and its value the last.
pub type Role = whole | first | middle | last

// Matches the pattern against the first of the tokens. Punctuation is ignored only at the outer
// edges of the run, so that it doesn't run from one clause into the next.
pub fn Pattern.read(self, tokens: [Token], role: Role) -> Reading? {
  claim if result is some(reading) { reading.words.size == @words.size <= tokens.size }

  if tokens.size < @words.size { return none }

  var reading = Reading {}
  for index, spellings in @words {
    token = tokens[index]
    is_first = index == 0 and role is :whole | :first
    is_last = index == @words.size - 1 and role is :whole | :last
    edges = Edges {
      latest_start: if is_first { token.core_start } else { 0 },
      earliest_end: if is_last { token.core_end } else { token.chars.size },
    }

    word = try token.read_any(spellings, edges)
    reading.words += word.words
    reading.captures += word.captures
  }

  reading
}

// How much of a token a spelling has to cover.
data Edges { latest_start: Size, earliest_end: Size }

fn Token.read_any(self, spellings: [Spelling], edges: Edges) -> Reading? {
  for spelling in spellings {
    if @read_in_brackets(spelling, edges) is some(reading) { return reading }
    if @read(spelling, edges) is some(reading) { return reading }
  }

  none
}

// Reads the word with a pair of its brackets as the spelling's own, which lets the placeholders
// between them take punctuation.
fn Token.read_in_brackets(self, spelling: Spelling, edges: Edges) -> Reading? {
  if @around.is_empty() { return none }

  first = try spelling.find_where(part => part is :placeholder(_))
  last = try spelling.find_last_where(part => part is :placeholder(_))
  (head, tail) = (spelling[..=first], spelling[last..])
  for (start, end) in @bracketed_extents(head, tail, edges) {
    (core_start, core_end) = (start + first, end - tail.size + 1)
    takes_punctuation = core_start < @core_start or core_end > @core_end
    if core_start >= core_end or not takes_punctuation { continue }

    widened = Token { ..copy self, core_start, core_end }
    if widened.read(spelling, Edges { latest_start: start, earliest_end: end }) is some(reading) {
      return reading
    }
  }

  none
}

// Where a spelling could start and end, if a literal in its head and one in its tail read a pair of
// brackets, with the earliest and then the longest first. The head ends with the spelling's first
// placeholder, and the tail starts with its last.
//
// For any two literals, only the outermost pair that fits is listed, or a deep nest would take
// quadratic time. An inner pair can only fit too if both placeholders are <text>, which could take
// the brackets in between as well.
fn Token.bracketed_extents(self, head: [Part], tail: [Part], edges: Edges) -> List<(Int, Int)> {
  var extents = List<(Int, Int)>()
  for opening in 0..head.size - 1 {
    for closing in 1..tail.size {
      for pair in reverse @around {
        (start, end) = (pair.opening - opening, pair.closing - closing + tail.size)
        if start <= edges.latest_start
            and end >= edges.earliest_end
            and @has_run(head, start)
            and @has_run(tail, end - tail.size) {
          extents.push((start, end))
          break
        }
      }
    }
  }

  extents.sorted_by(((start, end)) => (start, -end))
}

// Whether each part could take one character from `start` on, in the core or not.
fn Token.has_run(self, parts: [Part], start: Int) -> Bool {
  if start < 0 or start + parts.size > @chars.size { return false }
  for index, part in parts {
    if not @is_kind(part, start + index) { return false }
  }

  true
}

// Each placeholder takes as much as it can while the rest of the spelling still fits.
fn Token.read(self, spelling: Spelling, edges: Edges) -> Reading? {
  // Most words fail here, which saves building the table.
  if not @fits_by(spelling[0], edges.latest_start) { return none }

  can_finish = @finishing_table(spelling, edges.earliest_end)
  var at = try can_finish[0][..=edges.latest_start].find(true)
  var word = "", captures = List<Text>()
  for index, part in spelling {
    part_start = at
    at += 1
    match part {
      // What was typed may differ even in lower case, as the Greek mu does from the micro sign.
      :literal(declared) => word.push_char(declared)
      :placeholder(kind) => {
        while can_finish[index][@resumes_at(kind, at)] { at = @resumes_at(kind, at) + 1 }
        capture = text_of(@chars[part_start..at])
        word.add(capture)
        captures.push(capture)
      }
    }
  }

  Reading { words: [unicode.lower(word)], captures }
}

// Says at [index][at] whether the parts from `index` on match the characters from `at` on. Unlike
// backtracking, this takes linear time on any word.
fn Token.finishing_table(self, spelling: Spelling, earliest_end: Size) -> List<List<Bool>> {
  var can_finish = List.filled(spelling.size, List.filled(@chars.size + 1, false))
  can_finish.push(List.filled_by(@chars.size + 1, at => at >= earliest_end))
  for index, part in reverse spelling {
    for at in reverse 0..@chars.size {
      can_go_on = can_finish[index + 1][at + 1]
        or (part is :placeholder(kind) and can_finish[index][@resumes_at(kind, at + 1)])
      can_finish[index][at] = can_go_on and @fits(part, at)
    }
  }

  can_finish
}

fn Token.fits_by(self, part: Part, latest: Size) -> Bool {
  for at, _ in @chars.first_items(latest + 1) {
    if @fits(part, at) { return true }
  }

  false
}

fn Token.fits(self, part: Part, at: Size) -> Bool {
  (part is :literal(_) or @core_start <= at < @core_end) and @is_kind(part, at)
}

fn Token.is_kind(self, part: Part, at: Size) -> Bool {
  require at < @chars.size

  char = @chars[at]
  match part {
    :literal(declared) => unicode.fold_char(char) == unicode.fold_char(declared)
    :placeholder(:digits | :number) => char is '0'..='9'
    :placeholder(:letters) => @is_letter[at]
    :placeholder(:text) => true
  }
}

// Where a placeholder that has come as far as `at` looks for its next character. A number steps
// over a point or a comma, so it only gets one that's between two of its own digits.
fn Token.resumes_at(self, kind: Placeholder, at: Size) -> Size {
  if kind is :number and @chars.get(at) is some('.' | ',') { at + 1 } else { at }
}

fn text_of(chars: [Char]) -> Text {
  var text = ""
  for char in chars { text.push_char(char) }
  text
}
