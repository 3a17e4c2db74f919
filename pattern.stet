// Word patterns, such as "<digits>:<digits> am|pm". README.md gives their syntax.

import unicode
import ./spelling { Edges, Part, Placeholder, Reading, Spelling, read_word, text_of }
import ./token { Token }

// Each word has a list of alternative spellings.
pub type Pattern { words: List<List<Spelling>> } where words.size > 0

pub type Mistake =
  | blank
  | empty_alternative
  | unknown_placeholder(Text)
  | unclosed_placeholder
  | unfinished_escape

pub Mistake is Shown {
  fn text(self) -> Text {
    match self {
      :blank => "it has no words"
      :empty_alternative => "a | has nothing on one side"
      :unknown_placeholder(name) => "<{name}> isn't one of <digits>, <number>, <letters> and <text>"
      :unclosed_placeholder => "a < has no >"
      :unfinished_escape => "a word ends in a backslash"
    }
  }
}

pub fn Pattern.new(source: Str) -> Pattern fails Mistake {
  var words = List<List<Spelling>>()
  for word in unicode.words(unicode.nfc(source)) { words.push(read_spellings(word.char_list())) }
  if words.is_empty() { fail :blank }
  Pattern { words }
}

// How many words it reads.
pub fn Pattern.size(self) -> Size { @words.size }

fn read_spellings(chars: [Char]) -> List<Spelling> fails Mistake {
  var spellings = List<Spelling>(), parts = List<Part>(), at = 0
  while at < chars.size {
    match chars[at] {
      '|' => spellings.push(replace(edit parts, []))
      '<' => {
        size = chars[at..].find('>') else fail :unclosed_placeholder
        name = text_of(chars[at + 1..at + size])
        parts.push(:placeholder(Placeholder.from_name(name) else fail :unknown_placeholder(name)))
        at += size
      }
      '\\' => {
        at += 1
        parts.push(:literal(chars.get(at) else fail :unfinished_escape))
      }
      else => parts.push(:literal(chars[at]))
    }

    at += 1
  }

  spellings.push(parts)
  if spellings.any(spelling => spelling.is_empty()) { fail :empty_alternative }
  spellings
}

// Which part of a run of words a pattern is read as. A cue is the first, and its value the last.
pub type Role = whole | first | middle | last

// Matches the pattern against the first of the tokens. Punctuation is ignored only at the outer
// edges of the run, so that it doesn't run from one clause into the next.
pub fn Pattern.read(self, tokens: [Token], role: Role) -> Reading? {
  claim if result is some(reading) { reading.words.size == @words.size <= tokens.size }

  if tokens.size < @words.size { return none }

  var reading = Reading {}
  for index, spellings in @words {
    token = tokens[index]
    is_first = index == 0 and role is :whole | :first
    is_last = index == @words.size - 1 and role is :whole | :last
    edges = Edges {
      latest_start: if is_first { token.core_start } else { 0 },
      earliest_end: if is_last { token.core_end } else { token.chars.size },
    }

    word = try read_word(token, spellings, edges)
    reading.words += word.words
    reading.captures += word.captures
  }

  reading
}
