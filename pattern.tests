fn reading_of(source: Str, line: Str) -> Reading? {
  Pattern.new(source).read(unicode.words(line).map(word => Token.new(word)), :whole)
}

fn captured(source: Str, line: Str) -> Text {
  reading = reading_of(source, line) else return "no match"
  reading.captures.join("|")
}

test captured {
  "noon", "NOON today"                        => ""
  "noon", "noonday"                           => "no match"
  "noon", "afternoon"                         => "no match"
  "next week", "next"                         => "no match"
  "MAÑANA", "man\u{303}ana"                   => ""
  "#<text>", "#Work"                          => "Work"
  "#<text>", "#"                              => "no match"
  "<digits>:<digits> am|pm", "9:05 PM"        => "9|05"
  "<digits>am|<digits>pm", "7pm"              => "7"
  "<digits>", "1.5"                           => "no match"
  "$<number>", "$1,234.50."                   => "1,234.50"
  "<number>", "1..2"                          => "no match"
  "<number>", ".5"                            => "no match"
  "<letters>", "हिंदी"                         => "हिंदी"
  "घर<letters>", "घरों"                        => "\u{94b}\u{902}"
  "<letters>", "r2d2"                         => "no match"
  "<letters>s", "Tuesdays"                    => "Tuesday"
  "<text>-<text>", "a-b-c"                    => "a-b|c"
  `\<<digits>\|\\`, `<3|\`                    => "3"
  "#<text>", "(#work),"                       => "work"
  "<digits> p.m.", "5 p.m.,"                  => "5"
  "<letters> <digits>", "May, 5"              => "no match"
  "<letters> <digits>", "May (5)"             => "no match"
  "<letters> <digits>, <digits>", "May 5, 27" => "May|5|27"
  "!", "!!"                                   => "no match"
  "!!", "!!"                                  => ""
  "<text>", "(!)"                             => "(!)"
  "<digits>", "0123456789"                    => "0123456789"
  "<digits>", "٢"                             => "no match"
  `\A`, "a"                                   => ""
  "ΟΔΟΣ", "οδος"                              => ""
  "next\u{a0}week", "next week"               => ""
}

test "a bracket stays if its partner is in the value, and so does what's between them" {
  expect captured("https://<text>", "https://example.org/Go_(game).") == "example.org/Go_(game)"
  expect captured("#<text>", each("#f(x)", "(#f(x)),")) == "f(x)"
  expect captured("#<text>", "#a[0].") == "a[0]"
  expect captured("#<text>", "#f(x!)") == "f(x!)"
  expect captured("<text>", "[WIP]fix") == "[WIP]fix"
  expect captured("<text>", "¡(¿a?)b!") == "(¿a?)b"
}

test "a bracket at the end of a word is ignored if it has no partner in the value" {
  expect captured("<text>", each("(a)", "[(a)]", "(a", "a)", "(a]")) == "a"
  expect captured("#<text>", "#f(x]") == "f(x"
}

test "between a pattern's own brackets, <text> takes any punctuation" {
  expect captured("[<text>]", "[Yahoo!]") == "Yahoo!"
  expect captured("[<text>]", "[Inc.],") == "Inc."
  expect captured("[<text>]", "[main()]") == "main()"
  expect captured("[<text>]", "[(a)b]") == "(a)b"
  expect captured("[<text>]", "[[a]]") == "[a]"
  expect captured("(<text>)", each("(U.S.)", "(U.S.))")) == "U.S."
}

test "a pattern's own brackets have to be one pair, in one word" {
  expect captured("[<text>]", "[a]]") == "a"
  expect captured(each("<text>", "[<text>"), "[Yahoo!]") == "Yahoo"
  expect captured("[<text>)", "[Yahoo!)") == "no match"
  expect captured("[<text> <text>]", "[Yahoo Inc.]") == "no match"
}

test "a number doesn't begin or end with a point or a comma" {
  expect captured("<number><text>", "1.5") == "1|.5"
  expect captured("<number><text>", "1,250,5") == "1,250|,5"
  expect captured("<digits><number>", "1.5") == "no match"
  expect captured("v1<number>", "v1.5") == "no match"
}

test "a keycap emoji has no letters in it" {
  expect captured("<number><letters>", "1\u{fe0f}\u{20e3}") == "no match"
  expect captured("#<letters>", "#\u{fe0f}\u{20e3}") == "no match"
}

test "each combining mark counts as a letter exactly if it's on one" {
  (base, is_letter) = each(("", false), ("x1", false), ("x❤", false), ("xa", true), ("xक", true))
  for code in 0..=0x10ffff {
    mark = Char.of(u32(code)) else continue
    if not unicode.category(mark).label.starts_with("M") { continue }
    for word in ["{base}{mark}", "{base}{mark}{mark}"] {
      expect (word, reading_of("<letters>", word) is not none) == (word, is_letter)
      expect (word, reading_of("<text><letters>", word) is not none) == (word, is_letter)
    }
  }
}

test "the words are in lower case, without the punctuation around the match" {
  expect reading_of("next <letters>", "(Next Friday),")?.words == ["next", "friday"]
}

test "each mark that a sentence puts before a match is ignored there, and only there" {
  mark = each("(", "[", "¿", "¡")
  expect captured("<text>", "{mark}{mark}noon") == "noon"
  expect captured("<text>", "noon{mark}") == "noon{mark}"
  expect captured("high noon", "{mark}high noon") == ""
  expect captured("high noon", "high {mark}noon") == "no match"
}

test "each mark that a sentence puts after a match is ignored there, and only there" {
  mark = each(".", ",", ";", ":", "!", "?", "…", ")", "]")
  expect captured("<text>", "noon{mark}{mark}") == "noon"
  expect captured("<text>", "{mark}noon") == "{mark}noon"
  expect captured("high noon", "high noon{mark}") == ""
  expect captured("high noon", "high{mark} noon") == "no match"
}

test "a mark is ignored only at an outer edge of the run that the pattern is part of" {
  role = each(Role.all)
  noon = Pattern.new("noon")
  expect noon.read([Token.new("noon")], role) is not none
  expect (noon.read([Token.new("(noon")], role) is not none) == (role is :whole | :first)
  expect (noon.read([Token.new("noon)")], role) is not none) == (role is :whole | :last)
}

test "a mark around a pattern's own brackets is ignored only at an outer edge of the run" {
  role = each(Role.all)
  note = Pattern.new("[<text>]")
  expect note.read([Token.new("[a!]")], role)?.captures == ["a!"]
  expect (note.read([Token.new("([a!]")], role) is not none) == (role is :whole | :first)
  expect (note.read([Token.new("[a!],")], role) is not none) == (role is :whole | :last)
}

test "no other mark is ignored" {
  mark = each(`"#$%&'*+-/<=>@\^_{|}~–—«»。`.char_list())
  expect captured("<text>", "{mark}noon{mark}") == "{mark}noon{mark}"
}

test "an accent counts, but not whether it's one character or two, in the pattern or the line" {
  source = each("café", "cafe\u{301}")
  typed = each("CAFÉ", "CAFE\u{301}")
  expect reading_of(source, typed)?.words == ["café"]
  expect captured("<text>", typed) == "CAFÉ"
  expect captured(source, "cafe") == "no match"
  expect captured("cafe", typed) == "no match"
}

test "a literal is read as the same word, in whichever case it was typed" {
  for pair in unicode.case_pairs().chunks(2) {
    words = pair.map(code => "a{Char.of(u32(code)) else panic("a character")}")
    expected = unicode.lower(unicode.nfc(words[0]))
    expect (words, reading_of(words[0], words[1])?.words) == (words, [expected])
  }
}

test "a word is read by the first of its spellings that fits" {
  expect captured("<digits>h|<text>", "12h") == "12"
  expect captured("<text>|<digits>h", "12h") == "12h"
  expect captured("<digits>h|<text>", "12m") == "12m"
}

test "a mistake in a pattern is named" {
  expect Pattern.new(" ") fails :blank
  expect Pattern.new(each("a|", "|a", "a | b")) fails :empty_alternative
  expect Pattern.new("<digit>") fails :unknown_placeholder("digit")
  expect Pattern.new("<digits") fails :unclosed_placeholder
  expect Pattern.new(`a\ b`) fails :unfinished_escape
}

test "a long word that almost matches doesn't make the matcher backtrack" {
  expect captured("<text>-<text>-<text>-<text>x", "-".repeat(20_000)) == "no match"
}

// Every word of just `size` of these characters.
fn all_words(alphabet: Str, size: Size) -> List<Text> {
  var words: List<Text> = [""]
  for _ in 0..size {
    words = words.flat_map(word => alphabet.char_list().map(char => "{word}{char}"))
  }

  words
}

// Whether the word's brackets all nest, taking its other characters to be `a` and `!`.
fn is_balanced(word: Str) -> Bool {
  var brackets = word.replace("a", "").replace("!", "")
  for _ in 0..word.size { brackets = brackets.replace("()", "").replace("[]", "") }
  brackets.is_empty()
}

// Unlike the model, this knows no rules. It only remembers which part the writer meant.
test "a value whose brackets balance is captured whole, whatever the sentence puts around it" {
  (before, after) = each(("", ""), ("", "."), ("(", "),"), ("[(", ")]"), ("¿[", ""), ("", "!)]"))
  for value in all_words("a!()[]", each(1..=6)) {
    if not is_balanced(value) or value.ends_with("!") { continue }
    expect captured("#<text>", "{before}#{value}{after}") == value

    // With no # before it, a pair around all of it would be the sentence's.
    is_wrapped = value[0] is '(' | '[' and is_balanced(value[1..value.size - 1])
    if not is_wrapped { expect captured("<text>", "{before}{value}{after}") == value }
  }
}

test "whatever a writer puts in a pattern's own brackets is captured, if its brackets balance" {
  (opening, closing) = each(("[", "]"), ("(", ")"), ("[[", "]]"), ("#(", ")!"), ("¡(", ")"))
  (before, after) = each(("", ""), ("", ","), ("¿", "?)]"))
  for value in all_words("a!¡()[]", each(1..=5)) {
    if not value.has('a') or not is_balanced(value.replace("¡", "")) { continue }
    expect captured("{opening}<text>{closing}", "{before}{opening}{value}{closing}{after}") == value
  }
}

table Piece  | source: Str {
  a          | "a"
  one        | "1"
  point      | "."
  round      | "("
  round_end  | ")"
  square     | "["
  square_end | "]"
  digits     | "<digits>"
  number     | "<number>"
  letters    | "<letters>"
  text       | "<text>"
}

type Pieces = List<Piece> where 1 <= it.size <= 4

const keyboard = "a1-A.()[]".char_list()
type Key = Size where it < keyboard.size
type Keys = List<Key> where 1 <= it.size <= 7

test "a word is read as plain backtracking reads it" (pieces: Pieces, keys: Keys) {
  expect_backtracking(pieces, keys.map(key => "{keyboard[key]}").join(""))
}

// Generated words seldom fit their patterns, so these are all tried.
test "each short word is read as plain backtracking reads it" {
  pieces: List<Piece> = [each(Piece.all), each(Piece.all)]
  for word in all_words("a1-A.(", 3) {
    for size in 1..=2 {
      expect_backtracking(pieces[..size], word)
      expect_backtracking(pieces[..size], "{word[..1]}1{word[1..]}")
      expect_backtracking(pieces[..size], "1.{word}")
    }
  }
}

test "each short word of brackets is read as backtracking reads it, however they pair up" {
  pieces: List<Piece> = each([:text], [:a, :text], [:round, :text], [:text, :square_end])
  for word in all_words("a.()[]", each(1..=6)) { expect_backtracking(pieces, word) }
}

test "a pattern with its own brackets reads each short word as backtracking does" {
  pieces: List<Piece> = each(
    [:square, :text, :square_end],
    [:square, :square, :text, :square_end],
    [:square, :text, :square_end, :square_end],
    [:square, :square, :text, :square_end, :square_end],
    [:round, :square, :text, :round_end, :square_end],
    [:square, :letters, :text, :square_end],
    [:square, :text, :letters, :square_end, :point],
    [:square, :text, :point, :text, :square_end],
    [:round, :text, :round, :text, :round_end],
    [:text, :round, :text, :round_end],
    [:round, :text, :round_end, :text],
  )
  for word in all_words("a.()[]", each(3..=6)) { expect_backtracking(pieces, word) }
}

test "brackets that cross are read as the model does" {
  expect_backtracking([:round, :text, :round_end, :square_end], "(a[)])]")
  expect captured("<text>(<text>)", "[(a]b!)") == "no match"
}

fn expect_backtracking(pieces: [Piece], word: Str) {
  source = pieces.map(piece => piece.source).join("")
  core = core_of(word)
  var expected: List<Text>? = none
  for first in 0..=core.0 {
    expected = expected else backtrack(pieces, word, [first], core)
  }

  expect (source, word, reading_of(source, word)?.captures) == (source, word, expected)
}

// Punctuation at the ends is ignored, unless it's all that there is, or it's part of a pair with a
// bracket in the rest.
fn core_of(word: Str) -> (Int, Int) {
  var start = 0, end = word.size
  while word.get(start) is some('(' | '[') { start += 1 }
  while word.get(end - 1) is some('.' | ')' | ']') { end -= 1 }
  if start >= end { return (0, word.size) }

  var core = (start, end)
  for at in start..end {
    for other in 0..start {
      if is_pair(word, other, at) and other < core.0 { core.0 = other }
    }

    for other in end..word.size {
      if is_pair(word, at, other) and other >= core.1 { core.1 = other + 1 }
    }
  }

  core
}

// Whether `last` is the first place from `first` on where as many have been closed as opened.
fn is_pair(word: Str, first: Int, last: Int) -> Bool {
  if "{word[first..=first]}{word[last..=last]}" is not "()" | "[]" { return false }
  var depth = 0
  for at in first..=last {
    if word[at] == word[first] { depth += 1 }
    if word[at] == word[last] { depth -= 1 }
    if depth == 0 { return at == last }
  }

  false
}

// Tries each way to go on, with the longest first. `cuts` has where each piece so far starts, and
// where the last one ends.
fn backtrack(pieces: [Piece], word: Str, cuts: [Int], core: (Int, Int)) -> List<Text>? {
  at = cuts[cuts.size - 1]
  piece = pieces.get(cuts.size - 1) else return captures_of(pieces, word, cuts, core)
  for end in reverse at + 1..word.size + 1 {
    taken = word[at..end]
    does_fit = match piece {
      :digits => taken == "1".repeat(taken.size)
      :number => taken.split('.').all(run => not run.is_empty() and run == "1".repeat(run.size))
      :letters => taken.lower_ascii() == "a".repeat(taken.size)
      :text => true
      else => taken.lower_ascii() == piece.source
    }

    if does_fit and backtrack(pieces, word, cuts + [end], core) is some(captures) {
      return captures
    }
  }

  none
}

// A reading has to cover the core. What it captures has to be all in the core, or all between a
// pair of brackets that its literals read.
fn captures_of(pieces: [Piece], word: Str, cuts: [Int], core: (Int, Int)) -> List<Text>? {
  if cuts[pieces.size] < core.1 { return none }

  var literals = List<Int>(), captured = List<Int>(), captures = List<Text>()
  for index, piece in pieces {
    if piece is :digits | :number | :letters | :text {
      for at in cuts[index]..cuts[index + 1] { captured.push(at) }
      captures.push(word[cuts[index]..cuts[index + 1]])
    } else {
      literals.push(cuts[index])
    }
  }

  is_allowed = captured.all(at => core.0 <= at < core.1) or literals.any(first => {
    literals.any(last => is_pair(word, first, last) and captured.all(at => first < at < last))
  })

  if is_allowed { captures } else { none }
}
