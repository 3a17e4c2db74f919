// Which separators the matches take.

import quickentry { Field, Hint, Parser, Phrase, Span }
import ./helpers { outline, plain }

fn read_number(phrase: Phrase) -> Int? { phrase.captures[0].to_int() }

fn number() -> Field<Int> {
  Field { name: "number", patterns: ["<digits>"], score: 1, convert: read_number, can_repeat: true }
}

fn separated(line: Str, separators: [Text] = ["-", "|"], dismissed: [Span] = []) -> Text {
  outline(Parser<Int>.new([number()], separators).parse(line, dismissed), line)
}

test separated {
  ""              => ""
  "- a - b -"     => "- a - b -"
  "a - 1 | 2"     => "a[- 1][| 2]"
  "a - 1 - b"     => "a - b[- 1]"
  "a - - 1"       => "a -[- 1]"
  "a 1 -"         => "a -[1]"
  "a  -\t 1"      => "a[-\t 1]"
  "1 - a"         => "a[1 -]"
  "1 - - a"       => "- a[1 -]"
  "- 1 -"         => "[- 1 -]"
  "- - 1 - a"     => "- - a[- 1]"
  "1 2 - a"       => "a[1][2 -]"
  "1 | 2 | a"     => "a[1][| 2 |]"
  "1 - - 2 - a"   => "a[1 -][- 2 -]"
  "1 - - - 2 - a" => "- - a[1 -][- 2]"
  "1 - a 2 - b"   => "a - b[1 -][2]"
}

test "there are no separators unless they're listed" {
  expect Parser<Int>.new([number()]).parse("1 - a - 2").title == "- a -"
}

test "a separator is exactly a listed word" {
  word = each("--", "-,", "(-)", "–", "X", "e\u{301}")
  expect separated("1 {word} a {word} 2", ["-", "x", "é", "", "a -"]) == "{word} a {word}[1][2]"
  expect separated("1 x a é 2", ["-", "x", "é"]) == "a[1 x][é 2]"
}

test "a quoted separator stays in the title" {
  expect separated(`1 "-" a "-" 2`, ["-", `"-"`]) == `"-" a "-"[1][2]`
  expect separated("1 « a » 2", ["«", "»", "« a »"]) == "« a »[1][2]"
  expect separated("1 «", ["«"]) == "«[1]"
  expect separated("Home » 2", ["»"]) == "Home[» 2]"
}

test "a separator stays if it's dismissed, or the space between it and the match is" {
  at = each(2, 3)
  expect separated("a - 1", dismissed: [Span { start: at, end: at + 1 }]) == "a -[1]"
  expect separated("1 - a", dismissed: [Span { start: at - 1, end: at }]) == "- a[1]"
}

test "a dismissed space on a separator's far side doesn't keep it" {
  expect separated("a - 1", dismissed: [Span { start: 1, end: 2 }]) == "a[- 1]"
  expect separated("1 - 2", dismissed: [Span { start: 3, end: 4 }]) == "[1 -][2]"
}

test "dismissing a match gives its separators back to the title, and not to its neighbors" {
  line = "1 | 2 | a 3"
  clicked = Parser<Int>.new([number()], ["|"]).parse(line).matches[1].span
  expect separated(line, dismissed: [clicked]) == "| 2 | a[1][3]"
}

test "a separator can be a cue, and the match takes the one before that" {
  (separators, title, start): (List<Text>, Str, Size) = each((["-"], "a", 2), ([], "a -", 4))
  field = Field { ..number(), cues: ["-"], can_repeat: false }
  entry = Parser<Int>.new([field], separators).parse("a - - 5")
  expect entry.title == title
  expect entry.matches.map(each => (each.value, each.span, each.score))
    == [(5, Span { start, end: 7 }, 2)]
}

test "a value in its pattern's brackets takes a cue and a separator, unless more brackets part them" {
  (line, title, span, score) = each(
    ("call - re [Yahoo!], ok", "call ok", Span { start: 5, end: 19 }, 2),
    ("call - re ([Yahoo!]) ok", "call - re ok", Span { start: 10, end: 20 }, 1),
  )
  note = Field { ..plain("note", ["[<text>]"]), cues: ["re"] }
  entry = Parser<Phrase>.new([note], ["-"]).parse(line)
  expect entry.title == title
  expect entry.matches.map(each => (each.value.captures, each.span, each.score))
    == [(["Yahoo!"], span, score)]
}

test "a separator that a pattern read isn't taken again" {
  entry =
    Parser<Int>.new([Field { ..number(), patterns: ["<digits> -"] }], ["-"]).parse("1 - 2 - -")
  expect entry.matches.map(each => (each.span.start, each.span.end)) == [(0, 3), (4, 9)]
}

test "a hint reads a separator, and doesn't look past one" {
  hints: List<Hint> = [
    Hint { pattern: "-", side: :before, points: 2 },
    Hint { pattern: "a", side: :before, points: 10 },
  ]

  entry = Parser<Int>.new([Field { ..number(), hints }], ["-"]).parse("a - 5")
  expect (entry.title, entry.matches.map(each => each.score)) == ("a", [3])
}

fn read_words(phrase: Phrase) -> Text? { phrase.words.join(" ") }

fn single_number() -> Field<Text> {
  Field { name: "number", patterns: ["<digits>"], score: 1, convert: read_words }
}

// Gives the title and the match each time, as the user dismisses one match after another.
fn dismiss_each(field: Field<Text>, line: Str) -> List<Text> {
  parser = Parser<Text>.new([field], ["-"])
  var seen = List<Text>(), dismissed = List<Span>()
  loop {
    entry = parser.parse(line, dismissed)
    found = entry.matches.first() else return seen
    typed = line[found.span.start..found.span.end]
    seen.push("{entry.title}[{found.value} from {typed} = {found.score}]")
    dismissed.push(found.span)
  }
}

test "a match leaves a separator that another could read as its sign" {
  signed = Field { ..single_number(), patterns: ["<digits>", "- <digits>"] }
  expect dismiss_each(signed, "9 - 7") == ["- 7[9 from 9 = 1]", "9[- 7 from - 7 = 1]"]
}

test "a match leaves a separator that another could take as its cue" {
  cued = Field { ..single_number(), cues: ["-"], needs_cue: each(false, true) }
  expect dismiss_each(cued, "- 9 - 7") == ["- 7[9 from - 9 = 2]", "- 9[7 from - 7 = 2]"]
  expect dismiss_each(cued, "- 9 - lunch") == ["lunch[9 from - 9 - = 2]"]
}

fn refuse_sign(phrase: Phrase) -> Text? {
  if phrase.pattern == 0 { read_words(phrase) } else { none }
}

fn rate_sign(phrase: Phrase, _value: Text, points: Int) -> Int { phrase.pattern * points }

test "a match that couldn't have been chosen keeps no separator in the title" {
  signed = Field { ..single_number(), patterns: ["<digits>", "- <text>"] }
  (field, line, dismissed): (Field<Text>, Str, List<Span>) = each(
    (Field { ..signed, convert: refuse_sign }, "9 - a", []),
    (Field { ..signed, rating: rate_sign(_, _, -2) }, "9 - a", []),
    (Field { ..signed, rating: rate_sign(_, _, Int.max_value()) }, "9 - a", []),
    (signed, `9 - "a"`, []),
    (signed, "9 - a", [Span { start: 4, end: 5 }]),
    (signed, "9 - a", [Span { start: 3, end: 4 }]),
  )
  expect Parser<Text>.new([field], ["-"]).parse(line, dismissed).title == line[4..]
}
