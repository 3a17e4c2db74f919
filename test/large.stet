// Parses lines far larger than anyone would type, and checks each answer's size.

import quickentry { Field, Hint, Parser, Phrase, Side, Span }

fn first_capture(phrase: Phrase) -> Text? { phrase.captures[0] }

// Single-valued fields that all want the same words, which is the worst case for the search.
fn rivals(count: Size) -> Parser<Text> {
  Parser<Text>.new(List.filled_by(count, index => {
    Field { name: "{index}", patterns: ["<number>"], score: 1, convert: first_capture }
  }))
}

// Single-valued fields that each have a prefix of their own, and a repeatable tag.
fn labeled(count: Size, separators: [Text] = []) -> Parser<Text> {
  var fields = List.filled_by(count, index => {
    Field { name: "{index}", patterns: ["f{index}:<text>"], score: 2, convert: first_capture }
  })

  fields.push(Field {
    name: "tag",
    patterns: ["#<text>"],
    score: 1,
    convert: first_capture,
    can_repeat: true,
  })

  Parser<Text>.new(fields, separators)
}

fn rate_size(_phrase: Phrase, value: Text) -> Int { value.size }

// A repeatable number, whose hints read whatever is beside it, and rule it out after "table".
fn hinted() -> Parser<Text> {
  hints = Side.all.map(side => Hint { pattern: "<text>", side, points: 5 })
  Parser<Text>.new([
    Field {
      name: "number",
      patterns: ["<digits>"],
      cues: ["for"],
      cue_score: 0,
      score: 0,
      convert: first_capture,
      can_repeat: true,
      rating: rate_size,
      hints: hints + [Hint { pattern: "table", side: :before, points: -20 }],
    },
  ])
}

fn labels(count: Size) -> Text { List.filled_by(count, index => "f{index}:x ").join("") }

fn run(case: Str, parser: Parser<Text>, line: Str, match_count: Size, dismissed: [Span] = []) {
  started = Clock.monotonic()
  found = parser.parse(line, dismissed).matches.size
  Console.print("{case}: {line.size} bytes in {Clock.monotonic() - started}")
  if found != match_count { panic("{case}: {found} matches, and not {match_count}") }
}

// Dismissing half of the matches should save time. Comparing each match with each dismissal would
// take some hundred times as long, so the limit leaves plenty of room for a busy machine.
fn run_with_many_dismissals() {
  line = "#a #b ".repeat(150_000)
  dismissed = List.filled_by(150_000, index => Span { start: 6 * index, end: 6 * index + 2 })

  started = Clock.monotonic()
  run("300,000 tags", labeled(0), line, 300_000)
  between = Clock.monotonic()
  run("300,000 tags, half of them dismissed", labeled(0), line, 150_000, dismissed.reversed())
  if Clock.monotonic() - between > (between - started) * 10 { panic("dismissals are too slow") }
}

// Ten times the line should take ten times as long. Looking through it for each match's hints would
// take a hundred times.
fn run_with_many_hints() {
  phrase = "table for 2 lunch for 3 "

  started = Clock.monotonic()
  run("10,000 hinted numbers", hinted(), phrase.repeat(5000), 5000)
  between = Clock.monotonic()
  run("100,000 hinted numbers", hinted(), phrase.repeat(50_000), 50_000)
  if Clock.monotonic() - between > (between - started) * 50 { panic("hints are too slow") }
}

// The tags take every dash, so the front of the title moves past each of them in turn. Looking for
// it from the start each time would make ten times the line take a hundred times as long.
fn run_with_many_separators() {
  parser = labeled(0, ["-"])
  phrase = "- #a - "

  started = Clock.monotonic()
  run("20,000 tags between dashes", parser, phrase.repeat(20_000), 20_000)
  between = Clock.monotonic()
  run("200,000 tags between dashes", parser, phrase.repeat(200_000), 200_000)
  if Clock.monotonic() - between > (between - started) * 50 { panic("separators are too slow") }
  if parser.parse(phrase.repeat(200_000)).title != "" { panic("a dash was left in the title") }
}

// Each pair of the nest could be the pattern's own. Reading the word again for each would make ten
// times the nest take a hundred times as long.
fn run_with_deep_brackets() {
  field = Field {
    name: "note",
    patterns: ["[<text>:<text>]", "[<text>]"],
    score: 1,
    convert: first_capture,
  }

  parser = Parser<Text>.new([field])

  started = Clock.monotonic()
  run("50,000 nested brackets", parser, "{"[".repeat(50_000)}a!{"]".repeat(50_000)}", 1)
  between = Clock.monotonic()
  run("500,000 nested brackets", parser, "{"[".repeat(500_000)}a!{"]".repeat(500_000)}", 1)
  if Clock.monotonic() - between > (between - started) * 50 { panic("brackets are too slow") }
}

fn main() {
  run("an everyday line", labeled(4), "lunch with Sam {labels(3)} #work", 4)
  run("pasted text", labeled(5), "some words and a #tag {labels(5)}".repeat(20_000), 20_005)
  run("one long word", labeled(5), "#".repeat(1_000_000), 1)
  run("nested quotes", labeled(5), "“#a ".repeat(200_000), 0)
  run("nested marks of other languages", labeled(5), "»#a ”#a ‚#a ›#a ".repeat(50_000), 0)
  run("nested single quotes", labeled(5), "'a ".repeat(200_000) + "#a' ".repeat(200_000), 0)
  run("200 fields, once each", labeled(200), labels(200), 200)
  run("16 fields, twice each", labeled(16), labels(16).repeat(2), 16)
  run("5 rivals for 10,000 numbers", rivals(5), "1 ".repeat(10_000), 5)
  run("12 rivals for 20 numbers", rivals(12), "1 ".repeat(20), 12)
  run("a hint that reads one long word", hinted(), "1 {"a".repeat(1_000_000)} 2", 2)
  run_with_many_dismissals()
  run_with_many_hints()
  run_with_many_separators()
  run_with_deep_brackets()
}
