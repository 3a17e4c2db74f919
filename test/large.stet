// Parses lines far larger than anyone would type, and checks each answer's size.

import quickentry { Field, FieldError, Hint, Parser, Phrase, Side, Span }

fn first_capture(phrase: Phrase) -> Text? { phrase.captures[0] }

// Single-valued fields that all want the same words, which is the worst case for the search.
fn rivals(count: Size) -> Parser<Text> {
  Parser<Text>.new(List.filled_by(count, index => {
    Field { name: "{index}", patterns: ["<number>"], score: 1, convert: first_capture }
  }))
}

// Single-valued fields that each have a prefix of their own, and a repeatable tag.
fn labeled(count: Size, separators: [Text] = []) -> Parser<Text> {
  var fields = List.filled_by(count, index => {
    Field { name: "{index}", patterns: ["f{index}:<text>"], score: 2, convert: first_capture }
  })

  fields.push(Field {
    name: "tag",
    patterns: ["#<text>"],
    score: 1,
    convert: first_capture,
    can_repeat: true,
  })

  Parser<Text>.new(fields, separators)
}

fn rate_size(_phrase: Phrase, value: Text) -> Int { value.size }

// A repeatable number, whose hints read whatever is beside it, and rule it out after "table".
fn hinted() -> Parser<Text> {
  hints = Side.all.map(side => Hint { pattern: "<text>", side, points: 5 })
  Parser<Text>.new([
    Field {
      name: "number",
      patterns: ["<digits>"],
      cues: ["for"],
      cue_score: 0,
      score: 0,
      convert: first_capture,
      can_repeat: true,
      rating: rate_size,
      hints: hints + [Hint { pattern: "table", side: :before, points: -20 }],
    },
  ])
}

// A note in the pattern's own brackets. Its first pattern reads a whole word before it fails.
fn bracketed() -> Parser<Text> {
  patterns: List<Text> = ["[<text>:<text>]", "[<text>]"]
  Parser<Text>.new([Field { name: "note", patterns, score: 1, convert: first_capture }])
}

fn labels(count: Size) -> Text { List.filled_by(count, index => "f{index}:x ").join("") }

fn run(case: Str, parser: Parser<Text>, line: Str, match_count: Size, dismissed: [Span] = []) {
  started = Clock.monotonic()
  found = parser.parse(line, dismissed).matches.size
  Console.print("{case}: {line.size} bytes in {Clock.monotonic() - started}")
  if found != match_count { panic("{case}: {found} matches, and not {match_count}") }
}

// Panics if `work` takes more than `factor` times as long for the large count as for the small one.
// The mistakes that this looks for would take a hundred times as long, so each factor leaves room
// for a busy machine.
fn limit_slowdown(factor: Int, small: Size, large: Size, work: fn(Size) fails FieldError) {
  started = Clock.monotonic()
  work(small)
  between = Clock.monotonic()
  work(large)
  if Clock.monotonic() - between > (between - started) * factor {
    panic("the last case took over {factor} times as long as the one before it")
  }
}

fn check_growth() {
  // No match should be compared with each dismissal.
  limit_slowdown(10, small: 0, large: 150_000, work: count => {
    dismissed = List.filled_by(count, index => Span { start: 6 * index, end: 6 * index + 2 })
    line = "#a #b ".repeat(150_000)
    run("{count} dismissed tags", labeled(0), line, 300_000 - count, dismissed.reversed())
  })

  // No match should look through the whole line for its hints.
  limit_slowdown(50, small: 5000, large: 50_000, work: count => {
    run("{2 * count} hinted numbers", hinted(), "table for 2 lunch for 3 ".repeat(count), count)
  })

  // The tags take every dash, so the front of the title moves past each of them in turn. It
  // shouldn't be looked for from the start each time.
  (dashed, phrase) = (labeled(0, ["-"]), "- #a - ")
  limit_slowdown(50, small: 20_000, large: 200_000, work: count => {
    run("{count} tags between dashes", dashed, phrase.repeat(count), count)
  })

  if dashed.parse(phrase.repeat(200_000)).title != "" { panic("a dash was left in the title") }

  // Each pair of the nest could be the pattern's own. The word shouldn't be read again for each.
  limit_slowdown(50, small: 50_000, large: 500_000, work: count => {
    run("{count} nested brackets", bracketed(), "{"[".repeat(count)}a!{"]".repeat(count)}", 1)
  })
}

fn main() {
  run("an everyday line", labeled(4), "lunch with Sam {labels(3)} #work", 4)
  run("pasted text", labeled(5), "some words and a #tag {labels(5)}".repeat(20_000), 20_005)
  run("one long word", labeled(5), "#".repeat(1_000_000), 1)
  run("nested quotes", labeled(5), "“#a ".repeat(200_000), 0)
  run("nested marks of other languages", labeled(5), "»#a ”#a ‚#a ›#a ".repeat(50_000), 0)
  run("nested single quotes", labeled(5), "'a ".repeat(200_000) + "#a' ".repeat(200_000), 0)
  run("200 fields, once each", labeled(200), labels(200), 200)
  run("16 fields, twice each", labeled(16), labels(16).repeat(2), 16)
  run("5 rivals for 10,000 numbers", rivals(5), "1 ".repeat(10_000), 5)
  run("12 rivals for 20 numbers", rivals(12), "1 ".repeat(20), 12)
  run("a hint that reads one long word", hinted(), "1 {"a".repeat(1_000_000)} 2", 2)
  check_growth()
}
