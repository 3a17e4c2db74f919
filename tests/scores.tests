// How a field weighs its matches.

import quickentry { Field, Parser, Phrase, Span }

fn read_number(phrase: Phrase) -> Int? { phrase.captures[0].to_int() }

fn number(score: u32) -> Field<Int> {
  Field { name: "number", patterns: ["<digits>"], score, convert: read_number }
}

// Gives the title, and then the words and the score of each match.
fn scored(fields: [Field<Int>], line: Str, dismissed: [Span] = []) -> Text {
  entry = Parser<Int>.new(fields).parse(line, dismissed)
  taken = entry.matches.map(each => "[{line[each.span.start..each.span.end]} = {each.score}]")
  entry.title + taken.join("")
}

fn less_ten(_phrase: Phrase, value: Int) -> Int { value - 10 }

fn always(_phrase: Phrase, _value: Int, points: Int) -> Int { points }

test "the best rated match fills a single-valued field" {
  entry = Parser<Int>.new([Field { ..number(0), rating: less_ten }]).parse("3 40 25")
  expect entry.title == "3 25"
  expect entry.matches.map(each => (each.value, each.score)) == [(40, 30)]
}

test "a match that scores 0 is taken, and one below 0 stays in the title" {
  field = Field { ..number(0), rating: less_ten, can_repeat: true }
  expect scored([field], "3 10 25") == "3[10 = 0][25 = 15]"
  expect scored([field], "9") == "9"
}

test "another field may take the words of a match that's below 0" {
  fields = [Field { ..number(0), rating: less_ten }, Field { ..number(0), name: "other" }]
  expect Parser<Int>.new(fields).parse("3").matches.map(each => each.field) == ["other"]
}

test "a cue can lift a match to 0" {
  field = Field { ..number(0), rating: less_ten, cues: ["at"] }
  expect scored([field], "at 9") == "[at 9 = 0]"
  expect scored([field], "at 8") == "at 8"
}

fn expect_phrase(phrase: Phrase, value: Int) -> Int {
  expected = Phrase { pattern: 1, cue: ["for"], words: ["$07"], captures: ["07"] }
  if phrase == expected and value == 7 { 100 } else { 0 }
}

test "a rating gets the phrase and the converted value" {
  field = Field { ..number(0), patterns: ["<digits>", "$<digits>"], cues: ["for"] }
  expect scored([Field { ..field, rating: expect_phrase }], "For $07.") == "[For $07. = 101]"
}

fn must_not_rate(_phrase: Phrase, _value: Int) -> Int { panic("a refused match was rated") }

test "a match that the converter refused isn't rated" {
  too_long = "9".repeat(20)
  expect scored([Field { ..number(1), rating: must_not_rate }], too_long) == too_long
}

test "a rating may be any Int" {
  expect scored([Field { ..number(1), rating: always(_, _, Int.min_value()) }], "7") == "7"
  expect scored([Field { ..number(0), rating: always(_, _, Int.max_value()) }], "7")
    == "[7 = {Int.max_value()}]"
}

test "sets are compared exactly, though their totals are too large for an Int" {
  (most, next) = (Int.max_value(), Int.max_value() - 1)
  single = Field { ..number(0), rating: less_ten }
  expect scored([single, Field { ..single, name: "other" }], "{next} {next} {most}")
    == "{next}[{next} = {next - 10}][{most} = {most - 10}]"
}
