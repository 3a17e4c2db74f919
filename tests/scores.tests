// How a field weighs its matches.

import quickentry { Field, Hint, Parser, Phrase, Side, Span }
import ./helpers { outline }

fn read_number(phrase: Phrase) -> Int? { phrase.captures[0].to_int() }

fn number(score: u32) -> Field<Int> {
  Field { name: "number", patterns: ["<digits>"], score, convert: read_number }
}

fn scored(fields: [Field<Int>], line: Str, dismissed: [Span] = []) -> Text {
  outline(Parser<Int>.new(fields).parse(line, dismissed), line, :score)
}

fn less_ten(_phrase: Phrase, value: Int) -> Int { value - 10 }

fn always(_phrase: Phrase, _value: Int, points: Int) -> Int { points }

test "the best rated match fills a single-valued field" {
  entry = Parser<Int>.new([Field { ..number(0), rating: less_ten }]).parse("3 40 25")
  expect entry.title == "3 25"
  expect entry.matches.map(each => (each.value, each.score)) == [(40, 30)]
}

test "a match that scores 0 is taken, and one below 0 stays in the title" {
  field = Field { ..number(0), rating: less_ten, can_repeat: true }
  expect scored([field], "3 10 25") == "3[10 = 0][25 = 15]"
  expect scored([field], "9") == "9"
}

test "another field may take the words of a match that's below 0" {
  fields = [Field { ..number(0), rating: less_ten }, Field { ..number(0), name: "other" }]
  expect Parser<Int>.new(fields).parse("3").matches.map(each => each.field) == ["other"]
}

test "a cue can lift a match to 0" {
  field = Field { ..number(0), rating: less_ten, cues: ["at"] }
  expect scored([field], "at 9") == "[at 9 = 0]"
  expect scored([field], "at 8") == "at 8"
}

fn expect_phrase(phrase: Phrase, value: Int) -> Int {
  expected = Phrase { pattern: 1, cue: ["for"], words: ["$07"], captures: ["07"] }
  if phrase == expected and value == 7 { 100 } else { 0 }
}

test "a rating gets the phrase and the converted value" {
  field = Field { ..number(0), patterns: ["<digits>", "$<digits>"], cues: ["for"] }
  expect scored([Field { ..field, rating: expect_phrase }], "For $07.") == "[For $07. = 101]"
}

fn must_not_rate(_phrase: Phrase, _value: Int) -> Int { panic("a refused match was rated") }

test "a match that the converter refused isn't rated" {
  too_long = "9".repeat(20)
  expect scored([Field { ..number(1), rating: must_not_rate }], too_long) == too_long
}

test "a rating may be any Int" {
  expect scored([Field { ..number(1), rating: always(_, _, Int.min_value()) }], "7") == "7"
  expect scored([Field { ..number(0), rating: always(_, _, Int.max_value()) }], "7")
    == "[7 = {Int.max_value()}]"
}

fn own_value(_phrase: Phrase, value: Int) -> Int { value }

test "a match whose score is too large for an Int is never taken" {
  field = Field { ..number(1), rating: own_value }
  expect scored([field], "7 9223372036854775807") == "9223372036854775807[7 = 8]"
  expect scored([field], "7 9223372036854775806") == "7[9223372036854775806 = 9223372036854775807]"
}

test "a cue or a hint can make a score too large, and a hint can bring it back" {
  most = Int.max_value()
  hints: List<Hint> = [
    Hint { pattern: "more", side: :before, points: 1 },
    Hint { pattern: "less", side: :before, points: -1 },
  ]

  field = Field { ..number(0), rating: own_value, cues: ["at"], hints }
  expect scored([field], "at {most}") == "at[{most} = {most}]"
  expect scored([field], "more {most}") == "more {most}"
  expect scored([field], "less at {most}") == "less[at {most} = {most}]"
}

test "sets are compared exactly, though their totals are too large for an Int" {
  (most, next) = (Int.max_value(), Int.max_value() - 1)
  single = Field { ..number(0), rating: less_ten }
  expect scored([single, Field { ..single, name: "other" }], "{next} {next} {most}")
    == "{next}[{next} = {next - 10}][{most} = {most - 10}]"
}

fn hinted(pattern: Str, side: Side, cues: [Text] = []) -> Field<Int> {
  Field { ..number(1), cues, hints: [Hint { pattern, side, points: 5 }] }
}

// Whether the one hint of a field from `hinted` applied to the line's match.
fn applies(field: Field<Int>, line: Str) -> Bool {
  [found] = Parser<Int>.new([field]).parse(line).matches else panic("one match")
  found.score > 5
}

test "a hint reads any word that isn't quoted, claims none, and counts once" {
  tag = Field { ..number(1), name: "tag", patterns: ["#<text>"], convert: read_size }
  fields = [hinted("<text>", :before, ["at"]), tag]
  expect scored(fields, "a 7") == "a[7 = 6]"
  expect scored(fields, "a 7", [Span { start: 0, end: 1 }]) == "a[7 = 6]"
  expect scored(fields, `"a" 7`) == `"a"[7 = 1]`
  expect scored(fields, "7") == "[7 = 1]"
  expect scored(fields, "lunch at 7") == "lunch[at 7 = 7]"
  expect scored(fields, "at 7") == "[at 7 = 7]"
  expect scored(fields, "#a 7") == "[#a = 1][7 = 6]"
}

fn read_size(phrase: Phrase) -> Int? { phrase.captures[0].size }

fn before_a_cue(line: Str) -> Bool {
  applies(hinted("big table", :before, ["for", "set for", "of:", "<text>x<text>"]), line)
}

test before_a_cue {
  "BIG Table 2"         => true
  "(big table 2)."      => true
  "big table for 2"     => true
  "big table set for 2" => true
  "big table of: 2"     => true
  "big table axe 2"     => true
  "table 2"             => false
  "2 big table"         => false
  "big table near 2"    => false
  "big table for for 2" => false
  "big, table 2"        => false
  "big table, 2"        => false
  "big table , 2"       => false
  "big table (2)"       => false
  "big table, for 2"    => false
  "big table (for 2)"   => false
  "big table for, 2"    => false
  "big table for (2)"   => false
  `big table "axe" 2`   => false
}

fn after_a_value(line: Str) -> Bool { applies(hinted("<text> guests", :after, ["for"]), line) }

test after_a_value {
  "2 more guests"        => true
  "(for 2 more Guests)!" => true
  "2 guests"             => false
  "more guests 2"        => false
  "2 for more guests"    => false
  "2, more guests"       => false
  "for 2, more guests"   => false
  "2 (more guests)"      => false
  "2 more, guests"       => false
  `2 "more" guests`      => false
}

test "punctuation between a hint and its value may be in the pattern that reads its word" {
  expect applies(hinted("no.", :before), "no. 5")
  expect applies(hinted("(net", :after), "5 (net)")
  expect applies(Field { ..hinted("room", :before), patterns: ["(<digits>)"] }, "room (5)")
  expect not applies(Field { ..hinted("room", :before), patterns: ["(<digits>)"] }, "room ((5)")
  expect applies(Field { ..hinted("long", :after), patterns: ["<digits> ft|ft."] }, "5 ft. long")
  expect applies(hinted("grand", :before, ["total:"]), "grand total: 5")
  expect not applies(hinted("total", :before, ["total:"]), "grand total: 5")
}

test "a hint reads punctuation in its own brackets, but not after them" {
  field = hinted("[<text>]", :before)
  expect scored([field], "[Inc.] 5") == "[Inc.][5 = 6]"
  expect scored([field], "[Inc.], 5") == "[Inc.],[5 = 1]"
}

test "a hint sees across a dismissed cue or space" {
  field = hinted("table", :before, ["for"])
  expect scored([field], "table for 2", [Span { start: 5, end: 10 }]) == "table for[2 = 6]"
}

test "matches may share a hint's words" {
  hints = Side.all.map(side => Hint { pattern: "by", side, points: 5 })
  expect scored([Field { ..number(1), hints, can_repeat: true }], "2 by 4") == "by[2 = 6][4 = 6]"
}

test "all the points add up exactly, in any order" {
  (most, least) = (Int.max_value(), Int.min_value())
  points: List<Int> = each([most, most, least, least, 5], [least, least, 5, most, most])
  hints = points.map(worth => Hint { pattern: "a", side: :before, points: worth })
  expect scored([Field { ..number(1), rating: less_ten, hints }], "a 7") == "a[7 = 1]"
  expect scored([Field { ..number(1), rating: less_ten, hints }], "a 5") == "a 5"
}

test "no score makes parsing fail" (base: u32, cue_score: u32, rated: Int, points: List<Int>) {
  hints = points.map(worth => Hint { pattern: "a", side: :before, points: worth })
  rating_points = each(rated, Int.max_value(), Int.min_value())
  field = Field {
    ..number(base),
    cues: ["at"],
    cue_score,
    needs_cue: true,
    can_repeat: true,
    rating: always(_, _, rating_points),
    hints,
  }

  score = i128(base) + cue_score + rating_points + points.sum(worth => i128(worth))
  line = "a at 1 a at 2 a at 3"
  taken = "a a a[at 1 = {score}][at 2 = {score}][at 3 = {score}]"
  expect scored([field], line) == if 0 <= score <= Int.max_value() { taken } else { line }
}

test "a mistake in a hint's pattern is refused" {
  expect Parser<Int>.new([hinted("<nope>", each(Side.all))]) fails :bad_pattern(
    "number",
    "<nope>",
    :unknown_placeholder("nope"),
  )
}

fn is_bare(phrase: Phrase) -> Bool { phrase.pattern == 0 }

test "a hint may be limited to some matches, and the others keep their scores" {
  hints: List<Hint> = [Hint { pattern: "pm", side: :after, points: -4, only_if: is_bare }]
  field = Field { ..number(2), patterns: ["<digits>", "$<digits>"], hints, can_repeat: true }
  expect scored([field], "7 pm $8 pm 9") == "7 pm pm[$8 = 2][9 = 2]"
}
