type Detail = amount(Int) | hour(Int) | tag(Text)

fn read_amount(phrase: Phrase) -> Detail? { :amount(try phrase.captures[0].to_int()) }

fn read_hour(phrase: Phrase) -> Detail? {
  if phrase.words == ["noon"] { return :hour(12) }
  hour = try phrase.captures[0].to_int()
  if hour > 23 { return none }
  :hour(if phrase.words.has("pm") { hour % 12 + 12 } else { hour })
}

fn read_tag(phrase: Phrase) -> Detail? { :tag(phrase.captures[0]) }

fn expenses() -> Parser<Detail> {
  Parser<Detail>.new([
    Field { name: "amount", patterns: ["<digits>"], score: 2, convert: read_amount },
    Field {
      name: "hour",
      patterns: ["noon", "<digits>", "<digits> am|pm"],
      score: 3,
      convert: read_hour,
    },
    Field { name: "tag", patterns: ["#<text>"], score: 1, convert: read_tag, can_repeat: true },
  ])
}

// Gives the title, and then each field with the words that it claimed.
fn outline(line: Str) -> Text {
  entry = expenses().parse(line)
  claimed = entry.matches.map(each => " [{each.field}: {line[each.span.start..each.span.end]}]")
  entry.title + claimed.join("")
}

test "a line gives typed values, their spans and a title" {
  entry = expenses().parse("lunch with Sam 12 noon #work")
  expect entry.title == "lunch with Sam"
  expect entry.matches == [
    Match {
      field: "amount",
      value: Detail.amount(12),
      span: Span { start: 15, end: 17 },
      score: 2,
    },
    Match { field: "hour", value: Detail.hour(12), span: Span { start: 18, end: 22 }, score: 3 },
    Match { field: "tag", value: Detail.tag("work"), span: Span { start: 23, end: 28 }, score: 1 },
  ]
}

test outline {
  ""                        => ""
  " just  a\ttitle "        => "just a title"
  "lunch 12"                => "lunch [hour: 12]"
  "lunch 40"                => "lunch [amount: 40]"
  "tea 4 pm"                => "tea [hour: 4 pm]"
  "noon or NOON"            => "or NOON [hour: noon]"
  "#a one #b two #a"        => "one two [tag: #a] [tag: #b] [tag: #a]"
  "café noon, then 🎂"      => "café then 🎂 [hour: noon,]"
  `see "High  noon #1" 8`   => `see "High  noon #1" [hour: 8]`
  `#"a b" and #'c'`         => `#"a b" and #'c'`
  `see "high noon`          => `see "high noon`
  "99999999999999999999 ok" => "99999999999999999999 ok"
}

test "mistakes in the declarations are refused" {
  tag = Field { name: "tag", patterns: ["#<text>"], score: 1, convert: read_tag }
  expect Parser<Detail>.new([tag, tag]) fails :duplicate_name("tag")
  expect Parser<Detail>.new([Field { ..tag, patterns: [] }]) fails :no_patterns("tag")

  _ = Parser<Detail>.new([Field { ..tag, patterns: ["#<text"] }]) catch error {
    expect "{error}" == `the field tag can't use "#<text": a < has no >`
    return
  }

  expect false
}

test "with no fields, the whole line is the title" {
  expect Parser<Detail>.new([]).parse("lunch 12").title == "lunch 12"
}
