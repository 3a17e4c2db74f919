import ./tests/helpers { keep_phrase, outline, plain }

type Detail = amount(Int) | hour(Int) | tag(Text) | guest(Text)

fn read_amount(phrase: Phrase) -> Detail? { :amount(try phrase.captures[0].to_int()) }

fn read_hour(phrase: Phrase) -> Detail? {
  if phrase.words == ["noon"] { return :hour(12) }
  hour = try phrase.captures[0].to_int()
  if hour > 23 { return none }
  :hour(if phrase.words.has("pm") { hour % 12 + 12 } else { hour })
}

fn read_tag(phrase: Phrase) -> Detail? { :tag(phrase.captures[0]) }

fn read_guest(phrase: Phrase) -> Detail? { :guest(phrase.captures[0]) }

fn expenses() -> Parser<Detail> {
  Parser<Detail>.new([
    Field { name: "amount", patterns: ["<digits>"], score: 2, convert: read_amount },
    Field {
      name: "hour",
      patterns: ["noon", "<digits>", "<digits> am|pm"],
      score: 3,
      convert: read_hour,
      cues: ["at", "starting at", "time:"],
    },
    Field { name: "tag", patterns: ["#<text>"], score: 1, convert: read_tag, can_repeat: true },
    Field {
      name: "guest",
      patterns: ["<letters>"],
      score: 1,
      convert: read_guest,
      cues: ["hosting"],
      needs_cue: true,
    },
  ])
}

fn parsed(line: Str, dismissed: [Span] = []) -> Text {
  outline(expenses().parse(line, dismissed), line, :field)
}

test "a line gives typed values, their spans and a title" {
  entry = expenses().parse("lunch with Sam 12 noon #work")
  expect entry.title == "lunch with Sam"
  expect entry.matches == [
    Match {
      field: "amount",
      value: Detail.amount(12),
      span: Span { start: 15, end: 17 },
      score: 2,
    },
    Match { field: "hour", value: Detail.hour(12), span: Span { start: 18, end: 22 }, score: 3 },
    Match { field: "tag", value: Detail.tag("work"), span: Span { start: 23, end: 28 }, score: 1 },
  ]
}

test parsed {
  ""                        => ""
  " just  a\ttitle "        => "just a title"
  "lunch 12"                => "lunch [hour: 12]"
  "lunch 40"                => "lunch [amount: 40]"
  "tea 4 pm"                => "tea [hour: 4 pm]"
  "noon or NOON"            => "or NOON [hour: noon]"
  "#a one #b two #a"        => "one two [tag: #a] [tag: #b] [tag: #a]"
  "café noon, then 🎂"      => "café then 🎂 [hour: noon,]"
  `see "High  noon #1" 8`   => `see "High  noon #1" [hour: 8]`
  `#"a b" and #'c'`         => `#"a b" and #'c'`
  `see "high noon`          => `see "high noon`
  "99999999999999999999 ok" => "99999999999999999999 ok"
}

test "a cue is claimed with its match, and settles which field gets a word" {
  expect parsed("lunch with Sam 12 at noon #work")
    == "lunch with Sam [amount: 12] [hour: at noon] [tag: #work]"
  expect parsed("lunch 12 AT 13") == "lunch [amount: 12] [hour: AT 13]"
  expect parsed("lunch at 12 13") == "lunch [hour: at 12] [amount: 13]"
  expect parsed("lunch starting at 1 pm") == "lunch [hour: starting at 1 pm]"
  expect parsed("lunch time: 1") == "lunch [hour: time: 1]"
}

test "a cue stays in the title unless its match comes straight after it" {
  expect parsed("eat at Joe's noon") == "eat at Joe's [hour: noon]"
  expect parsed("where it's at, noon") == "where it's at, [hour: noon]"
  expect parsed(`eat "at" noon at`) == `eat "at" at [hour: noon]`
  expect parsed(`eat at "noon"`) == `eat at "noon"`
}

test "punctuation is ignored around a cue and its value, but not between them" {
  expect parsed("eat (at noon).") == "eat [hour: (at noon).]"
  expect parsed("eat at (noon)") == "eat at [hour: (noon)]"
  expect parsed("eat (at) noon") == "eat (at) [hour: noon]"
  expect parsed("dinner hosting [Sam]") == "dinner hosting [Sam]"
}

test "a pattern can spell out the punctuation after a cue" {
  room = Field { ..plain("room", ["(<digits>)"]), cues: ["in"] }
  expect phrases(room, "in (12).")
    == [Phrase { pattern: 0, cue: ["in"], words: ["(12)"], captures: ["12"] }]
}

test "a field that needs a cue matches nothing without one" {
  expect parsed("dinner hosting Sam") == "dinner [guest: hosting Sam]"
  expect parsed("dinner Sam") == "dinner Sam"
}

test "a converter is told the pattern, the cue, the words and the captures" {
  due = Field {
    name: "due",
    patterns: ["today", "next <letters>"],
    score: 5,
    convert: keep_phrase,
    cues: ["due on|by"],
    cue_score: 2,
  }

  [found] =
    Parser<Phrase>.new([due]).parse("pay (Due BY Next Friday).").matches else panic("one match")
  expect found.value
    == Phrase { pattern: 1, cue: ["due", "by"], words: ["next", "friday"], captures: ["Friday"] }
  expect found.score == 7
}

fn phrases(field: Field<Phrase>, line: Str) -> List<Phrase> {
  Parser<Phrase>.new([field]).parse(line).matches.map(each => each.value)
}

test "a cue adds 1 unless the field says otherwise" {
  expect expenses().parse("at noon").matches.map(each => each.score) == [4]
}

test "a converter gets the whole of a long word" {
  name = "é".repeat(5000)
  expect phrases(plain("tag", ["#<text>"]), "#{name}").map(phrase => phrase.captures) == [[name]]
}

// Gives the title, and then what the pattern captured.
fn title_and_captures(source: Str, line: Str) -> (Text, List<Text>) {
  entry = Parser<Phrase>.new([plain("text", [source])]).parse(line)
  (entry.title, entry.matches.flat_map(each => each.value.captures))
}

test "a link keeps its own bracket, and a tag doesn't get the sentence's" {
  expect title_and_captures("https://<text>", "see https://example.org/Go_(game).")
    == ("see", ["example.org/Go_(game)"])
  expect title_and_captures("#<text>", "(see #work)") == ("(see", ["work"])
}

test "a pattern's own brackets take a value that ends in punctuation" {
  expect title_and_captures("[<text>]", "call [Yahoo!]") == ("call", ["Yahoo!"])
}

test "other scripts' punctuation joins a value" {
  tag = each("仕事。", "work，")
  expect title_and_captures("#<text>", "plan #{tag}") == ("plan", [tag])
}

fn expect_no_match(source: Str, line: Str) {
  entry = Parser<Phrase>.new([plain("text", [source])]).parse(line)
  expect entry.title == line and entry.matches.is_empty()
}

test "a bracket that isn't ignored has to be read" { expect_no_match("#<text>", "fix (#a)b") }

test "nothing is ignored in a word that's all punctuation" {
  expect title_and_captures("!!", "go !!") == ("go", [])
  expect_no_match("!!", each("go (!!)", "go !!,"))
  expect title_and_captures("[<text>]", "[!]") == ("", ["!"])
  expect_no_match("[<text>]", "[!],")
}

test "<letters> takes no apostrophe, hyphen or zero-width non-joiner" {
  expect_no_match("<letters>", each("O'Neil", "Anne-Marie", "a\u{200c}b"))
}

test "a pattern has to list each way to type an apostrophe or an emoji" {
  expect_no_match("<digits> o'clock", "tea 5 o’clock")
  expect title_and_captures("<digits> o'clock|o’clock", "tea 5 o’clock") == ("tea", ["5"])
  expect_no_match("⭐", "⭐\u{fe0f}")
}

test "a converter gets a pattern's words as the pattern spells them" {
  // The pattern has the micro sign, and the line has the Greek letter that looks the same.
  dose = Field { ..plain("dose", ["<digits> mg|\u{b5}g"]), cues: ["dose"] }
  expect phrases(dose, "doſe 50 \u{3bc}g")
    == [Phrase { pattern: 0, cue: ["dose"], words: ["50", "\u{b5}g"], captures: ["50"] }]
}

fn refuse_work(phrase: Phrase) -> Phrase? {
  if phrase.captures == ["work"] { none } else { phrase }
}

test "a word is read by its first spelling that fits, but each pattern is tried" {
  together = Field { ..plain("tag", ["#<text>|<text>"]), convert: refuse_work }
  expect phrases(together, "#work") == []

  apart = Field { ..together, patterns: ["#<text>", "<text>"] }
  expect phrases(apart, "#work").map(phrase => phrase.captures) == [["#work"]]
}

test "case follows no one language, so a pattern lists both spellings" {
  (word, other, typed) = each(("yarın", "yarin", "YARIN"), ("dreißig", "dreissig", "DREISSIG"))
  expect phrases(plain("word", [word]), typed) == []
  expect phrases(plain("word", ["{word}|{other}"]), typed).size == 1
}

test "a tie goes to the field that was declared first" {
  parser = Parser<Phrase>.new([plain("z", ["x", "<text>"]), plain("a", ["<digits>"])])
  expect parser.parse("12").matches.map(each => each.field) == ["z"]
}

test "a tie within a field goes to the pattern that was declared first" {
  patterns: List<Text> = each(["<digits>", "<text>"], ["<text>", "<digits>"])
  expect phrases(plain("size", patterns), "12").map(phrase => phrase.pattern) == [0]
}

test "the first pattern wins a tie whichever cue it follows, or none" {
  hour = Field { ..plain("hour", ["at noon", "noon"]), cues: ["at"], cue_score: 0 }
  expect phrases(hour, "at noon").map(phrase => phrase.pattern) == [0]

  due = Field { ..plain("due", ["friday", "next friday"]), cues: ["by", "by next"] }
  expect phrases(due, "by next friday").map(phrase => phrase.pattern) == [0]
}

test "a tie within a pattern goes to the cue that was declared first" {
  cues: List<Text> = each(["(at", "at"], ["at", "(at"])
  hour = Field { ..plain("hour", ["noon"]), cues }
  expect phrases(hour, "(at noon)").map(phrase => phrase.cue) == [[cues[0]]]
}

test "no field gets a dismissed match's words" {
  spans = expenses().parse("lunch at 12").matches.map(each => each.span)
  expect parsed("lunch at 12", spans) == "lunch at 12"
}

test "a dismissed field can be filled from other words, even the same ones" {
  expect parsed("high noon noon", [Span { start: 5, end: 9 }]) == "high noon [hour: noon]"
}

test "dismissing part of a word keeps all of it, and the rest of the match may still count" {
  expect parsed("eat at noon", [Span { start: 5, end: 6 }]) == "eat at [hour: noon]"
}

test "no match spans a dismissed space, though the words beside it may match separately" {
  expect parsed("eat at noon", [Span { start: 6, end: 7 }]) == "eat at [hour: noon]"
  expect parsed("tea 4 pm", [Span { start: 5, end: 6 }]) == "tea pm [hour: 4]"
  expect parsed("eat at noon ok", [Span { start: 3, end: 4 }, Span { start: 11, end: 12 }])
    == "eat ok [hour: at noon]"
}

test "dismissals may be unsorted, repeated, empty, inside a character or past the end" {
  first = Span { start: 2, end: 3 }
  spans = [
    Span { start: 7, end: 900 },
    first,
    Span { start: 5, end: 5 },
    first,
    Span { start: 50, end: 60 },
  ]
  expect parsed("#é #b #c #d", spans) == "#é #c #d [tag: #b]"
}

test "a dismissal follows its text as the user types" {
  dismissed = [Span { start: 5, end: 9 }]
  expect parsed("high noon", dismissed) == "high noon"
  moved =
    dismissed.filter_map(each => each.after_edit(Span { start: 0, end: 0 }, "#film see ".size))
  expect parsed("#film see high noon", moved) == "see high noon [tag: #film]"
}

test "mistakes in the declarations are refused" {
  tag = Field { name: "tag", patterns: ["#<text>"], score: 1, convert: read_tag }
  expect Parser<Detail>.new([tag, tag]) fails :duplicate_name("tag")
  expect Parser<Detail>.new([Field { ..tag, patterns: [] }]) fails :no_patterns("tag")
  expect Parser<Detail>.new([Field { ..tag, needs_cue: true }]) fails :no_cues("tag")
  expect Parser<Detail>.new([Field { ..tag, cues: [""] }]) fails :bad_pattern("tag", "", :blank)
}

fn refusal(fields: [Field<Phrase>]) -> Text {
  _ = Parser<Phrase>.new(fields) catch error { return "{error}" }
  "accepted"
}

test "a refusal says which field is wrong, and how" {
  tag = plain("tag", ["#<text>"])
  expect refusal([tag, plain("other", ["a"]), tag]) == "two fields are named tag"
  expect refusal([plain("tag", [])]) == "the field tag has no patterns"
  expect refusal([Field { ..tag, needs_cue: true }]) == "the field tag needs a cue, but has none"

  (source, reason) = each(
    ("#<text", "a < has no >"),
    (" ", "it has no words"),
    ("a|", "a | has nothing on one side"),
    (`a\`, "a word ends in a backslash"),
    ("<x>", "<x> isn't one of <digits>, <number>, <letters> and <text>"),
  )
  expect refusal([plain("tag", ["a", source])]) == "the field tag can't use \"{source}\": {reason}"
}

test "with no fields, the whole line is the title" {
  expect Parser<Detail>.new([]).parse("lunch 12").title == "lunch 12"
}

const fragments = [
  "<digits>",
  "<number>",
  "<letters>",
  "<text>",
  "1",
  "é",
  "e\u{301}",
  " ",
  "|",
  "\\",
  ".",
  "(",
  "\"",
  "'",
  "’",
]

type Fragment = Size where it < fragments.size

fn joined(picks: [Fragment]) -> Text { picks.map(pick => fragments[pick]).join("") }

test "odd patterns and odd lines lose nothing but whitespace" (
  source: List<Fragment>,
  typed: List<Fragment>,
) {
  odd = Field {
    name: "odd",
    patterns: ["<number>", joined(source)],
    cues: [joined(source)],
    score: 1,
    convert: keep_phrase,
    can_repeat: true,
  }

  parser = Parser<Phrase>.new([odd]) catch :bad_pattern(_, _, _) { return }
  line = joined(typed)
  entry = parser.parse(line)

  var rest = "", done = 0
  for found in entry.matches {
    rest.add(line[done..found.span.start])
    done = found.span.end
  }

  rest.add(line[done..])
  expect entry.title.words().list() == rest.words().list()
}
