// The rules for quotation marks. First come whole lines as a user sees them, and README.md's
// limits. Then come the characters that are quoted, by example, by a model and by what a writer
// meant.

import ./quickentry { Field, Parser, Phrase }
import ./tests/helpers { outline, plain }
import ./tests/quote_model { Pair, model }

fn parsed(line: Str) -> Text {
  parser = Parser<Phrase>.new([
    Field { ..plain("hour", ["noon|5"]), cues: ["at"] },
    plain("day", ["friday|tomorrow"]),
    plain("amount", ["<digits>|$<digits>"]),
    plain("tag", ["#<text>"]),
  ])

  outline(parser.parse(line), line, :field)
}

// No field takes anything from the text, and the line is read on after it.
fn expect_closed(text: Str) {
  expect parsed("{text} at 5") == "{text} [hour: at 5]"
  expect parsed("{text} friday") == "{text} [day: friday]"
}

test "other languages' marks keep their words in the title" {
  (opening, closing) =
    each(("”", "”"), ("»", "«"), ("‚", "‘"), ("‹", "›"), ("›", "‹"), ("『", "』"), ("„", "“"))
  expect_closed("see {opening}the noon show{closing}")
}

test "the line is read on after a Polish quotation" { expect_closed("see „the noon show”") }

test "quotations nest, and keep their apostrophes and their spacing" {
  expect_closed(
    each(
      "”see ”the noon show” today again”",
      "»see «the noon show» today again«",
      "‚geht‘s noon los‘",
      "see « the  noon show »,",
    )
  )
}

test "a quotation may open just after a colon, a dash or another opening mark" {
  expect_closed(
    each(
      `read ""The Noon Show" review"`,
      `reply "Re:"the noon show" tickets"`,
      `"Sam said—"high noon show" is good"`,
      "read „“The Noon Show” review“",
      "reply 'Re:'Jaws' at noon again'",
      "see:”the noon show”",
      "»›Faust‹ lesen«",
    )
  )
}

test "a mark closes a quotation wherever it isn't at the front of a word" {
  expect_closed(each(`say ""`, `type "Re:"`, `"a "Re:""`, `"wait—"`, `"Jaws"s`, "“你好。”然后"))
}

test "a mark between a colon and a letter leaves its quotation open" {
  expect parsed(`"Re:"x friday`) == `"Re:"x friday`
}

test "a quotation that's never closed runs to the end of the line" {
  line = each("see »the noon show at 5", `see “the noon show" at 5`)
  expect parsed(line) == line
}

test "an arrow or an inch mark opens no quotation" {
  expect parsed("Home » Settings › Mail 27” tomorrow")
    == "Home » Settings › Mail 27” [day: tomorrow]"
}

test "a mark after a fraction is inches, or the end of a quotation" {
  expect parsed(`buy ½" pipe tomorrow $3`) == `buy ½" pipe [day: tomorrow] [amount: $3]`
  expect_closed(`see "noon 8½"`)
}

test "a quotation stays in the title, though a double mark before it is still open" {
  line = each(
    `2"x4 for "high noon party"`,
    `½" bolt for ("high noon party")`,
    `½"x2 bolt for ("high noon party")`,
    `"see "high noon today" again"`,
    `„tak” or “high noon party”`,
    `„tak" or “high noon party”`,
  )
  expect parsed(line) == line
}

test "a single quotation goes on after one that's inside it" {
  quoted = each("'rock 'n' roll noon show'", "‘see ‘Jaws’ noon or ‘Up’ today’")
  expect parsed("{quoted} 40") == "{quoted} [amount: 40]"
}

test "a mark that could be an apostrophe or inches is read by simple rules" {
  line = each(
    "'the kids' noon party'",
    `"a 27" noon show"`,
    `2"#1 noon x"`,
    "’the noon show’",
    "‘the noon show’를",
    "l'the noon show'",
  )
  expect parsed(line) == "{line.replace(" noon", "")} [hour: noon]"
  expect parsed(`2"x4 at noon`) == `2"x4 at noon`
}

test "marks are read by where they stand, whatever the writer meant" {
  taken = each(
    "‚see ‘#1’ noon show‘",
    "see-”the noon show”",
    "» the noon show «",
    "»… und noon kam«",
    "*»a noon b«*",
    `"Re:"#1 noon x" y"`,
    `"Re-"the noon show" y"`,
    `"""a x" noon y" z"`,
    "'rock 'n' roll noon show—'tis fun'",
  )
  expect parsed(taken) == "{taken.replace(" noon", "")} [hour: noon]"

  kept = each(
    "»›#1‹ lesen«",
    `"Re:"x`,
    `""x`,
    "« a »-b",
    "« il dit « oui »»",
    "„a ‚b’ c”",
    "«'til noon»",
  )
  expect parsed("{kept} at 5 with James'") == "{kept} at 5 with James'"
}

// Shows each quoted character as a #, and each other one as a dot.
fn mask(line: Str) -> Text {
  quoted_chars(line.char_list()).map(is_quoted => if is_quoted { "#" } else { "." }).join("")
}

test mask {
  `see"#1 a" b` => "...######.."
  `0" 9" 1"`    => "........"
  `/" a" :" a"` => ".####..####"
  `1"2 a" b`    => ".#####.."
  `1"é a" b`    => ".#####.."
  `1“ a” b`     => ".####.."
  `“a 5" b” c`  => "########.."
  `a” b» c」 d` => ".........."
  `«a” b» c`    => "######.."
  `"a "b" c" d` => "#########.."
  `" a ", b`    => "#####..."
  `„ a “?) b`   => "#####...."
  `„a” b „c“ d` => "###...###.."
  `„a ”b” c” d` => "#########.."
  `„a “b” c” d` => "#########.."
  `“a „b” c” d` => "#########.."
  `«a »b c`     => "#######"
  `«a »b« c» d` => "#########.."
  `“a ”b” c” d` => "#########.."
  `›a ‹b› c‹ d` => "#########.."
  `»a«b ›a‹b c` => "###..###..."
  `a‹b› a『b』` => ".###..###"
  `a”b a»b a‚b` => "..........."
  `» a ›, b ‚`  => ".........."
  `(»a«) ¿”b”`  => ".###...###"
  `「a 」b c`   => "####..."
  `‚a’ b`       => "#####"
  `‚a ‘b’ c‘ d` => "#########.."
  `‚a ‘#1’ b‘`  => "#######..."
  `('a b') c`   => ".#####..."
  `90's a' b`   => "........."
  `٩'s a' b`    => "........"
  `'a '90 b' c` => "#########.."
  `’a b’ ‘c d‘` => "..........."
}

test "a double quotation runs to its own closing mark" {
  expect mask("“a “b” c” d") == "#########.."
  expect mask(`“a "b c" d” e`) == "###########.."
  expect mask("„a b“ «c d» 「e f」 g") == "#####.#####.#####.."
}

test "a mark after a number is inches, unless it closes a quotation or a letter follows" {
  expect mask(`27" screen, 27” too`) == "..................."
  expect mask(`"room 27" today`) == "#########......"
  expect mask(`2"a b" c`) == ".#####.."
}

test "an apostrophe in a word neither opens nor closes a quotation" {
  expect mask("'Sam's big day', ‘a b’ c") == "###############..#####.."
  expect mask("Sam's and James' 'til six") == "........................."
}

test "an apostrophe before a quotation doesn't cut it short" {
  expect mask("'til '#1 at noon' ok") == "#################..."
  expect mask("' a b ' c 'd'") == "#######...###"
}

test "an apostrophe after an accent opens nothing, however the accent was typed" {
  line = "{each("café", "cafe\u{301}", "हिंदी")}'s or James' tea"
  expect mask(line) == ".".repeat(line.char_count())
  expect mask("❤\u{fe0f}'a b'") == "..#####"
}

test "the mark that ends a nest of quotations doesn't begin another" {
  expect mask("'a 'b' c!', d 'e'") == "##########....###"
}

test "the mark that closes a ‚ doesn't begin a single quotation" {
  expect mask("‚a ‘ b James' c") == "####..........."
  expect mask("‚a!‘-b James’ c") == "####..........."
  expect mask("«a ‚b!‘» James' c") == "########........."
}

test "a mark is inches after a digit or a ruler's fraction, and after no other character" {
  for code in 0..0x3000 {
    char = Char.of(u32(code)) else continue
    if "\"“„«‹「『”»›‚".contains("{char}") { continue }  // These open a quotation themselves.
    is_number = "0123456789¼½¾⅛⅜⅝⅞".contains("{char}")
    expect (char, mask("{char}\" a")) == (char, if is_number { "...." } else { ".###" })
  }
}

test "a mark after a fraction is read as one after a digit is, whatever is around it" {
  fraction = each("¼½¾⅛⅜⅝⅞".char_list())
  for chars in all_lines(`a #"`, 5) {
    line = chars.map(char => "{char}").join("")
    expect (line, mask(line.replace(`#"`, "#{fraction}\"")))
      == (line, mask(line.replace(`#"`, `#1"`)))
  }
}

// Every line of up to `size` of these characters.
fn all_lines(alphabet: Str, size: Size) -> List<List<Char>> {
  var lines: List<List<Char>> = [[]]
  if size == 0 { return lines }
  for rest in all_lines(alphabet, size - 1) {
    for char in alphabet.chars { lines.push(rest + [char]) }
  }

  lines
}

test "every short line is quoted as the model says" {
  (alphabet, size) = each(
    (`a1 #"`, 6),
    (`a½ "'`, 5),
    (`a "“”„«»「」`, 4),
    ("a «»‹›『』", 4),
    ("a “”„", 6),
    ("a «»", 7),
    ("a ‹›", 7),
    ("a #‚‘’", 5),
    ("a #'‘’", 5),
    ("a '", 9),
    (`a :"'`, 6),
    ("a –—»«’", 5),
    ("1 '\"\u{301}", 5),
  )
  for chars in all_lines(alphabet, size) {
    expect (chars, quoted_chars(chars)) == (chars, model(chars))
  }
}

const keyboard = "aé1½ \u{a0}#:–—\u{301}\"“”„«»‹›「」『』'‘’‚".char_list()
type Key = Size where it < keyboard.size

test "a long line is quoted as the model says" (picks: List<Key>) {
  chars = picks.map(pick => keyboard[pick])
  expect quoted_chars(chars) == model(chars)
}

// Words with a mark that has no partner. One that opens a quotation may keep more in the title, but
// never less.
table Stray | text: Str | opens: Bool {
  inches    | `27"`     | false
  fraction  | `½"`      | false
  curly     | "27”"     | false
  arrows    | "» a ›"   | false
  lumber    | `2"x4`    | true
  mixed     | `„a"`     | true
}

table Start | before: Str | word: Str {
  plain     | ""          | "a"
  tag       | ""          | "#1"
  bracket   | "("         | "a"
  dots      | ""          | "...a"
  colon     | "Re:"       | "a"
  en_dash   | "a–"        | "1"
  em_dash   | "a—"        | "é"
}

table End | word: Str | after: Str {
  plain   | "a"       | ""
  number  | "1"       | ","
  shout   | "a!"      | ")."
}

type Step = word | open(Pair, Start) | open_two(Pair, Pair) | close(End) | stray(Stray)

// A line that's written a word at a time, with a # in `meant` for each character that's quoted.
data Draft { line: Text = "", meant: Text = "", open: List<Pair> = [], is_left_open: Bool = false }

fn Draft.write(edit self, text: Str) {
  @line.add(text)
  @meant.add((if @open.is_empty() { "." } else { "#" }).repeat(text.char_count()))
}

// README.md gives this limit: inside a ‚, a ‘ that no letter or digit follows is its end.
fn Draft.needs_letter(self, pair: Pair) -> Bool {
  around = @open.last_where(each => each is not :single | :curly_single)
  pair is :curly_single and around is some(:low_single)
}

fn Draft.play(edit self, step: Step) {
  match step {
    :word => @write(" Sam's")
    :open(pair, start) => {
      word = if @needs_letter(pair) { "a" } else { start.word }
      @write(" {start.before}")
      @open.push(pair)
      @write(pair.opening + word)
    }
    :open_two(outer, inner) => {
      if @needs_letter(outer) { return }
      @write(" ")
      @open += [outer, inner]
      @write("{outer.opening}{inner.opening}a")
    }
    :close(end) => {
      pair = @open.last() else return
      @write(" {end.word}{pair.closing}")
      _ = @open.pop()
      @write(end.after)
    }
    :stray(stray) => {
      if not @open.is_empty() { return }
      @write(" {stray.text}")
      if stray.opens { @is_left_open = true }
    }
  }
}

// Unlike the model, this knows no rules. It only remembers what the writer put in quotes.
test "what a writer quotes is quoted, however it's nested and whatever came before" (
  steps: List<Step>,
) {
  expect_as_meant(steps)
}

test "each pair of marks quotes inside each other pair, however the inner one begins" {
  (outer, inner) = (each(Pair.all), each(Pair.all))
  expect_as_meant([:open_two(outer, inner), :close(:plain), :word, :close(:plain), :word])
  for start in Start.all {
    expect_as_meant([:open(outer, start), :open(inner, start), :close(:plain), :word])
  }
}

fn expect_as_meant(steps: [Step]) {
  var draft = Draft {}
  for step in steps { draft.play(step) }
  while not draft.open.is_empty() { draft.play(:close(:plain)) }

  found = mask(draft.line)
  for at, flag in draft.meant.bytes {
    if flag == '#' or not draft.is_left_open {
      expect (draft.line, found[at]) == (draft.line, flag)
    }
  }
}
