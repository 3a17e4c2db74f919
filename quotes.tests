import ./tests/quote_model { Pair, model }

// Shows each quoted character as a #, and each other one as a dot.
fn mask(line: Str) -> Text {
  quoted_chars(line.char_list()).map(is_quoted => if is_quoted { "#" } else { "." }).join("")
}

test mask {
  `see"#1 a" b` => "...######.."
  `0" 9" 1"`    => "........"
  `/" a" :" a"` => ".####..####"
  `1"2 a" b`    => ".#####.."
  `1"é a" b`    => ".#####.."
  `1“ a” b`     => ".####.."
  `“a 5" b” c`  => "########.."
  `a” b» c」 d` => ".........."
  `«a” b» c`    => "######.."
  `"a "b" c" d` => "#########.."
  `" a ", b`    => "#####..."
  `„ a “?) b`   => "#####...."
  `„a” b „c“ d` => "###...###.."
  `„a ”b” c” d` => "#########.."
  `„a “b” c” d` => "#########.."
  `“a „b” c” d` => "#########.."
  `«a »b c`     => "#######"
  `«a »b« c» d` => "#########.."
  `“a ”b” c” d` => "#########.."
  `›a ‹b› c‹ d` => "#########.."
  `»a«b ›a‹b c` => "###..###..."
  `a‹b› a『b』` => ".###..###"
  `a”b a»b a‚b` => "..........."
  `» a ›, b ‚`  => ".........."
  `(»a«) ¿”b”`  => ".###...###"
  `「a 」b c`   => "####..."
  `‚a’ b`       => "#####"
  `‚a ‘b’ c‘ d` => "#########.."
  `‚a ‘#1’ b‘`  => "#######..."
  `('a b') c`   => ".#####..."
  `90's a' b`   => "........."
  `٩'s a' b`    => "........"
  `'a '90 b' c` => "#########.."
  `’a b’ ‘c d‘` => "..........."
}

test "the mark that ends a nest of quotations doesn't begin another" {
  expect mask("'a 'b' c!', d 'e'") == "##########....###"
}

test "the mark that closes a ‚ doesn't begin a single quotation" {
  expect mask("‚a ‘ b James' c") == "####..........."
  expect mask("‚a!‘-b James’ c") == "####..........."
  expect mask("«a ‚b!‘» James' c") == "########........."
}

test "a mark is inches after a digit or a ruler's fraction, and after no other character" {
  for code in 0..0x3000 {
    char = Char.of(u32(code)) else continue
    if "\"“„«‹「『”»›‚".contains("{char}") { continue }  // These open a quotation themselves.
    is_number = "0123456789¼½¾⅛⅜⅝⅞".contains("{char}")
    expect (char, mask("{char}\" a")) == (char, if is_number { "...." } else { ".###" })
  }
}

test "a mark after a fraction is read as one after a digit is, whatever is around it" {
  fraction = each("¼½¾⅛⅜⅝⅞".char_list())
  for chars in all_lines(`a #"`, 5) {
    line = chars.map(char => "{char}").join("")
    expect (line, mask(line.replace(`#"`, "#{fraction}\"")))
      == (line, mask(line.replace(`#"`, `#1"`)))
  }
}

// Every line of up to `size` of these characters.
fn all_lines(alphabet: Str, size: Size) -> List<List<Char>> {
  var lines: List<List<Char>> = [[]]
  if size == 0 { return lines }
  for rest in all_lines(alphabet, size - 1) {
    for char in alphabet.chars { lines.push(rest + [char]) }
  }

  lines
}

test "every short line is quoted as the model says" {
  (alphabet, size) = each(
    (`a1 #"`, 6),
    (`a½ "'`, 5),
    (`a "“”„«»「」`, 4),
    ("a «»‹›『』", 4),
    ("a “”„", 6),
    ("a «»", 7),
    ("a ‹›", 7),
    ("a #‚‘’", 5),
    ("a #'‘’", 5),
    ("a '", 9),
    (`a :"'`, 6),
    ("a –—»«’", 5),
    ("1 '\"\u{301}", 5),
  )
  for chars in all_lines(alphabet, size) {
    expect (chars, quoted_chars(chars)) == (chars, model(chars))
  }
}

const marks = "aé1½ \u{a0}#:–—\u{301}\"“”„«»‹›「」『』'‘’‚".char_list()
type Mark = Size where it < marks.size

test "a long line is quoted as the model says" (picks: List<Mark>) {
  chars = picks.map(pick => marks[pick])
  expect quoted_chars(chars) == model(chars)
}

// Words with a mark that has no partner. One that opens a quotation may keep more in the title, but
// never less.
table Stray | text: Str | opens: Bool {
  inches    | `27"`     | false
  fraction  | `½"`      | false
  curly     | "27”"     | false
  arrows    | "» a ›"   | false
  lumber    | `2"x4`    | true
  mixed     | `„a"`     | true
}

table Start | before: Str | word: Str {
  plain     | ""          | "a"
  tag       | ""          | "#1"
  bracket   | "("         | "a"
  dots      | ""          | "...a"
  colon     | "Re:"       | "a"
  en_dash   | "a–"        | "1"
  em_dash   | "a—"        | "é"
}

table End | word: Str | after: Str {
  plain   | "a"       | ""
  number  | "1"       | ","
  shout   | "a!"      | ")."
}

type Step = word | open(Pair, Start) | open_two(Pair, Pair) | close(End) | stray(Stray)

// A line that's written a word at a time, with a # in `meant` for each character that's quoted.
data Draft { line: Text = "", meant: Text = "", open: List<Pair> = [], is_left_open: Bool = false }

fn Draft.write(edit self, text: Str) {
  @line.add(text)
  @meant.add((if @open.is_empty() { "." } else { "#" }).repeat(text.char_count()))
}

// README.md gives this limit: inside a ‚, a ‘ that no letter or digit follows is its end.
fn Draft.needs_letter(self, pair: Pair) -> Bool {
  around = @open.last_where(each => each is not :single | :curly_single)
  pair is :curly_single and around is some(:low_single)
}

fn Draft.play(edit self, step: Step) {
  match step {
    :word => @write(" Sam's")
    :open(pair, start) => {
      word = if @needs_letter(pair) { "a" } else { start.word }
      @write(" {start.before}")
      @open.push(pair)
      @write(pair.opening + word)
    }
    :open_two(outer, inner) => {
      if @needs_letter(outer) { return }
      @write(" ")
      @open += [outer, inner]
      @write("{outer.opening}{inner.opening}a")
    }
    :close(end) => {
      pair = @open.last() else return
      @write(" {end.word}{pair.closing}")
      _ = @open.pop()
      @write(end.after)
    }
    :stray(stray) => {
      if not @open.is_empty() { return }
      @write(" {stray.text}")
      if stray.opens { @is_left_open = true }
    }
  }
}

// Unlike the model, this knows no rules. It only remembers what the writer put in quotes.
test "what a writer quotes is quoted, however it's nested and whatever came before" (
  steps: List<Step>,
) {
  expect_as_meant(steps)
}

test "each pair of marks quotes inside each other pair, however the inner one begins" {
  (outer, inner) = (each(Pair.all), each(Pair.all))
  expect_as_meant([:open_two(outer, inner), :close(:plain), :word, :close(:plain), :word])
  for start in Start.all {
    expect_as_meant([:open(outer, start), :open(inner, start), :close(:plain), :word])
  }
}

fn expect_as_meant(steps: [Step]) {
  var draft = Draft {}
  for step in steps { draft.play(step) }
  while not draft.open.is_empty() { draft.play(:close(:plain)) }

  found = mask(draft.line)
  for at, flag in draft.meant.bytes {
    if flag == '#' or not draft.is_left_open {
      expect (draft.line, found[at]) == (draft.line, flag)
    }
  }
}
