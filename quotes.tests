// Shows each quoted character as a #, and each other one as a dot.
fn mask(line: Str) -> Text {
  quoted_chars(line.char_list()).map(is_quoted => if is_quoted { "#" } else { "." }).join("")
}

test mask {
  `see"#1 a" b` => "...######.."
  `0" 9" 1"`    => "........"
  `/" a" :" a"` => ".####..####"
  `1"2 a" b`    => ".#####.."
  `1"é a" b`    => ".#####.."
  `1“ a” b`     => ".####.."
  `“a 5" b” c`  => "########.."
  `a” b» c」 d` => ".........."
  `«a” b» c`    => "######.."
  `"a "b" c" d` => "#########.."
  `" a ", b`    => "#####..."
  `„ a “?) b`   => "#####...."
  `„a” b „c“ d` => "###...###.."
  `„a ”b” c” d` => "#########.."
  `„a “b” c” d` => "#########.."
  `“a „b” c” d` => "#########.."
  `«a »b c`     => "#######"
  `«a »b« c» d` => "#########.."
  `“a ”b” c” d` => "#########.."
  `›a ‹b› c‹ d` => "#########.."
  `»a«b ›a‹b c` => "###..###..."
  `a‹b› a『b』` => ".###..###"
  `a”b a»b a‚b` => "..........."
  `» a ›, b ‚`  => ".........."
  `(»a«) ¿”b”`  => ".###...###"
  `「a 」b c`   => "####..."
  `‚a’ b`       => "#####"
  `‚a ‘b’ c‘ d` => "#########.."
  `‚a ‘#1’ b‘`  => "#######..."
  `('a b') c`   => ".#####..."
  `90's a' b`   => "........."
  `٩'s a' b`    => "........"
  `'a '90 b' c` => "#########.."
  `’a b’ ‘c d‘` => "..........."
}

test "the mark that ends a nest of quotations doesn't begin another" {
  expect mask("'a 'b' c!', d 'e'") == "##########....###"
}

test "the mark that closes a ‚ doesn't begin a single quotation" {
  expect mask("‚a ‘ b James' c") == "####..........."
  expect mask("‚a!‘-b James’ c") == "####..........."
  expect mask("«a ‚b!‘» James' c") == "########........."
}

test "a mark is inches after a digit or a ruler's fraction, and after no other character" {
  for code in 0..0x3000 {
    char = Char.of(u32(code)) else continue
    if "\"“„«‹「『”»›‚".contains("{char}") { continue }  // These open a quotation themselves.
    is_number = "0123456789¼½¾⅛⅜⅝⅞".contains("{char}")
    expect (char, mask("{char}\" a")) == (char, if is_number { "...." } else { ".###" })
  }
}

test "a mark after a fraction is read as one after a digit is, whatever is around it" {
  fraction = each("¼½¾⅛⅜⅝⅞".char_list())
  for chars in all_lines(`a #"`, 5) {
    line = chars.map(char => "{char}").join("")
    expect (line, mask(line.replace(`#"`, "#{fraction}\"")))
      == (line, mask(line.replace(`#"`, `#1"`)))
  }
}

// Every line of up to `size` of these characters.
fn all_lines(alphabet: Str, size: Size) -> List<List<Char>> {
  var lines: List<List<Char>> = [[]]
  if size == 0 { return lines }
  for rest in all_lines(alphabet, size - 1) {
    for char in alphabet.chars { lines.push(rest + [char]) }
  }

  lines
}

test "every short line is quoted as the model says" {
  (alphabet, size) = each(
    (`a1 #"`, 6),
    (`a½ "'`, 5),
    (`a "“”„«»「」`, 4),
    ("a «»‹›『』", 4),
    ("a “”„", 6),
    ("a «»", 7),
    ("a ‹›", 7),
    ("a #‚‘’", 5),
    ("a #'‘’", 5),
    ("a '", 9),
    (`a :"'`, 6),
    ("a –—»«’", 5),
    ("1 '\"\u{301}", 5),
  )
  for chars in all_lines(alphabet, size) {
    expect (chars, quoted_chars(chars)) == (chars, model(chars))
  }
}

const marks = "aé1½ \u{a0}#:–—\u{301}\"“”„«»‹›「」『』'‘’‚".char_list()
type Mark = Size where it < marks.size

test "a long line is quoted as the model says" (picks: List<Mark>) {
  chars = picks.map(pick => marks[pick])
  expect quoted_chars(chars) == model(chars)
}

table Pair     | opening: Str | closing: Str {
  straight     | `"`          | `"`
  curly        | "“"          | "”"
  low          | "„"          | "“"
  polish       | "„"          | "”"
  angle        | "«"          | "»"
  corner       | "「"         | "」"
  white_corner | "『"         | "』"
  swedish      | "”"          | "”"
  inward       | "»"          | "«"
  thin_angle   | "‹"          | "›"
  thin_inward  | "›"          | "‹"
  low_single   | "‚"          | "‘"
  single       | "'"          | "'"
  curly_single | "‘"          | "’"
}

// Words with a mark that has no partner. One that opens a quotation may keep more in the title, but
// never less.
table Stray | text: Str | opens: Bool {
  inches    | `27"`     | false
  fraction  | `½"`      | false
  curly     | "27”"     | false
  arrows    | "» a ›"   | false
  lumber    | `2"x4`    | true
  mixed     | `„a"`     | true
}

table Start | before: Str | word: Str {
  plain     | ""          | "a"
  tag       | ""          | "#1"
  bracket   | "("         | "a"
  dots      | ""          | "...a"
  colon     | "Re:"       | "a"
  en_dash   | "a–"        | "1"
  em_dash   | "a—"        | "é"
}

table End | word: Str | after: Str {
  plain   | "a"       | ""
  number  | "1"       | ","
  shout   | "a!"      | ")."
}

type Step = word | open(Pair, Start) | open_two(Pair, Pair) | close(End) | stray(Stray)

// A line that's written a word at a time, with a # in `meant` for each character that's quoted.
data Draft { line: Text = "", meant: Text = "", open: List<Pair> = [], is_left_open: Bool = false }

fn Draft.write(edit self, text: Str) {
  @line.add(text)
  @meant.add((if @open.is_empty() { "." } else { "#" }).repeat(text.char_count()))
}

// README.md gives this limit: inside a ‚, a ‘ that no letter or digit follows is its end.
fn Draft.needs_letter(self, pair: Pair) -> Bool {
  around = @open.last_where(each => each is not :single | :curly_single)
  pair is :curly_single and around is some(:low_single)
}

fn Draft.play(edit self, step: Step) {
  match step {
    :word => @write(" Sam's")
    :open(pair, start) => {
      word = if @needs_letter(pair) { "a" } else { start.word }
      @write(" {start.before}")
      @open.push(pair)
      @write(pair.opening + word)
    }
    :open_two(outer, inner) => {
      if @needs_letter(outer) { return }
      @write(" ")
      @open += [outer, inner]
      @write("{outer.opening}{inner.opening}a")
    }
    :close(end) => {
      pair = @open.last() else return
      @write(" {end.word}{pair.closing}")
      _ = @open.pop()
      @write(end.after)
    }
    :stray(stray) => {
      if not @open.is_empty() { return }
      @write(" {stray.text}")
      if stray.opens { @is_left_open = true }
    }
  }
}

// Unlike the model, this knows no rules. It only remembers what the writer put in quotes.
test "what a writer quotes is quoted, however it's nested and whatever came before" (
  steps: List<Step>,
) {
  expect_as_meant(steps)
}

test "each pair of marks quotes inside each other pair, however the inner one begins" {
  (outer, inner) = (each(Pair.all), each(Pair.all))
  expect_as_meant([:open_two(outer, inner), :close(:plain), :word, :close(:plain), :word])
  for start in Start.all {
    expect_as_meant([:open(outer, start), :open(inner, start), :close(:plain), :word])
  }
}

fn expect_as_meant(steps: [Step]) {
  var draft = Draft {}
  for step in steps { draft.play(step) }
  while not draft.open.is_empty() { draft.play(:close(:plain)) }

  found = mask(draft.line)
  for at, flag in draft.meant.bytes {
    if flag == '#' or not draft.is_left_open {
      expect (draft.line, found[at]) == (draft.line, flag)
    }
  }
}

// NOTES.md's rules, as a search for the end of each quotation. It knows only this file's letters.
fn model(chars: [Char]) -> List<Bool> {
  var quotations = List<(Size, Size)>(), closings = List<Size>(), at = 0
  while at < chars.size {
    end = end_of_double(chars, at, edit closings)
    if end is some(last) { quotations.push((at, last)) }
    at = (end else at) + 1
  }

  for first in 0..chars.size {
    if end_of_nest(chars, first) is some(last) { quotations.push((first, last)) }
  }

  earlier = quotations
  at = 0
  while at < chars.size {
    is_spent = earlier.any(((first, last)) => first <= at <= last)
      and not follows_gap(chars, at)
      and (chars.get(at + 1) else ' ') is ' ' | '\u{a0}' | ':'
    has_closed = closings.has(at) and not begins_word(chars, at)
    end = if is_spent or has_closed { none } else { end_of_single(chars, at) }
    if end is some(last) { quotations.push((at, last)) }
    at = if end is some(last) and begins_word(chars, last) { last } else { (end else at) + 1 }
  }

  List.filled_by(chars.size, index => quotations.any(((first, last)) => first <= index <= last))
}

// Adds to `closings` where this quotation and those inside it are closed.
fn end_of_double(chars: [Char], first: Size, edit closings: List<Size>) -> Size? {
  opening = "{chars[first]}"
  if not `"“„«‹「『”»›‚`.contains(opening) { return none }
  if "”»›‚".contains(opening) and not fronts_word(chars, first) { return none }
  follows_number = chars.get(first - 1) is some('1' | '½')
  if opening == `"` and follows_number and not is_in_word(chars.get(first + 1)) { return none }

  var at = first + 1
  while at < chars.size {
    mark = "{chars[at]}"
    is_opening = `"“”«»‹›`.contains(mark) and fronts_word(chars, at)
    is_apostrophe = mark == "‘" and is_in_word(chars.get(at + 1))
    is_paired = Pair.all.any(each => each.opening == opening and each.closing == mark)
    if is_paired and not is_opening and not is_apostrophe {
      closings.push(at)
      return at
    }

    at = (end_of_double(chars, at, edit closings) else at) + 1
  }

  chars.size - 1
}

fn end_of_single(chars: [Char], first: Size) -> Size? {
  before = chars[..first].filter(char => char != '\u{301}')
  if chars[first] is not '\'' | '‘' or is_in_word(before.last()) { return none }
  for at in first + 1..chars.size {
    if chars[at] is '\'' | '’' and not is_in_word(chars.get(at + 1)) { return at }
  }

  none
}

fn end_of_nest(chars: [Char], first: Size) -> Size? {
  if chars[first] is not '\'' | '‘' or not fronts_word(chars, first) { return none }

  var depth = 0
  for at in first..chars.size {
    if chars[at] is '\'' | '‘' and fronts_word(chars, at) {
      depth += 1
    } else if chars[at] is '\'' | '’'
        and not follows_gap(chars, at)
        and not is_in_word(chars.get(at + 1)) {
      depth -= 1
    }

    if depth == 0 { return at }
  }

  none
}

fn follows_gap(chars: [Char], at: Size) -> Bool { at == 0 or chars[at - 1] is ' ' | '\u{a0}' }

fn begins_word(chars: [Char], at: Size) -> Bool {
  follows_gap(chars, at) and (chars.get(at + 1) else ' ') is not ' ' | '\u{a0}'
}

fn fronts_word(chars: [Char], at: Size) -> Bool {
  if follows_gap(chars, at) {
    return (chars[at + 1..].filter(char => char != ':').first() else ' ') is not ' ' | '\u{a0}'
  }

  before = "{chars[at - 1]}"
  follows_quote = Pair.all.any(each => each.opening == before or each.closing == before)
  is_in_word(chars.get(at + 1))
    and (":–—".contains(before) or (follows_quote and fronts_word(chars, at - 1)))
}

fn is_in_word(char: Char?) -> Bool { char is some('a' | 'é' | '1') }
