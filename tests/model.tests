// Compares the parser, as its users see it, with a model that tries every reading of a line.

import quickentry { Field, Hint, Match, Parser, Phrase, Side, Span }

// The words that a line is made of.
table Token | lower: Str | upper: Str {
  a         | "a"        | "A"
  b         | "bé"       | "BÉ"
  number    | "12"       | "12"
}

// The words that a pattern is made of.
table Slot    | source: Str {
  a           | "a"
  b           | "bé"
  number      | "12"
  letters     | "<letters>"
  a_or_digits | "a|<digits>"
  text        | "<text>"
}

table takes(slot: Slot, token: Token) -> Bool {
  :a or :a_or_digits      | :a       => true
  :b                      | :b       => true
  :number or :a_or_digits | :number  => true
  :letters                | :a or :b => true
  :text                   | _        => true
  _                       | _        => false
}

fn captures(slot: Slot, token: Token) -> Bool {
  slot is :letters | :text or (slot is :a_or_digits and token is :number)
}

type Slots = List<Slot> where 1 <= it.size <= 2
type Patterns = List<Slots> where 1 <= it.size <= 3
type Cueing = no_cue | optional(Patterns) | needed(Patterns)
type Points = u32 where it <= 3
type Refusal = nothing | first_pattern | uncued | word(Token)
type Weight = Int where -3 <= it <= 3
type Rating = unrated | flat(Weight) | per_word(Weight) | if_cued(Weight) | near_limit(Weight)
data Clue { slots: Slots, side: Side, points: Weight, except: Refusal = :nothing }
type Clues = List<Clue> where it.size <= 3

data Rule {
  patterns: Patterns,
  cueing: Cueing,
  score: Points,
  cue_score: Points,
  can_repeat: Bool,
  refusal: Refusal,
  rating: Rating,
  clues: Clues,
}

type Rules = List<Rule> where it.size <= 4

type Marking = plain | quoted | dismissed | before_dismissed_space | after_bracket | before_comma
data Typed { token: Token, is_upper: Bool = false, marking: Marking = :plain }

fn Typed.core(self) -> Text {
  if @is_upper { @token.upper } else { @token.lower }
}

fn Typed.text(self) -> Text {
  match @marking {
    :quoted => "\"{@core()}\""
    :after_bracket => "({@core()}"
    :before_comma => "{@core()},"
    :plain | :dismissed | :before_dismissed_space => @core()
  }
}

// A generated word rolls for its marking. Most come out plain, so that there are matches to
// compete.
type Roll = u8 where it <= 15
data Draw { token: Token, is_upper: Bool, roll: Roll }
type Draws = List<Draw> where it.size <= 7

table marking_of(roll: Roll) -> Marking {
  4    => :quoted
  5    => :dismissed
  6    => :before_dismissed_space
  7    => :after_bracket
  8    => :before_comma
  else => :plain
}

fn line_of(draws: [Draw]) -> List<Typed> {
  draws.map(draw => Typed {
    token: draw.token,
    is_upper: draw.is_upper,
    marking: marking_of(draw.roll),
  })
}

// Every list of just `size` of the choices.
fn all_lists<T: Copy + Owned>(choices: [T], size: Size) -> List<List<T>> {
  List.filled_by(choices.size.pow(size), digits => {
    List.filled_by(size, at => choices[digits / choices.size.pow(at) % choices.size])
  })
}

// A rule's claim on the words from `first` up to `end`.
data Pick { rule: Size, first: Size, end: Size, score: i128, phrase: Phrase }

test "the parser gives the first of the best readings" (rules: Rules, draws: Draws) {
  expect_model(rules, line_of(draws))
}

// Any word may be listed, so separators are also read by patterns, cues and hints.
test "the chosen matches take separators as the model does" (rules: Rules, draws: Draws) {
  expect_model(rules, line_of(draws), each(["a"], ["BÉ", "12", "a,"], ["a", "A", "bé", `"a"`]))
}

// A generated line seldom has several matches among separators, so these are all tried.
test "each short line of values, separators and other words is read as the model does" {
  expect_each_line(each(1..=7), Token.all.map(token => Typed { token }))
}

test "each short line of quoted or dismissed values and separators is read as the model does" {
  var words = List<Typed>()
  for marking in [Marking.plain, :quoted, :dismissed, :before_dismissed_space] {
    for token in [Token.a, Token.number] { words.push(Typed { token, marking }) }
  }

  expect_each_line(each(1..=4), words)
}

// Unlike the model, this knows no rules for separators.
test "separators change no value or score, whichever matches are dismissed in turn" (
  rules: Rules,
  draws: Draws,
  clicks: List<Size>,
) {
  expect_same_values(rules, line_of(draws), clicks)
}

test "separators that patterns and cues read change no value or score in any short line" {
  patterns: Patterns = each([[:number]], [[:number], [:a, :number]], [[:b], [:number, :a]])
  cueing: Cueing = each(:no_cue, :optional([[:a]]), :needed([[:a]]))
  rule = Rule { ..number_rule(), patterns, cueing, can_repeat: each(false, true) }
  size = each(1..=6)
  for line in all_lists(Token.all.map(token => Typed { token }), size) {
    expect_model([rule], line, ["a"])
    for click in 0..2 { expect_same_values([rule], line, List.filled(size, click)) }
  }
}

// Dismisses the same match with separators and without, each by the span that it was given.
fn expect_same_values(rules: [Rule], words: [Typed], clicks: [Size]) {
  line = words.map(word => word.text()).join(" ")
  fields = List.filled_by(rules.size, index => as_field(index, rules[index]))
  (plain, separated) = (Parser<Phrase>.new(fields), Parser<Phrase>.new(fields, ["a", "A", "BÉ"]))
  var narrow = List<Span>(), wide = List<Span>()
  for click in clicks + [0] {
    (expected, found) = (plain.parse(line, narrow).matches, separated.parse(line, wide).matches)
    expect (line, found.map(each => (each.field, each.value, each.score)))
      == (line, expected.map(each => (each.field, each.value, each.score)))

    if found.is_empty() { return }
    narrow.push(expected[click % found.size].span)
    wide.push(found[click % found.size].span)
  }
}

// The value is "12", and the separator is "a".
fn number_rule() -> Rule {
  Rule {
    patterns: [[:number]],
    cueing: :optional([[:b]]),
    score: 1,
    cue_score: 1,
    can_repeat: true,
    refusal: :nothing,
    rating: :unrated,
    clues: [],
  }
}

fn expect_each_line(size: Size, words: [Typed]) {
  for line in all_lists(words, size) { expect_model([number_rule()], line, ["a", `"a"`]) }
}

// Alone and repeatable, a field has no rival to hide a match that it missed or made up.
test "a lone field matches each stretch of a line as the model does" (rule: Rule, draws: Draws) {
  line = line_of(draws)
  for end in 1..=line.size {
    for first in 0..end {
      expect_model([Rule { ..rule, can_repeat: true }], line[first..end])
    }
  }
}

// A generated hint seldom has a cue and a value beside it, so these are all tried.
test "hints weigh a value as the model does, however the words around it are marked" {
  rule = Rule {
    ..number_rule(),
    clues: [
      Clue { slots: [:a], side: :before, points: 3 },
      Clue { slots: [:letters], side: :before, points: -2 },
      Clue { slots: [:a], side: :after, points: 1 },
    ],
  }

  tokens: List<Token> = [:a, each(Token.all), :number, :a]
  for markings in all_lists(Marking.all, tokens.size) {
    line = List.filled_by(tokens.size, at => Typed { token: tokens[at], marking: markings[at] })
    expect_model([rule], line)
  }
}

fn expect_model(rules: [Rule], line: [Typed], separators: [Text] = []) {
  var text = "", spans = List<Span>(), dismissed = List<Span>()
  for word in line {
    span = Span { start: text.size, end: text.size + word.text().size }
    spans.push(span)
    if word.marking is :dismissed { dismissed.push(span) }
    if word.marking is :before_dismissed_space {
      dismissed.push(Span { start: span.end, end: span.end + 1 })
    }

    text.add("{word.text()} ")
  }

  fields = List.filled_by(rules.size, index => as_field(index, rules[index]))
  entry = Parser<Phrase>.new(fields, separators).parse(text, dismissed)
  picks = with_separators(best_reading(rules, line, [], 0), rules, line, separators)

  expect entry.matches == picks.map(pick => Match {
    field: "{pick.rule}",
    value: pick.phrase,
    span: Span { start: spans[pick.first].start, end: spans[pick.end - 1].end },
    score: Int(pick.score),
  })

  expect entry.title == title_places(picks, line).map(at => line[at].text()).join(" ")
}

fn title_places(picks: [Pick], line: [Typed]) -> List<Int> {
  List
    .filled_by(line.size, at => at)
    .filter(at => not picks.any(pick => pick.first <= at < pick.end))
}

fn with_separators(chosen: [Pick], rules: [Rule], line: [Typed], separators: [Text]) -> List<Pick> {
  var picks = copy chosen
  for at in title_places(chosen, line) {
    owner = chosen.find_where(pick => pick.first == at + 1) else continue
    if is_needed(at, chosen[owner], rules, line) { continue }
    if is_separator(line[at], separators) and line[at].marking is not :before_dismissed_space {
      picks[owner].first = at
    }
  }

  loop {
    at = title_places(picks, line).first() else return picks
    owner = chosen.find_where(pick => pick.end == at) else return picks
    if is_needed(at, chosen[owner], rules, line) { return picks }
    if not is_separator(line[at], separators) or line[at - 1].marking is :before_dismissed_space {
      return picks
    }

    picks[owner].end = at + 1
  }
}

// Whether some possible match has the word at `at`, and shares none with the pick.
fn is_needed(at: Size, pick: Pick, rules: [Rule], line: [Typed]) -> Bool {
  for first in 0..=at {
    for end in at + 1..=line.size {
      is_apart = end <= pick.first or pick.end <= first
      if is_apart and rules.any(rule => not ways_to_take(rule, line, first, end).is_empty()) {
        return true
      }
    }
  }

  false
}

fn is_separator(word: Typed, separators: [Text]) -> Bool {
  separators.has(word.text()) and word.marking is not :quoted | :dismissed
}

fn as_field(index: Size, rule: Rule) -> Field<Phrase> {
  Field {
    name: "{index}",
    patterns: rule.patterns.map(pattern => spelled(pattern)),
    score: rule.score,
    convert: convert(_, rule.refusal),
    cues: rule.cues().map(cue => spelled(cue)),
    cue_score: rule.cue_score,
    needs_cue: rule.cueing is :needed(_),
    can_repeat: rule.can_repeat,
    rating: if rule.rating is :unrated { none } else { rate(_, _, rule.rating) },
    hints: rule.clues.map(clue => {
      Hint {
        pattern: spelled(clue.slots),
        side: clue.side,
        points: clue.points,
        only_if: if clue.except is :nothing { none } else { is_accepted(_, clue.except) },
      }
    }),
  }
}

fn Rule.cues(self) -> List<Slots> {
  if @cueing is :optional(cues) | :needed(cues) { cues } else { [] }
}

fn spelled(slots: [Slot]) -> Text { slots.map(slot => slot.source).join(" ") }

fn convert(phrase: Phrase, refusal: Refusal) -> Phrase? {
  is_refused = match refusal {
    :nothing => false
    :first_pattern => phrase.pattern == 0
    :uncued => phrase.cue.is_empty()
    :word(token) => phrase.words.has(token.lower)
  }

  if is_refused { none } else { phrase }
}

fn is_accepted(phrase: Phrase, refusal: Refusal) -> Bool { convert(phrase, refusal) is not none }

fn rate(phrase: Phrase, value: Phrase, rating: Rating) -> Int {
  match rating {
    :unrated => 0
    :flat(points) => points
    :per_word(points) => points * value.words.size
    :if_cued(points) => if phrase.cue.is_empty() { 0 } else { points }
    :near_limit(points) => Int.max_value() - 3 + points
  }
}

// Tries each way to go on from the word at `first`, in order of preference.
fn best_reading(rules: [Rule], line: [Typed], picks: [Pick], first: Size) -> List<Pick> {
  if first == line.size { return picks }

  var readings = List<List<Pick>>()
  for end in reverse first + 1..line.size + 1 {
    for index, rule in rules {
      if not rule.can_repeat and picks.any(pick => pick.rule == index) { continue }

      // Of a rule's ways to take the same words, only the first of the best could be preferred.
      ways = ways_to_take(rule, line, first, end)
      phrase = ways.sorted_by(way => -score_of(rule, way, line, end)).first() else continue
      pick = Pick { rule: index, first, end, score: score_of(rule, phrase, line, end), phrase }
      readings.push(best_reading(rules, line, picks + [pick], end))
    }
  }

  readings.push(best_reading(rules, line, picks, first + 1))
  var best = readings[0]
  for reading in readings {
    if reading.sum(pick => pick.score) > best.sum(pick => pick.score) { best = reading }
  }

  best
}

fn ways_to_take(rule: Rule, line: [Typed], first: Size, end: Size) -> List<Phrase> {
  phrases_for(rule, line[first..end])
    .filter(way => 0 <= score_of(rule, way, line, end) <= Int.max_value())
}

// The phrase's words are those just before `end`.
fn score_of(rule: Rule, phrase: Phrase, line: [Typed], end: Size) -> i128 {
  cue_score = if phrase.cue.is_empty() { 0 } else { Int(rule.cue_score) }
  clues = rule.clues
    .filter(clue => is_accepted(phrase, clue.except))
    .filter(clue => applies(clue, rule, line, end - phrase.words.size, end))
  i128(rule.score) + cue_score + rate(phrase, phrase, rule.rating) + clues.sum(clue => clue.points)
}

// Whether the clue applies to the value from `start` up to `end`.
fn applies(clue: Clue, rule: Rule, line: [Typed], start: Size, end: Size) -> Bool {
  if clue.side is :after {
    next = line[end..].first_items(clue.slots.size)
    return spells(clue.slots, next) and is_unbroken(line[end - 1..end + next.size])
  }

  for far in 0..start {
    words = line[far..start]
    does_fit = spells(clue.slots, words) or rule.cues().any(cue => spells(clue.slots + cue, words))
    if does_fit and is_unbroken(line[far..=start]) { return true }
  }

  false
}

fn spells(slots: [Slot], words: [Typed]) -> Bool { phrase_for(0, [], slots, words) is not none }

// Whether no word is quoted, and there's no punctuation between two of them.
fn is_unbroken(words: [Typed]) -> Bool {
  not words.any(word => word.marking is :quoted)
    and not words[1..].any(word => word.marking is :after_bracket)
    and not words[..words.size - 1].any(word => word.marking is :before_comma)
}

// Each way in which the rule matches exactly these words, in the order that it declares them.
fn phrases_for(rule: Rule, words: [Typed]) -> List<Phrase> {
  var phrases = List<Phrase>()
  if not is_unbroken(words) or words.any(word => word.marking is :dismissed) { return phrases }
  if words[..words.size - 1].any(word => word.marking is :before_dismissed_space) { return phrases }

  var cues: List<List<Slot>> = rule.cues().map(cue => copy cue[..])
  if rule.cueing is not :needed(_) { cues.push([]) }
  for index, pattern in rule.patterns {
    for cue in cues {
      if phrase_for(index, cue, pattern, words) is some(phrase)
          and convert(phrase, rule.refusal) is not none {
        phrases.push(phrase)
      }
    }
  }

  phrases
}

fn phrase_for(index: Size, cue: [Slot], pattern: [Slot], words: [Typed]) -> Phrase? {
  if cue.size + pattern.size != words.size { return none }

  var phrase = Phrase { pattern: index, cue: [], words: [], captures: [] }
  for at, slot in cue + pattern {
    word = words[at]
    if not takes(slot, word.token) { return none }
    if at < cue.size {
      phrase.cue.push(word.token.lower)
    } else {
      phrase.words.push(word.token.lower)
      if captures(slot, word.token) { phrase.captures.push(word.core()) }
    }
  }

  phrase
}
