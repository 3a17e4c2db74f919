// Compares the parser, as its users see it, with a model that tries every reading of a line.

import quickentry { Field, Parser, Phrase, Span }

type Letter = a | b | c
type Letters = List<Letter> where 1 <= it.size <= 2
type Points = u32 where it <= 3
type Phrases = List<Letters> where 1 <= it.size <= 2
type Cueing = no_cue | optional(Letters) | needed(Letters)

data Rule { phrases: Phrases, cueing: Cueing, score: Points, cue_score: Points, can_repeat: Bool }
type Rules = List<Rule> where it.size <= 4

type Marking = u8 where it <= 7
data Typed { letter: Letter, marking: Marking }
type Line = List<Typed> where it.size <= 7

// Most words are plain, so that there are matches to compete.
fn Typed.is_quoted(self) -> Bool { @marking == 6 }
fn Typed.is_dismissed(self) -> Bool { @marking == 7 }

fn Typed.text(self) -> Text {
  if @is_quoted() { "\"{@letter.name}\"" } else { "{@letter.name}" }
}

// A rule's claim on the words from `first` up to `end`.
data Pick { rule: Size, first: Size, end: Size, score: Int }

test "the parser gives the first of the best readings" (rules: Rules, line: Line) {
  var text = "", spans = List<Span>(), dismissed = List<Span>()
  for word in line {
    span = Span { start: text.size, end: text.size + word.text().size }
    spans.push(span)
    if word.is_dismissed() { dismissed.push(span) }
    text.add("{word.text()} ")
  }

  fields = List.filled_by(rules.size, index => as_field(index, rules[index]))
  entry = Parser<Size>.new(fields).parse(text, dismissed)
  picks = best_reading(rules, line, [], 0)

  expect entry.matches.map(each => (each.field, each.span, each.score)) == picks.map(pick => {
    (
      "{pick.rule}",
      Span { start: spans[pick.first].start, end: spans[pick.end - 1].end },
      pick.score,
    )
  })

  expect entry.matches.map(each => Int(each.value)) == picks.map(pick => pick.end - pick.first)

  var title = List<Text>()
  for at, word in line {
    if not picks.any(pick => pick.first <= at < pick.end) { title.push(word.text()) }
  }

  expect entry.title == title.join(" ")
}

fn as_field(index: Size, rule: Rule) -> Field<Size> {
  Field {
    name: "{index}",
    patterns: rule.phrases.map(phrase => spelled(phrase)),
    score: rule.score,
    convert: count_words,
    cues: match rule.cueing {
      :no_cue => []
      :optional(cue) | :needed(cue) => [spelled(cue)]
    },
    cue_score: rule.cue_score,
    needs_cue: rule.cueing is :needed(_),
    can_repeat: rule.can_repeat,
  }
}

fn spelled(letters: [Letter]) -> Text { letters.map(letter => letter.name).join(" ") }

fn count_words(phrase: Phrase) -> Size? { phrase.cue.size + phrase.words.size }

// Tries each way to go on from the word at `first`, in order of preference.
fn best_reading(rules: [Rule], line: [Typed], picks: [Pick], first: Size) -> List<Pick> {
  if first == line.size { return picks }

  var readings = List<List<Pick>>()
  for end in reverse first + 1..line.size + 1 {
    for index, rule in rules {
      if not rule.can_repeat and picks.any(pick => pick.rule == index) { continue }
      for score in scores_for(rule, line[first..end]) {
        readings.push(
          best_reading(rules, line, picks + [Pick { rule: index, first, end, score }], end)
        )
      }
    }
  }

  readings.push(best_reading(rules, line, picks, first + 1))
  var best = readings[0]
  for reading in readings {
    if reading.sum(pick => pick.score) > best.sum(pick => pick.score) { best = reading }
  }

  best
}

// The score of each way in which the rule matches exactly these words.
fn scores_for(rule: Rule, words: [Typed]) -> List<Int> {
  var scores = List<Int>()
  if words.any(word => word.is_quoted() or word.is_dismissed()) { return scores }

  letters = words.map(word => word.letter)
  if rule.cueing is :optional(cue) | :needed(cue)
      and rule.phrases.any(phrase => cue + phrase == letters) {
    scores.push(Int(rule.score) + rule.cue_score)
  }

  if rule.cueing is not :needed(_) and rule.phrases.any(phrase => phrase == letters) {
    scores.push(rule.score)
  }

  scores
}
