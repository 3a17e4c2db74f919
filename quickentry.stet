// Pulls typed fields out of one casually written line, such as "lunch with Sam 12 at noon #work",
// and leaves the rest as a title.

pub module

import ./field { Matcher }
import ./pattern { Token }
import ./selection { Candidate }
import ./span
import ./words { Word }

pub type Field<Value> = field.Field<Value>
pub type FieldError = field.FieldError
pub type Match<Value> = field.Match<Value>
pub type PatternMistake = pattern.Mistake
pub type Phrase = field.Phrase
pub type Span = span.Span

// A parsed line. Its matches are in the order that they were typed.
pub data Entry<Value> { title: Text, matches: List<Match<Value>> }

// `Value` is usually a variant with a case for each field.
pub type Parser<Value: Owned> { matchers: List<Matcher<Value>> }

pub fn Parser.new(take fields: List<Field<Value>>) -> Parser<Value> fails FieldError {
  var matchers = List<Matcher<Value>>()
  for declared in take fields {
    if matchers.any(earlier => earlier.field.name == declared.name) {
      fail :duplicate_name(declared.name)
    }

    matchers.push(Matcher.new(declared))
  }

  Parser { matchers }
}

// Picks the highest-scoring set of matches that don't overlap, with at most one for each
// single-valued field. Any line is accepted.
//
// To dismiss a match, parse again with its span in `dismissed`. No field gets a word that overlaps
// one of those spans, though the same text may still match elsewhere in the line.
pub fn Parser.parse<Value: Copy + Owned>(self, line: Str, dismissed: [Span] = []) -> Entry<Value> {
  line_words = words.split(line)
  found =
    @find_matches(line_words).filter(each => not dismissed.any(text => text.overlaps(each.span)))
  chosen = selection.choose(found.map(each => @as_candidate(each)))
  matches = chosen.map(index => found[index])
  Entry { title: title_of(line_words, matches.map(each => each.span)), matches }
}

// Returns every match, in the order that settles ties: the earliest, then the longest, and then as
// they were declared.
fn Parser.find_matches(self, line_words: [Word]) -> List<Match<Value>> {
  tokens = line_words.map(word => Token.new(word.text))
  var found = List<Match<Value>>()
  for first in 0..line_words.size {
    for matcher in @matchers {
      found.append(matcher.matches_at_start(line_words[first..], tokens[first..]))
    }
  }

  found.sort_by(each => (each.span.start, -each.span.end))
  found
}

fn Parser.as_candidate(self, found: Match<Value>) -> Candidate {
  single_field =
    @matchers.find_where(each => each.field.name == found.field and not each.field.can_repeat)
  Candidate { span: found.span, score: found.score, single_field }
}

// The claimed spans have to be in order.
fn title_of(line_words: [Word], claimed: [Span]) -> Text {
  var kept = List<Str>(), next = 0
  for word in line_words {
    while next < claimed.size and claimed[next].end <= word.span.start { next += 1 }
    if next == claimed.size or not claimed[next].overlaps(word.span) { kept.push(word.text) }
  }

  kept.join(" ")
}
