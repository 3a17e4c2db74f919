// Pulls typed fields out of one casually written line, such as "lunch with Sam 12 at noon #work",
// and leaves the rest as a title.

pub module

part proofs/quickentry

import ./dismissals { Dismissals, is_dismissed }
import ./field { Matcher }
import ./hint
import ./pattern
import ./phrase
import ./quote_rules { is_in_quotes }
import ./search { best_of, declares, fit_together, possible_matches }
import ./separators { Surroundings }
import ./span
import ./title { title_without, unclaimed }
import ./token { tokens_of }
import ./words { Word }

pub type Field<Value> = field.Field<Value>
pub type FieldError = field.FieldError
pub type Hint = hint.Hint
pub type Match<Value> = field.Match<Value>
pub type PatternMistake = pattern.Mistake
pub type Phrase = phrase.Phrase
pub type Side = hint.Side
pub type Span = span.Span

// A parsed line. Its matches are in the order that they were typed.
pub data Entry<Value> { title: Text, matches: List<Match<Value>> }

// `Value` is usually a variant with a case for each field.
pub type Parser<Value: Owned> { matchers: List<Matcher<Value>>, separators: List<Text> }

// `separators` are words such as "-" that set details off. A match takes one that's beside it out
// of the title, by the rules in README.md.
pub fn Parser.new(
  take fields: List<Field<Value>>,
  take separators: List<Text> = [],
) -> Parser<Value> fails FieldError {
  // The claims of `parse` are about the fields and the separators just as they were declared.
  claim if succeeds {
    identical(result.matchers.map(each => each.field), old fields)
      and result.separators == old separators
  }

  var matchers = List<Matcher<Value>>()
  for declared in take fields {
    if matchers.any(earlier => earlier.field.name == declared.name) {
      fail :duplicate_name(declared.name)
    }

    matchers.push(Matcher.new(declared))
  }

  Parser { matchers, separators }
}

// Picks the highest-scoring set of matches that don't overlap, with at most one for each
// single-valued field. Their spans then grow over the separators that they take. Any line is
// accepted.
//
// To dismiss a match, parse again with its span in `dismissed`. No match overlaps one of those
// spans, even by a space, though the same text may still match elsewhere in the line.
pub fn Parser.parse<Value: Copy + Owned>(self, line: Str, dismissed: [Span] = []) -> Entry<Value> {
  spec chars = line.char_list()
  spec typed = words.split(line)
  spec tokens = tokens_of(typed)

  // The matches as they're chosen, before they take any separators.
  spec chosen = best_of(@matchers, possible_matches(@matchers, typed, Dismissals.new(dismissed)))

  // No word serves two fields.
  claim every word in typed {
    every j in 0..result.matches.size {
      every i in 0..j {
        not (result.matches[i].span.overlaps(word.span)
          and result.matches[j].span.overlaps(word.span))
      }
    }
  }

  // The matches are in order, and a single-valued field is filled at most once.
  claim fit_together(@matchers, result.matches)

  // Quoted and dismissed words are never claimed.
  claim every word in typed {
    if word.is_quoted or dismissed.any(text => text.overlaps(word.span)) {
      not result.matches.any(each => each.span.overlaps(word.span))
    }
  }

  // That includes what's plainly in quotes, judging by the line alone.
  claim every index, char in chars {
    if is_in_quotes(chars, index) and not char.is_space() {
      every each in result.matches { not words.has_char(each.span, chars, index) }
    }
  }

  // No match runs across a dismissed space either.
  claim every each in result.matches { not is_dismissed(each.span, dismissed) }

  // The title is exactly the unclaimed words, in order.
  claim result.title == unclaimed(typed, spans_of(result.matches)).join(" ")

  // Each character that was typed, apart from whitespace, is in a word.
  claim every index, char in chars {
    if not char.is_space() {
      any word in typed { words.has_char(word.span, chars, index) }
    }
  }

  // No compatible set scores higher, of all the matches that are declared and not dismissed.
  claim every rivals: List<Match<Value>> {
    if fit_together(@matchers, rivals) and every each in rivals {
      declares(@matchers, each, typed, tokens) and not is_dismissed(each.span, dismissed)
    } {
      rivals.sum(each => each.score) <= result.matches.sum(each => each.score)
    }
  }

  // Each match is made of whole words.
  claim every each in result.matches { words.is_claimable(each.span, typed) }

  // No match scores below 0.
  claim every each in result.matches { each.score >= 0 }

  // Each match has the value and the score that its field declares. Only its span changes.
  claim result.matches.size == chosen.size and every at, each in result.matches {
    declares(@matchers, chosen[at], typed, tokens)
      and identical(each, Match { ..chosen[at], span: each.span })
  }

  // Each span grows over just the separators that it's due.
  claim Surroundings {
    separators: @separators,
    words: typed,
    dismissals: Dismissals.new(dismissed),
    possible: spans_of(possible_matches(@matchers, typed, Dismissals.new(dismissed))),
  }.is_widening(spans_of(chosen), spans_of(result.matches))

  // Dismissing a match by its span rules out no other that dismissing its own words wouldn't.
  claim every at, each in result.matches {
    every other: Match<Value> {
      if declares(@matchers, other, typed, tokens) and not is_dismissed(other.span, dismissed) {
        each.span.overlaps(other.span) == chosen[at].span.overlaps(other.span)
      }
    }
  }

  // With no separators, nothing changes.
  claim if @separators.is_empty() { identical(result.matches, chosen) }

  claim terminates

  line_words = words.split(line)
  dismissals = Dismissals.new(dismissed)
  possible = possible_matches(@matchers, line_words, dismissals)
  var matches = best_of(@matchers, possible)
  surroundings = Surroundings {
    separators: @separators,
    words: line_words,
    dismissals,
    possible: spans_of(possible),
  }

  spans = surroundings.widen(spans_of(matches))

  // Each chosen match is declared, and each declared one is possible unless it's dismissed.
  prove every each in matches { declares(@matchers, each, typed, tokens) }
  prove every other: Match<Value> {
    if declares(@matchers, other, typed, tokens) and not is_dismissed(other.span, dismissed) {
      surroundings.possible.has(other.span)
    }
  }

  for at, span in spans { matches[at].span = span }

  // Only the spans have changed.
  prove every at, each in matches { each.span == spans[at] }

  // Without this step, proving that no set scores higher takes a long search.
  prove matches.sum(each => each.score) == chosen.sum(each => each.score)
  Entry { title: title_without(line_words, spans), matches }
}

fn spans_of<Value>(matches: [Match<Value>]) -> List<Span> { matches.map(each => each.span) }
