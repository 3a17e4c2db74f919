// What an application declares about a field, and finding that field's matches in a line.

import ./hint { CompiledHint, Hint, Site }
import ./pattern { Mistake, Pattern, Role }
import ./phrase { Phrase }
import ./span { Span }
import ./token { Token }
import ./words { Word, are_in_order, is_claimable, unquoted_span }

pub data Field<Value> {
  name: Text,
  // Such as "noon", "#<text>" or "<digits>:<digits> am|pm". README.md gives the syntax.
  patterns: List<Text>,
  // What each match is worth, before anything is added to it. One that ends up below 0, or too
  // large for an Int, is dropped.
  score: u32,
  // Gives a phrase's value, or none to refuse it, as a time field would refuse "25:00".
  convert: fn(Phrase) -> Value?,
  // Patterns for words that may come just before a match, such as "at" or "due on". A cue becomes
  // part of the match, and adds `cue_score` to it.
  cues: List<Text> = [],
  cue_score: u32 = 1,
  needs_cue: Bool = false,
  // Whether a line can have several, like tags. If not, the field is single-valued.
  can_repeat: Bool = false,
  // Gives the points to add for a phrase that the converter accepted, and the value that it gave.
  rating: (fn(Phrase, Value) -> Int)? = none,
  // All those that apply to a match are added to its score, once each.
  hints: List<Hint> = [],
}

// A field's value, and the whole words that it came from.
pub data Match<Value> { field: Text, value: Value, span: Span, score: Int }
  where span.start < span.end

// A mistake in the declarations. Each case begins with the field's name.
pub type FieldError =
  | duplicate_name(Text)
  | no_patterns(Text)
  | no_cues(Text)
  | bad_pattern(Text, Text, Mistake)

pub FieldError is Shown {
  fn text(self) -> Text {
    match self {
      :duplicate_name(name) => "two fields are named {name}"
      :no_patterns(name) => "the field {name} has no patterns"
      :no_cues(name) => "the field {name} needs a cue, but has none"
      :bad_pattern(name, source, mistake) => "the field {name} can't use \"{source}\": {mistake}"
    }
  }
}

// A field whose patterns have been compiled.
pub type Matcher<Value: Owned> {
  pub readonly field: Field<Value>,
  patterns: List<Pattern>,
  cues: List<Pattern>,
  hints: List<CompiledHint>,
}
  claim are_compiled(@patterns, @field.patterns) and are_compiled(@cues, @field.cues)
  claim identical(@hints.map(each => each.declared), @field.hints)
  claim every each in @hints { is_compiled(each.pattern, each.declared.pattern) }

pub fn Matcher.new(take field: Field<Value>) -> Matcher<Value> fails FieldError {
  if field.patterns.is_empty() { fail :no_patterns(field.name) }
  if field.needs_cue and field.cues.is_empty() { fail :no_cues(field.name) }
  patterns = field.patterns.map(source => compile(field.name, source))
  cues = field.cues.map(source => compile(field.name, source))
  hints = field.hints.map(declared => {
    CompiledHint { declared, pattern: compile(field.name, declared.pattern) }
  })

  Matcher { field, patterns, cues, hints }
}

fn compile(field_name: Str, source: Str) -> Pattern fails FieldError {
  Pattern.new(source) catch mistake { fail FieldError.bad_pattern(field_name, source, mistake) }
}

// Returns the matches that begin at the word at `first`, with or without a cue, in the order of
// their patterns and then of their cues. There's a token for each word.
pub fn Matcher.matches_at(self, first: Size, words: [Word], tokens: [Token]) -> List<Match<Value>> {
  require first < tokens.size
  proved require are_in_order(words)
  claim every found in result { is_claimable(found.span, words) and found.score >= 0 }

  // They're all the matches that the field's declaration calls for, and no others.
  claim @is_covered(result, first, words, tokens)
  claim every found in result { @declares(found, first, words, tokens) }

  cues = @cues.filter_map(cue => cue.read(tokens[first..], :first))
  var matches = List<Match<Value>>()
  for index in 0..@patterns.size {
    // Nothing undeclared has been listed.
    invariant every found in matches { @declares(found, first, words, tokens) }

    // Each earlier pattern has been tried after every cue, and without one.
    invariant every earlier in 0..index {
      every cue in cues { @covers(matches, cue.words, earlier, first, words, tokens) }
    }

    invariant every earlier in 0..index {
      @field.needs_cue or @covers(matches, [], earlier, first, words, tokens)
    }

    spec before = matches
    for done, cue in cues {
      invariant before.is_prefix_of(matches)
      invariant every other in cues[..done] {
        @covers(matches, other.words, index, first, words, tokens)
      }

      if @match_after(cue.words, index, first, words, tokens) is some(found) { matches.push(found) }
    }

    if not @field.needs_cue and @match_after([], index, first, words, tokens) is some(found) {
      matches.push(found)
    }
  }

  matches
}

// Tries the pattern at `index`. `cue` has the words of the cue at `first`, and is empty if there
// isn't one.
fn Matcher.match_after(
  self,
  cue: [Text],
  index: Size,
  first: Size,
  words: [Word],
  tokens: [Token],
) -> Match<Value>? {
  proved require are_in_order(words)
  claim if result is some(found) { is_claimable(found.span, words) and found.score >= 0 }
  claim identical(result, @declared_match(cue, index, first, words, tokens))

  role: Role = if cue.is_empty() { :whole } else { :last }
  reading = try @patterns[index].read(tokens[first + cue.size..], role)
  span = try unquoted_span(words, first, first + cue.size + reading.words.size)
  phrase = Phrase {
    pattern: index,
    cue: copy cue,
    words: reading.words,
    captures: reading.captures,
  }

  value = try @field.convert(phrase)

  // The sum is wider than its parts, so that it's exact however they cancel out.
  var score = i128(@field.score)
  if not cue.is_empty() { score += @field.cue_score }
  if @field.rating is some(rating) { score += rating(phrase, value) }
  site = Site { words, tokens, start: first + cue.size, pattern: @patterns[index] }
  score += @hint_points(site, phrase)
  if score < 0 { return none }
  Match { field: @field.name, value, span, score: try Int.of(score) }
}

fn Matcher.hint_points(self, site: Site, phrase: Phrase) -> i128 {
  claim result == @declared_points(site, phrase)

  var points = i128(0)
  for each in @hints {
    if site.has_hint(each.pattern, each.declared.side, @cues) and each.declared.is_for(phrase) {
      points += each.declared.points
    }
  }

  points
}

// The claims above are written in terms of these definitions.

// Whether the field's declaration calls for this match, from the word at `first`. It may use any of
// the patterns, after any of the cues, or after none if it doesn't need one.
pub spec fn Matcher.declares(
  self,
  found: Match<Value>,
  first: Size,
  words: [Word],
  tokens: [Token],
) -> Bool {
  first < tokens.size and any index in 0..@patterns.size {
    (not @field.needs_cue and identical(@declared_match([], index, first, words, tokens), found))
      or any each in @cues {
        each.read(tokens[first..], :first) is some(cue)
          and identical(@declared_match(cue.words, index, first, words, tokens), found)
      }
  }
}

// Whether the list has every match that the declaration calls for from the word at `first`.
pub spec fn Matcher.is_covered(
  self,
  matches: [Match<Value>],
  first: Size,
  words: [Word],
  tokens: [Token],
) -> Bool {
  first >= tokens.size or every index in 0..@patterns.size {
    (@field.needs_cue or @covers(matches, [], index, first, words, tokens))
      and every each in @cues {
        if each.read(tokens[first..], :first) is some(cue) {
          @covers(matches, cue.words, index, first, words, tokens)
        }
      }
  }
}

spec fn Matcher.covers(
  self,
  matches: [Match<Value>],
  cue: [Text],
  index: Size,
  first: Size,
  words: [Word],
  tokens: [Token],
) -> Bool {
  if @declared_match(cue, index, first, words, tokens) is some(wanted) {
    any each in matches { identical(each, wanted) }
  }
}

// A match covers just its cue and the words that the pattern reads after it, none of them quoted.
// It has the field's name, the value that its converter gives, and a score from 0 to the largest
// Int.
spec fn Matcher.declared_match(
  self,
  cue: [Text],
  index: Size,
  first: Size,
  words: [Word],
  tokens: [Token],
) -> Match<Value>? {
  opaque

  if index >= @patterns.size or first + cue.size > tokens.size { return none }
  role: Role = if cue.size > 0 { :last } else { :whole }
  reading = try @patterns[index].read(tokens[first + cue.size..], role)
  last = first + cue.size + reading.words.size - 1
  if not (first <= last < words.size) or words[first..=last].any(word => word.is_quoted) {
    return none
  }

  if words[first].span.start >= words[last].span.end { return none }

  phrase = Phrase { pattern: index, cue, words: reading.words, captures: reading.captures }
  value = try @field.convert(phrase)
  site = Site { words, tokens, start: first + cue.size, pattern: @patterns[index] }
  score = @field.score
    + (if cue.size > 0 { @field.cue_score } else { 0 })
    + (if @field.rating is some(rating) { rating(phrase, value) } else { 0 })
    + @declared_points(site, phrase)
  if not (0 <= score <= Int.max_value()) { return none }

  Match {
    field: @field.name,
    value,
    span: Span { start: words[first].span.start, end: words[last].span.end },
    score,
  }
}

// What the hints are worth. Each that applies counts once.
spec fn Matcher.declared_points(self, site: Site, phrase: Phrase) -> Int {
  @hints.sum(each => {
    if site.is_hinted(each.pattern, each.declared.side, @cues) and each.declared.is_for(phrase) {
      each.declared.points
    } else {
      0
    }
  })
}

spec fn are_compiled(patterns: [Pattern], sources: [Text]) -> Bool {
  patterns.size == sources.size
    and every index, source in sources { is_compiled(patterns[index], source) }
}

spec fn is_compiled(compiled: Pattern, source: Str) -> Bool {
  Pattern.new(source) returns pattern and pattern == compiled
}
