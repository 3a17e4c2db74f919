// Words beside a value that make its match more or less convincing.

import ./pattern { Pattern, Role }
import ./phrase { Phrase }
import ./token { Token }
import ./words { Word }

pub type Side = before | after

// Adds its points to a match if its pattern reads the words next to the value, on its side. It
// only looks at those words, and claims none of them.
pub data Hint {
  pattern: Text,
  side: Side,
  points: Int,
  // Limits the hint to the matches whose phrase it accepts.
  only_if: (fn(Phrase) -> Bool)? = none,
}

pub fn Hint.is_for(self, phrase: Phrase) -> Bool {
  if @only_if is some(accepts) { accepts(phrase) } else { true }
}

// A hint, with its pattern compiled.
pub data CompiledHint { declared: Hint, pattern: Pattern }

// A value in a line, which `pattern` read from the word at `start`. There's a token for each word.
pub data Site { words: [Word], tokens: [Token], start: Size, pattern: read Pattern }

// Whether a hint with this pattern applies to the value. `cues` are those of the value's field.
pub fn Site.has_hint(self, hint: Pattern, side: Side, cues: [Pattern]) -> Bool {
  claim result == @is_hinted(hint, side, cues)

  // The value's own match may have ignored punctuation on the hint's side. So it's read again, as a
  // part of one run with the hint.
  match side {
    :before => @comes_before(hint, cues) and @reads(@pattern, @start, :last)
    :after => @reads(hint, @start + @pattern.size(), :last) and @reads(@pattern, @start, :first)
  }
}

fn Site.comes_before(self, hint: Pattern, cues: [Pattern]) -> Bool {
  @reads(hint, @start - hint.size(), :first) or cues.any(cue => {
    cue_start = @start - cue.size()
    @reads(hint, cue_start - hint.size(), :first) and @reads(cue, cue_start, :middle)
  })
}

// Whether the pattern reads unquoted words from the one at `first`, which may be outside the line.
fn Site.reads(self, pattern: Pattern, first: Int, role: Role) -> Bool {
  end = first + pattern.size()
  if first < 0 or end > @words.size { return false }
  not @words[first..end].any(word => word.is_quoted)
    and pattern.read(@tokens[first..], role) is not none
}

// The claims above are written in terms of these definitions.

// Whether the hint and the value make one run of words, with nothing between them or, before the
// value, just one cue.
pub spec fn Site.is_hinted(self, hint: Pattern, side: Side, cues: [Pattern]) -> Bool {
  opaque

  match side {
    :before => @end_of(@pattern, @start, :last) is not none and any first in 0..@start {
      @end_of(hint, first, :first) is some(next)
        and (next == @start or any cue in cues { @end_of(cue, next, :middle) == @start })
    }
    :after =>
      @end_of(@pattern, @start, :first) is some(next) and @end_of(hint, next, :last) is not none
  }
}

// Where the words end that the pattern reads from `first`, if it reads any and none is quoted.
spec fn Site.end_of(self, pattern: Pattern, first: Int, role: Role) -> Int? {
  if not (0 <= first <= @tokens.size) { return none }
  reading = try pattern.read(@tokens[first..], role)
  end = first + reading.words.size
  if end <= @words.size and every at in first..end { not @words[at].is_quoted } {
    end
  } else {
    none
  }
}
