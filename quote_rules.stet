// NOTES.md's rules for quotation marks, as the definitions that the claims about quotes are written
// in. None of this runs. It shares only the lists in punctuation.stet with the code that it judges.

import unicode
import ./punctuation

// Whether nothing is quoted before the line's first opening mark.
pub spec fn only_after_a_mark(chars: [Char], is_quoted: [Bool]) -> Bool {
  every at, flag in is_quoted {
    if flag { follows_mark(chars, at) }
  }
}

pub spec fn follows_mark(chars: [Char], at: Size) -> Bool {
  any index, char in chars {
    index <= at
      and (char is '"' | '“' | '„' | '«' | '‹' | '「' | '『' | '\'' | '‘'
        or (char is '”' | '»' | '›' | '‚' and is_at_front(chars, index)))
  }
}

// Whether all that's quoted is in a double quotation, or has a single mark on each side.
pub spec fn only_in_quotations(chars: [Char], is_quoted: [Bool]) -> Bool {
  every at, flag in is_quoted {
    if flag {
      open_before(chars, at).size > 0
        or begins_quotation(chars, at)
        or (follows_single_mark(chars, at)
          and any last in at..chars.size { closes_single(chars, last) })
    }
  }
}

pub spec fn follows_single_mark(chars: [Char], at: Size) -> Bool {
  any index, char in chars { index <= at and char is '\'' | '‘' }
}

// Whether a character is in a double quotation, or plainly in a single one.
pub spec fn is_in_quotes(chars: [Char], at: Size) -> Bool {
  at < chars.size and (is_in_double_quotes(chars, at) or is_in_single_quotes(chars, at))
}

// The first case is the rule, and the second is what a writer can count on without knowing it.
pub spec fn is_in_double_quotes(chars: [Char], at: Size) -> Bool {
  open_before(chars, at).size > 0 or any opening: Char { is_plainly_open(chars, at, opening) }
}

// Whether a writer can count on a quotation with this opening mark being open just before `at`. It
// leaves out the marks that might mean something else, such as a " after a digit.
spec fn is_plainly_open(chars: [Char], at: Size, opening: Char) -> Bool {
  before = chars[..min(at, chars.size)]
  match opening {
    '"' => follows_opening(chars, at, '"', '"')
      or (before.count_of('"') % 2 == 1 and not may_have_inches(before))
    '“' => follows_opening(chars, at, '“', '”')
      or (is_unclosed(before, '“', '”') and not before.has('„'))
    '”' => follows_opening(chars, at, '”', '”')
    '„' => follows_low_mark(chars, at)
    '‚' => follows_opening(chars, at, '‚', '‘')
    '«' => follows_opening(chars, at, '«', '»') or follows_angle(chars, at, '«', '»')
    '»' => follows_opening(chars, at, '»', '«')
    '‹' => follows_opening(chars, at, '‹', '›') or follows_angle(chars, at, '‹', '›')
    '›' => follows_opening(chars, at, '›', '‹')
    '「' => is_unclosed(before, '「', '」')
    '『' => is_unclosed(before, '『', '』')
    else => false
  }
}

spec fn may_have_inches(chars: [Char]) -> Bool {
  any at in 1..chars.size { chars[at] == '"' and follows_number(chars, at) }
}

// Whether the opening mark stood plainly at the front of a word, and there's been no closing mark
// since. No quotation that was open by then can change what that means.
spec fn follows_opening(chars: [Char], at: Size, opening: Char, closing: Char) -> Bool {
  at <= chars.size and any first in 0..at {
    chars[first] == opening
      and is_plainly_at_front(chars, first)
      and every index in first + 1..at { chars[index] != closing }
  }
}

// The cases of `is_at_front` that README.md promises. They're spelled out with their own lists, so
// that a slip in the rule can't change the promise too.
spec fn is_plainly_at_front(chars: [Char], at: Size) -> Bool {
  if has_space_only_before(chars, at) {
    return chars[at + 1] is not '.' | ',' | ';' | ':' | '!' | '?' | '…' | ')' | ']'
  }

  at > 0
    and precedes_wordy(chars, at)
    and (chars[at - 1] is ':' | '–' | '—'
      or (has_space_only_before(chars, at - 1)
        and chars[at - 1] is '"' | '“' | '”' | '„' | '«' | '»' | '‹' | '›' | '「' | '『' | '‚'
          | '\'' | '‘'))
}

spec fn has_space_only_before(chars: [Char], at: Size) -> Bool {
  at + 1 < chars.size and (at == 0 or chars[at - 1].is_space()) and not chars[at + 1].is_space()
}

// Whether there's an opening mark that closed nothing itself, and no closing mark since.
spec fn follows_angle(chars: [Char], at: Size, opening: Char, closing: Char) -> Bool {
  at <= chars.size and any first in 0..at {
    chars[first] == opening
      and not ends_quotation(chars, first, open_before(chars, first))
      and every index in first + 1..at { chars[index] != closing }
  }
}

// Whether there's a „, and since then no “, nor a ” that closed a quotation.
spec fn follows_low_mark(chars: [Char], at: Size) -> Bool {
  at <= chars.size and any first in 0..at {
    chars[first] == '„' and every index in first + 1..at {
      chars[index] != '“'
        and not (chars[index] == '”' and ends_quotation(chars, index, open_before(chars, index)))
    }
  }
}

// The first marks of the double quotations that are open just before `at`, with the innermost last.
pub spec fn open_before(chars: [Char], at: Size) -> [Char] {
  decreases at

  if at == 0 or at > chars.size { return [] }
  open = open_before(chars, at - 1)
  if ends_quotation(chars, at - 1, open) { return open[..open.size - 1] }
  if begins_quotation(chars, at - 1) { open + [chars[at - 1]] } else { open }
}

spec fn begins_quotation(chars: [Char], at: Size) -> Bool {
  at < chars.size
    and (chars[at] is '“' | '„' | '«' | '‹' | '「' | '『'
      or (chars[at] is '”' | '»' | '›' | '‚' and is_at_front(chars, at))
      or (chars[at] == '"' and (not follows_number(chars, at) or precedes_wordy(chars, at))))
}

spec fn ends_quotation(chars: [Char], at: Size, open: [Char]) -> Bool {
  at < chars.size and open.size > 0 and match (open[open.size - 1], chars[at]) {
    ('"', '"') | ('“' | '”', '”') | ('„', '“' | '”') => not is_at_front(chars, at)
    ('«', '»') | ('»', '«') | ('‹', '›') | ('›', '‹') => not is_at_front(chars, at)
    ('「', '」') | ('『', '』') => true
    ('‚', '‘') => not precedes_wordy(chars, at)
    else => false
  }
}

// A mark that another follows can only be at the front by coming after a gap.
pub spec fn is_at_front(chars: [Char], at: Size) -> Bool {
  is_between_gap_and_text(chars, at)
    or (at > 0
      and precedes_wordy(chars, at)
      and (chars[at - 1] is ':' | '–' | '—'
        or (punctuation.is_quotation_mark(chars[at - 1])
          and is_between_gap_and_text(chars, at - 1))))
}

pub spec fn is_between_gap_and_text(chars: [Char], at: Size) -> Bool {
  at < chars.size
    and (at == 0 or chars[at - 1].is_space() or punctuation.is_leading(chars[at - 1]))
    and any next in at + 1..chars.size {
      not chars[next].is_space()
        and not punctuation.is_trailing(chars[next])
        and every index in at + 1..next { punctuation.is_trailing(chars[index]) }
    }
}

spec fn follows_number(chars: [Char], at: Size) -> Bool {
  0 < at <= chars.size and chars[at - 1] is '0'..='9' | '¼' | '½' | '¾' | '⅛' | '⅜' | '⅝' | '⅞'
}

spec fn precedes_wordy(chars: [Char], at: Size) -> Bool {
  at + 1 < chars.size and (unicode.is_letter(chars[at + 1]) or unicode.is_digit(chars[at + 1]))
}

// Whether the last of these two marks in the text is the opening one.
spec fn is_unclosed(chars: [Char], opening: Char, closing: Char) -> Bool {
  if chars.size == 0 { return false }
  last = chars[chars.size - 1]
  last == opening or (last != closing and is_unclosed(chars[..chars.size - 1], opening, closing))
}

// Whether it's between a single mark that starts a word and the next one that could end a word.
pub spec fn is_in_single_quotes(chars: [Char], at: Size) -> Bool {
  any first in 0..at {
    opens_single(chars, first) and any last in at..chars.size {
      closes_single(chars, last)
        and every index in first + 1..last { not closes_single(chars, index) }
    }
  }
}

pub spec fn opens_single(chars: [Char], at: Size) -> Bool {
  has_space_only_before(chars, at) and chars[at] is '\'' | '‘'
}

pub spec fn closes_single(chars: [Char], at: Size) -> Bool {
  at < chars.size and chars[at] is '\'' | '’' and not precedes_wordy(chars, at)
}

// The rule keeps open each quotation that a writer can count on.
pub proof fn plain_quotations_are_open(chars: [Char], at: Size) {
  require at <= chars.size

  spec open = open_before(chars, at)

  claim every opening: Char {
    if is_plainly_open(chars, at, opening) { open.has(opening) }
  }

  // The induction needs these two, for “ and for ".
  claim chars[..at].has('„') or not open.has('„')
  claim if not may_have_inches(chars[..at]) {
    open.count_of('"') % 2 == chars[..at].count_of('"') % 2
  }

  decreases at

  if at > 0 { plain_quotations_are_open(chars, at - 1) }
}
