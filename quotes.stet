// Finds the quoted parts of a line.

import unicode
import ./punctuation

// Says of each character whether it's quoted. The quotation marks themselves count as quoted.
pub fn quoted_chars(chars: [Char]) -> List<Bool> {
  claim result.size == chars.size
  claim every at in 0..chars.size {
    if is_in_quotes(chars, at) { result[at] }
  }

  claim only_after_a_mark(chars, result)

  // A quotation reaches no further than its closing mark.
  claim only_in_quotations(chars, result)

  var is_quoted = List.filled(chars.size, false)
  mark_nested_single_quotes(chars, edit is_quoted)
  has_closed = mark_double_quotes(chars, edit is_quoted)
  mark_single_quotes(chars, has_closed, edit is_quoted)
  is_quoted
}

table are_paired(opening: Char, closing: Char) -> Bool {
  '"'  | '"'  => true
  '“'  | '”'  => true
  '”'  | '”'  => true
  '„'  | '“'  => true
  '„'  | '”'  => true
  '‚'  | '‘'  => true
  '«'  | '»'  => true
  '»'  | '«'  => true
  '‹'  | '›'  => true
  '›'  | '‹'  => true
  '「' | '」' => true
  '『' | '』' => true
  _    | _    => false
}

// Every pair but '…' and ‘…’ counts as double. A quotation that's never closed runs to the end of
// the line, since the user is still typing it. Says of each character whether it closed one.
fn mark_double_quotes(chars: [Char], edit is_quoted: [Bool]) -> List<Bool> {
  require is_quoted.size == chars.size
  claim result.size == chars.size
  claim every at in 0..chars.size {
    if is_in_double_quotes(chars, at) { is_quoted[at] }
  }

  claim if only_after_a_mark(chars, old is_quoted) { only_after_a_mark(chars, is_quoted) }
  claim if only_in_quotations(chars, old is_quoted) { only_in_quotations(chars, is_quoted) }

  var open = List<Char>(), has_closed = List.filled(chars.size, false)
  for at, char in chars {
    invariant every done in 0..at {
      if is_in_double_quotes(chars, done) { is_quoted[done] }
    }

    invariant open == open_before(chars, at)
    invariant if only_in_quotations(chars, old is_quoted) { only_in_quotations(chars, is_quoted) }
    invariant if is_unclosed(chars[..at], '「', '」') { open.has('「') }
    invariant if is_unclosed(chars[..at], '『', '』') { open.has('『') }
    invariant if follows_low_mark(chars, at) { open.has('„') }
    invariant chars[..at].has('„') or not open.has('„')
    invariant if is_unclosed(chars[..at], '“', '”') and not chars[..at].has('„') { open.has('“') }
    invariant if follows_angle(chars, at, '«', '»') { open.has('«') }
    invariant if follows_angle(chars, at, '‹', '›') { open.has('‹') }
    invariant if follows_opening(chars, at, '"', '"') { open.has('"') }
    invariant if follows_opening(chars, at, '“', '”') { open.has('“') }
    invariant if follows_opening(chars, at, '”', '”') { open.has('”') }
    invariant if follows_opening(chars, at, '«', '»') { open.has('«') }
    invariant if follows_opening(chars, at, '»', '«') { open.has('»') }
    invariant if follows_opening(chars, at, '‹', '›') { open.has('‹') }
    invariant if follows_opening(chars, at, '›', '‹') { open.has('›') }
    invariant if follows_opening(chars, at, '‚', '‘') { open.has('‚') }
    invariant if not open.is_empty() { follows_mark(chars, at) }
    invariant if not may_have_inches(chars[..at]) {
      open.count_of('"') % 2 == chars[..at].count_of('"') % 2
    }

    if open.last() is some(opening) and are_paired(opening, char) and can_close(chars, at) {
      is_quoted[at] = true
      has_closed[at] = true
      _ = open.pop()
    } else {
      if can_open(chars, at) { open.push(char) }
      if not open.is_empty() { is_quoted[at] = true }
    }
  }

  has_closed
}

fn can_open(chars: [Char], at: Size) -> Bool {
  match chars[at] {
    '“' | '„' | '«' | '‹' | '「' | '『' => true
    '"' => not is_inches(chars, at)

    // Elsewhere these may be inches, arrows or a comma.
    '”' | '»' | '›' | '‚' => leads_word(chars, at)
    else => false
  }
}

fn can_close(chars: [Char], at: Size) -> Bool {
  match chars[at] {
    // These can also open a quotation, and do so before a word even if they're awaited.
    '"' | '“' | '”' | '«' | '»' | '‹' | '›' => not leads_word(chars, at)
    '‘' => not is_wordy(chars.get(at + 1))
    else => true
  }
}

// Whether a mark is at the front of a word. That includes the second one in `""Jaws" review"` and
// in `"Re:"Jaws" review"`, but not in `""` or `"Re:"`.
fn leads_word(chars: [Char], at: Size) -> Bool {
  claim result == is_at_front(chars, at)

  if is_first_in_word(chars, at) { return true }
  chars.get(at - 1) is some(previous)
    and (previous is ':' | '–' | '—' or (is_mark(previous) and is_first_in_word(chars, at - 1)))
    and is_wordy(chars.get(at + 1))
}

// The word has to have more than punctuation, unlike that of the last mark in `" Le Monde ",`.
fn is_first_in_word(chars: [Char], at: Size) -> Bool {
  claim result == is_after_gap(chars, at)

  (at == 0 or chars[at - 1].is_space() or punctuation.is_leading(chars[at - 1]))
    and chars[at + 1..].first_where(char => not punctuation.is_trailing(char)) is some(next)
    and not next.is_space()
}

fn is_mark(char: Char) -> Bool {
  char is '"' | '“' | '”' | '„' | '«' | '»' | '‹' | '›' | '「' | '」' | '『' | '』'
    or char is '\'' | '‘' | '’' | '‚'
}

fn is_inches(chars: [Char], at: Size) -> Bool {
  chars.get(at - 1) is some('0'..='9' | '¼' | '½' | '¾' | '⅛' | '⅜' | '⅝' | '⅞')
    and not is_wordy(chars.get(at + 1))
}

// The same marks are apostrophes, so they only quote in a pair, at the outer edges of words.
fn mark_single_quotes(chars: [Char], has_closed: [Bool], edit is_quoted: [Bool]) {
  require is_quoted.size == has_closed.size == chars.size
  claim every at in 0..chars.size {
    if (old is_quoted)[at] or is_in_single_quotes(chars, at) { is_quoted[at] }
  }

  claim if only_after_a_mark(chars, old is_quoted) { only_after_a_mark(chars, is_quoted) }
  claim if only_in_quotations(chars, old is_quoted) { only_in_quotations(chars, is_quoted) }

  var opened_at: Size? = none
  for at, char in chars {
    invariant every index in 0..chars.size {
      if (old is_quoted)[index] { is_quoted[index] }
    }

    invariant every first in 0..at {
      if opens_single(chars, first) {
        (opened_at is some(start) and start <= first) or any last in first + 1..at {
          closes_single(chars, last) and every index in first..=last { is_quoted[index] }
        }
      }
    }

    invariant if opened_at is some(start) {
      start < at and every index in start + 1..at { not closes_single(chars, index) }
    }

    invariant if opened_at is some(start) { chars[start] is '\'' | '‘' }

    if opened_at is some(start) {
      if char is '\'' | '’' and not is_wordy(chars.get(at + 1)) {
        for edit flag in is_quoted[start..=at] { flag = true }

        // In 'til '#1 at noon', the second mark looks like an end, but is where the quote begins.
        opened_at = if char == '\'' and starts_word(chars, at) { at } else { none }
      }
    } else if char is '\'' | '‘' and not follows_wordy(chars, at) {
      // In 'a 'b' c!' and in ‚a ‘, the last mark follows no letter, but has just ended a quotation.
      is_spent = (is_quoted[at] and trails_word(chars, at))
        or (has_closed[at] and not starts_word(chars, at))
      if not is_spent { opened_at = at }
    }
  }
}

// Single marks at the front and the back of words also pair up as brackets do, so that a quotation
// goes on after one that's inside it.
fn mark_nested_single_quotes(chars: [Char], edit is_quoted: [Bool]) {
  require is_quoted.size == chars.size
  claim if only_after_a_mark(chars, old is_quoted) { only_after_a_mark(chars, is_quoted) }
  claim if only_in_quotations(chars, old is_quoted) { only_in_quotations(chars, is_quoted) }

  var opened = List<Size>(), end_of = List.filled(chars.size, 0)
  for at, char in chars {
    invariant every start in opened { start < at and chars[start] is '\'' | '‘' }
    invariant every start, end in end_of {
      end == 0 or (chars[start] is '\'' | '‘' and closes_single(chars, end - 1))
    }

    if char is '\'' | '‘' and leads_word(chars, at) {
      opened.push(at)
    } else if char is '\'' | '’' and ends_word(chars, at) and opened.pop() is some(start) {
      end_of[start] = at + 1
    }
  }

  // Marking each pair by itself would take quadratic time on deep nests.
  var quoted_until = 0
  for at, end in end_of {
    invariant quoted_until == 0
      or (follows_single_mark(chars, at) and closes_single(chars, quoted_until - 1))

    quoted_until = max(quoted_until, end)
    if at < quoted_until { is_quoted[at] = true }
  }
}

// Whether a mark is at the back of a word, with only punctuation or whitespace next.
fn trails_word(chars: [Char], at: Size) -> Bool {
  next = chars.get(at + 1) else ' '
  ends_word(chars, at) and (next.is_space() or punctuation.is_trailing(next))
}

// Whether a single mark could close the text that it touches.
fn ends_word(chars: [Char], at: Size) -> Bool {
  chars.get(at - 1) is some(previous)
    and not previous.is_space()
    and not is_wordy(chars.get(at + 1))
}

fn starts_word(chars: [Char], at: Size) -> Bool {
  (at == 0 or chars[at - 1].is_space()) and chars.get(at + 1) is some(next) and not next.is_space()
}

// An accent that's typed as a character of its own belongs to the one before it.
fn follows_wordy(chars: [Char], at: Size) -> Bool {
  claim if at == 0 or chars[at - 1].is_space() { not result }

  base = chars[..at].find_last_where(char => not unicode.category(char).label.starts_with("M"))

  // No whitespace is a letter, a digit or an accent, which takes a search of Unicode's tables.
  prove if chars.get(at - 1) is some(previous) and previous.is_space() {
    not is_wordy(previous) and not unicode.category(previous).label.starts_with("M")
  }

  base is some(index) and is_wordy(chars[index])
}

fn is_wordy(char: Char?) -> Bool {
  char is some(c) and (unicode.is_letter(c) or unicode.is_digit(c))
}

// The claims above are written in terms of these definitions.

// Whether nothing is quoted before the line's first opening mark.
spec fn only_after_a_mark(chars: [Char], is_quoted: [Bool]) -> Bool {
  every at, flag in is_quoted {
    if flag { follows_mark(chars, at) }
  }
}

spec fn follows_mark(chars: [Char], at: Size) -> Bool {
  any index, char in chars {
    index <= at
      and (char is '"' | '“' | '„' | '«' | '‹' | '「' | '『' | '\'' | '‘'
        or (char is '”' | '»' | '›' | '‚' and is_at_front(chars, index)))
  }
}

// Whether all that's quoted is in a double quotation, or has a single mark on each side.
spec fn only_in_quotations(chars: [Char], is_quoted: [Bool]) -> Bool {
  every at, flag in is_quoted {
    if flag {
      open_before(chars, at).size > 0
        or begins_quotation(chars, at)
        or (follows_single_mark(chars, at)
          and any last in at..chars.size { closes_single(chars, last) })
    }
  }
}

spec fn follows_single_mark(chars: [Char], at: Size) -> Bool {
  any index, char in chars { index <= at and char is '\'' | '‘' }
}

// Whether a character is in a double quotation, or plainly in a single one.
pub spec fn is_in_quotes(chars: [Char], at: Size) -> Bool {
  at < chars.size and (is_in_double_quotes(chars, at) or is_in_single_quotes(chars, at))
}

// The first case is the rule. The others say what a writer can count on without knowing it, and
// leave out the marks that might mean something else, such as a " after a digit.
spec fn is_in_double_quotes(chars: [Char], at: Size) -> Bool {
  before = chars[..min(at, chars.size)]
  open_before(chars, at).size > 0
    or (before.count_of('"') % 2 == 1 and not may_have_inches(before))
    or (is_unclosed(before, '“', '”') and not before.has('„'))
    or follows_opening(chars, at, '"', '"')
    or follows_opening(chars, at, '“', '”')
    or follows_opening(chars, at, '”', '”')
    or follows_opening(chars, at, '«', '»')
    or follows_opening(chars, at, '»', '«')
    or follows_opening(chars, at, '‹', '›')
    or follows_opening(chars, at, '›', '‹')
    or follows_opening(chars, at, '‚', '‘')
    or follows_low_mark(chars, at)
    or follows_angle(chars, at, '«', '»')
    or follows_angle(chars, at, '‹', '›')
    or is_unclosed(before, '「', '」')
    or is_unclosed(before, '『', '』')
}

spec fn may_have_inches(chars: [Char]) -> Bool {
  any at in 1..chars.size { chars[at] == '"' and follows_number(chars, at) }
}

// Whether a word began with the opening mark, and there's been no closing mark since. Nothing
// earlier in the line can change what that means.
spec fn follows_opening(chars: [Char], at: Size, opening: Char, closing: Char) -> Bool {
  at <= chars.size and any first in 0..at {
    chars[first] == opening
      and (is_before_word(chars, first) or is_introduced(chars, first))
      and every index in first + 1..at { chars[index] != closing }
  }
}

spec fn is_before_word(chars: [Char], at: Size) -> Bool {
  at + 1 < chars.size
    and (at == 0 or chars[at - 1].is_space())
    and not chars[at + 1].is_space()
    and chars[at + 1] is not '.' | ',' | ';' | ':' | '!' | '?' | '…' | ')' | ']'
}

// Whether a letter or digit follows a mark that's after a colon, a dash or a word's first mark.
spec fn is_introduced(chars: [Char], at: Size) -> Bool {
  at > 0
    and precedes_wordy(chars, at)
    and (chars[at - 1] is ':' | '–' | '—'
      or (is_before_word(chars, at - 1)
        and chars[at - 1] is '"' | '“' | '”' | '„' | '«' | '»' | '‹' | '›' | '「' | '『' | '‚'
          | '\'' | '‘'))
}

// Whether there's an opening mark that closed nothing itself, and no closing mark since.
spec fn follows_angle(chars: [Char], at: Size, opening: Char, closing: Char) -> Bool {
  at <= chars.size and any first in 0..at {
    chars[first] == opening
      and not ends_quotation(chars, first, open_before(chars, first))
      and every index in first + 1..at { chars[index] != closing }
  }
}

// Whether there's a „, and since then no “, nor a ” that closed a quotation.
spec fn follows_low_mark(chars: [Char], at: Size) -> Bool {
  at <= chars.size and any first in 0..at {
    chars[first] == '„' and every index in first + 1..at {
      chars[index] != '“'
        and not (chars[index] == '”' and ends_quotation(chars, index, open_before(chars, index)))
    }
  }
}

// The first marks of the double quotations that are open just before `at`, with the innermost last.
spec fn open_before(chars: [Char], at: Size) -> [Char] {
  decreases at

  if at == 0 or at > chars.size { return [] }
  open = open_before(chars, at - 1)
  if ends_quotation(chars, at - 1, open) { return open[..open.size - 1] }
  if begins_quotation(chars, at - 1) { open + [chars[at - 1]] } else { open }
}

spec fn begins_quotation(chars: [Char], at: Size) -> Bool {
  at < chars.size
    and (chars[at] is '“' | '„' | '«' | '‹' | '「' | '『'
      or (chars[at] is '”' | '»' | '›' | '‚' and is_at_front(chars, at))
      or (chars[at] == '"' and (not follows_number(chars, at) or precedes_wordy(chars, at))))
}

spec fn ends_quotation(chars: [Char], at: Size, open: [Char]) -> Bool {
  at < chars.size and open.size > 0 and match (open[open.size - 1], chars[at]) {
    ('"', '"') | ('“' | '”', '”') | ('„', '“' | '”') => not is_at_front(chars, at)
    ('«', '»') | ('»', '«') | ('‹', '›') | ('›', '‹') => not is_at_front(chars, at)
    ('「', '」') | ('『', '』') => true
    ('‚', '‘') => not precedes_wordy(chars, at)
    else => false
  }
}

// A mark that another follows can only be at the front by coming after a gap.
spec fn is_at_front(chars: [Char], at: Size) -> Bool {
  is_after_gap(chars, at)
    or (at > 0
      and precedes_wordy(chars, at)
      and (chars[at - 1] is ':' | '–' | '—'
        or (is_mark(chars[at - 1]) and is_after_gap(chars, at - 1))))
}

spec fn is_after_gap(chars: [Char], at: Size) -> Bool {
  at < chars.size
    and (at == 0 or chars[at - 1].is_space() or punctuation.is_leading(chars[at - 1]))
    and any next in at + 1..chars.size {
      not chars[next].is_space()
        and not punctuation.is_trailing(chars[next])
        and every index in at + 1..next { punctuation.is_trailing(chars[index]) }
    }
}

spec fn follows_number(chars: [Char], at: Size) -> Bool {
  0 < at <= chars.size and chars[at - 1] is '0'..='9' | '¼' | '½' | '¾' | '⅛' | '⅜' | '⅝' | '⅞'
}

spec fn precedes_wordy(chars: [Char], at: Size) -> Bool {
  at + 1 < chars.size and (unicode.is_letter(chars[at + 1]) or unicode.is_digit(chars[at + 1]))
}

// Whether the last of these two marks in the text is the opening one.
spec fn is_unclosed(chars: [Char], opening: Char, closing: Char) -> Bool {
  if chars.size == 0 { return false }
  last = chars[chars.size - 1]
  last == opening or (last != closing and is_unclosed(chars[..chars.size - 1], opening, closing))
}

// Whether it's between a single mark that starts a word and the next one that could end a word.
spec fn is_in_single_quotes(chars: [Char], at: Size) -> Bool {
  any first in 0..at {
    opens_single(chars, first) and any last in at..chars.size {
      closes_single(chars, last)
        and every index in first + 1..last { not closes_single(chars, index) }
    }
  }
}

spec fn opens_single(chars: [Char], at: Size) -> Bool {
  at + 1 < chars.size
    and chars[at] is '\'' | '‘'
    and (at == 0 or chars[at - 1].is_space())
    and not chars[at + 1].is_space()
}

spec fn closes_single(chars: [Char], at: Size) -> Bool {
  at < chars.size and chars[at] is '\'' | '’' and not precedes_wordy(chars, at)
}
