// Finds the quoted parts of a line.

import ./marks
import ./quote_rules {
  closes_single, follows_mark, follows_single_mark, is_in_double_quotes, is_in_quotes,
  is_in_single_quotes, only_after_a_mark, only_in_quotations, open_before, opens_single,
  plain_quotations_are_open,
}

// Says of each character whether it's quoted. The quotation marks themselves count as quoted.
pub fn quoted_chars(chars: [Char]) -> List<Bool> {
  claim result.size == chars.size
  claim every at in 0..chars.size {
    if is_in_quotes(chars, at) { result[at] }
  }

  claim only_after_a_mark(chars, result)

  // A quotation reaches no further than its closing mark.
  claim only_in_quotations(chars, result)

  // Each pass only adds to what's quoted, and the first two could go in either order. The third has
  // to be last, since it mustn't open a pair at a mark that has just closed one of their
  // quotations.
  var is_quoted = List.filled(chars.size, false)
  mark_nested_single_quotes(chars, edit is_quoted)
  has_closed = mark_double_quotes(chars, edit is_quoted)
  mark_single_quotes(chars, has_closed, edit is_quoted)
  is_quoted
}

table are_paired(opening: Char, closing: Char) -> Bool {
  '"'  | '"'  => true
  '“'  | '”'  => true
  '”'  | '”'  => true
  '„'  | '“'  => true
  '„'  | '”'  => true
  '‚'  | '‘'  => true
  '«'  | '»'  => true
  '»'  | '«'  => true
  '‹'  | '›'  => true
  '›'  | '‹'  => true
  '「' | '」' => true
  '『' | '』' => true
  _    | _    => false
}

// Every pair but '…' and ‘…’ counts as double. A quotation that's never closed runs to the end of
// the line, since the user is still typing it. Says of each character whether it closed one.
fn mark_double_quotes(chars: [Char], edit is_quoted: [Bool]) -> List<Bool> {
  require is_quoted.size == chars.size
  claim result.size == chars.size
  claim every at in 0..chars.size {
    if is_in_double_quotes(chars, at) { is_quoted[at] }
  }

  claim if only_after_a_mark(chars, old is_quoted) { only_after_a_mark(chars, is_quoted) }
  claim if only_in_quotations(chars, old is_quoted) { only_in_quotations(chars, is_quoted) }

  var open = List<Char>(), has_closed = List.filled(chars.size, false)
  for at, char in chars {
    invariant every done in 0..at {
      if is_in_double_quotes(chars, done) { is_quoted[done] }
    }

    invariant open == open_before(chars, at)
    invariant if only_in_quotations(chars, old is_quoted) { only_in_quotations(chars, is_quoted) }
    invariant if not open.is_empty() { follows_mark(chars, at) }

    proof plain_quotations_are_open(chars, at)
    if open.last() is some(opening) and are_paired(opening, char) and can_close(chars, at) {
      is_quoted[at] = true
      has_closed[at] = true
      _ = open.pop()
    } else {
      if can_open(chars, at) { open.push(char) }
      if not open.is_empty() { is_quoted[at] = true }
    }
  }

  has_closed
}

fn can_open(chars: [Char], at: Size) -> Bool {
  match chars[at] {
    '“' | '„' | '«' | '‹' | '「' | '『' => true
    '"' => not marks.is_inches(chars, at)

    // Elsewhere these may be inches, arrows or a comma.
    '”' | '»' | '›' | '‚' => marks.is_at_front(chars, at)
    else => false
  }
}

fn can_close(chars: [Char], at: Size) -> Bool {
  match chars[at] {
    // These can also open a quotation, and do so before a word even if they're awaited.
    '"' | '“' | '”' | '«' | '»' | '‹' | '›' => not marks.is_at_front(chars, at)
    '‘' => not marks.precedes_wordy(chars, at)
    else => true
  }
}

// The same marks are apostrophes, so they only quote in a pair, at the outer edges of words.
fn mark_single_quotes(chars: [Char], has_closed: [Bool], edit is_quoted: [Bool]) {
  require is_quoted.size == has_closed.size == chars.size
  claim every at in 0..chars.size {
    if (old is_quoted)[at] or is_in_single_quotes(chars, at) { is_quoted[at] }
  }

  claim if only_after_a_mark(chars, old is_quoted) { only_after_a_mark(chars, is_quoted) }
  claim if only_in_quotations(chars, old is_quoted) { only_in_quotations(chars, is_quoted) }

  var opened_at: Size? = none
  for at, char in chars {
    invariant every index in 0..chars.size {
      if (old is_quoted)[index] { is_quoted[index] }
    }

    invariant every first in 0..at {
      if opens_single(chars, first) {
        (opened_at is some(start) and start <= first) or any last in first + 1..at {
          closes_single(chars, last) and every index in first..=last { is_quoted[index] }
        }
      }
    }

    invariant if opened_at is some(start) {
      start < at and every index in start + 1..at { not closes_single(chars, index) }
    }

    invariant if opened_at is some(start) { chars[start] is '\'' | '‘' }

    if opened_at is some(start) {
      if char is '\'' | '’' and not marks.precedes_wordy(chars, at) {
        for edit flag in is_quoted[start..=at] { flag = true }

        // In 'til '#1 at noon', the second mark looks like an end, but is where the quote begins.
        opened_at = if char == '\'' and marks.has_space_only_before(chars, at) { at } else { none }
      }
    } else if char is '\'' | '‘' and not marks.follows_wordy(chars, at) {
      // In 'a 'b' c!' and in ‚a ‘, the last mark follows no letter, but has just ended a quotation.
      is_spent = (is_quoted[at] and marks.is_at_back(chars, at) and marks.precedes_pause(chars, at))
        or (has_closed[at] and not marks.has_space_only_before(chars, at))
      if not is_spent { opened_at = at }
    }
  }
}

// Single marks at the front and the back of words also pair up as brackets do, so that a quotation
// goes on after one that's inside it.
fn mark_nested_single_quotes(chars: [Char], edit is_quoted: [Bool]) {
  require is_quoted.size == chars.size
  claim if only_after_a_mark(chars, old is_quoted) { only_after_a_mark(chars, is_quoted) }
  claim if only_in_quotations(chars, old is_quoted) { only_in_quotations(chars, is_quoted) }

  var opened = List<Size>(), end_of = List.filled(chars.size, 0)
  for at, char in chars {
    invariant every start in opened { start < at and chars[start] is '\'' | '‘' }
    invariant every start, end in end_of {
      end == 0 or (chars[start] is '\'' | '‘' and closes_single(chars, end - 1))
    }

    if char is '\'' | '‘' and marks.is_at_front(chars, at) {
      opened.push(at)
    } else if char is '\'' | '’' and marks.is_at_back(chars, at) and opened.pop() is some(start) {
      end_of[start] = at + 1
    }
  }

  // Marking each pair by itself would take quadratic time on deep nests.
  var quoted_until = 0
  for at, end in end_of {
    invariant quoted_until == 0
      or (follows_single_mark(chars, at) and closes_single(chars, quoted_until - 1))

    quoted_until = max(quoted_until, end)
    if at < quoted_until { is_quoted[at] = true }
  }
}
