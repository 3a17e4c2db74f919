// NOTES.md's rules for quotation marks, as a slow search for the end of each quotation. It knows
// only the characters that quotes.tests gives it, and shares nothing with the code that it checks.

pub table Pair | opening: Str | closing: Str {
  straight     | `"`          | `"`
  curly        | "“"          | "”"
  low          | "„"          | "“"
  polish       | "„"          | "”"
  angle        | "«"          | "»"
  corner       | "「"         | "」"
  white_corner | "『"         | "』"
  swedish      | "”"          | "”"
  inward       | "»"          | "«"
  thin_angle   | "‹"          | "›"
  thin_inward  | "›"          | "‹"
  low_single   | "‚"          | "‘"
  single       | "'"          | "'"
  curly_single | "‘"          | "’"
}

// Says of each character whether it's quoted.
pub fn model(chars: [Char]) -> List<Bool> {
  var quotations = List<(Size, Size)>(), closings = List<Size>(), at = 0
  while at < chars.size {
    end = end_of_double(chars, at, edit closings)
    if end is some(last) { quotations.push((at, last)) }
    at = (end else at) + 1
  }

  for first in 0..chars.size {
    if end_of_nest(chars, first) is some(last) { quotations.push((first, last)) }
  }

  earlier = quotations
  at = 0
  while at < chars.size {
    is_spent = earlier.any(((first, last)) => first <= at <= last)
      and not has_space_before(chars, at)
      and (chars.get(at + 1) else ' ') is ' ' | '\u{a0}' | ':'
    has_closed = closings.has(at) and not has_space_only_before(chars, at)
    end = if is_spent or has_closed { none } else { end_of_single(chars, at) }
    if end is some(last) { quotations.push((at, last)) }
    at = if end is some(last) and has_space_only_before(chars, last) {
      last
    } else {
      (end else at) + 1
    }
  }

  List.filled_by(chars.size, index => quotations.any(((first, last)) => first <= index <= last))
}

// Adds to `closings` where this quotation and those inside it are closed.
fn end_of_double(chars: [Char], first: Size, edit closings: List<Size>) -> Size? {
  opening = "{chars[first]}"
  if not `"“„«‹「『”»›‚`.contains(opening) { return none }
  if "”»›‚".contains(opening) and not is_at_front(chars, first) { return none }
  follows_number = chars.get(first - 1) is some('1' | '½')
  if opening == `"` and follows_number and not is_wordy(chars.get(first + 1)) { return none }

  var at = first + 1
  while at < chars.size {
    mark = "{chars[at]}"
    is_opening = `"“”«»‹›`.contains(mark) and is_at_front(chars, at)
    is_apostrophe = mark == "‘" and is_wordy(chars.get(at + 1))
    is_paired = Pair.all.any(each => each.opening == opening and each.closing == mark)
    if is_paired and not is_opening and not is_apostrophe {
      closings.push(at)
      return at
    }

    at = (end_of_double(chars, at, edit closings) else at) + 1
  }

  chars.size - 1
}

fn end_of_single(chars: [Char], first: Size) -> Size? {
  before = chars[..first].filter(char => char != '\u{301}')
  if chars[first] is not '\'' | '‘' or is_wordy(before.last()) { return none }
  for at in first + 1..chars.size {
    if chars[at] is '\'' | '’' and not is_wordy(chars.get(at + 1)) { return at }
  }

  none
}

fn end_of_nest(chars: [Char], first: Size) -> Size? {
  if chars[first] is not '\'' | '‘' or not is_at_front(chars, first) { return none }

  var depth = 0
  for at in first..chars.size {
    if chars[at] is '\'' | '‘' and is_at_front(chars, at) {
      depth += 1
    } else if chars[at] is '\'' | '’'
        and not has_space_before(chars, at)
        and not is_wordy(chars.get(at + 1)) {
      depth -= 1
    }

    if depth == 0 { return at }
  }

  none
}

fn has_space_before(chars: [Char], at: Size) -> Bool { at == 0 or chars[at - 1] is ' ' | '\u{a0}' }

fn has_space_only_before(chars: [Char], at: Size) -> Bool {
  has_space_before(chars, at) and (chars.get(at + 1) else ' ') is not ' ' | '\u{a0}'
}

fn is_at_front(chars: [Char], at: Size) -> Bool {
  if has_space_before(chars, at) {
    return (chars[at + 1..].filter(char => char != ':').first() else ' ') is not ' ' | '\u{a0}'
  }

  before = "{chars[at - 1]}"
  follows_quote = Pair.all.any(each => each.opening == before or each.closing == before)
  is_wordy(chars.get(at + 1))
    and (":–—".contains(before) or (follows_quote and is_at_front(chars, at - 1)))
}

fn is_wordy(char: Char?) -> Bool { char is some('a' | 'é' | '1') }
