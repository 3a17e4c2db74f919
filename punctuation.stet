// The marks that a sentence puts around a word.

pub fn is_leading(char: Char) -> Bool { char is '(' | '[' | '¿' | '¡' }

pub fn is_trailing(char: Char) -> Bool {
  char is '.' | ',' | ';' | ':' | '!' | '?' | '…' | ')' | ']'
}

pub fn is_quotation_mark(char: Char) -> Bool {
  char is '"' | '“' | '”' | '„' | '«' | '»' | '‹' | '›' | '「' | '」' | '『' | '』'
    or char is '\'' | '‘' | '’' | '‚'
}

// Where a word has a bracket and its partner.
pub data Brackets { opening: Size, closing: Size }

// A `)` or `]` pairs with the nearest open bracket of its kind before it. The pairs are in the
// order that they close.
pub fn brackets_in(word: [Char]) -> List<Brackets> {
  var pairs = List<Brackets>(), round = List<Size>(), square = List<Size>()
  for at, char in word {
    match char {
      '(' => round.push(at)
      '[' => square.push(at)
      ')' => if round.pop() is some(opening) { pairs.push(Brackets { opening, closing: at }) }
      ']' => if square.pop() is some(opening) { pairs.push(Brackets { opening, closing: at }) }
      else => {}
    }
  }

  pairs
}
