// The marks that a sentence puts around a word.

pub fn is_leading(char: Char) -> Bool { char is '(' | '[' | '¿' | '¡' }

pub fn is_trailing(char: Char) -> Bool {
  char is '.' | ',' | ';' | ':' | '!' | '?' | '…' | ')' | ']'
}
