// The words that one of a field's patterns matched. Their literal text is the pattern's own, so a
// converter can tell the spellings apart by comparing.
pub data Phrase {
  // The pattern's index in the field's `patterns`.
  pattern: Size,
  // The cue's words in lower case. It's empty if the match has no cue.
  cue: List<Text>,
  // The words after the cue, in lower case and without the punctuation around the match.
  words: List<Text>,
  // What each placeholder took, in the case that it was typed in.
  captures: List<Text>,
}
