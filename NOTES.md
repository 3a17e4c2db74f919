# Notes

## Open questions
SPEC.md is silent on these. Each has the answer that the package gives today.
- **Which of two sets with the same score wins?** The one whose first differing match starts
  earlier, then the longer match, then the field, the pattern and the cue that were declared first.
- **Does dismissing a match let another field take its words?** No. "Dismissed text always stays in
  the title" is read as binding every field. The dismissed field may still be filled from other words.
- **What does dismissing only a space do?** It parts the words beside it. A space is dismissed text
  like any other, so no match may cover it, but each of those words may still match by itself.
- **Do quotation marks stay in the title?** Yes, since dropping them would change what was typed.
- **How many is "a few fields"?** There is no limit, and the answer is always exact. So the work
  can double with each single-valued field that has several matches in one line, and sixteen that
  all want numbers take 1.4 GB on a line of 40 bytes. The alternative is a limit on the work, past
  which `parse` would fail or settle for a worse set.
- **Does a mark that could be an apostrophe or inches end a quotation?** Yes. So a field can take
  `noon` from `'the kids' noon party'` and from `"a 27" noon show"`. The alternative is to run on to
  the last unpaired mark, which would miss the time in `see 'Jaws' at noon at my parents' house`.
- **Does a mark that could be inches begin one?** A `"` is taken for inches only
  after a digit 0 to 9 and before no letter or digit, as in `27" screen`. So a field can take `noon`
  from `2"#1 noon x"`, and nothing matches after `½"` or `2"x4`. The alternative is to open a
  quotation at the back of a word only if a closing mark follows.
- **Which marks quote?** Only README.md's. A field can take words from `”…”`, `»…«`, `‚…‘`, `‹…›` and
  `『…』`, and from `‘…’` if a letter touches it outside, as in Korean. A Polish `„…”` runs to the end of
  the line. The alternative is to let the application declare its language's marks.
- **Is each spelling of a word a candidate?** No. A word is read by the first of its spellings that
  fits. If the converter refuses that reading, the later spellings aren't tried, though the field's
  other patterns and cues are. Trying them all would multiply the work with each word of a pattern.
- **Whose rules of case?** Unicode's, a character for a character, for no one language. So `DREISSIG`
  doesn't match `dreißig`, nor `YARIN` the Turkish `yarın`, unless the pattern lists both. The
  alternative is to let the application name its language.

## Rules that must always hold
1. No word of my line is used for two fields.
2. A single-valued field is filled at most once.
3. What I put in quotes stays in the title.
4. What I dismissed stays in the title.
5. Every word that no field took is in the title, as I typed it and in my order, and nothing else is.
6. No other compatible set of matches scores higher than the one I get.

## Other rules
- Words are split at Unicode whitespace. The title has one space between words, except that a
  quotation keeps its own spacing.
- A claimed word takes its punctuation with it, so `call at noon, then eat` leaves `call then eat`.
- The punctuation that a match ignores is `( [ ¿ ¡` before it and `. , ; : ! ? … ) ]` after it. No
  placeholder captures it. None of it is ignored in a word that's nothing but punctuation, so `!!`
  doesn't match `(!!)` or `!!,`.
- A word that's partly quoted counts as quoted.
- A double quotation that isn't closed runs to the end of the line.
- A `"` or `“` at the front of a word never closes a quotation, but opens another inside it. The front
  is after a space or a `( [ ¿ ¡`, if more than ignored punctuation follows.
- Single marks quote only in a pair, from one that follows no letter or digit to the first that no
  letter or digit follows. An accented letter is a letter, however it was typed. If the closing mark is a
  `'` that starts a word, as in `'til '#1 at noon'`, it also opens a pair.
- Single marks at the front and the back of words also pair up as brackets do, so all of
  `'rock 'n' roll show'` is quoted. One that's quoted and at the back of a word opens nothing.
- A dismissed span may be anywhere, even past the end of the line. An empty one dismisses nothing.
- Text that's typed inside a dismissed span joins it. Text that's typed at its edge doesn't.
- An edit can't push a dismissed span past `Size.largest()`. It stops there.
- Accents count in matching, but not whether they were typed as one character or two. A converter
  gets them composed (NFC).
- `<letters>` takes no apostrophe, hyphen or zero-width joiner or non-joiner.
- A converter gets a pattern's literal text as it was declared, in lower case. So the pattern `µg`
  gives its micro sign, even if a Greek mu was typed.
- A match that scores 0 is still taken if nothing better needs its words or its field.
- A repeatable field keeps duplicates, so `#a #a` gives two matches.
