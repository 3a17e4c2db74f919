# Notes

## Open questions
- **Should a pattern's own brackets work in full where a word's brackets cross?** They let `<text>` take
  ignored punctuation only if all that word's placeholders are between them, which is so anyway unless
  brackets cross. So `<text>(<text>)` doesn't match `[(a]b!)`. Trying every pair would match it, but
  would take quadratic time on a deep nest.

## Rules that must always hold
1. No word of my line is used for two fields.
2. A single-valued field is filled at most once.
3. What I put in any of README.md's pairs of marks stays in the title, as I typed it, inner
   quotations too, within the limits that it gives.
4. What I dismissed stays in the title.
5. Every word that no field took is in the title, as I typed it and in my order, and nothing else is.
6. No other compatible set of matches scores higher than the one I get. There's no limit on the work.
7. Once I've closed my quotation, the rest of my line is read as usual, within README.md's limits.
8. Each match has exactly the score that my declaration gives it, whatever is dismissed or chosen, and
   I never get one below 0 or too large for an `Int`.
9. The words that a hint reads stay in my title, unless a match takes them.
10. Listing separators never changes which values I get, or their scores, however many matches I go on to
    dismiss in that line.
11. No score, however large, makes parsing fail.
12. A bracket that belongs to my value is never dropped from it as punctuation. Brackets pair only
    within a word.

## Other rules
- Of two sets with the same score, the winner is the one whose first differing match starts earlier,
  then the longer match, then the field, the pattern and the cue that were declared first.
- Words are split at Unicode whitespace. The title has one space between words, except that a
  quotation keeps its own spacing.
- A claimed word takes its punctuation with it, so `call at noon, then eat` leaves `call then eat`.
- The punctuation that a match ignores is `( [ ¿ ¡` before it and `. , ; : ! ? … ) ]` after it, apart
  from a value's own brackets. No placeholder captures it, except between a pattern's own brackets. None
  of it is ignored in a word that's nothing but punctuation, so `!!` doesn't match `(!!)` or `!!,`.
- A bracket that isn't ignored has to be read, so `#<text>` doesn't match `(#a)b`.
- Quotation marks stay in the title. A word that's partly quoted counts as quoted.
- A `"` after a digit 0 to 9 or one of `¼ ½ ¾ ⅛ ⅜ ⅝ ⅞`, and before no letter or digit, is inches, as in
  `27" screen`. It opens no quotation, though it closes one that's open.
- Every pair of marks but `'…'` and `‘…’` counts as double. A closing mark closes only the innermost
  double quotation, and one that isn't closed runs to the end of the line.
- The front of a word is the start of the line, or after a space or a `( [ ¿ ¡`, if more than ignored
  punctuation follows. So the first `»` in `« il dit « oui »»` is at the front.
- A mark is also at the front if a letter or digit comes just after it, and just before it is a `:`,
  `–`, `—`, or any of README.md's marks that's at the front itself.
- `“ „ « ‹ 「 『` open a quotation wherever they stand, unless they close one. `” » › ‚` open one only at
  the front of a word.
- None of `" “ ” « » ‹ ›` closes a quotation from the front of a word. It opens another inside it.
- A `‚` is closed by a `‘` that no letter or digit follows, even at the front of a word. That `‘` opens
  a single pair only if it also starts a word, as in `‚a ‘#1 b’`.
- Single marks quote only in a pair, from one that follows no letter or digit to the first that no
  letter or digit follows. An accented letter is a letter, however it was typed. If the closing mark is a
  `'` that starts a word, as in `'til '#1 at noon'`, it also opens a pair.
- Single marks at the front and the back of words also pair up as brackets do, so all of
  `'rock 'n' roll show'` is quoted. One that's quoted and at the back of a word opens nothing.
- Dismissed text binds every field. The dismissed field may still be filled from other words.
- A dismissed span may be anywhere, even past the end of the line. An empty one dismisses nothing.
- Text that's typed inside a dismissed span joins it. Text that's typed at its edge doesn't.
- An edit can't push a dismissed span past `Size.largest()`. It stops there.
- Accents count in matching, but not whether they were typed as one character or two. A converter
  gets them composed (NFC).
- `<letters>` takes no apostrophe, hyphen or zero-width joiner or non-joiner.
- A converter gets a pattern's literal text as it was declared, in lower case. So the pattern `µg`
  gives its micro sign, even if a Greek mu was typed.
- A match that scores 0 is still taken if nothing better needs its words or its field.
- A hint before may read the cue itself, since a cue is no part of the value. It looks past one cue at
  most.
- Punctuation between a hint and its value has to be in the pattern that reads that word. So the cue
  `total:` lets the hint `grand` see `grand total: 5`, but doesn't help the hint `total`.
- Any of a value's spellings may supply that punctuation, not just the one that the converter got. So
  with `<digits> ft|ft.`, the hint `long` applies to `5 ft. long`.
- A separator is compared byte for byte, so case counts, and so does how an accent was typed. Any list
  is accepted. An entry that's empty or has a space in it does nothing.
- A repeatable field keeps duplicates, so `#a #a` gives two matches.
- The demo's amounts may have commas that group thousands: before any point, one to three digits that
  don't start with 0, and then groups of exactly three. A number with any other comma is no amount.
- The demo rates an amount 3 if it has a `$`, else 2 if it has a point, else 0. It takes off 4 after
  `chapter`, `room`, `flight` or `table`, and 4 before `people` or `tickets`, and adds 2 before `total`.
  The full stop in `12.` is no point.
- In the demo, a point may stand for the colon in a time with `am`, `pm`, `a.m.` or `p.m.`. A number with
  no `$` is no amount just before one of those if it's whole or makes a time, even one that isn't chosen.
  So `7 pm`, `13 pm` and `7.30 pm` cost nothing, but `18.50 pm` does.
- In the demo, `12 noon` and `12 midnight` are times that score as any other does, and their 12 is never
  an amount. `midnight` alone is no time.
- The demo's separators are `-`, `–`, `—` and `|`.
