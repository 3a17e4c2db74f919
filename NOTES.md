# Notes

## Rules that must always hold
The two about quotations hold within README.md's limits.
1. No word of my line is used for two fields.
2. A single-valued field is filled at most once.
3. What I quoted stays in the title as I typed it, with its marks and any inner quotations.
4. Once I've closed my quotation, the rest of my line is read as usual.
5. What I dismissed stays in the title.
6. Every word that no field took is in the title, as I typed it and in my order, even if a hint read it.
   Nothing else is.
7. No other compatible set of matches scores higher than the one I get.
8. Each match has exactly the score that my declaration gives it, whatever is dismissed or chosen. I never
   get one below 0 or too large for an `Int`, and no score makes parsing fail.
9. Listing separators never changes which values I get, or their scores, however many matches I go on to
   dismiss in that line.
10. A bracket that belongs to my value is never dropped from it as punctuation. Brackets pair only
    within a word.

## Other rules
### Words and the title
- Words are split at Unicode whitespace. The title has one space between words, except that a
  quotation keeps its own spacing.
- A claimed word takes its punctuation with it, so `call at noon, then eat` leaves `call then eat`.
- A word that's partly quoted counts as quoted.

### Patterns
- The punctuation that a match ignores is `( [ ¿ ¡` before it and `. , ; : ! ? … ) ]` after it. None is
  ignored if that would leave nothing of the word, so `!!` doesn't match `(!!)` or `!!,`.
- A bracket that isn't ignored has to be read, so `#<text>` doesn't match `(#a)b`.
- Accents count in matching, but not whether they were typed as one character or two. A converter
  gets them composed (NFC).
- `<letters>` takes no apostrophe, hyphen or zero-width joiner or non-joiner.
- A converter gets a pattern's literal text as it was declared, in lower case. So the pattern `µg`
  gives its micro sign, even if a Greek mu was typed.

### Choosing matches
- Of two sets with the same score, the winner is the one whose first differing match starts earlier,
  then the longer match, then the field, the pattern and the cue that were declared first.
- A match that scores 0 is still taken if nothing better needs its words or its field.
- A repeatable field keeps duplicates, so `#a #a` gives two matches.

### Hints and separators
- A hint before may read the cue itself, since a cue is no part of the value.
- Punctuation between a hint and its value has to be in the pattern that reads that word. So the cue
  `total:` lets the hint `grand` see `grand total: 5`, but doesn't help the hint `total`. Any of a value's
  spellings may supply it, so with `<digits> ft|ft.`, the hint `long` applies to `5 ft. long`.
- A separator is compared byte for byte, so case counts, and so does how an accent was typed. One that's
  empty or has a space in it is accepted, and does nothing.

### Dismissals
- A field whose match was dismissed may still be filled from other words.
- A dismissed span may be anywhere, even past the end of the line. An empty one dismisses nothing.
- An edit can't push a dismissed span past `Size.largest()`. It stops there.

### Quotation marks
`'…'` and `‘…’` are the single pairs, and every other pair is double.
- A mark is at the **front** of a word in two cases:
  - It starts the line or follows a space or one of `( [ ¿ ¡`, and its word goes on with more than ignored
    punctuation. So the first `»` in `« il dit « oui »»` is at the front.
  - A letter or digit comes just after it, and just before it is a `:`, `–`, `—`, or a quotation mark
    that's at the front itself. So the second marks in `"Re:"Jaws" tickets"` and `»›Faust‹ lesen«` are.
- A mark is at the **back** of a word if it follows anything but a space, and no letter or digit follows it.
- `“ „ « ‹ 「 『` open a quotation wherever they stand, unless they close one. `” » › ‚` open one only at
  the front of a word.
- A `"` after a digit 0 to 9 or one of `¼ ½ ¾ ⅛ ⅜ ⅝ ⅞`, and before no letter or digit, is inches, as in
  `27" screen`. It opens no quotation, though it closes one that's open.
- A closing mark closes only the innermost double quotation. None of `" “ ” « » ‹ ›` does so from the front
  of a word, where it opens another inside it.
- A `‚` is closed by a `‘` that no letter or digit follows, even at the front of a word. That `‘` also opens
  a single pair only if it has a space before it and none after, as in `‚a ‘#1 b’`.
- Single marks quote only in a pair, from one that follows no letter or digit to the first that no
  letter or digit follows. An accented letter is a letter, however it was typed. If the closing mark is a
  `'` with a space before it and none after, as in `'til '#1 at noon'`, it also opens a pair.
- Single marks at the front and the back of words also pair up as brackets do, so all of
  `'rock 'n' roll show'` is quoted. One that's quoted and at the back of a word opens nothing if a space,
  ignored punctuation or the end of the line comes next.

### The demo
- An amount may have commas that group thousands: before any point, one to three digits that don't start
  with 0, and then groups of exactly three. A number with any other comma is no amount.
- An amount is rated 3 if it has a `$`, else 2 if it has a point, else 0. It loses 4 after `chapter`,
  `room`, `flight` or `table`, and 4 before `people` or `tickets`, and gains 2 before `total`. The full
  stop in `12.` is no point.
- A point may stand for the colon in a time with `am`, `pm`, `a.m.` or `p.m.`. A number with no `$` is no
  amount just before one of those if it's whole or makes a time, even one that isn't chosen. So `7 pm`,
  `13 pm` and `7.30 pm` cost nothing, but `18.50 pm` does.
- `12 noon` and `12 midnight` are times, and their 12 is never an amount. `midnight` alone is no time.
- The separators are `-`, `–`, `—` and `|`.
