# quickentry

quickentry is a Stet package for the one box in which a task list, an expense tracker or a calendar takes
a line such as `lunch with Sam 12 at noon #work`. You declare a few fields. It finds all their matches,
picks the highest-scoring set that doesn't overlap, and gives you their typed values. The rest of the
line becomes the title.

## Parsing a line
In your project, run `stet add PATH/TO/THIS/FOLDER local/quickentry`. Save this program as
src/main.stet, and run it with `stet run src/main.stet`.

```stet
import local/quickentry { Field, Parser, Phrase }

type Detail = amount(Int) | hour(Int) | tag(Text)

fn read_amount(phrase: Phrase) -> Detail? { :amount(try phrase.captures[0].to_int()) }
fn read_tag(phrase: Phrase) -> Detail? { :tag(phrase.captures[0]) }

fn read_hour(phrase: Phrase) -> Detail? {
  hour = if phrase.words == ["noon"] { 12 } else { try phrase.captures[0].to_int() }
  if hour < 24 { :hour(hour) } else { none }  // Returning none refuses the match.
}

fn main() {
  parser = Parser<Detail>.new([
    Field { name: "amount", patterns: ["<digits>|$<digits>"], score: 2, convert: read_amount },
    Field { name: "hour", patterns: ["noon|<digits>"], cues: ["at"], score: 2, convert: read_hour },
    Field { name: "tag", patterns: ["#<text>"], score: 1, convert: read_tag, can_repeat: true },
  ])

  line = "lunch with Sam 12 at noon #work"
  entry = parser.parse(line)
  Console.print(entry.title)
  for found in entry.matches {
    Console.print("{found.value} from {line[found.span.start..found.span.end]}")
  }

  // The user dismisses "at noon".
  Console.print(parser.parse(line, dismissed: [entry.matches[1].span]).title)
}
```
```text
lunch with Sam
amount(12) from 12
hour(12) from at noon
tag("work") from #work
lunch with Sam at noon
```

Each match has its `field`'s name, its `value`, its `score` and its `span`, which counts bytes of UTF-8.

demo/main.stet is a larger example, with days, times and money. Build it with
`stet build demo/main.stet -o tmp/demo`, and run `tmp/demo 'taxi tomorrow 7:30 pm for $18.50'`.

## Fields
A field needs the first four of these members, and the rest are optional.

| Member | Meaning |
|-|-|
| `name` | Given back in each of its matches. No two fields may share one. |
| `patterns` | What the value looks like. |
| `score` | What each match starts with, however many words it has. |
| `convert` | Turns a `Phrase` into your value, or refuses it. It's called for matches that lose, too. Give it context as in `read_day(_, today)`. |
| `cues` | Patterns for words that may come just before the value. A cue is claimed with the match. |
| `cue_score` | What a cue adds to the score. The default is 1. |
| `needs_cue` | If true, the field matches only after a cue. |
| `can_repeat` | If true, a line can have several. The default is single-valued. |
| `rating` | A function that gives a match points, from its `Phrase` and its value. |
| `hints` | Patterns that give a match points if they read the words beside its value. |

A `Phrase` has the index of the `pattern` that matched, the `cue` and the `words` in lower case, and
the placeholders' `captures`. `Parser.new` fails with a `FieldError` for a mistake in a declaration.

## Patterns
A pattern is one or more words, and matches whole words in upper or lower case.

| Write | To match |
|-|-|
| `next week` | Those two words |
| `<digits> am\|pm` | Either spelling of the second word. A `\|` chooses within one word. |
| `<digits>` | The digits 0 to 9 |
| `<number>` | Digits, and any point or comma between two of them |
| `<letters>` | Letters of any script, with their accents |
| `<text>` | Anything within the word |
| `\<3` | A literal `<`. A backslash also escapes `\|` and itself. |

Placeholders mix with literal text, as in `<digits>:<digits>`, and take as much as they can.
Brackets and sentence punctuation around a match are ignored, so `noon` matches `(noon),`. Inside a
match, punctuation has to be in the pattern, so `May, 5` doesn't match `<letters> <digits>`. A cue is
part of its match, so in `at (noon)` only `(noon)` matches, and `at` stays in the title.

A value keeps its own brackets, so `#<text>` captures `f(x)` from `(#f(x)),`. Within a word, a `)` or `]`
pairs with the nearest open bracket of its kind before it. If only one of a pair would be ignored, neither
is, nor is anything between them. So `<text>` captures all of `[WIP]fix`, but just `a` from `(a)`.

A placeholder captures no ignored punctuation, unless the pattern has its own brackets. Where its literal
text reads both brackets of a pair, `<text>` may capture anything between them, so `[<text>]` captures
`Yahoo!` from `[Yahoo!]`.

A word is read by the first of its spellings that fits, even if the converter refuses that reading.
To have each one tried, use separate patterns: `["#<text>", "<text>"]` and not `["#<text>|<text>"]`.

## Quotes and dismissals
A user can keep words in the title by quoting them, as in `watch "High Noon" at 8`. No field gets a word
that's in one of these pairs of marks:

`"…"` `“…”` `”…”` `„…“` `„…”` `«…»` `»…«` `「…」` `『…』` `‹…›` `›…‹` `‚…‘` `'…'` `‘…’`

Quotations may nest. One that's never closed runs to the end of the line, unless it began with `'` or `‘`.

A user can also dismiss a match. Parse the line again with its span in `dismissed`, as the first example
does, and no field gets a word that overlaps that span. No match runs across a dismissed space either, so
if only the space in `at noon` is dismissed, `noon` matches without its cue.

As the user goes on typing, keep the dismissals on their text with
`dismissed.filter_map(span => span.after_edit(replaced, new_size))`, where `replaced` is the span
that the edit replaced and `new_size` is the size of what went in. Text that's typed inside a dismissed
span joins it, and text that's typed at its edge doesn't.

## Ratings and hints
A match's score is its field's `score`, plus `cue_score` if it takes a cue, plus its rating and the
points of each hint that applies. Points are `Int`s, and may be negative. A match is never taken if
its score is below 0 or too large for an `Int`. A rating judges the match itself, and a hint judges the
words beside it:

```stet
import local/quickentry { Field, Hint, Parser, Phrase }

fn read_amount(phrase: Phrase) -> Int? { phrase.captures[0].to_int() }
fn rate_amount(phrase: Phrase, _amount: Int) -> Int { if phrase.pattern == 0 { 3 } else { 0 } }

fn main() {
  parser = Parser<Int>.new([
    Field {
      name: "amount",
      patterns: ["$<digits>", "<digits>"],
      cues: ["for"],
      score: 2,
      convert: read_amount,
      rating: rate_amount,
      hints: [
        Hint { pattern: "chapter|table", side: :before, points: -4 },
        Hint { pattern: "total", side: :after, points: 2 },
      ],
    },
  ])

  for line in ["buy 2 coffees $45", "4 coffees 18 total", "table for 2"] {
    entry = parser.parse(line)
    Console.print("{entry.title} {entry.matches.map(found => (found.value, found.score))}")
  }
}
```
```text
buy 2 coffees [(45, 5)]
4 coffees total [(18, 4)]
table for 2 []
```

Choose a **cue** for a word that belongs to the value and should leave the title with it, like the
`at` in `at noon`, or that the field can't do without. Choose a **hint** for a word that should stay
in the title, that comes after the value, or that counts against the match.

- A rating is never called for a match that the converter refused. It is for matches that lose.
- A hint applies if its pattern reads the words right next to the value, which is the match without
  its cue. It counts once, however many ways it fits.
- A hint before also looks past any one of the field's cues, whether or not the match takes that cue.
- Punctuation at a hint's far edge is ignored. Any between it and the value stops it, unless that's
  in the pattern of the hint, the cue or the value. So the hint `table` applies in `(table 2)`, but not
  in `table, 2` or `table (2)`.
- A hint neither reads nor looks past a quoted word. It does read dismissed words, and words that
  another match takes or another hint reads.
- To limit a hint to some matches, give it `only_if`, a function from the match's `Phrase` to a `Bool`.
- The sum is exact, so only the whole of it has to fit in an `Int`.

## Separators
People set details off with dashes. List those words as separators, and the matches take them out of
the title. By default there are none.

```stet
import local/quickentry { Field, Parser, Phrase }

fn read_amount(phrase: Phrase) -> Int? { phrase.captures[0].to_int() }

fn main() {
  amount = Field { name: "amount", patterns: ["$<digits>"], score: 2, convert: read_amount }
  parser = Parser<Int>.new([amount], separators: ["-", "–", "—", "|"])

  for line in ["pay rent - $1200", "$4 | coffee", "taxi - $18 - airport"] {
    entry = parser.parse(line)
    span = entry.matches[0].span
    Console.print("{entry.title} [{line[span.start..span.end]}]")
  }
}
```
```text
pay rent [- $1200]
coffee [$4 |]
taxi - airport [- $18]
```

A word is a separator only if it's exactly one of those listed, so neither `--` nor `-,` is `-`. Once
the matches are chosen, they take separators that would otherwise be left in the title:
- Each match takes the one just before it, or before its cue.
- For as long as the title would then begin with one that's just after a match, that match takes it too.
- A match takes at most one on each side. It takes none that's quoted or dismissed, or across a
  dismissed space.
- A match leaves one that another possible match has in its cue or value, if the two share no word. A
  possible match is one that could have been chosen, so it isn't refused, quoted, dismissed or ruled out
  by its score. With the patterns `<digits>` and `- <digits>`, the 9 in `9 - 7` leaves the `-`, so
  dismissing it gives `- 7`, as it would with no separators.

A match's span grows to cover what it takes, so dismissing the match puts its separators back in the
title. Its phrase, value and score don't change. To patterns, cues and hints, a separator is a word
like any other, so the cue `at` doesn't reach `noon` in `at - noon`.

## Limits
### Patterns
- Case is matched character by character and follows no one language, so `ß` doesn't match `SS`, nor the
  Turkish `ı` an `I`. List both spellings, as in `dreißig|dreissig` and `yarın|yarin`.
- Keyboards type some things in two ways, which don't match each other. List both `o'clock` and `o’clock`,
  and list an emoji both with and without U+FE0F after it.
- Other scripts' punctuation, such as `。` and `，`, isn't ignored, so it joins a tag. `#<text>` captures
  `仕事。` from `#仕事。`.
- Brackets pair only within one word, so `[<text> <text>]` doesn't match `[Yahoo Inc.]`.
- Where a word's brackets cross, a pattern's own pair frees punctuation only if all of that word's
  placeholders are inside it. So `<text>(<text>)` misses `[(a]b!)`.

### Dismissals
- An edit that replaces all of a dismissed word, as autocorrect does, ends the dismissal.
- What's left of a partly replaced dismissal stays dismissed. If the user dismisses `7:30 pm` and types
  `8:15` over `7:30`, a field can take `8:15`, but not the `pm`.

### Quotation marks
A mark that could mean two things is read by simple rules, which NOTES.md gives. Most ask whether it's at
the front of a word, as it is after a space or an opening bracket. They can miss what the writer meant:
- Mixed marks, as in `“…"`, don't pair.
- An apostrophe or an inch mark can end a quotation early, so a field can take `noon` from
  `'the kids' noon party'` or `"a 27" noon show"`. So can the first `‘` in `‚see ‘#1’ noon show‘`,
  since no letter or digit follows it.
- The first mark in `2"#1 noon x"` is inches, and opens nothing. The one in `2"x4` opens a quotation.
- `’…’` quotes nothing, nor does a `'…'` or `‘…’` that a letter touches outside, as in `‘…’를`.
- `”`, `»`, `›` and `‚` open a quotation only at the front of a word. So `Home » Settings` and `27”` open
  nothing, but nor does the first mark in `see-”the noon show”` or `» the noon show «`, or the second
  in `»›#1‹ lesen«`. The `«` or `‹` that was meant to close such a mark opens a quotation.
- For the same reason, `»… und noon kam«` and `*»a noon b«*` aren't quoted.
- An inner quotation that isn't at the front of a word can end the outer one, so a field can take `noon`
  from `"Re:"#1 noon x" y"`, `"Re-"the noon show" y"` or `"""a x" noon y" z"`.
- None of `" “ ” « » ‹ ›` closes a quotation from the front of a word. So `"Re:"x` and `""x` are left
  open, and nothing is read after them. Nor is it after `« a »-b` or `« il dit « oui »»`, or after
  `„a ‚b’ c”`, whose `‚` is never closed.
- An apostrophe at the front of a word is read as an inner quotation, which leaves the outer one without
  its closing mark. So a field can take `noon` from `'rock 'n' roll noon show—'tis fun'`.
- Two apostrophes can pair up, even across the end of a quotation. So all of
  `«'til noon» at 5 with James'` stays in the title.

### The demo
The demo is only a start, and misreads these with no warning:
- It reads `$1.200` as 1.20, and `$1 200` as 1.00.
- It reads `at 5 p.m` as 5:00, `at 7 pm🎉` as 7:00, and `at 10 Downing St` as 10:00.
- It knows no ranges, so it reads `9 - 10 am` as the amount 9.00 and the time 10:00.

### Cost
There's no limit on the work, and the answer is always exact. Time and memory grow roughly in step
with the line plus the number of dismissals, with or without hints and separators, but can double
with each single-valued field that has several matches in the line. An everyday line takes about
25 µs. It's worst when those fields all want the same words:

| Single-valued fields that each match any number | Line | Time | Memory |
|-|-|-|-|
| 5 | 10,000 numbers, 20 KB | 0.3 s | 170 MB |
| 5 | 100,000 numbers, 200 KB | 3 s | 1.7 GB |
| 12 | 20 numbers, 40 bytes | 0.2 s | 90 MB |
| 16 | the same | 5 s | 1.6 GB |
| 18 | the same | 32 s | 7 GB |

So if you parse strangers' input, keep to a few fields and limit its length.

## What's proved
These rules hold whenever `parse` returns, for any fields, separators, line and dismissals. The proofs
are checked for the value types and the functions that this folder uses.

Here "quoted" means what the parser reads as quoted, by NOTES.md's rules for marks. That isn't always
what the writer meant, as the limits above show.

**Words and the title**
- Every character but whitespace is in a word. Words are split only at whitespace, and always at
  whitespace that isn't quoted.
- No word serves two fields, and each match is made of whole words.
- No match takes a quoted word, or a dismissed word or space.
- The title is exactly the words that no match took, in their order, joined by spaces. So a hint
  takes nothing from it.

**Matches and scores**
- A single-valued field is filled at most once.
- Each match fits one of its field's patterns, and has the value that the converter gave. It has one of
  the field's cues if it needs one. It takes only the pattern's words, any cue, and its separators.
- Each match's score is exactly the sum of its field's score, any cue's, its rating and its hints,
  whatever is dismissed or chosen. It's never below 0.
- A hint counts once if its pattern reads the words next to the value and any `only_if` accepts the
  phrase, and otherwise not at all. A hint before may look past one cue. No hint reads or looks past a
  quoted word.
- No other compatible set of matches scores higher, so no field, pattern, cue or place in the line is
  overlooked. The only matches left out are those with quoted words, dismissed words or spaces, or a
  score that's below 0 or too large for an `Int`.

**Separators**
- Each match takes exactly the separators that the rules above give it, and none if none are listed.
- Listing separators changes only the matches' spans, and not their fields, values or scores. That
  still holds however many matches you go on to dismiss in that line, each by the span that it was given.

**Quotes**
- No match takes text in a double quotation, which is any pair but `'…'` and `‘…’`.
- Nothing else is quoted, unless it lies between a `'` or `‘` and some later `'` or `’` that no letter or
  digit follows. So nothing is quoted before the line's first opening mark.
- Whatever else is in the line, no match takes text:
  - after an odd number of `"`, if none of them follows a digit or one of `¼ ½ ¾ ⅛ ⅜ ⅝ ⅞`
  - from a `'` or `‘` that starts a word to the next `'` or `’` that no letter or digit follows
- Nor does one take text from any of these marks to its next closing mark, or to the end of the line if
  it has none:
  - one of `" “ ” « » ‹ › ‚` that starts a word, unless whitespace or ignored punctuation follows it
  - one of those that a letter or digit follows, just after a `:`, `–`, `—` or an opening mark that
    starts a word
  - a `「` or `『`
  - a `«` or `‹` that doesn't close a quotation
  - a `“`, if there's no `„` before the text
  - a `„`, which runs at least to the next `“`, or the next `”` that closes a quotation

**Also proved**
- `parse` comes to an end if your converters, ratings and `only_if` functions do.
- `after_edit` never panics. Text that the edit leaves is dismissed exactly if it was before. New text
  is dismissed exactly if the span goes on at both sides of the edit.

## What's only tested
- **What one pattern reads at one place is taken as given by the proofs.** So its syntax, placeholders,
  case, accents, punctuation and brackets rest on examples, and on a backtracking model of a word. That
  includes which punctuation stops a hint. The proofs about quotes also take the lists of ignored
  punctuation and of quotation marks as given.
- **Which single marks pair up is mostly tested.** That covers the part of a quotation that follows a nested
  one, and that no other text between single marks is quoted. All quoting is compared with a model, on
  every short line of a few alphabets and on generated long ones, and with what a generated line's writer
  meant.
- **Ties are tested against a model** of the whole parser, which tries every reading of a line. It has
  placeholders, several cues, converters that refuse, ratings, hints, separators, punctuation, quotes and
  dismissals.
- **`parse` isn't proved never to panic,** though it's tested with the largest scores. Some of its indexes
  and sums are checked as it runs. A panic in a function of yours passes through it.
- **Cost is measured.** test/large.stet parses very large lines, and fails if dismissals slow one tenfold,
  or if with hints, separators or nested brackets ten times the line takes fifty times as long.
- **Examples cover the rest.** They show that a quotation keeps its own spacing in the title, which
  declarations `Parser.new` accepts, and how the demo reads and weighs times, amounts and separators.

To check it all, run `stet prove --thorough`, and then `stet test --thorough --scripts`.

## Finding your way in the code
`parse` is in quickentry.stet, which is all that an importer sees. It goes through these steps:

| Step | Files |
|-|-|
| Find what's quoted | quotes.stet and marks.stet, with their spec in quote_rules.stet |
| Split the line into words, and prepare them | words.stet, token.stet |
| Read a pattern at one place | pattern.stet, spelling.stet |
| Find and score one field's matches | field.stet, hint.stet |
| Drop the dismissed matches, and choose among the rest | search.stet, dismissals.stet, selection.stet |
| Take separators, and make the title | separators.stet, title.stet |

A module's tests are beside it. tests/ has those of scores and separators, and the models of quotations
and of the whole parser.
