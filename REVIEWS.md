# Reviews

## 2027-01-07, at 7a156d1
I tried some 80 lines in the demo, and ran README.md's examples from a project that added the package.
From there I also compared 60,000 random declarations and lines with a model of my own, with cues,
hints, ratings, extreme scores, ties, separators, punctuation, plain quotations, odd whitespace and
dismissals. Every answer agreed. Lines and single words of up to 1.8 MB, full of accents, punctuation,
dashes or dismissals, each took about half a second or less. Nothing panicked.

### Bugs, worst first
**1. A field takes words from a nested quotation whose opening mark has no space before it.**
- Input, in the demo: `read ""The Noon Show" review" friday`
- Right answer: the title `read ""The Noon Show" review"`, and only the day. SPEC.md says that quoted
  text always stays in the title. README.md says that quotations may nest, and none of its limits
  covers this, so it also breaks NOTES.md's rule 3. NOTES.md's detailed rules for marks do give
  today's answer, so they disagree with that rule.
- What it did: the title `read ""The Show" review"`, the time 12:00 from `Noon`, and the day.
- It also takes the time from `reply "Re:"the noon show" tickets"`,
  `"Sam said—"high noon show" is good" friday`, `read „“The Noon Show” review“ friday` and
  `reply 'Re:'Jaws' at noon again'`. It gets `read "a "The Noon Show" review" friday` right.

**2. Once the user dismisses a match, listing separators changes the values and scores.**
- Input: one single-valued field with the pattern `<digits>`, the score 1 and the cue `-` worth 1, as in
  the ticket's case 7. Parse `- 9 - 7`, which gives 9. Dismiss that match by its span, as README.md
  shows, and parse again.
- Right answer: 7 with the score 2, as it is with no separators. NOTES.md's rule 10 says "Listing
  separators never changes which values I get, or their scores", and the user did the same things.
- What it did: with the separator `-`, the dismissed span is `- 9 -`, and 7 then has the score 1. With
  `needs_cue`, nothing is filled at all.
- With the patterns `<digits>` and `- <digits>` and no cue, dismissing the 9 in `9 - 7` hands the
  converter `7` where it would have had `- 7`, so a sign would be lost.
- Each call by itself follows the ticket's rules, and the proof compares only calls with the same
  dismissed spans. The demo isn't affected, since none of its cues or patterns reads a separator.

**3. The demo reads a time after `for` as money.**
- Input: `set alarm for 7 am`
- Right answer: the time 7:00 and no amount, as it gives for `set alarm for 7am` and `set alarm 7 am`.
  The ticket on ratings says that a wrong amount is worse than none.
- What it did: the title `set alarm am`, the amount 7.00, and no time. Likewise
  `book dinner for 7 pm tomorrow` costs 7.00, and `shift 9 am - 5 pm` gives `shift pm`, 9:00 and 5.00.
- These answers are right by the scores that the demo declares, so this is no bug in the package.

### For the owner to decide
README.md or NOTES.md gives the rule behind each of these, but they could hurt a user. I saw each one.
- **Quoted words are taken.** The demo takes `noon` from `'the kids' noon party'`, `"a 27" noon show"`,
  `2"#1 noon x"`, `‚see ‘#1’ noon show‘`, `see ’the noon show’`, `‘the noon show’를`,
  `see:”the noon show”` and `» the noon show « at 5`.
- **Two apostrophes hide the fields between them.** `'90s party friday at noon at my parents' house` and
  `Sam Jr.'s party at noon at my parents' house` fill nothing.
- **The rest of the line isn't read** after `2"x4`, `»›Faust‹ lesen«`, `« il dit « oui »»` or
  `„a ‚b’ c”`, nor after a Hebrew abbreviation such as `ש"ח`.
- **A value loses its own closing bracket.** `#f(x)` gives the tag `f(x`, and `https://<text>` drops the
  `)` from a link that ends in `Go_(game)`. The bracket isn't in the title either.
- **The demo reads part of a value, with no warning.** `rent $1 200` costs 1.00, `call at 5 p.m` is at
  5:00, `meeting 2:00 - 3:00 pm` is at 2:00, and `call at 7.30 pm` costs 7.30.
- **A short line can be slow.** With 16 single-valued fields that each match any number, 20 numbers took
  6 s, much as README.md says.

One harmless mismatch: NOTES.md says that nothing is ignored in a word that's all punctuation, but
`<text>` captures `!)(` from `(!)(!)`.

## 2027-01-07, a second review, at fa76b38
I looked where the first review didn't, and don't repeat its findings, which are still open.
- **Patterns.** 100,000 random patterns and cues, each with a line built to fit it, all agreed with a
  backtracking model of my own. They had escapes, alternatives, mistakes, several scripts, odd cases and
  combining marks. The model has the parser's rule for punctuation, so it couldn't show bug 1.
- **Quotations.** I built 10,080 lines from a known answer, with each pair of marks, 24 contents and 15
  surroundings, once and twice over. The kinds of wrong answer that I saw all follow NOTES.md's rules.
- **As a dependency.** Value types of my own, converters with context, a copied parser, one shared by 500
  tasks, and `FieldError` all worked. `stet release` passed, for the package and for that caller.
- **Cost.** A short line took under 0.1 s with 10,000 patterns, cues, hints, fields or separators. Time
  kept in step with long runs of combining marks, apostrophes, brackets and ties.
- I also tried edits to dismissed text, and some 130 more lines in the demo. Nothing panicked.

### Bugs, worst first
**1. A pattern with brackets of its own misses a value that ends in punctuation.**
- Input: one field with the pattern `[<text>]`, and the line `call [Yahoo!]`
- Right answer: the title `call`, and the capture `Yahoo!`. README.md says that `<text>` matches "anything
  within the word". NOTES.md keeps from it only the punctuation that's ignored before or after a match,
  and this `!` is inside the match, before the pattern's own `]`.
- What it did: no match, and the whole line as the title.
- It also misses `[Inc.]`, `[main()]` and `[(a)b]`, and `(<text>)` misses `(U.S.)`. Yet it matches
  `[Yahoo!Mail]` and `(U.S)`, and `{<text>}` captures `Yahoo!` from `{Yahoo!}`.
- The model in pattern.tests has the same rule as the parser. If the owner wants it, README.md should say so.

**2. The demo makes an amount out of `12 noon`.**
- Input: `lunch at 12 noon`
- Right answer: the time 12:00 and no amount, since the line names none. The ticket on ratings says that
  a wrong amount is worse than none.
- What it did: the title `lunch at`, the amount 12.00 from `12`, and the time from `noon`.
- Like the first review's bug 3, this follows from what the demo declares, so it's no bug in the package.

### For the owner to decide
Each of these follows from README.md, NOTES.md or the demo's fields, but could hurt a user. I saw each one.
- **A quotation that begins with an ellipsis and a space isn't quoted,** in `»…«`, `”…”`, `›…‹` or `‚…‘`.
  `lesen »… und noon kam« friday` loses `noon` to the time, and its day isn't read. README.md's limits
  don't warn of this, since only NOTES.md says that such a mark isn't at "the front of a word". Those four
  pairs also fail after a `*`, `_`, `—` or emoji, as in `*»a noon b«*`.
- **Apostrophes in two closed quotations pair up.**
  `watch "That '70s Show" friday at noon and "Singin' in the Rain"` fills nothing. Nor does
  `buy 6'' pipe tomorrow and 8'' pipe`, whose inch marks are typed as two apostrophes.
- **Autocorrect can undo a dismissal.** If an edit replaces all of a dismissed `noon` with `Noon`, or even
  with `noon`, `after_edit` drops the span, and the field takes the word again.
- **What's left of a dismissal can cut a value short.** Dismiss `7:30 pm`, and type `8:15` over `7:30`.
  ` pm` stays dismissed, so the converter gets just `8:15`.
- **A keyboard's variants don't match.** The pattern `<digits> o'clock` misses `5 o’clock`, and `⭐` misses
  the same emoji with U+FE0F after it. README.md doesn't tell an author to list both.
- **Other scripts' punctuation joins a value.** The demo's tags from `#仕事。`, `#work，` and `#عمل،` keep
  that last mark.
- **The demo gives more wrong values with no warning.** `rent $1.200` costs 1.20, though `$1.255` is no
  amount. `flight at 12 midnight` is at 12:00, and `call at 7 pm🎉` at 7:00.
  `party 7 pm at 10 Downing St` is at 10:00, and costs 7.00.
- **A line that's pasted twice can be slow, even if no fields compete for a word.** With 22 single-valued
  fields that each have their own prefix, those 44 words took 11 s and 2.5 GB. 16 fields took 0.07 s.
