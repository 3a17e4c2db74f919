# Reviews

## 2027-01-07, at 7a156d1
I tried some 80 lines in the demo, and ran README.md's examples from a project that added the package.
From there I also compared 60,000 random declarations and lines with a model of my own, with cues,
hints, ratings, extreme scores, ties, separators, punctuation, plain quotations, odd whitespace and
dismissals. Every answer agreed. Lines and single words of up to 1.8 MB, full of accents, punctuation,
dashes or dismissals, each took about half a second or less. Nothing panicked.

### Bugs, worst first
**1. A field takes words from a nested quotation whose opening mark has no space before it.**
- Input, in the demo: `read ""The Noon Show" review" friday`
- Right answer: the title `read ""The Noon Show" review"`, and only the day. SPEC.md says that quoted
  text always stays in the title. README.md says that quotations may nest, and none of its limits
  covers this, so it also breaks NOTES.md's rule 3. NOTES.md's detailed rules for marks do give
  today's answer, so they disagree with that rule.
- What it did: the title `read ""The Show" review"`, the time 12:00 from `Noon`, and the day.
- It also takes the time from `reply "Re:"the noon show" tickets"`,
  `"Sam said—"high noon show" is good" friday`, `read „“The Noon Show” review“ friday` and
  `reply 'Re:'Jaws' at noon again'`. It gets `read "a "The Noon Show" review" friday` right.

**2. Once the user dismisses a match, listing separators changes the values and scores.**
- Input: one single-valued field with the pattern `<digits>`, the score 1 and the cue `-` worth 1, as in
  the ticket's case 7. Parse `- 9 - 7`, which gives 9. Dismiss that match by its span, as README.md
  shows, and parse again.
- Right answer: 7 with the score 2, as it is with no separators. NOTES.md's rule 10 says "Listing
  separators never changes which values I get, or their scores", and the user did the same things.
- What it did: with the separator `-`, the dismissed span is `- 9 -`, and 7 then has the score 1. With
  `needs_cue`, nothing is filled at all.
- With the patterns `<digits>` and `- <digits>` and no cue, dismissing the 9 in `9 - 7` hands the
  converter `7` where it would have had `- 7`, so a sign would be lost.
- Each call by itself follows the ticket's rules, and the proof compares only calls with the same
  dismissed spans. The demo isn't affected, since none of its cues or patterns reads a separator.

**3. The demo reads a time after `for` as money.**
- Input: `set alarm for 7 am`
- Right answer: the time 7:00 and no amount, as it gives for `set alarm for 7am` and `set alarm 7 am`.
  The ticket on ratings says that a wrong amount is worse than none.
- What it did: the title `set alarm am`, the amount 7.00, and no time. Likewise
  `book dinner for 7 pm tomorrow` costs 7.00, and `shift 9 am - 5 pm` gives `shift pm`, 9:00 and 5.00.
- These answers are right by the scores that the demo declares, so this is no bug in the package.

### For the owner to decide
README.md or NOTES.md gives the rule behind each of these, but they could hurt a user. I saw each one.
- **Quoted words are taken.** The demo takes `noon` from `'the kids' noon party'`, `"a 27" noon show"`,
  `2"#1 noon x"`, `‚see ‘#1’ noon show‘`, `see ’the noon show’`, `‘the noon show’를`,
  `see:”the noon show”` and `» the noon show « at 5`.
- **Two apostrophes hide the fields between them.** `'90s party friday at noon at my parents' house` and
  `Sam Jr.'s party at noon at my parents' house` fill nothing.
- **The rest of the line isn't read** after `2"x4`, `»›Faust‹ lesen«`, `« il dit « oui »»` or
  `„a ‚b’ c”`, nor after a Hebrew abbreviation such as `ש"ח`.
- **A value loses its own closing bracket.** `#f(x)` gives the tag `f(x`, and `https://<text>` drops the
  `)` from a link that ends in `Go_(game)`. The bracket isn't in the title either.
- **The demo reads part of a value, with no warning.** `rent $1 200` costs 1.00, `call at 5 p.m` is at
  5:00, `meeting 2:00 - 3:00 pm` is at 2:00, and `call at 7.30 pm` costs 7.30.
- **A short line can be slow.** With 16 single-valued fields that each match any number, 20 numbers took
  6 s, much as README.md says.

One harmless mismatch: NOTES.md says that nothing is ignored in a word that's all punctuation, but
`<text>` captures `!)(` from `(!)(!)`.
