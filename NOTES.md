# Notes

## Open questions
SPEC.md is silent on these. Each has the answer that the package gives today.
- **Which of two sets with the same score wins?** The one whose first differing match starts
  earlier, then the longer match, then the field and the pattern that were declared first.
- **Does dismissing a match let another field take its words?** No. "Dismissed text always stays in
  the title" is read as binding every field. The dismissed field may still be filled from other words.
- **Do quotation marks stay in the title?** Yes, since dropping them would change what was typed.
- **How many is "a few fields"?** There is no limit, and the answer is always exact. So the work
  can double with each single-valued field that has several matches in one line.

## Rules that must always hold
1. No word of my line is used for two fields.
2. A single-valued field is filled at most once.
3. What I put in quotes stays in the title.
4. What I dismissed stays in the title.
5. Every word that no field took is in the title, as I typed it and in my order, and nothing else is.
6. No other compatible set of matches scores higher than the one I get.
