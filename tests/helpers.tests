// What the tests of whole lines share.

import quickentry { Entry, Field, Phrase }

pub fn keep_phrase(phrase: Phrase) -> Phrase? { phrase }

// A single-valued field with the score 1, whose value is its phrase.
pub fn plain(name: Str, patterns: [Text]) -> Field<Phrase> {
  Field { name, patterns, score: 1, convert: keep_phrase }
}

// What to show of a match, besides the text of its span.
pub type Label = unlabeled | field | score

// Gives the title, and then each match in brackets.
pub fn outline<Value>(entry: Entry<Value>, line: Str, label: Label = :unlabeled) -> Text {
  taken = entry.matches.map(found => {
    text = line[found.span.start..found.span.end]
    match label {
      :unlabeled => "[{text}]"
      :field => " [{found.field}: {text}]"
      :score => "[{text} = {found.score}]"
    }
  })

  entry.title + taken.join("")
}
