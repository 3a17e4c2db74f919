// What the tests of whole lines share.

import quickentry { Entry }

// What to show of a match, besides the text of its span.
pub type Label = unlabeled | field | score

// Gives the title, and then each match in brackets.
pub fn outline<Value>(entry: Entry<Value>, line: Str, label: Label = :unlabeled) -> Text {
  taken = entry.matches.map(found => {
    text = line[found.span.start..found.span.end]
    match label {
      :unlabeled => "[{text}]"
      :field => " [{found.field}: {text}]"
      :score => "[{text} = {found.score}]"
    }
  })

  entry.title + taken.join("")
}
