// Makes the title from the words that no match took.

import ./span { Span }
import ./words { Word, are_in_order }

pub fn title_without(words: [Word], claimed: [Span]) -> Text {
  proved require are_in_order(words)
  proved require every j in 0..claimed.size {
    every i in 0..j { claimed[i].end <= claimed[j].start }
  }

  proved require every each in claimed { each.start < each.end }
  claim result == unclaimed(words, claimed).join(" ")

  var kept = List<Str>(), next = 0
  for at, word in words {
    invariant kept == unclaimed(words[..at], claimed)
    invariant every i in 0..next {
      every later in at..words.size { claimed[i].end <= words[later].span.start }
    }

    while next < claimed.size and claimed[next].end <= word.span.start { next += 1 }
    if next == claimed.size or not claimed[next].overlaps(word.span) { kept.push(word.text) }
  }

  kept.join(" ")
}

// The claim above is written in terms of this definition.

pub spec fn unclaimed(words: [Word], claimed: [Span]) -> [Str] {
  words.filter(word => not claimed.any(each => each.overlaps(word.span))).map(word => word.text)
}
