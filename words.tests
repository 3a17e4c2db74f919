import unicode

// Joins the words with bars, and puts brackets around those that are quoted.
fn outline(line: Str) -> Text {
  split(line).map(word => if word.is_quoted { "[{word.text}]" } else { "{word.text}" }).join("|")
}

test outline {
  ""                          => ""
  " \t\n"                     => ""
  "  lunch\u{a0}with\tSam\n"  => "lunch|with|Sam"
  `see "Friday  Night" today` => `see|["Friday  Night"]|today`
  `see:"a b", c`              => `[see:"a b",]|c`
  `"a" b "c"`                 => `["a"]|b|["c"]`
  `a "still typing `          => `a|["still typing]`
}

test "spans count bytes" {
  expect split("é 🎂 x").map(word => (word.span.start, word.span.end)) == [(0, 2), (3, 7), (8, 9)]
}

const alphabet = ['a', '1', 'é', ' ', '\u{2003}', '"', '\'', '“', '”', '’']
type Letter = Size where it < alphabet.size

test "the words are the whole line, apart from whitespace between them" (letters: List<Letter>) {
  line = letters.map(letter => "{alphabet[letter]}").join("")
  var done = 0
  for word in split(line) {
    expect line[done..word.span.start].char_list().all(char => char.is_space())
    expect done == 0 or done < word.span.start
    expect word.text == line[word.span.start..word.span.end]
      and word.text == unicode.trim(word.text)
    expect word.is_quoted or unicode.words(word.text).size == 1
    done = word.span.end
  }

  expect unicode.trim(line[done..]).is_empty()
}
