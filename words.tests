import unicode

// Joins the words with bars, and puts brackets around those that are quoted.
fn outline(line: Str) -> Text {
  split(line).map(word => if word.is_quoted { "[{word.text}]" } else { "{word.text}" }).join("|")
}

test outline {
  ""                          => ""
  " \t\n"                     => ""
  "  lunch\u{a0}with\tSam\n"  => "lunch|with|Sam"
  `see "Friday  Night" today` => `see|["Friday  Night"]|today`
  `see:"a b", c`              => `[see:"a b",]|c`
  `"a" b "c"`                 => `["a"]|b|["c"]`
  `a "still typing `          => `a|["still typing]`
  `“a “b” c” d`               => `[“a “b” c”]|d`
  `“a "b c" d” e`             => `[“a "b c" d”]|e`
  `„a b“ «c d» 「e f」 g`     => `[„a b“]|[«c d»]|[「e f」]|g`
  `27" screen, 27” too`       => `27"|screen,|27”|too`
  `"room 27" today`           => `["room 27"]|today`
  `2"a b" c`                  => `[2"a b"]|c`
  `'Sam's big day', ‘a b’ c`  => `['Sam's big day',]|[‘a b’]|c`
  `Sam's and James' 'til six` => `Sam's|and|James'|'til|six`
}

test "an apostrophe before a quotation doesn't cut it short" {
  expect outline("'til '#1 at noon' ok") == "['til '#1 at noon']|ok"
  expect outline("' a b ' c 'd'") == "[' a b ']|c|['d']"
}

test "an apostrophe after an accent opens nothing, however the accent was typed" {
  word = each("café", "cafe\u{301}", "हिंदी")
  expect outline("{word}'s or James' tea") == "{word}'s|or|James'|tea"
  expect outline("❤\u{fe0f}'a b'") == "[❤\u{fe0f}'a b']"
}

test "spans count bytes" {
  expect split("é 🎂 x").map(word => (word.span.start, word.span.end)) == [(0, 2), (3, 7), (8, 9)]
}

const alphabet = ['a', '1', 'é', ' ', '\u{2003}', '"', '\'', '“', '”', '’']
type Letter = Size where it < alphabet.size

test "the words are the whole line, apart from whitespace between them" (letters: List<Letter>) {
  line = letters.map(letter => "{alphabet[letter]}").join("")
  var done = 0
  for word in split(line) {
    expect line[done..word.span.start].char_list().all(char => char.is_space())
    expect done == 0 or done < word.span.start
    expect word.text == line[word.span.start..word.span.end]
      and word.text == unicode.trim(word.text)
    expect word.is_quoted or unicode.words(word.text).size == 1
    done = word.span.end
  }

  expect unicode.trim(line[done..]).is_empty()
}
