fn word_texts(sentence: Str) -> List<Text> {
  words(sentence).map(span => copy sentence[span.start..span.end])
}

test "punctuation ends a sentence" {
  expect sentences("Ó dé.  Ṣé Dr. Ade wà? “Bẹ́ẹ̀ni!” Ó pé 2.30")
    == ["Ó dé.", "Ṣé Dr. Ade wà?", "“Bẹ́ẹ̀ni!”", "Ó pé 2.30"]
}

test "a wrapped line goes on, and a short line or a paragraph ends" {
  long = "Baba ati Mama ti lo si oja lati ra isu ati eja ni"
  expect sentences("{long}\nIbadan.") == ["{long} Ibadan."]
  expect sentences("{long}\n\nibadan.") == [long, "ibadan."]
  expect sentences("Ó ti\ndé\nO dabo") == ["Ó ti dé", "O dabo"]
}

test "splitting loses nothing but white space and a byte-order mark" (lines: List<Text>) {
  body = lines.join(".\n")
  expect sentences(body).join(" ") == unicode.words(body.trim_prefix("\u{feff}")).join(" ")
}

test "a byte-order mark isn't part of the first sentence" {
  expect sentences("\u{feff}").is_empty() and sentences("\u{feff}Ó dé.") == ["Ó dé."]
}

test "marks and inner apostrophes stay in their words" {
  expect word_texts("'Ọkọ̀' wà n’ílé-ìwé, o\u{ad}ko!") == ["Ọkọ̀", "wà", "n’ílé", "ìwé", "o\u{ad}ko"]
  expect word_texts("\u{301}a ❤\u{fe0f} b''c \u{fffd}k\u{fffd}")
    == ["a", "b", "c", "\u{fffd}k\u{fffd}"]
}

test "numbers and addresses aren't words" {
  expect word_texts("wo 2nd ade@oko.ng https://oko.ng/ile 12 ni") == ["wo", "ni"]
}

test "words are in order, and don't overlap" (sentence: Text) {
  var done = 0
  for span in words(sentence) {
    expect done <= span.start < span.end and sentence.slice(span.start, span.end) is not none
    done = span.end
  }
}

test "the pieces of a garbled word aren't words" {
  expect word_texts("Ó ?eré l&#7885;&#769;nàá bí?” ni??") == ["Ó", "bí", "ni"]
}
