fn word_texts(sentence: Str) -> List<Text> {
  words(sentence).map(span => copy sentence[span.start..span.end])
}

test "punctuation ends a sentence" {
  expect sentences("Ó dé.  Ṣé Dr. Ade wà? “Bẹ́ẹ̀ni!” Ó pé 2.30")
    == ["Ó dé.", "Ṣé Dr. Ade wà?", "“Bẹ́ẹ̀ni!”", "Ó pé 2.30"]
}

test "a wrapped line goes on, and a short line or a paragraph ends" {
  long = "Baba ati Mama ti lo si oja lati ra isu ati eja ni"
  expect sentences("{long}\nIbadan.") == ["{long} Ibadan."]
  expect sentences("{long}\n\nibadan.") == [long, "ibadan."]
  expect sentences("Ó ti\ndé\nO dabo") == ["Ó ti dé", "O dabo"]
}

test "splitting loses nothing but white space and a byte-order mark" (lines: List<Text>) {
  body = lines.join(".\n")
  expect sentences(body).join(" ") == unicode.words(body.trim_prefix("\u{feff}")).join(" ")
}

test "a byte-order mark isn't part of the first sentence" {
  expect sentences("\u{feff}").is_empty() and sentences("\u{feff}Ó dé.") == ["Ó dé."]
}

test "marks and inner apostrophes stay in their words" {
  expect word_texts("'Ọkọ̀' wà n’ílé-ìwé, o\u{ad}ko!") == ["Ọkọ̀", "wà", "n’ílé", "ìwé", "o\u{ad}ko"]
  expect word_texts("\u{301}a ❤\u{fe0f} b''c \u{fffd}k\u{fffd}")
    == ["a", "b", "c", "\u{fffd}k\u{fffd}"]
}

test "numbers and addresses aren't words" {
  expect word_texts("wo 2nd ade@oko.ng https://oko.ng/ile 12 ni") == ["wo", "ni"]
}

test "words are in order, and don't overlap" (sentence: Text) {
  var done = 0
  for span in words(sentence) {
    expect done <= span.start < span.end and sentence.slice(span.start, span.end) is not none
    done = span.end
  }
}

test "the pieces of a garbled word aren't words" {
  expect word_texts("Ó ?eré l&#7885;&#769;nàá bí?” ni??") == ["Ó", "bí", "ni"]
}

test "a word stays whole, whichever accent it has and however that's encoded" {
  for code in 0x300..0x370 {
    mark = Char.of(u32(code)) else panic("not a character")
    for word in ["o{mark}ko{mark}", unicode.nfc("o{mark}ko{mark}")] {
      expect word_texts("ra {word}, ni") == ["ra", word, "ni"]
    }
  }
}

test "a word is garbled if a mark follows its lost letter" {
  expect word_texts("wo ọk?\u{300} www.oko.ng ni") == ["wo", "ni"]
}

test "an ellipsis ends a sentence" { expect sentences("Ó dé… ó lọ") == ["Ó dé…", "ó lọ"] }

test "a line of 45 characters goes on, however many bytes they take" {
  letter = each("o", "ọ", "o\u{323}\u{300}")
  expect sentences("{letter.repeat(44)}\nNi").size == 2
  expect sentences("{letter.repeat(45)}\nNi").size == 1
}

test "a part of a word or of an address isn't a word" {
  expect word_texts("wà n‘ílé, à*gbà*do (www.oko.ng) ni") == ["wà", "n‘ílé", "ni"]
}

test "whatever a keyboard or a mailer puts inside a word, it stays whole or is skipped" {
  letters = ["à", "g", "b", "a\u{300}", "d", "ọ̀"]
  at = each(1..letters.size)
  (start, end) = (letters[..at].join(""), letters[at..].join(""))
  for apostrophe in ["'", "’", "‘", "ʼ", "`", "´"] {
    word = "{start}{apostrophe}{end}"
    expect word_texts("ra {apostrophe}{word}{apostrophe} ni") == ["ra", word, "ni"]
    expect forms.Form(word).spelling == forms.Form("{start}'{end}").spelling
  }

  for stray in ["*", "**", "_", "\u{0}", "\u{92}"] {
    expect word_texts("ra {start}{stray}{end}{stray} ni") == ["ra", "ni"]
    expect word_texts("ra {stray}{start}{end}{stray}, ni") == ["ra", start + end, "ni"]
  }
}

test "an address is skipped, in any case and whatever it's wrapped in" {
  address = each("www.oko.ng", "WWW.OKO.NG", "Www.oko.ng/ile", "https://oko.ng", "ade@oko.ng")
  (open, close) = each(("", "."), ("(", ")"), ("<", ">"), ("“", "”"), ("*", "*"))
  expect word_texts("wo {open}{address}{close} ni") == ["wo", "ni"]
}

test "no invisible character is a word" {
  for code in 0..0x10000 {
    char = Char.of(u32(code)) else continue
    if unicode.is_default_ignorable(char) { expect word_texts("ra {char} ni") == ["ra", "ni"] }
  }
}
