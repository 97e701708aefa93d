import ./sentence_splitting { Signs, Stops }

fn word_texts(sentence: Str) -> List<Text> {
  words(sentence).map(span => copy sentence[span.start..span.end])
}

test "marks and inner apostrophes stay in their words" {
  expect word_texts("'Ọkọ̀' wà n’ílé-ìwé, o\u{ad}ko!") == ["Ọkọ̀", "wà", "n’ílé", "ìwé", "o\u{ad}ko"]
  expect word_texts("\u{301}a ❤\u{fe0f} b''c \u{fffd}k\u{fffd}")
    == ["a", "b", "c", "\u{fffd}k\u{fffd}"]
}

test "words are in order, and don't overlap" (sentence: Text) {
  var done = 0
  for span in words(sentence) {
    expect done <= span.start < span.end and sentence.slice(span.start, span.end) is not none
    done = span.end
  }
}

test "a word stays whole, whichever accent it has and however that's encoded" {
  for code in 0x300..0x370 {
    mark = Char.of(u32(code)) else panic("not a character")
    for word in ["o{mark}ko{mark}", unicode.nfc("o{mark}ko{mark}")] {
      expect word_texts("ra {word}, ni") == ["ra", word, "ni"]
    }
  }
}

test "no invisible character is a word" {
  for code in 0..0x10000 {
    char = Char.of(u32(code)) else continue
    if unicode.is_default_ignorable(char) { expect word_texts("ra {char} ni") == ["ra", "ni"] }
  }
}

test "a sentence's last word is still a word, whatever follows its stop" {
  expect word_texts("Ó dé{each(Stops.all).text}{each(Signs.all).text}") == ["Ó", "dé"]
}

test "numbers and addresses aren't words" {
  expect word_texts("wo 2nd ade@oko.ng https://oko.ng/ile 12 ni") == ["wo", "ni"]
}

test "an address is skipped, in any case and whatever it's wrapped in" {
  address = each("www.oko.ng", "WWW.OKO.NG", "Www.oko.ng/ile", "https://oko.ng", "ade@oko.ng")
  (open, close) = each(("", "."), ("(", ")"), ("<", ">"), ("“", "”"), ("*", "*"))
  expect word_texts("wo {open}{address}{close} ni") == ["wo", "ni"]
}

test "the pieces on either side of a lost letter aren't words" {
  expect word_texts("Ó ?eré l&#7885;&#769;nàá bí?” ni??") == ["Ó", "bí", "ni"]
}

test "a question mark with an accent on it is a lost letter" {
  expect word_texts("wo ọk?\u{300} www.oko.ng ni") == ["wo", "ni"]
}

test "a part of a word or of an address isn't a word" {
  expect word_texts("wà n‘ílé, à*gbà*do (www.oko.ng) ni") == ["wà", "n‘ílé", "ni"]
}

test "whatever a keyboard or a mailer puts inside a word, it stays whole or is skipped" {
  letters = ["à", "g", "b", "a\u{300}", "d", "ọ̀"]
  at = each(1..letters.size)
  (start, end) = (letters[..at].join(""), letters[at..].join(""))
  for apostrophe in ["'", "’", "‘", "ʼ", "`", "´"] {
    word = "{start}{apostrophe}{end}"
    expect word_texts("ra {apostrophe}{word}{apostrophe} ni") == ["ra", word, "ni"]
    expect forms.Form(word).spelling == forms.Form("{start}'{end}").spelling
  }

  for stray in ["*", "**", "_", "\u{0}", "\u{92}"] {
    expect word_texts("ra {start}{stray}{end}{stray} ni") == ["ra", "ni"]
    expect word_texts("ra {stray}{start}{end}{stray}, ni") == ["ra", start + end, "ni"]
  }
}

table Syllable | text: Str                 | is_toneless_vowel: Bool {
  bare         | "ba"                      | true
  capitals     | "BU"                      | true
  alone        | "i"                       | true
  dotted       | "kọ"                      | true
  lined        | "ṣe\u{329}"               | true
  ogonek       | "Ǫ"                       | true
  soft_hyphen  | "do\u{ad}"                | true
  high         | "bí"                      | false
  low          | "kọ\u{300}"               | false
  decomposed   | "e\u{301}\u{323}\u{200b}" | false
  circumflex   | "nâ"                      | false
  nasal        | "n"                       | false
}

table ToneSign | text: Str | is_like_tone: Bool {
  nothing      | ""        | false
  grave        | "`"       | true
  acute        | "´"       | true
  apostrophe   | "’"       | false
}

type Typed = List<(Syllable, ToneSign)> where 1 <= it.size <= 4

test "a word is found whole, or not at all if it has a tone typed after a vowel" (typed: Typed) {
  written = typed.map(((syllable, sign)) => syllable.text + sign.text).join("")
  is_skipped = typed.any(((syllable, sign)) => syllable.is_toneless_vowel and sign.is_like_tone)
  word: List<Text> = if is_skipped {
    []
  } else {
    [written.trim_suffix(typed[typed.size - 1].1.text)]
  }

  gap = each(" ", "-", ",", " `")
  expect word_texts("rí{gap}{written}{gap}ni") == ["rí"] + word + ["ni"]
}

test "no piece of a word is left after a late tone" {
  expect word_texts("ra mo`{each("´", "``", "'", "\u{323}", "\u{200b}")}bá ni") == ["ra", "ni"]
}
