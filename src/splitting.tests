fn word_texts(sentence: Str) -> List<Text> {
  words(sentence).map(span => copy sentence[span.start..span.end])
}

test "punctuation ends a sentence" {
  expect sentences("Ó dé.  Ṣé Dr. Ade wà? “Bẹ́ẹ̀ni!” Ó pé 2.30")
    == ["Ó dé.", "Ṣé Dr. Ade wà?", "“Bẹ́ẹ̀ni!”", "Ó pé 2.30"]
}

test "a wrapped line goes on, and a short line or a paragraph ends" {
  long = "Baba ati Mama ti lo si oja lati ra isu ati eja ni"
  expect sentences("{long}\nIbadan.") == ["{long} Ibadan."]
  expect sentences("{long}\n\nibadan.") == [long, "ibadan."]
  expect sentences("Ó ti\ndé\nO dabo") == ["Ó ti dé", "O dabo"]
}

test "splitting loses nothing but white space and a byte-order mark" (lines: List<Text>) {
  body = lines.join(".\n")
  whole = unicode.words(body.trim_prefix("\u{feff}")).join(" ")
  var rest = whole[..]
  for sentence in sentences(body) {
    after = rest.strip_prefix(sentence) else panic("{sentence} isn't next")
    expect after.is_empty() or after.starts_with(" ") or sentence.chars.any(is_stop)
    rest = after.trim_prefix(" ")
  }

  expect rest.is_empty()
}

test "a byte-order mark isn't part of the first sentence" {
  expect sentences("\u{feff}").is_empty() and sentences("\u{feff}Ó dé.") == ["Ó dé."]
}

test "marks and inner apostrophes stay in their words" {
  expect word_texts("'Ọkọ̀' wà n’ílé-ìwé, o\u{ad}ko!") == ["Ọkọ̀", "wà", "n’ílé", "ìwé", "o\u{ad}ko"]
  expect word_texts("\u{301}a ❤\u{fe0f} b''c \u{fffd}k\u{fffd}")
    == ["a", "b", "c", "\u{fffd}k\u{fffd}"]
}

test "numbers and addresses aren't words" {
  expect word_texts("wo 2nd ade@oko.ng https://oko.ng/ile 12 ni") == ["wo", "ni"]
}

test "words are in order, and don't overlap" (sentence: Text) {
  var done = 0
  for span in words(sentence) {
    expect done <= span.start < span.end and sentence.slice(span.start, span.end) is not none
    done = span.end
  }
}

test "the pieces of a garbled word aren't words" {
  expect word_texts("Ó ?eré l&#7885;&#769;nàá bí?” ni??") == ["Ó", "bí", "ni"]
}

test "a word stays whole, whichever accent it has and however that's encoded" {
  for code in 0x300..0x370 {
    mark = Char.of(u32(code)) else panic("not a character")
    for word in ["o{mark}ko{mark}", unicode.nfc("o{mark}ko{mark}")] {
      expect word_texts("ra {word}, ni") == ["ra", word, "ni"]
    }
  }
}

test "a word is garbled if a mark follows its lost letter" {
  expect word_texts("wo ọk?\u{300} www.oko.ng ni") == ["wo", "ni"]
}

test "an ellipsis ends a sentence" { expect sentences("Ó dé… ó lọ") == ["Ó dé…", "ó lọ"] }

test "a line of 45 characters goes on, however many bytes they take" {
  letter = each("o", "ọ", "o\u{323}\u{300}")
  expect sentences("{letter.repeat(44)}\nNi").size == 2
  expect sentences("{letter.repeat(45)}\nNi").size == 1
}

test "a part of a word or of an address isn't a word" {
  expect word_texts("wà n‘ílé, à*gbà*do (www.oko.ng) ni") == ["wà", "n‘ílé", "ni"]
}

test "whatever a keyboard or a mailer puts inside a word, it stays whole or is skipped" {
  letters = ["à", "g", "b", "a\u{300}", "d", "ọ̀"]
  at = each(1..letters.size)
  (start, end) = (letters[..at].join(""), letters[at..].join(""))
  for apostrophe in ["'", "’", "‘", "ʼ", "`", "´"] {
    word = "{start}{apostrophe}{end}"
    expect word_texts("ra {apostrophe}{word}{apostrophe} ni") == ["ra", word, "ni"]
    expect forms.Form(word).spelling == forms.Form("{start}'{end}").spelling
  }

  for stray in ["*", "**", "_", "\u{0}", "\u{92}"] {
    expect word_texts("ra {start}{stray}{end}{stray} ni") == ["ra", "ni"]
    expect word_texts("ra {stray}{start}{end}{stray}, ni") == ["ra", start + end, "ni"]
  }
}

test "an address is skipped, in any case and whatever it's wrapped in" {
  address = each("www.oko.ng", "WWW.OKO.NG", "Www.oko.ng/ile", "https://oko.ng", "ade@oko.ng")
  (open, close) = each(("", "."), ("(", ")"), ("<", ">"), ("“", "”"), ("*", "*"))
  expect word_texts("wo {open}{address}{close} ni") == ["wo", "ni"]
}

test "no invisible character is a word" {
  for code in 0..0x10000 {
    char = Char.of(u32(code)) else continue
    if unicode.is_default_ignorable(char) { expect word_texts("ra {char} ni") == ["ra", "ni"] }
  }
}

// The pieces of a sentence. None of the insides ends one.
table Opening | text: Str {
  bare        | "Mo"
  marked      | "Ọkọ̀"
  decomposed  | "O\u{301}"
  title       | "Dr. Ade"
  close_title | "Mrs.Ade"
}

table Inside    | text: Str {
  nothing       | ""
  comma         | "(ó dùn!), "
  emoji_comma   | "dùn!😊,Mo "
  lower_case    | "dé.mo "
  initials      | "U.K "
  number        | "2.30 3.Mo "
  bracket       | "(dé).Mo "
  titles        | "(Prof.Ade) *Dr.* Ms.\u{200b} Mr.😊Ade "
  mail_address  | "ade.Ojo@example.org "
  web_addresses | "WWW.oko.Ng https://oko.ng/a!B https://oko.ng/.../ "
  lost_letters  | "de?Mo d??Mo de?\u{200b}Mo ọk?\u{300} "
}

table Closing | text: Str {
  bare        | "oko"
  marked      | "ọ̀wọ́n"
  composed    | "dé"
  decomposed  | "o\u{329}ko\u{329}\u{300}"
  like_title  | "AdeDr"
}

table Stops | text: Str {
  period    | "."
  bang      | "!"
  question  | "?"
  ellipsis  | "…"
  dots      | "..."
  both      | "!?"
}

table Signs | text: Str {
  nothing   | ""
  emoji     | "😊"
  sequences | "🙏🏾❤\u{fe0f}👩\u{200d}👧🇳🇬"
  keycap    | "1\u{fe0f}\u{20e3}"
  invisible | "\u{200b}\u{feff}"
  bold      | "*"
  quote     | "”)"
  smiley    | ":-)"
}

type Letter = List<(Opening, Inside, Closing, Stops, Signs, Bool)> where it.size <= 6

test "a letter comes apart into the sentences that it was made of" (letter: Letter) {
  var body = "", written = List<Text>()
  for (opening, inside, closing, stop, signs, has_space) in letter {
    sentence = "{opening.text} {inside.text}{closing.text}{stop.text}{signs.text}"
    looks_like_lost_letter = stop is :question and signs is :nothing | :invisible
    body.add(if has_space or looks_like_lost_letter { "{sentence} " } else { sentence })
    written.push(sentence)
  }

  expect sentences(body) == written
}

test "every emoji, invisible character and sign but a comma stays with the stop before it" {
  property = each("Emoji", "Default_Ignorable_Code_Point", "P", "S")
  ranges = unicode.property_ranges(property) else panic("no such property")
  for range in ranges.chunks(2) {
    for code in range[0]..=range[1] {
      sign = Char.of(u32(code)) else panic("not a character")

      // An "@" makes an address, and U+FFFD is a lost letter.
      if sign is ',' | '0'..='9' | '@' | '\u{fffd}' { continue }
      expect sentences("Ó dé!{sign} ó lọ.{sign}Ó wá") == ["Ó dé!{sign}", "ó lọ.{sign}", "Ó wá"]
    }
  }
}

test "a sentence's last word is still a word, whatever follows its stop" {
  expect word_texts("Ó dé{each(Stops.all).text}{each(Signs.all).text}") == ["Ó", "dé"]
}

test "a stop after an address, a number or a capital ends a sentence only before a space" {
  first = "Wo {each("ade@oko.ng", "<www.oko.ng>", "30", "OKO")}{each(".", "!😊")}"
  expect sentences("{first} Mo dé") == [first, "Mo dé"]
  expect sentences("{first}Mo dé") == ["{first}Mo dé"]
}

test "a title ends a sentence at the end of a quotation, or with another stop" {
  first = each("“Mo rí Dr.”", "Mo rí Dr...", "Mo rí Dr.!😊", "Mo rí Dr!")
  expect sentences("{first} Ó lọ") == [first, "Ó lọ"]
}

table Syllable | text: Str                 | is_toneless_vowel: Bool {
  bare         | "ba"                      | true
  capitals     | "BU"                      | true
  alone        | "i"                       | true
  dotted       | "kọ"                      | true
  lined        | "ṣe\u{329}"               | true
  ogonek       | "Ǫ"                       | true
  soft_hyphen  | "do\u{ad}"                | true
  high         | "bí"                      | false
  low          | "kọ\u{300}"               | false
  decomposed   | "e\u{301}\u{323}\u{200b}" | false
  circumflex   | "nâ"                      | false
  nasal        | "n"                       | false
}

table ToneSign | text: Str | is_like_tone: Bool {
  nothing      | ""        | false
  grave        | "`"       | true
  acute        | "´"       | true
  apostrophe   | "’"       | false
}

type Typed = List<(Syllable, ToneSign)> where 1 <= it.size <= 4

test "a word is found whole, or not at all if it has a tone typed after a vowel" (typed: Typed) {
  written = typed.map(((syllable, sign)) => syllable.text + sign.text).join("")
  is_garbled = typed.any(((syllable, sign)) => syllable.is_toneless_vowel and sign.is_like_tone)
  word: List<Text> = if is_garbled {
    []
  } else {
    [written.trim_suffix(typed[typed.size - 1].1.text)]
  }

  gap = each(" ", "-", ",", " `")
  expect word_texts("rí{gap}{written}{gap}ni") == ["rí"] + word + ["ni"]
}

test "no piece of a word is left after a late tone" {
  expect word_texts("ra mo`{each("´", "``", "'", "\u{323}", "\u{200b}")}bá ni") == ["ra", "ni"]
}
