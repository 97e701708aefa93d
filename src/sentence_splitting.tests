test "punctuation ends a sentence" {
  expect sentences("Ó dé.  Ṣé Dr. Ade wà? “Bẹ́ẹ̀ni!” Ó pé 2.30")
    == ["Ó dé.", "Ṣé Dr. Ade wà?", "“Bẹ́ẹ̀ni!”", "Ó pé 2.30"]
}

test "a wrapped line goes on, and a short line or a paragraph ends" {
  long = "Baba ati Mama ti lo si oja lati ra isu ati eja ni"
  expect sentences("{long}\nIbadan.") == ["{long} Ibadan."]
  expect sentences("{long}\n\nibadan.") == [long, "ibadan."]
  expect sentences("Ó ti\ndé\nO dabo") == ["Ó ti dé", "O dabo"]
}

test "splitting loses nothing but white space and a byte-order mark" (lines: List<Text>) {
  body = lines.join(".\n")
  whole = unicode.words(body.trim_prefix("\u{feff}")).join(" ")
  var rest = whole[..]
  for sentence in sentences(body) {
    after = rest.strip_prefix(sentence) else panic("{sentence} isn't next")
    expect after.is_empty() or after.starts_with(" ") or sentence.chars.any(is_stop)
    rest = after.trim_prefix(" ")
  }

  expect rest.is_empty()
}

test "a byte-order mark isn't part of the first sentence" {
  expect sentences("\u{feff}").is_empty() and sentences("\u{feff}Ó dé.") == ["Ó dé."]
}

test "an ellipsis ends a sentence" { expect sentences("Ó dé… ó lọ") == ["Ó dé…", "ó lọ"] }

test "a line of 45 characters goes on, however many bytes they take" {
  letter = each("o", "ọ", "o\u{323}\u{300}")
  expect sentences("{letter.repeat(44)}\nNi").size == 2
  expect sentences("{letter.repeat(45)}\nNi").size == 1
}

// The pieces of a sentence. None of the insides ends one.
table Opening | text: Str {
  bare        | "Mo"
  marked      | "Ọkọ̀"
  decomposed  | "O\u{301}"
  title       | "Dr. Ade"
  close_title | "Mrs.Ade"
}

table Inside    | text: Str {
  nothing       | ""
  comma         | "(ó dùn!), "
  emoji_comma   | "dùn!😊,Mo "
  lower_case    | "dé.mo "
  initials      | "U.K "
  number        | "2.30 3.Mo "
  bracket       | "(dé).Mo "
  titles        | "(Prof.Ade) *Dr.* Ms.\u{200b} Mr.😊Ade "
  mail_address  | "ade.Ojo@example.org "
  web_addresses | "WWW.oko.Ng https://oko.ng/a!B https://oko.ng/.../ "
  lost_letters  | "de?Mo d??Mo de?\u{200b}Mo ọk?\u{300} "
}

table Closing | text: Str {
  bare        | "oko"
  marked      | "ọ̀wọ́n"
  composed    | "dé"
  decomposed  | "o\u{329}ko\u{329}\u{300}"
  like_title  | "AdeDr"
}

pub table Stops | text: Str {
  period        | "."
  bang          | "!"
  question      | "?"
  ellipsis      | "…"
  dots          | "..."
  both          | "!?"
}

pub table Signs | text: Str {
  nothing       | ""
  emoji         | "😊"
  sequences     | "🙏🏾❤\u{fe0f}👩\u{200d}👧🇳🇬"
  keycap        | "1\u{fe0f}\u{20e3}"
  invisible     | "\u{200b}\u{feff}"
  bold          | "*"
  quote         | "”)"
  smiley        | ":-)"
}

type Letter = List<(Opening, Inside, Closing, Stops, Signs, Bool)> where it.size <= 6

test "a letter comes apart into the sentences that it was made of" (letter: Letter) {
  var body = "", written = List<Text>()
  for (opening, inside, closing, stop, signs, has_space) in letter {
    sentence = "{opening.text} {inside.text}{closing.text}{stop.text}{signs.text}"
    looks_like_lost_letter = stop is :question and signs is :nothing | :invisible
    body.add(if has_space or looks_like_lost_letter { "{sentence} " } else { sentence })
    written.push(sentence)
  }

  expect sentences(body) == written
}

test "every emoji, invisible character and sign but a comma stays with the stop before it" {
  property = each("Emoji", "Default_Ignorable_Code_Point", "P", "S")
  ranges = unicode.property_ranges(property) else panic("no such property")
  for range in ranges.chunks(2) {
    for code in range[0]..=range[1] {
      sign = Char.of(u32(code)) else panic("not a character")

      // An "@" makes an address, and U+FFFD is a lost letter.
      if sign is ',' | '0'..='9' | '@' | '\u{fffd}' { continue }
      expect sentences("Ó dé!{sign} ó lọ.{sign}Ó wá") == ["Ó dé!{sign}", "ó lọ.{sign}", "Ó wá"]
    }
  }
}

test "a stop after an address, a number or a capital ends a sentence only before a space" {
  first = "Wo {each("ade@oko.ng", "<www.oko.ng>", "30", "OKO")}{each(".", "!😊")}"
  expect sentences("{first} Mo dé") == [first, "Mo dé"]
  expect sentences("{first}Mo dé") == ["{first}Mo dé"]
}

test "a title ends a sentence at the end of a quotation, or with another stop" {
  first = each("“Mo rí Dr.”", "Mo rí Dr...", "Mo rí Dr.!😊", "Mo rí Dr!")
  expect sentences("{first} Ó lọ") == [first, "Ó lọ"]
}
