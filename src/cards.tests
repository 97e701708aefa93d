import ./samples { Sample }

fn deck_of(mail: [Frozen<Sentence>]) -> List<Card> { deck(Index.of(mail)) }

fn cards(bodies: [Str]) -> List<Text> {
  deck_of(samples.sentences_of(bodies))
    .map(card => "{card.prompt()} = {card.answer.form().written}")
}

test "each marked word is asked about in its own sentence" {
  expect cards(["Mo lọ sí oko [2]."]) == ["Mo [lo] si oko (2). = lọ", "Mo lo [si] oko (2). = sí"]
}

test "unmarked and partly marked sentences give no cards, even if the word is known" {
  expect cards(["Mo ra ọkọ̀ kan.", "Mo ra oko.", "Ọkọ mi lọ.", "What a café!"]).is_empty()
}

test "words that were marked in two ways give no card" {
  expect cards(["Mo rí ọkọ̀.", "Mo rí ọkọ́!"]) == ["Mo [ri] oko. = rí"]
}

test "the middle tone disputes a word, but an unmarked sentence or another encoding doesn't" {
  expect cards(["Ó rí ọkọ̀.", "Ó rí oko."]) == ["[O] ri oko. = Ó", "O [ri] oko. = rí"]
  other = each("Mo ri oko.", "MO RI\u{301} O\u{329}KÒ\u{329}!")
  expect cards(["Mo rí ọkọ̀.", other]) == ["Mo [ri] oko. = rí", "Mo ri [oko]. = ọkọ̀"]
}

test "a disputed spelling still gets a card from another sentence" {
  expect cards(["Mo rí ọkọ̀.", "Mo rí ọkọ́.", "Ọkọ̀ dé."]).has("[Oko] de. = Ọkọ̀")
}

test "a foreign word isn't an answer, even in a marked sentence" {
  expect cards(["Mo lọ sí café."]) == ["Mo [lo] si cafe. = lọ", "Mo lo [si] cafe. = sí"]
}

test "a word with rival spellings comes first, and a fuller sentence is preferred" {
  expect cards(["Ó dé. Ọkọ̀ dé ni. Ọkọ́ dé."]) == [
    "[Oko] de ni. = Ọkọ̀",
    "[Oko] de. = Ọkọ́",
    "Oko [de] ni. = dé",
    "[O] de. = Ó",
  ]
}

test "a card's answer is the word that its sentence had in the brackets" (
  lines: List<List<Sample>>,
) {
  all = deck_of(samples.generated_sentences(lines))
  for card in all {
    words = lines[card.answer.sentence.message.number - 1]
    asked =
      card.prompt().words().list().find_where(word => word.starts_with("[")) else panic("no word")
    expect card.answer.form().written == words[asked].written
      and words[asked].written != words[asked].letters
    expect card.prompt().replace("[", "").replace("]", "")
      == words.map(word => word.letters).join(" ") + "."
    expect all.count(other => other.prompt() == card.prompt()) == 1
    expect all.count(other => other.answer.form().spelling == card.answer.form().spelling) == 1
  }
}

// Pieces of a sentence, and what a prompt should show for each.
table Spelled | written: Str             | bare: Str {
  vehicle     | "ọkọ̀"                    | "oko"
  lined       | "O\u{329}k\u{f2}\u{329}" | "Oko"
  decomposed  | "i\u{300}we\u{301}"      | "iwe"
  capitals    | "ṢÉ"                     | "SE"
  elided      | "n’ílé"                  | "n’ile"
  soft_hyphen | "bà\u{ad}bá"             | "baba"
  middle_tone | "mi"                     | "mi"
}

table Gap        | written: Str          | shown: Str {
  space          | " "                   | " "
  comma          | ", "                  | ", "
  hyphen         | "-"                   | "-"
  quotes         | "” “"                 | "” “"
  bracket        | "] ["                 | ") ("
  number         | " [2nd] "             | " (2nd) "
  address        | " ade@oko.ng "        | " ade@oko.ng "
  lost_letter    | " l&#7885; "          | " l&#7885; "
  emoji          | " ❤\u{fe0f} "         | " ❤\u{fe0f} "
  symbol         | " ≠ "                 | " ≠ "
  marked_number  | " 2ọkọ̀ "              | " 2oko "
  marked_address | " bàbá@oko.ng "       | " baba@oko.ng "
  marked_lost    | " O\u{329}k?\u{300} " | " Ok? "
  marked_bold    | " à*gbà*do "          | " a*gba*do "
}

type Pieces = List<(Gap, Spelled)> where it.size <= 8

test "a prompt is its sentence without the marks, with brackets only around the answer" (
  pieces: Pieces,
  is_bracketed: Bool,
) {
  opening = "Ó tí dé sí ilé wá ní àná"  // This has enough marks for the whole sentence.
  (open, close) = if is_bracketed { ("[", "]!") } else { ("", "") }
  rest = pieces.map(((gap, word)) => gap.written + word.written).join("")
  sentence = samples.sentences_of(["{open}{opening}{rest}{close}"])[0]
  for asked in 0..pieces.size {
    var shown = ""
    for at, (gap, word) in pieces {
      shown.add(gap.shown + if at == asked { "[{word.bare}]" } else { word.bare })
    }

    answer = Sighting.of(sentence, asked + 8) else panic("the word isn't a spelling")
    expect answer.form().written == pieces[asked].1.written
    if Card.of(answer) is some(card) {
      expected = "O ti de si ile wa ni ana{shown}"
      expect card.prompt() == if is_bracketed { "({expected})!" } else { expected }
    } else {
      expect pieces[asked].1 is :middle_tone
    }
  }
}

test "a card is from the sentence nearest to seven words, and the earlier of two as near" {
  six = "Ọkọ̀ dé dé dé dé dé."
  seven = "Ọkọ̀ dé dé dé dé dé dé."
  eight = "Ọkọ̀ dé dé dé dé dé dé dé."
  expect cards([six, eight, seven]).has("[Oko] de de de de de de. = Ọkọ̀")
  expect cards([eight, six]).has("[Oko] de de de de de de de. = Ọkọ̀")
}

test "a prompt doesn't give its answer away in a word that was skipped" {
  expect cards(["Ṣé o rí ọkọ̀?Bẹ́ẹ̀ni, mo rí ọkọ̀ náà."])
    .has("Se o ri oko?Beeni, mo ri [oko] naa. = ọkọ̀")
}
