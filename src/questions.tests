import ./samples { Sample, news, reply }

fn asked(bodies: [Str]) -> List<Text> {
  mail = samples.sentences_of(bodies)
  to_ask(Index.of(mail))
    .map(each => "{each.reading.form.written} {each.doubt} {each.places}: {each.sentence.text}")
}

test "rival spellings come first, then unknown words, then unconfirmed ones" {
  expect asked(["Ó ra ọkọ̀. Ọkọ́ dé. Bàbá wà.", "Baba fe ra oko pelu Sam. Pelu."]) == [
    "oko several_spellings 1: Baba fe ra oko pelu Sam.",
    "pelu no_spelling 2: Baba fe ra oko pelu Sam.",
    "fe no_spelling 1: Baba fe ra oko pelu Sam.",
    "Baba unconfirmed 1: Baba fe ra oko pelu Sam.",
  ]
}

test "a word is asked about where its neighbors don't help" {
  expect asked(["Ó ra ọkọ̀. Ọkọ́ dé.", "O ra oko. Oko?"]) == ["Oko several_spellings 2: Oko?"]
}

test "a word with underdots alone is asked about, with the spellings that have them" {
  expect asked(["Ó ra ọkọ̀. Ọkọ́ dé. Ó wà ní oko.", "Ọkọ ṣiṣẹ."])
    == ["Ọkọ several_spellings 1: Ọkọ ṣiṣẹ.", "ṣiṣẹ no_spelling 1: Ọkọ ṣiṣẹ."]
}

test "a word with a tone isn't asked about, even in an unmarked sentence" {
  expect asked(["Fe ra ọkọ̀."]) == ["Fe no_spelling 1: Fe ra ọkọ̀.", "ra no_spelling 1: Fe ra ọkọ̀."]
}

test "a word with one spelling is confirmed by either neighbor" {
  expect asked(["Bàbá rà.", "Baba ra."]).is_empty()
}

test "a foreign word is asked about if the family has marked it" {
  expect asked(["Bàbá rí Sám.", "Baba ri. Baba ri o, Sam."]).filter(each => each.starts_with("Sam"))
    == ["Sam unconfirmed 1: Baba ri o, Sam."]
}

test "marked sentences and English raise no questions" {
  expect asked(["Mo lọ sí oko. Please write to me when you arrive."]).is_empty()
}

test "an unmarked word with no spelling or several is always asked about" (
  lines: List<List<Sample>>,
  word: Sample,
) {
  marked = samples.generated_sentences(lines)
  var spellings = Set<Text>()
  for line, words in lines {
    for at, each in words {
      is_attested = marked[line].attests(marked[line].words[at].form)
      if each.letters == word.letters and is_attested { spellings.add(each.spelling) }
    }
  }

  mail = marked + samples.sentences_of(["mi {word.letters} si"])
  is_asked = to_ask(Index.of(mail)).any(each => each.reading.form.spelling == word.letters)
  expect is_asked or spellings.size == 1
}

test "a settled place isn't counted or chosen, and the same word elsewhere still is" {
  mail = samples.received([
    news("Tunde", "Oko dara. Oko da. Oko da ju."),
    news("Màmá", "Ọkọ́ dé. Ó dà jù."),
    reply("Màmá", "Ọkọ̀ dára."),
  ])
  expect to_ask(Index.of(mail)).map(each => "{each.places}: {each.sentence.text}")
    == ["2: Oko da.", "1: Oko da."]
}

test "an answer that's unmarked is itself asked about" {
  mail = samples.received([news("Tunde", "Mo ri oko."), reply("Màmá", "Mo ri ọkọ̀.")])
  expect to_ask(Index.of(mail)).map(each => "{each.reading.form.written} {each.places}")
    == ["Mo 2", "ri 2"]
}
