import ./samples { Sample }

fn asked(bodies: [Str]) -> List<Text> {
  mail = samples.mail(bodies)
  to_ask(Index.of(mail))
    .map(each => "{each.reading.form.written} {each.doubt} {each.places}: {each.sentence.text}")
}

test "rival spellings come first, then unknown words, then unconfirmed ones" {
  expect asked(["Ó ra ọkọ̀. Ọkọ́ dé. Bàbá wà.", "Baba fe ra oko pelu Sam. Pelu."]) == [
    "oko several_spellings 1: Baba fe ra oko pelu Sam.",
    "pelu no_spelling 2: Baba fe ra oko pelu Sam.",
    "fe no_spelling 1: Baba fe ra oko pelu Sam.",
    "Baba unconfirmed 1: Baba fe ra oko pelu Sam.",
  ]
}

test "a word is asked about where its neighbors don't help" {
  expect asked(["Ó ra ọkọ̀. Ọkọ́ dé.", "O ra oko. Oko?"]) == ["Oko several_spellings 2: Oko?"]
}

test "marked sentences and English raise no questions" {
  expect asked(["Mo lọ sí oko. Please write to me when you arrive."]).is_empty()
}

test "an unmarked word with no spelling or several is always asked about" (
  lines: List<List<Sample>>,
  word: Sample,
) {
  marked = samples.generated_mail(lines)
  var spellings = Set<Text>()
  for line, words in lines {
    for at, each in words {
      is_attested = marked[line].attests(marked[line].words[at].form)
      if each.letters == word.letters and is_attested { spellings.add(each.spelling) }
    }
  }

  mail = marked + samples.mail(["mi {word.letters} si"])
  is_asked = to_ask(Index.of(mail)).any(each => each.reading.form.spelling == word.letters)
  expect is_asked or spellings.size == 1
}
