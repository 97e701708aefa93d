import ./samples { news, reply }

test "control characters in the mail aren't printed" {
  index = Index.of(samples.sentences_of(["Ọkọ̀ dé \u{1b}[2J\u{202e} lánàá."]))
  expect possibilities(readings.of_phrase(index, "oko"))
    .contains("Ọkọ̀ dé \u{fffd}[2J\u{fffd} lánàá.")
}

test "every spelling is printed with its own sentence, for every word of a phrase" {
  spellings = ["ọkọ̀", "ọkọ́", "ọkọ", "oko", "okó", "òkò", "òko", "ọ̀kọ̀", "ókó", "ọ̀kọ", "ọkọ̌"]
  bodies = spellings.map(spelling => "Ó rí {spelling}.")
  index = Index.of(samples.sentences_of(bodies.map(body => body[..])))
  var expected = "  oko\n"
  for at, spelling in spellings {
    expected.add("    {at + 1}. {spelling}  (seen 1 time)\n")
    expected.add("       Ó rí {spelling}. [message {at + 1}]\n")
  }

  expect possibilities(readings.of_phrase(index, "oko ".repeat(12))) == expected.repeat(12)
}

test "a question says how often its word is in doubt" {
  index = Index.of(samples.sentences_of(["Ọkọ̀ dé ní.", "Oko. Oko?"]))
  expect question_list(questions.to_ask(index)) == """
    1. Ask Màmá about "Oko" (in doubt in 2 places)
      Oko. [message 2]
      Is it this, or another word?
        1. Ọkọ̀  (seen 1 time)
           Ọkọ̀ dé ní. [message 1]

    """
}

test "a card from a message with no date names just its sender" {
  deck = cards.deck(Index.of(samples.sentences_of(["Mo dé."])))
  expect card_sheet(deck).ends_with("\n     Mo dé.\n     message 1, from Màmá\n")
}

test "control characters in an answer or its sender aren't printed" {
  mail = samples.received([news("Tunde", "Mo de."), reply("M\u{1b}[2J", "Mo \u{1b} dé.")])
  var printed = List<u8>()
  annotate(Index.of(mail), mail, text => printed.extend(text))
  expect printed.utf8() == """
    Mo de. [message 1]
      Settled by M\u{fffd}[2J: Mo, dé
        Mo \u{fffd} dé. [message 2]

    """
}
