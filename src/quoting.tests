test "answers between quoted lines are kept" {
  expect own_words("On Monday, Sam wrote:\n\n> Okò?\nRárá.\n > Ọkọ̀?\nBẹ́ẹ̀ni.")
    == "\n\n\nRárá.\n\nBẹ́ẹ̀ni.\n"
}

test "an earlier message under a heading is dropped" {
  heading = each(
    "-----Original Message-----",
    "---------- Forwarded message ---------",
    "Begin forwarded message:",
    "From: Sam\nSent: Monday",
    "From: Sam\nDate: Monday",
    "From: Sam\nTo: Màmá",
    "From: Sam\nSubject: Oko",
    "On Monday, Sam wrote:",
    "2 March, Sam wrote:",
    "Sam <sam@example.org> wrote:",
    "You wrote:",
  )
  expect own_words("Rárá.\n{heading}\n\nOkò mi.") == "Rárá.\n"
}

test "a signature isn't a heading" {
  expect own_words("From: Màmá\n\nÓ dàbọ̀.") == "From: Màmá\n\nÓ dàbọ̀.\n"
  expect own_words("Ó dàbọ̀.\nFrom: Màmá") == "Ó dàbọ̀.\nFrom: Màmá\n"
}

test "the line before a heading isn't taken for a part of it" {
  expect own_words("On 2 May, ó dé\nOn Monday, Sam wrote:\nOkò mi.") == "On 2 May, ó dé\n"
  expect own_words("From: Màmá\nÓ dàbọ̀.\nDate: Monday") == "From: Màmá\nÓ dàbọ̀.\nDate: Monday\n"
}

test "a relative may say what someone wrote" {
  letter = "Here is the proverb that Grandma wrote:\n\nIlé ọba tó jó, ẹwà ló bù sí i.\n"
  expect own_words(letter) == letter
}

// People use the words of a mailer's headings too.
table Opening | text: Str {
  bare        | ""
  proverb     | "Here is what Grandma "
  name        | "Màmá Àgbà "
  place       | "From Lagos, Bàbá "
  once        | "Once your uncle "
  original    | "The original message "
}

table Ending | text: Str {
  wrote      | "wrote:"
  wrote_more | "wrote: ọkọ̀ ti dé."
  said       | "said:"
  sent       | "sent: owó"
  forwarded  | "forwarded it."
  paragraph  | "dé.\n"
}

test "a letter that quotes no earlier message is kept whole" (lines: List<(Opening, Ending)>) {
  letter = lines.map(((opening, ending)) => "{opening.text}{ending.text}\n").join("")
  expect own_words(letter) == letter
}
