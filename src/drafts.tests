import ./mail_reader { Mail }
import ./samples { news, reply }

fn drafted(all_mail: [Mail], only: Int? = none, count: Int = 10) -> List<Text> {
  to_send(Index.of(samples.received(all_mail)), only, count)
    .map(draft => "{draft.to}: {draft.sentences.map(each => each.text).join(" ")}")
}

test "a sentence needs a doubtful place, and each place counts" {
  marked = news("Màmá", "Bàbá ti dé ní àná.")
  expect drafted([marked, news("Tunde", "Baba ti de. Baba ti lo. Mu wa. Lo lo lo. Thank you.")])
    == ["Tunde: Lo lo lo. Mu wa. Baba ti lo."]
}

test "the earliest sentence that's asked about places and addresses a draft, before the count" {
  all_mail = [
    news("Early <b@example.org>", "Bàbá dé. Baba de."),
    news("Tunde <t@example.org>", "Mu wa."),
    news("Bísí <b@example.org>", "Ko si wahala."),
    news("T@example.org", "Mu owo wa fun mi."),
  ]
  expect drafted(all_mail, count: 1)
    == ["Tunde <t@example.org>: Mu owo wa fun mi.", "Bísí <b@example.org>: Ko si wahala."]
}

test "a repeat has the same writer, words and marks" {
  all_mail = [news("Tunde", "Mo ra ẹja. MO RA ĘJA! Mo ra eja."), news("Bísí", "Mo ra eja.")]
  expect drafted(all_mail) == ["Tunde: Mo ra ẹja. Mo ra eja.", "Bísí: Mo ra eja."]
}

test "one message gives its own sentences and sender, even if an earlier one has them too" {
  all_mail = [news("Tunde <t>", "O dabo. Mu wa."), news("T <t>", "O dabo! O dabo?")]
  expect drafted(all_mail, only: 2) == ["T <t>: O dabo!"]
}

test "a reply's unmarked sentence is asked about, unless it's an answer" {
  answer = reply("Màmá", "Mo ra ẹja. Ko si wahala.")
  expect drafted([answer]) == ["Màmá: Mo ra ẹja. Ko si wahala."]
  expect drafted([answer, news(each("Tunde", ""), "Mo ra eja.")], only: each(none, 1))
    == ["Màmá: Ko si wahala."]
}

test "a sentence that's left out as answered doesn't hide another that has more marks" {
  all_mail = [news("Tunde", "Mo ri oko. Mo ri ọkọ."), reply("Màmá", "Mo rí òkò.")]
  expect drafted(all_mail) == ["Tunde: Mo ri ọkọ."]
}
