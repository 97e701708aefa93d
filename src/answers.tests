import ./mail_reader { Mail }
import ./samples { news, reply }

// The answers to the first sentence.
fn answers(all_mail: [Mail]) -> List<Text> {
  mail = samples.received(all_mail)
  Replies.of(mail).answers_to(mail[0]).map(answer => answer.text)
}

test "an answer has the same words, whatever their case and punctuation" {
  answer = each("Mo rí ọkọ̀.", "mo, RÍ “ọkọ̀”!", "Mo rí-ọkọ̀", "Mo ri oko.", "Mo rí ọkọ̀ 3.")
  expect answers([news("Tunde", "Mo ri oko."), reply("Màmá", answer)]) == [answer]
}

test "a sentence with other words, or with the same ones in another order, is no answer" {
  other = each("Mo rí.", "Mo rí ọkọ̀ náà.", "Ọkọ̀ mo rí.", "Mo rí ọkọ̀ọ.", "Mo rí. Ọkọ̀.", "Morí ọkọ̀.")
  expect answers([news("Tunde", "Mo ri oko."), reply("Màmá", other)]).is_empty()
}

test "an answer keeps each mark, however it's typed" {
  asked = news("Tunde", "Mo ri ọkọ Bísí.")
  kept = "Mo rí ǫkǫ̀ Bi\u{301}sí."
  dropped = each("Mo rí òkò Bísí.", "Mo rí ọkọ̀ Bisí.", "Mo rí ọkọ̀ Bìsí.")
  expect answers([asked, reply("Màmá", dropped), reply("Màmá", kept)]) == [kept]
}

test "an answer is in another message, which is a reply, and isn't quoted there" {
  expect answers([reply("Tunde", "Mo ri oko. Mo rí ọkọ̀.")]).is_empty()
  expect answers([news("Tunde", "Mo ri oko."), news("Tunde", "Mo rí ọkọ̀.")]).is_empty()
  expect answers([news("Tunde", "Mo ri oko."), reply("Tunde", "> Mo rí ọkọ̀.")]).is_empty()
  expect answers([reply("Tunde", "Mo ri oko."), reply("", "Mo rí ọkọ̀. Mo rí ọkọ́.")])
    == ["Mo rí ọkọ̀.", "Mo rí ọkọ́."]
}

test "only an unmarked sentence has answers" {
  expect answers([news("Tunde", "Mo rí ọkọ̀."), reply("Màmá", "Mo rí ọkọ̀.")]).is_empty()
  expect answers([news("Tunde", "The oko is red."), reply("Màmá", "The ọkọ̀ is red.")]).is_empty()
}

// Each word of the first sentence as it's settled, with the message that has the credit.
fn settled(all_mail: [Mail], trusted: [Text] = []) -> Text {
  mail = samples.received(all_mail, trusted)
  Replies.of(mail)
    .settle(mail[0])
    .map(found => match found {
      some(each) => "{each.word.form().written}:{each.word.sentence.message.number}"
      none => "-"
    })
    .join(" ")
}

test "an answer settles the toneless words that it teaches" {
  asked = news("Tunde", "Mo ri oko Bísí.")
  expect settled([asked, reply("Màmá", "Mo rí ọkọ̀ Bísí.")]) == "Mo:2 rí:2 ọkọ̀:2 -"
  expect settled([asked, reply("Màmá", "Mo ri ọkọ̀ Bísí.")]) == "- - ọkọ̀:2 -"
  expect settled([asked, reply("Màmá", "Mo ri ọkọ Bísí.")]) == "- - - -"
}

test "a foreign word is settled only by a tone" {
  asked = news("Tunde", "Mo ri Sam.")
  expect settled([asked, reply("Màmá", "Mo rí Sam.")]) == "Mo:2 rí:2 -"
  expect settled([asked, reply("Màmá", "Mo rí Sám.")]) == "Mo:2 rí:2 Sám:2"
}

test "a word stays open while answers disagree, however many are on one side" {
  asked = news("Tunde", "Mo ri oko.")
  vehicle = reply("Màmá", "Mo rí ọkọ̀.")
  other = reply(each("Màmá", "Bísí"), each("Mo rí ọkọ́.", "Mo rí òkò.", "Mo rí oko. Bàbá dé."))
  expect settled([asked, vehicle, vehicle, other]) == "Mo:2 rí:2 -"
  expect settled([asked, reply("Màmá", "Mo rí ọkọ̀. Mo rí ọkọ́.")]) == "Mo:2 rí:2 -"
  expect settled([asked, vehicle, reply("Bísí", "MO RÍ ǪKǪ̀ ."), vehicle]) == "Mo:2 rí:2 ọkọ̀:2"
}

test "the writer's answers outrank the others, for just the words that they teach" {
  asked = news("Tunde <t@example.org>", "Mo ri oko naa.")
  other = reply("Màmá", "Mo rí ọkọ̀ náà.")
  own = reply("T@example.org", "Mo ri ọkọ́ naa.")
  expect settled([asked, other, own]) == "Mo:2 rí:2 ọkọ́:3 náà:2"
  expect settled([asked, other, own, reply("t@example.org", "Mo ri ọkọ̀ naa.")])
    == "Mo:2 rí:2 - náà:2"
  expect settled([asked, other, reply("t@example.org", "Mo rí ọkọ̀ náà.")])
    == "Mo:3 rí:3 ọkọ̀:3 náà:3"
}

test "two messages with no sender aren't from one writer" {
  expect settled([news("", "Mo ri oko."), reply("Màmá", "Mo rí ọkọ̀."), reply("", "Mo rí ọkọ́.")])
    == "Mo:2 rí:2 -"
}

test "each word of a sentence is decided by itself, even if it's there twice" {
  expect settled([news("Tunde", "Oko ra oko."), reply("Màmá", "Ọkọ rà ọkọ̀.")]) == "Ọkọ:2 rà:2 ọkọ̀:2"
}

test "a partly marked answer that passes for marked settles its bare words too" {
  expect settled([news("Tunde", "Mo lo si oja."), reply("Tunde", "Mo lọ sí oja.")])
    == "Mo:2 lọ:2 sí:2 oja:2"
}

test "a trusted answer settles its bare words, unless it has no tone at all" {
  asked = news("Tunde", "Mo ti de.")
  expect settled([asked, reply("Màmá", "Mo ti dé.")]) == "- - dé:2"
  expect settled([asked, reply("Màmá", "Mo ti dé.")], trusted: ["mama"]) == "Mo:2 ti:2 dé:2"
  expect settled([asked, reply("Màmá", each("Mo ti de.", "Mo ti dẹ."))], trusted: ["mama"])
    == "- - -"
}

test "a trusted answer outranks neither another relative's nor the writer's own" {
  asked = news("Tunde", "Mo ti ri oko.")
  mama = reply("Màmá", "Mo ti rí oko.")
  expect settled([asked, mama, reply("Bàbá", "Mo ti rí ọkọ̀.")], trusted: ["mama"])
    == "Mo:2 ti:2 rí:2 -"
  expect settled([asked, mama, reply("Tunde", "Mo ti rí ọkọ̀.")], trusted: ["mama"])
    == "Mo:3 ti:3 rí:3 ọkọ̀:3"
}
