import ./mail_reader { Mail }
import ./samples { news, reply }

// The answers to the first sentence.
fn answers(all_mail: [Mail]) -> List<Text> {
  mail = samples.received(all_mail)
  Replies.of(mail).answers_to(mail[0]).map(answer => answer.text)
}

test "an answer has the same words, whatever their case and punctuation" {
  answer = each("Mo rí ọkọ̀.", "mo, RÍ “ọkọ̀”!", "Mo rí-ọkọ̀", "Mo ri oko.", "Mo rí ọkọ̀ 3.")
  expect answers([news("Tunde", "Mo ri oko."), reply("Màmá", answer)]) == [answer]
}

test "a sentence with other words, or with the same ones in another order, is no answer" {
  other = each("Mo rí.", "Mo rí ọkọ̀ náà.", "Ọkọ̀ mo rí.", "Mo rí ọkọ̀ọ.", "Mo rí. Ọkọ̀.", "Morí ọkọ̀.")
  expect answers([news("Tunde", "Mo ri oko."), reply("Màmá", other)]).is_empty()
}

test "an answer keeps each mark, however it's typed" {
  asked = news("Tunde", "Mo ri ọkọ Bísí.")
  kept = "Mo rí ǫkǫ̀ Bi\u{301}sí."
  dropped = each("Mo rí òkò Bísí.", "Mo rí ọkọ̀ Bisí.", "Mo rí ọkọ̀ Bìsí.")
  expect answers([asked, reply("Màmá", dropped), reply("Màmá", kept)]) == [kept]
}

test "an answer is in another message, which is a reply, and isn't quoted there" {
  expect answers([reply("Tunde", "Mo ri oko. Mo rí ọkọ̀.")]).is_empty()
  expect answers([news("Tunde", "Mo ri oko."), news("Tunde", "Mo rí ọkọ̀.")]).is_empty()
  expect answers([news("Tunde", "Mo ri oko."), reply("Tunde", "> Mo rí ọkọ̀.")]).is_empty()
  expect answers([reply("Tunde", "Mo ri oko."), reply("", "Mo rí ọkọ̀. Mo rí ọkọ́.")])
    == ["Mo rí ọkọ̀.", "Mo rí ọkọ́."]
}

test "only an unmarked sentence has answers" {
  expect answers([news("Tunde", "Mo rí ọkọ̀."), reply("Màmá", "Mo rí ọkọ̀.")]).is_empty()
  expect answers([news("Tunde", "The oko is red."), reply("Màmá", "The ọkọ̀ is red.")]).is_empty()
}
