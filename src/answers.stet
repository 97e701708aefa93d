// Finds the sentences that the family sent back with their marks.
import ./sentences { Sentence }

// It's in another message, a reply, and has the same words with all of their marks or more.
pub spec fn is_answer_to(answer: Sentence, asked: Sentence) -> Bool {
  asked.kind is :unmarked
    and answer.message.is_reply
    and answer.message.number != asked.message.number
    and answer.words.size == asked.words.size
    and every at in 0..asked.words.size { answer.words[at].form.completes(asked.words[at].form) }
}

fn does_answer(answer: Sentence, asked: Sentence) -> Bool {
  claim result == is_answer_to(answer, asked)

  if asked.kind is not :unmarked or not answer.message.is_reply { return false }
  if answer.message.number == asked.message.number { return false }
  if answer.words.size != asked.words.size { return false }
  for at, word in asked.words {
    if not answer.words[at].form.completes(word.form) { return false }
  }

  true
}

// The sentences of the replies in `mail`, looked up by their letters.
pub type Replies {
  pub readonly mail: List<Frozen<Sentence>>,
  by_wording: Map<List<Text>, List<Frozen<Sentence>>>,
}
  claim every _, alike in @by_wording {
    every sentence in alike { @mail.has(sentence) }
  }
  claim every sentence in @mail {
    if sentence.message.is_reply {
      @by_wording.get(sentence.wording()) is some(alike) and alike.has(sentence)
    }
  }

pub fn Replies.of(mail: [Frozen<Sentence>]) -> Replies {
  claim result.mail == mail

  replied = mail.filter(sentence => sentence.message.is_reply)
  Replies { mail, by_wording: replied.group_by(sentence => sentence.wording()) }
}

spec fn are_answers_to(
  answers: [Frozen<Sentence>],
  asked: Sentence,
  mail: [Frozen<Sentence>],
) -> Bool {
  (every answer in answers { mail.has(answer) and is_answer_to(answer, asked) })
    and every sentence in mail {
      if is_answer_to(sentence, asked) { answers.has(sentence) }
    }
}

// They're in the mail's order.
fn Replies.answers_to(self, asked: Sentence) -> List<Frozen<Sentence>> {
  claim are_answers_to(result, asked, @mail)

  if asked.kind is not :unmarked { return [] }
  alike = @by_wording.get(asked.wording()) else return []
  alike.filter(sentence => does_answer(sentence, asked))
}
