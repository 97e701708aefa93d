// Finds the sentences that the family sent back with their marks, and the words that they settle.
import ./index { Sighting }
import ./sentences { Sentence }

// It's in another message, a reply, and has the same words with all of their marks or more.
pub spec fn is_answer_to(answer: Sentence, asked: Sentence) -> Bool {
  asked.kind is :unmarked
    and answer.message.is_reply
    and answer.message.number != asked.message.number
    and answer.words.size == asked.words.size
    and every at in 0..asked.words.size { answer.words[at].form.completes(asked.words[at].form) }
}

fn does_answer(answer: Sentence, asked: Sentence) -> Bool {
  claim result == is_answer_to(answer, asked)

  if asked.kind is not :unmarked or not answer.message.is_reply { return false }
  if answer.message.number == asked.message.number { return false }
  if answer.words.size != asked.words.size { return false }
  for at, word in asked.words {
    if not answer.words[at].form.completes(word.form) { return false }
  }

  true
}

// The sentences of the replies in `mail`, looked up by their letters.
pub type Replies {
  pub readonly mail: List<Frozen<Sentence>>,
  by_wording: Map<List<Text>, List<Frozen<Sentence>>>,
}
  claim every _, alike in @by_wording {
    every sentence in alike { @mail.has(sentence) }
  }
  claim every sentence in @mail {
    if sentence.message.is_reply {
      @by_wording.get(sentence.wording()) is some(alike) and alike.has(sentence)
    }
  }

pub fn Replies.of(mail: [Frozen<Sentence>]) -> Replies {
  claim result.mail == mail

  replied = mail.filter(sentence => sentence.message.is_reply)
  Replies { mail, by_wording: replied.group_by(sentence => sentence.wording()) }
}

spec fn are_answers_to(
  answers: [Frozen<Sentence>],
  asked: Sentence,
  mail: [Frozen<Sentence>],
) -> Bool {
  (every answer in answers { mail.has(answer) and is_answer_to(answer, asked) })
    and every sentence in mail {
      if is_answer_to(sentence, asked) { answers.has(sentence) }
    }
}

// They're in the mail's order.
fn Replies.answers_to(self, asked: Sentence) -> List<Frozen<Sentence>> {
  claim are_answers_to(result, asked, @mail)

  if asked.kind is not :unmarked { return [] }
  alike = @by_wording.get(asked.wording()) else return []
  alike.filter(sentence => does_answer(sentence, asked))
}

pub spec fn is_unanswered(mail: [Frozen<Sentence>], sentence: Sentence) -> Bool {
  sentence.kind is :unmarked and every other in mail {
    not is_answer_to(other, sentence) and not is_answer_to(sentence, other)
  }
}

// Returns the unmarked sentences that neither have an answer nor are one, in the mail's order.
pub fn unanswered(mail: [Frozen<Sentence>]) -> List<Frozen<Sentence>> {
  claim every sentence in result { mail.has(sentence) and is_unanswered(mail, sentence) }
  claim every sentence in mail {
    if is_unanswered(mail, sentence) { result.has(sentence) }
  }

  replies = Replies.of(mail)
  unmarked = mail.filter(sentence => sentence.kind is :unmarked)
  by_wording = unmarked.group_by(sentence => sentence.wording())
  var found = List<Frozen<Sentence>>()
  for done, sentence in unmarked {
    invariant every earlier in unmarked[..done] {
      if is_unanswered(mail, earlier) { found.has(earlier) }
    }

    alike = by_wording.get(sentence.wording()) else panic("each sentence is in its own group")
    prove every other in mail {
      if is_answer_to(sentence, other) {
        other.wording() == sentence.wording() and alike.has(other)
      }
    }

    is_answer = sentence.message.is_reply and alike.any(asked => does_answer(sentence, asked))
    its_answers = replies.answers_to(sentence)
    prove every other in alike { mail.has(other) }
    prove if its_answers.size > 0 {
      is_answer_to(its_answers[0], sentence) and not is_unanswered(mail, sentence)
    }

    if not is_answer and its_answers.is_empty() { found.push(sentence) }
  }

  found
}

spec fn teaches(answer: Sentence, asked: Sentence, at: Int) -> Bool {
  is_answer_to(answer, asked)
    and 0 <= at < answer.words.size
    and answer.attests(answer.words[at].form)
}

spec fn have_one_writer(a: Sentence, b: Sentence) -> Bool {
  a.message.writer is some(one) and b.message.writer is some(other) and one == other
}

// The writer knows which word was meant, so the others count only if the writer hasn't said.
spec fn counts(answer: Sentence, mail: [Frozen<Sentence>], asked: Sentence, at: Int) -> Bool {
  teaches(answer, asked, at)
    and (have_one_writer(answer, asked) or every other in mail {
      not (teaches(other, asked, at) and have_one_writer(other, asked))
    })
}

// The answer counts for a word with no tone, and all that count spell it as this one does.
spec fn settles(answer: Sentence, mail: [Frozen<Sentence>], asked: Sentence, at: Int) -> Bool {
  counts(answer, mail, asked, at) and not asked.words[at].form.has_tone and every other in mail {
    if counts(other, mail, asked, at) {
      other.words[at].form.spelling == answer.words[at].form.spelling
    }
  }
}

pub spec fn is_settled(mail: [Frozen<Sentence>], asked: Sentence, at: Int) -> Bool {
  any answer in mail { settles(answer, mail, asked, at) }
}

// `word` is in the answer that has the credit, and `order` is that answer's place among all of the
// sentence's answers.
pub data Settlement { word: Sighting, order: Int }

spec fn Settlement.is_true_to(self, mail: [Frozen<Sentence>], asked: Sentence, at: Int) -> Bool {
  @word.at == at and mail.has(@word.sentence) and settles(@word.sentence, mail, asked, at)
}

// Returns the word as each answer that counts for it has it, in the mail's order.
fn Replies.counted(
  self,
  answers: [Frozen<Sentence>],
  asked: Sentence,
  at: Size,
) -> List<Settlement> {
  proved require at < asked.words.size and are_answers_to(answers, asked, @mail)
  claim every each in result {
    each.word.at == at
      and @mail.has(each.word.sentence)
      and counts(each.word.sentence, @mail, asked, at)
  }

  claim every answer in @mail {
    if counts(answer, @mail, asked, at) {
      any each in result { each.word.sentence == answer }
    }
  }

  var taught = List<Settlement>()
  for order, answer in answers {
    invariant every each in taught {
      each.word.at == at
        and @mail.has(each.word.sentence)
        and teaches(each.word.sentence, asked, at)
    }

    invariant every earlier in answers[..order] {
      if teaches(earlier, asked, at) {
        any each in taught { each.word.sentence == earlier }
      }
    }

    if Sighting.of(answer, at) is some(word) { taught.push(Settlement { word, order }) }
  }

  writer = asked.message.writer
  own = taught.filter(each => writer is not none and each.word.sentence.message.writer == writer)
  if own.is_empty() { taught } else { own }
}

fn Replies.settle_word(
  self,
  answers: [Frozen<Sentence>],
  asked: Sentence,
  at: Size,
) -> Settlement? {
  proved require at < asked.words.size and are_answers_to(answers, asked, @mail)
  claim (result is not none) == is_settled(@mail, asked, at)
  claim if result is some(settlement) { settlement.is_true_to(@mail, asked, at) }

  if asked.words[at].form.has_tone { return none }

  counted = @counted(answers, asked, at)
  first = try counted.first()
  is_agreed = counted.all(each => each.word.form().spelling == first.word.form().spelling)
  if is_agreed { first } else { none }
}

// Returns what settles each word of the sentence, or none for a word that isn't settled.
pub fn Replies.settle(self, asked: Sentence) -> List<Settlement?> {
  claim result.size == asked.words.size
  claim every at, found in result { (found is not none) == is_settled(@mail, asked, at) }
  claim every at, found in result {
    if found is some(settlement) { settlement.is_true_to(@mail, asked, at) }
  }

  answers = @answers_to(asked)
  List.filled_by(asked.words.size, at => @settle_word(answers, asked, at))
}

// The learner is never told that a word is settled against what its writer typed in a reply, or by
// a sentence that has other words.
pub proof fn never_contradicts_the_writer(
  mail: [Frozen<Sentence>],
  asked: Sentence,
  at: Size,
  settlement: Settlement,
) {
  require settlement.is_true_to(mail, asked, at)
  claim settlement.word.sentence.message.is_reply
    and settlement.word.sentence.wording() == asked.wording()
  claim every own in mail {
    if is_answer_to(own, asked) and have_one_writer(own, asked) and own.words[at].form.has_tone {
      own.words[at].form.spelling == settlement.word.form().spelling
    }
  }
}
