// Chooses the sentences to send back to each writer, to be typed again with their marks.
import ./answers { is_unanswered }
import ./index { Index }
import ./questions
import ./sentences { Sentence }

// `to` is the sender as the writer's earliest sentence has it.
pub data Draft { writer: Text, to: Text, sentences: List<Frozen<Sentence>> }

data Candidate { writer: Text, sentence: Frozen<Sentence>, places: Int }

spec fn may_be_sent(sentence: Frozen<Sentence>, writer: Text, index: Index, only: Int?) -> Bool {
  index.mail.has(sentence)
    and sentence.message.writer is some(its_writer)
    and its_writer == writer
    and (if only is some(number) { sentence.message.number == number })
    and is_unanswered(index.mail, sentence)
}

// They're in the mail's order, without a writer's repeats.
fn candidates(index: Index, only: Int?) -> List<Candidate> {
  claim every each in result { may_be_sent(each.sentence, each.writer, index, only) }

  var found = List<Candidate>(), seen = Set<(Text, List<Text>)>()
  for sentence in answers.unanswered(index.mail) {
    if only is some(number) and sentence.message.number != number { continue }

    writer = sentence.message.writer else continue
    places = questions.doubtful_places(index, sentence)
    if places > 0 and seen.add((writer, sentence.words.map(word => word.form.spelling))) {
      found.push(Candidate { writer, sentence, places })
    }
  }

  found
}

// Each draft has up to `count` sentences, which are from message `only` if that's given.
pub fn to_send(index: Index, only: Int?, count: Int) -> List<Draft> {
  require count >= 1

  // Nobody is sent another person's words, or asked for what's been answered.
  claim every draft in result {
    every sentence in draft.sentences { may_be_sent(sentence, draft.writer, index, only) }
  }

  // A trusted sentence that has a tone is never sent back to be typed again.
  claim every draft in result {
    every sentence in draft.sentences { not sentence.is_taken_on_trust() }
  }

  // Each draft goes to its own writer.
  claim every draft in result {
    any sentence in index.mail {
      sentence.message.sender == draft.to and may_be_sent(sentence, draft.writer, index, only)
    }
  }

  claim every draft in result { 1 <= draft.sentences.size <= count }

  var drafts = List<Draft>()
  for writer, own in candidates(index, only).group_by(each => each.writer) {
    var sentences = own.sorted_by(each => -each.places).map(each => each.sentence)
    sentences.truncate(count)
    drafts.push(Draft { writer, to: own[0].sentence.message.sender, sentences })
  }

  drafts
}
