// Finds the unmarked words that only the family can settle.
import ./answers { Replies, Settlement, is_settled }
import ./index { Index, Support }
import ./readings { Reading }
import ./sentences { Sentence, Word }

// In the order that they're worth asking. An unconfirmed word has one spelling in the mail, but
// never beside the same words, so it may be another word that nobody has marked yet.
pub type Doubt = several_spellings | no_spelling | unconfirmed

fn doubt_about(reading: Reading) -> Doubt? {
  claim if reading.suggestions.size != 1 { result is not none }

  match reading.suggestions {
    [] => :no_spelling
    [only] => if only.context is none { :unconfirmed } else { none }
    else => :several_spellings
  }
}

// For a sentence that has no answer, and so no settled word.
pub fn doubtful_places(index: Index, sentence: Sentence) -> Int {
  settled = List<Settlement?>.filled(sentence.words.size, none)
  readings.of_sentence(index, sentence, settled).count(reading => doubt_about(reading) is not none)
}

// `places` counts the doubtful uses of the word, of which `sentence` has one.
pub data Question { doubt: Doubt, sentence: Frozen<Sentence>, reading: Reading, places: Int }

fn best_support(reading: Reading) -> Support {
  reading.suggestions.first()?.support else Support { total: 0 }
}

spec fn needs_asking(index: Index, sentence: Sentence, at: Int, word: Word) -> Bool {
  readings.is_unmarked(sentence, word)
    and not is_settled(index.mail, sentence, at)
    and (index.has_several_spellings_for(word.form)
      or (word.form.is_yoruba and index.has_no_spelling_for(word.form)))
}

spec fn Question.is_true_to(self, index: Index) -> Bool {
  index.mail.has(@sentence)
    and not @sentence.is_taken_on_trust()
    and (any at, word in @sentence.words {
      word.form == @reading.form and not is_settled(index.mail, @sentence, at)
    })
    and @reading.is_true_to(index)
    and (@doubt is :no_spelling) == (@reading.suggestions.size == 0)
    and (@doubt is :several_spellings) == (@reading.suggestions.size > 1)
}

spec fn are_sound(by_word: Map<Text, Question>, index: Index) -> Bool {
  every spelling, question in by_word {
    question.reading.form.spelling == spelling and question.is_true_to(index)
  }
}

spec fn is_covered(sentence: Sentence, by_word: Map<Text, Question>, index: Index) -> Bool {
  every at, word in sentence.words {
    if needs_asking(index, sentence, at, word) { by_word.has(word.form.spelling) }
  }
}

// Returns one question for each word, about the use that the mail says least about.
pub fn to_ask(index: Index) -> List<Question> {
  claim every sentence in index.mail {
    every at, word in sentence.words {
      if needs_asking(index, sentence, at, word) {
        any question in result { question.reading.form.spelling == word.form.spelling }
      }
    }
  }

  claim every question in result { question.is_true_to(index) }

  replies = Replies.of(index.mail)
  var by_word = Map<Text, Question>()
  for done, sentence in index.mail {
    invariant are_sound(by_word, index)
    invariant every earlier in index.mail[..done] { is_covered(earlier, by_word, index) }

    found = readings.of_sentence(index, sentence, replies.settle(sentence))
    for at, reading in found {
      invariant are_sound(by_word, index)
      invariant every earlier in index.mail[..done] { is_covered(earlier, by_word, index) }
      invariant every each in found[..at] {
        each.suggestions.size == 1 or by_word.has(each.form.spelling)
      }

      doubt = doubt_about(reading) else continue
      asked = Question { doubt, sentence, reading, places: 0 }
      edit kept = by_word.get_or_insert(reading.form.spelling, asked)
      if best_support(reading).rank() < best_support(kept.reading).rank() {
        kept = Question { ..asked, places: kept.places }
      }

      kept.places += 1
    }
  }

  by_word.values().sorted_by(question => (Int(question.doubt), -question.places))
}
