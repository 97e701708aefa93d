// Finds the unmarked words that only the family can settle.
import ./index { Index, Support }
import ./readings { Reading }
import ./sentences { Sentence }

// In the order that they're worth asking. An unconfirmed word has one spelling in the mail, but
// never beside the same words, so it may be another word that nobody has marked yet.
pub type Doubt = several_spellings | no_spelling | unconfirmed

fn doubt_about(reading: Reading) -> Doubt? {
  claim if reading.suggestions.size != 1 { result is not none }

  match reading.suggestions {
    [] => :no_spelling
    [only] => if only.context is none { :unconfirmed } else { none }
    else => :several_spellings
  }
}

// `places` counts the doubtful uses of the word, of which `sentence` has one.
pub data Question { doubt: Doubt, sentence: Frozen<Sentence>, reading: Reading, places: Int }

fn best_support(reading: Reading) -> Support {
  reading.suggestions.first()?.support else Support { total: 0 }
}

// Returns one question for each word, about the use that the mail says least about.
pub fn to_ask(index: Index) -> List<Question> {
  var by_word = Map<Text, Question>()
  for sentence in index.mail {
    for reading in readings.of_sentence(index, sentence) {
      doubt = doubt_about(reading) else continue
      asked = Question { doubt, sentence, reading, places: 0 }
      edit kept = by_word.get_or_insert(reading.form.spelling, asked)
      if best_support(reading).rank() < best_support(kept.reading).rank() {
        kept = Question { ..asked, places: kept.places }
      }

      kept.places += 1
    }
  }

  by_word.values().sorted_by(question => (Int(question.doubt), -question.places))
}
