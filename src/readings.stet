// Pairs each unmarked word with the spellings that it might stand for.
import ./forms { Form }
import ./index { Index, Neighbors, Suggestion }
import ./sentences { Analyzer, Sentence, Word }

pub data Reading { form: Frozen<Form>, suggestions: List<Suggestion> }

fn reading(index: Index, words: [Word], at: Size) -> Reading {
  form = words[at].form
  Reading { form, suggestions: index.suggest(form, Neighbors.of(words, at)) }
}

// Leaves out a foreign word, unless the family has marked it somewhere, as they may a name.
pub fn of_sentence(index: Index, sentence: Sentence) -> List<Reading> {
  var readings = List<Reading>()
  for at, word in sentence.words {
    if not sentence.leaves_open(word.form) { continue }

    found = reading(index, sentence.words, at)
    if word.form.is_yoruba or not found.suggestions.is_empty() { readings.push(found) }
  }

  readings
}

// Reads every word of a phrase that the learner typed.
pub fn of_phrase(index: Index, phrase: Str) -> List<Reading> {
  var analyzer = Analyzer()
  words = analyzer.words(phrase.words().list().join(" "))
  List.filled_by(words.size, at => reading(index, words, at))
}
