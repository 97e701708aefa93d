// Pairs each unmarked word with the spellings that it might stand for.
import ./answers { Settlement }
import ./forms { Form }
import ./index { Index, Neighbors, Suggestion, is_spelled_like }
import ./sentences { Analyzer, Sentence, Word }

pub data Reading { form: Frozen<Form>, suggestions: List<Suggestion> }

// It offers all of the mail's spellings of the word and no others, so it shows if there are none or
// several.
pub spec fn Reading.is_true_to(self, index: Index) -> Bool {
  (every each in @suggestions {
    index.mail.has(each.example.sentence) and each.example.form().completes(@form)
  })
    and (every known: Form {
      if index.knows(known) and known.completes(@form) {
        any each in @suggestions { is_spelled_like(each.example.form(), known) }
      }
    })
    and (if index.has_no_spelling_for(@form) { @suggestions.size == 0 })
    and (if index.has_several_spellings_for(@form) { @suggestions.size > 1 })
}

// A word with underdots alone is still unmarked. This doesn't call `leaves_open`, so that it checks
// it.
pub spec fn is_unmarked(sentence: Sentence, word: Word) -> Bool {
  sentence.kind is :unmarked and not word.form.has_tone
}

fn reading(index: Index, words: [Word], at: Size) -> Reading {
  require at < words.size
  claim result.form == words[at].form and result.is_true_to(index)

  form = words[at].form
  Reading { form, suggestions: index.suggest(form, Neighbors.of(words, at)) }
}

// Leaves out a settled word. It leaves out a foreign one too, unless the family has marked it
// somewhere, as they may a name.
pub fn of_sentence(index: Index, sentence: Sentence, settled: [Settlement?]) -> List<Reading> {
  proved require settled.size == sentence.words.size
  claim every each in result {
    each.is_true_to(index) and any at, word in sentence.words {
      word.form == each.form and is_unmarked(sentence, word) and settled[at] is none
    }
  }

  claim every at, word in sentence.words {
    if is_unmarked(sentence, word)
        and settled[at] is none
        and (word.form.is_yoruba or index.has_several_spellings_for(word.form)) {
      any each in result { each.form == word.form }
    }
  }

  var readings = List<Reading>()
  for at, word in sentence.words {
    if not sentence.leaves_open(word.form) or settled[at] is not none { continue }

    found = reading(index, sentence.words, at)
    if word.form.is_yoruba or not found.suggestions.is_empty() { readings.push(found) }
  }

  readings
}

// mail_reader.py drops the same ones from the mail.
fn is_direction_mark(char: Char) -> Bool {
  char is '\u{61c}' | '\u{200e}' | '\u{200f}' | '\u{202a}'..='\u{202e}' | '\u{2066}'..='\u{2069}'
}

fn without_direction_marks(text: Str) -> Text {
  var kept = ""
  for char in text.chars {
    if not is_direction_mark(char) { kept.push_char(char) }
  }

  kept
}

// Reads every word of a phrase that the learner typed.
pub fn of_phrase(index: Index, phrase: Str) -> List<Reading> {
  claim every each in result { each.is_true_to(index) }

  var analyzer = Analyzer()
  words = analyzer.words(without_direction_marks(phrase).words().list().join(" "))
  List.filled_by(words.size, at => reading(index, words, at))
}
