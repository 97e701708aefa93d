import ./samples { Sample }

fn ranked(body: Str, word: Str, neighbors: Neighbors = Neighbors {}) -> List<Text> {
  Index.of(samples.sentences_of([body]))
    .suggest(Form(word), neighbors)
    .map(each => each.example.form().written)
}

const letter = "Mo lọ sí oko. Ó wà ní oko. Bàbá ra ọkọ̀ náà. Wọ́n rí ọkọ mi. Mo ra oko tuntun."

test "without neighbors the commonest is first, and ties keep their order" {
  expect ranked(letter, "oko") == ["oko", "ọkọ̀", "ọkọ"]
}

test "a neighbor outweighs a commoner spelling" {
  expect ranked(letter, "oko", Neighbors { previous: "ra" }) == ["ọkọ̀", "oko", "ọkọ"]
  expect ranked(letter, "OKO", Neighbors { next: "mi" }) == ["ọkọ", "oko", "ọkọ̀"]
}

test "underdots that were typed rule spellings out" {
  expect ranked(letter, "ọkọ") == ["ọkọ̀", "ọkọ"]
}

test "unmarked mail suggests nothing" {
  expect ranked("Mo lo si oko. Ọkọ mi ti de.", "oko").is_empty()
}

test "words in different sentences aren't neighbors" {
  expect ranked("Ó wà ní oko. Bàbá fẹ́ rà. Ọkọ̀ dé.", "oko", Neighbors { previous: "ra" })
    == ["oko", "Ọkọ̀"]
}

// What the model knows of one attested word.
data Seen { spelling: Text, line: Int, fits_previous: Bool, fits_next: Bool }

fn model_rank(seen: [Seen]) -> (Int, Bool, Int, Int) {
  after = seen.count(each => each.fits_previous)
  before = seen.count(each => each.fits_next)
  between = seen.count(each => each.fits_previous and each.fits_next)
  (-between, after == 0 or before == 0, -after - before, -seen.size)
}

test "suggestions match a scan of the mail" (
  lines: List<List<Sample>>,
  previous: Sample?,
  next: Sample?,
) {
  mail = samples.generated_sentences(lines)
  var seen = List<Seen>(), spellings = List<Text>()
  for line, words in lines {
    for at, word in words {
      has_tone = word is :vehicle | :vehicle_lined | :hoe
      if word.letters != "oko" or not (has_tone or mail[line].kind is :marked) { continue }

      _ = spellings.push_unique(word.spelling)
      seen.push(Seen {
        spelling: word.spelling,
        line,
        fits_previous: previous is some(each) and words.get(at - 1)?.letters == each.letters,
        fits_next: next is some(each) and words.get(at + 1)?.letters == each.letters,
      })
    }
  }

  spellings.sort_by(spelling => model_rank(seen.filter(each => each.spelling == spelling)))
  neighbors = Neighbors { previous: previous?.letters, next: next?.letters }
  suggestions = Index.of(mail).suggest(Form("oko"), neighbors)
  expect suggestions.size == spellings.size
  for at, suggestion in suggestions {
    own = seen.filter(each => each.spelling == spellings[at])
    example = own.min_by(each => (not each.fits_previous, not each.fits_next)) else panic("unseen")
    expect suggestion.example.form().spelling == Form(spellings[at]).spelling
    expect suggestion.example.sentence.message.number == example.line + 1
    expect suggestion.support.total == own.size
  }
}
