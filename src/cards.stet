// Makes practice cards by taking the marks off sentences that the family marked.
import ./index { Index, Sighting }
import ./sentences { Sentence }

// Enough words to give the meaning, and few enough to read at a glance.
const ideal_word_count = 7

pub type Card { pub readonly answer: Sighting }
  // The writer marked both the sentence and the word itself.
  claim @answer.sentence.kind is :marked and @answer.form().has_marks()

// A word with no marks is never an answer. It's probably in the middle tone, but the writer may
// just have skipped it.
fn Card.of(answer: Sighting) -> Card? {
  form = answer.form()
  if answer.sentence.kind is :marked and form.has_marks() and form.is_yoruba {
    Card { answer }
  } else {
    none
  }
}

// The sentence without its marks, with the word to be marked in brackets.
pub fn Card.prompt(self) -> Text {
  sentence = @answer.sentence
  var prompt = "", done = 0
  for at, word in sentence.words {
    prompt.add(plain_gap(sentence.text[done..word.start]))
    prompt.add(if at == @answer.at { "[{word.form.bare}]" } else { word.form.bare })
    done = word.end()
  }

  prompt + plain_gap(sentence.text[done..])
}

// The writer's own brackets would look like the card's.
fn plain_gap(gap: Str) -> Text { gap.replace("[", "(").replace("]", ")") }

fn wording(sentence: Sentence) -> Text { sentence.words.map(word => word.form.letters).join(" ") }

// If the same words were marked in two ways, the learner could only guess which one a card wants.
fn undisputed_cards(sentences: [Frozen<Sentence>]) -> List<Card> {
  claim every card in result { sentences.has(card.answer.sentence) }

  var cards = List<Card>()
  for _, alike in sentences.group_by(sentence => wording(sentence)) {
    for at in 0..alike[0].words.size {
      sightings = alike.filter_map(sentence => Sighting.of(sentence, at))
      if sightings.any(each => each.form().spelling != sightings[0].form().spelling) { continue }
      if sightings.filter_map(Card.of).first() is some(card) { cards.push(card) }
    }
  }

  cards
}

fn Card.awkwardness(self) -> Int { (@answer.sentence.words.size - ideal_word_count).abs() }

// Returns a card for each spelling. Words with the most spellings come first, and then the
// commonest.
pub fn deck(index: Index) -> List<Card> {
  claim every card in result { index.mail.has(card.answer.sentence) }

  var best = Map<Text, Card>()
  for card in undisputed_cards(index.mail) {
    invariant every _, kept in best { index.mail.has(kept.answer.sentence) }

    edit kept = best.get_or_insert(card.answer.form().spelling, card)
    if card.awkwardness() < kept.awkwardness() { kept = card }
  }

  best.values().sorted_by(card => {
    letters = card.answer.form().letters
    (-index.spelling_count(letters), -index.sighting_count(letters))
  })
}
