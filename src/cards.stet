// Makes practice cards by taking the marks off sentences that the family marked.
import unicode
import ./index { Index, Sighting }
import ./sentences { Sentence }

// Enough words to give the meaning, and few enough to read at a glance.
const ideal_word_count = 7

pub type Card { pub readonly answer: Sighting }
  // The writer marked both the sentence and the word itself.
  claim @answer.sentence.kind is :marked and @answer.form().has_marks()

// A word with no marks is never an answer. It's probably in the middle tone, but the writer may
// just have skipped it.
fn Card.of(answer: Sighting) -> Card? {
  form = answer.form()
  if answer.sentence.kind is :marked and form.has_marks() and form.is_yoruba {
    Card { answer }
  } else {
    none
  }
}

// The sentence without its marks, with the word to be marked in brackets.
pub fn Card.prompt(self) -> Text {
  claim result.contains("[{@answer.form().bare}]")

  sentence = @answer.sentence
  var prompt = "", done = 0
  for at, word in sentence.words {
    invariant at <= @answer.at or prompt.contains("[{@answer.form().bare}]")

    prompt.add(plain_gap(sentence.text[done..word.start]))
    prompt.add(if at == @answer.at { "[{word.form.bare}]" } else { word.form.bare })
    done = word.end()
  }

  prompt + plain_gap(sentence.text[done..])
}

// The marks of a skipped word could give the answer away, and the writer's own brackets would look
// like the card's. U+0338 isn't an accent, but the stroke of a sign such as ≠.
fn plain_gap(gap: Str) -> Text {
  var plain = ""
  for char in unicode.nfd(gap).chars {
    if char is not '\u{300}'..='\u{337}' | '\u{339}'..='\u{36f}' { plain.push_char(char) }
  }

  unicode.nfc(plain).replace("[", "(").replace("]", ")")
}

spec fn has_same_words(a: Sentence, b: Sentence) -> Bool {
  a.words.size == b.words.size
    and every at in 0..a.words.size { a.words[at].form.letters == b.words[at].form.letters }
}

// No sentence with the same words spells this one of them another way.
spec fn is_undisputed(mail: [Frozen<Sentence>], sentence: Sentence, at: Int) -> Bool {
  0 <= at < sentence.words.size and every other in mail {
    if has_same_words(other, sentence) and other.attests(other.words[at].form) {
      other.words[at].form.spelling == sentence.words[at].form.spelling
    }
  }
}

spec fn Card.is_fair(self, mail: [Frozen<Sentence>]) -> Bool {
  mail.has(@answer.sentence) and is_undisputed(mail, @answer.sentence, @answer.at)
}

spec fn deserves_card(mail: [Frozen<Sentence>], sentence: Sentence, at: Int) -> Bool {
  is_undisputed(mail, sentence, at)
    and sentence.kind is :marked
    and sentence.words[at].form.has_marks()
    and sentence.words[at].form.is_yoruba
}

// Each word of the sentence that deserves a card has one, though it may be from another sentence.
spec fn covers(cards: [Card], mail: [Frozen<Sentence>], sentence: Sentence) -> Bool {
  every at, word in sentence.words {
    if deserves_card(mail, sentence, at) {
      any card in cards { card.answer.form().spelling == word.form.spelling }
    }
  }
}

// If the same words were marked in two ways, the learner could only guess which one a card wants.
fn agreed_card(alike: [Frozen<Sentence>], at: Size) -> Card? {
  proved require every a in alike {
    at < a.words.size and every b in alike { has_same_words(a, b) }
  }

  claim if result is some(card) { card.answer.at == at and card.is_fair(alike) }
  claim every sentence in alike {
    if deserves_card(alike, sentence, at) {
      result is some(card) and card.answer.form().spelling == sentence.words[at].form.spelling
    }
  }

  sightings = alike.filter_map(sentence => Sighting.of(sentence, at))
  if sightings.any(each => each.form().spelling != sightings[0].form().spelling) { return none }
  sightings.filter_map(Card.of).first()
}

spec fn is_group_in(alike: [Frozen<Sentence>], mail: [Frozen<Sentence>]) -> Bool {
  alike.size > 0
    and (every a in alike { mail.has(a) and has_same_words(a, alike[0]) })
    and every other in mail {
      if has_same_words(other, alike[0]) { alike.has(other) }
    }
}

fn undisputed_cards(sentences: [Frozen<Sentence>]) -> List<Card> {
  claim every card in result { card.is_fair(sentences) }
  claim every sentence in sentences { covers(result, sentences, sentence) }

  var cards = List<Card>()
  groups = sentences.group_by(sentence => sentence.wording())
  for _, alike in groups {
    invariant every card in cards { card.is_fair(sentences) }
    invariant every done, group in groups {
      _rest.has(done) or every sentence in group { covers(cards, sentences, sentence) }
    }

    prove is_group_in(alike, sentences)
    spec before = cards
    for at in 0..alike[0].words.size {
      invariant every card in cards { card.is_fair(sentences) }
      invariant every card in before { cards.has(card) }
      invariant every sentence in alike {
        every done in 0..at {
          if deserves_card(sentences, sentence, done) {
            any card in cards {
              card.answer.form().spelling == sentence.words[done].form.spelling
            }
          }
        }
      }

      if agreed_card(alike, at) is some(card) { cards.push(card) }
    }
  }

  cards
}

fn Card.awkwardness(self) -> Int { (@answer.sentence.words.size - ideal_word_count).abs() }

// Returns a card for each spelling. Words with the most spellings come first, and then the
// commonest.
pub fn deck(index: Index) -> List<Card> {
  // Each card is from the mail, and the mail gives it no other answer.
  claim every card in result { card.is_fair(index.mail) }

  // Each spelling that could have a card has exactly one.
  claim every sentence in index.mail { covers(result, index.mail, sentence) }
  claim result.all_distinct(card => card.answer.form().spelling)

  var best = Map<Text, Card>()
  candidates = undisputed_cards(index.mail)
  for at, card in candidates {
    invariant every spelling, kept in best {
      kept.is_fair(index.mail) and kept.answer.form().spelling == spelling
    }

    invariant every earlier in candidates[..at] { best.has(earlier.answer.form().spelling) }

    edit kept = best.get_or_insert(card.answer.form().spelling, card)
    if card.awkwardness() < kept.awkwardness() { kept = card }
  }

  cards = best.values().sorted_by(card => {
    letters = card.answer.form().letters
    (-index.spelling_count(letters), -index.sighting_count(letters))
  })

  proof permutation_distinct(cards, best.values(), card => card.answer.form().spelling)
  cards
}
