// Tells the sentences that were written with their marks from those that weren't.
//
// The middle tone has no mark, so a word alone can't say: "oko" is "farm" from a writer who uses
// marks, and any of several words from one who doesn't.
import ./forms { Form }
import ./messages { Message }
import ./sentence_splitting
import ./word_splitting

pub type Kind = marked | unmarked | not_yoruba

// `start` is a byte offset in the sentence's text.
pub data Word { start: Size, form: Frozen<Form> }

pub fn Word.end(self) -> Int { @start + @form.written.size }

pub spec fn is_written_in(text: Str, word: Word) -> Bool {
  end = word.start + word.form.written.size
  end <= text.size and text.bytes[word.start..end] == word.form.written.bytes
}

// They're all the words that the text has, in order.
pub spec fn are_words_of(text: Str, words: [Word]) -> Bool {
  words.size == word_splitting.words(text).size and every at, span in word_splitting.words(text) {
    words[at].start == span.start and words[at].end() == span.end
  }
}

pub type Sentence {
  pub readonly message: Frozen<Message>,
  pub readonly text: Text,
  pub readonly words: List<Word>,
  pub readonly kind: Kind,
}
  claim every word in @words { is_written_in(@text, word) }
  claim are_words_of(@text, @words)

  // A sentence with no tone is never taken for one in the middle tone, even if it has underdots.
  claim if @kind is :marked {
    any word in @words { word.form.has_tone }
  }

  // Nor is it hidden from the learner, whoever is trusted.
  claim if every word in @words { not word.form.has_tone } { @kind is :unmarked | :not_yoruba }

  // Its words alone say whether it's Yoruba, whoever wrote it.
  claim (@kind is not :not_yoruba) == Census.of(@words).is_yoruba()

  // In a trusted message, any tone is enough.
  claim if @is_taken_on_trust() { @kind is not :unmarked }

pub spec fn Sentence.is_taken_on_trust(self) -> Bool {
  @message.is_trusted and any word in @words { word.form.has_tone }
}

// Whether the word shows how the family spells it.
pub fn Sentence.attests(self, form: Form) -> Bool {
  // The index's claims call this, so they would still hold if it turned every word down.
  claim if form.has_tone { result }
  claim if @kind is :marked { result or not form.is_yoruba }
  claim if result { form.has_tone or @kind is :marked }

  form.has_tone or (@kind is :marked and form.is_yoruba)
}

// Whether the writer may have left out some of the word's marks.
pub fn Sentence.leaves_open(self, form: Form) -> Bool { @kind is :unmarked and not form.has_tone }

// The key that sentences with the same words share, however they're marked.
pub fn Sentence.wording(self) -> List<Text> { @words.map(word => word.form.letters) }

// Common English words that have the shape of Yoruba ones.
const english_words: Set<Text> = Set.of([
  "again", "been", "before", "done", "fine", "gone", "here", "home", "hope", "house", "like",
  "made", "make", "name", "safe", "see", "some", "soon", "take", "time", "too", "use", "you",
])

// Counts words, apart from names, which people mark even in mail that has no other marks.
data Census {
  words: Int = 0,
  yoruba: Int = 0,
  marked: Int = 0,
  has_tone: Bool = false,
  has_uncapitalized_tone: Bool = false,
}

fn Census.of(words: [Word]) -> Census {
  claim if result.has_uncapitalized_tone { result.has_tone }
  claim if result.has_tone { result.yoruba > 0 }
  claim if result.has_tone {
    any word in words { word.form.has_tone }
  }

  var census = Census {}
  for at, word in words {
    form = word.form
    if at > 0 and form.is_capitalized() { continue }

    census.words += 1
    if not form.is_yoruba or english_words.has(form.spelling) { continue }

    census.yoruba += 1
    if form.has_marks() { census.marked += 1 }
    if form.has_tone { census.has_tone = true }
    if form.has_tone and not form.is_capitalized() { census.has_uncapitalized_tone = true }
  }

  census
}

fn Census.add(edit self, other: Census) {
  @words += other.words
  @yoruba += other.yoruba
  @marked += other.marked
  if other.has_tone { @has_tone = true }
  if other.has_uncapitalized_tone { @has_uncapitalized_tone = true }
}

fn Census.is_yoruba(self) -> Bool { @yoruba * 2 > @words }

// The first word may be a name too, so its tone isn't enough.
fn Census.is_marked(self) -> Bool { @has_uncapitalized_tone and @marked * 2 >= @yoruba }

fn kind_of(words: [Word], message: Census, is_trusted: Bool) -> Kind {
  sentence = Census.of(words)
  if not sentence.is_yoruba() { return :not_yoruba }
  if is_trusted and words.any(word => word.form.has_tone) { return :marked }

  // A sentence that's mostly in the middle tone has few marks, so the rest of its message may vouch
  // for it. It still needs a tone, since a writer in a hurry may type just the underdots.
  if sentence.is_marked() or (message.is_marked() and sentence.has_tone) { return :marked }
  :unmarked
}

// Makes sentences, and remembers each written word so that Python is asked about it only once.
pub type Analyzer { forms: Map<Text, Frozen<Form>> = Map() }
  claim every written, form in @forms { form.written == written }

pub fn Analyzer.new() -> Analyzer { Analyzer {} }

pub fn Analyzer.words(edit self, text: Str) -> List<Word> {
  claim every word in result { is_written_in(text, word) }
  claim are_words_of(text, result)

  var words = List<Word>()
  for span in word_splitting.words(text) {
    written = text[span.start..span.end]
    form = @forms.get_or_insert_by(written, () => Frozen.of(Form(written)))
    words.push(Word { start: span.start, form })
  }

  words
}

pub fn Analyzer.sentences(edit self, message: Frozen<Message>) -> List<Frozen<Sentence>> {
  claim result.map(sentence => sentence.text) == sentence_splitting.sentences(message.body)
  claim every sentence in result { sentence.message == message }

  var unjudged = List<(Text, List<Word>)>(), whole = Census {}
  for text in sentence_splitting.sentences(message.body) {
    words = @words(text)
    census = Census.of(words)
    if census.is_yoruba() { whole.add(census) }
    unjudged.push((text, words))
  }

  var sentences = List<Frozen<Sentence>>()
  for (text, words) in take unjudged {
    kind = kind_of(words, whole, message.is_trusted)
    sentences.push(Frozen.of(Sentence { message, text, words, kind }))
  }

  sentences
}

pub fn of_messages(messages: [Message]) -> List<Frozen<Sentence>> {
  // Each sentence is from the message that it names.
  claim every sentence in result {
    any message in messages {
      sentence.message.value == message
        and sentence_splitting.sentences(message.body).has(sentence.text)
    }
  }

  // None is left out.
  claim every message in messages {
    every text in sentence_splitting.sentences(message.body) {
      any sentence in result { sentence.message.value == message and sentence.text == text }
    }
  }

  var analyzer = Analyzer(), sentences = List<Frozen<Sentence>>()
  for message in messages { sentences.append(analyzer.sentences(Frozen.of(message))) }
  sentences
}
