// Indexes the spellings in the mail with their neighboring words, and ranks them for another word.
import ./forms { Form }
import ./sentences { Sentence, Word }

// A place where the family spelled a word out. Suggestions and cards hold one of these, and have no
// text of their own.
pub type Sighting { pub readonly sentence: Frozen<Sentence>, pub readonly at: Size }
  claim @at < @sentence.words.size
  claim @sentence.words[@at].form.has_tone or @sentence.kind is :marked
  claim @sentence.attests(@sentence.words[@at].form)

pub fn Sighting.of(sentence: Frozen<Sentence>, at: Size) -> Sighting? {
  word = try sentence.words.get(at)
  if sentence.attests(word.form) { Sighting { sentence, at } } else { none }
}

pub fn Sighting.form(self) -> read Form { @sentence.words[@at].form.value }

// Whatever is shown as a spelling is in the sentence that's shown with it, byte for byte.
pub proof fn is_in_its_sentence(sighting: Sighting) {
  claim sighting.sentence.text.contains(sighting.form().written)

  spec word = sighting.sentence.words[sighting.at]
  prove appears_at(sighting.sentence.text.bytes, word.form.written.bytes, word.start)
}

// A sentence with no tone teaches no spelling. It gives no card either, since an answer is a
// Sighting.
pub proof fn is_from_a_sentence_with_a_tone(sighting: Sighting) {
  claim any word in sighting.sentence.words { word.form.has_tone }
}

// The letters of the words on either side. Their marks are ignored, since unmarked mail has none.
pub data Neighbors { previous: Text? = none, next: Text? = none }

pub fn Neighbors.of(words: [Word], at: Size) -> Neighbors {
  Neighbors { previous: words.get(at - 1)?.form.letters, next: words.get(at + 1)?.form.letters }
}

pub type Context = between(Text, Text) | after(Text) | before(Text)

// The most telling comes first.
fn Neighbors.contexts(self) -> List<Context> {
  var contexts = List<Context>()
  if @previous is some(previous) and @next is some(next) { contexts.push(:between(previous, next)) }
  if @previous is some(previous) { contexts.push(:after(previous)) }
  if @next is some(next) { contexts.push(:before(next)) }
  contexts
}

// How often a spelling was written: between both of a word's neighbors, after the previous one,
// before the next one, and anywhere.
pub data Support { between: Int = 0, after: Int = 0, before: Int = 0, total: Int }

// Higher is likelier. Neighbors always outweigh how common a spelling is.
pub fn Support.rank(self) -> (Int, Bool, Int, Int) {
  (@between, @after > 0 and @before > 0, @after + @before, @total)
}

// `context` is what the example has in common with the word that was asked about.
pub data Suggestion { example: Sighting, context: Context?, support: Support }

data Tally { first: Sighting, count: Int }

type Spelling { first: Sighting, total: Int = 0, tallies: Map<Context, Tally> = Map() }
  claim every _, tally in @tallies { is_spelled_like(tally.first.form(), @first.form()) }

pub spec fn is_spelled_like(a: Form, b: Form) -> Bool {
  a.letters == b.letters and a.spelling == b.spelling
}

spec fn Spelling.cites_only(self, mail: [Frozen<Sentence>]) -> Bool {
  mail.has(@first.sentence) and every _, tally in @tallies { mail.has(tally.first.sentence) }
}

fn Spelling.add(edit self, sighting: Sighting) {
  proved require is_spelled_like(sighting.form(), @first.form())
  claim identical(@first, old @first)
  claim every _, tally in @tallies {
    identical(tally.first, sighting)
      or any _, earlier in old @tallies { identical(earlier.first, tally.first) }
  }

  @total += 1
  for context in Neighbors.of(sighting.sentence.words, sighting.at).contexts() {
    @tallies.get_or_insert(context, Tally { first: sighting, count: 0 }).count += 1
  }
}

fn Spelling.suggestion(self, neighbors: Neighbors) -> Suggestion {
  claim is_spelled_like(result.example.form(), @first.form())
  claim identical(result.example, @first)
    or any _, tally in @tallies { identical(result.example, tally.first) }

  var best = Suggestion { example: @first, context: none, support: Support { total: @total } }
  for context in neighbors.contexts() {
    tally = @tallies.get(context) else continue
    match context {
      :between(_, _) => best.support.between = tally.count
      :after(_) => best.support.after = tally.count
      :before(_) => best.support.before = tally.count
    }

    if best.context is none {
      best.example = tally.first
      best.context = context
    }
  }

  best
}

pub type Index {
  pub readonly mail: List<Frozen<Sentence>>,
  by_letters: Map<Text, List<Spelling>> = Map(),
}
  claim every letters, spellings in @by_letters {
    every each in spellings {
      each.first.form().letters == letters and each.cites_only(@mail)
    }
  }
  claim every _, spellings in @by_letters {
    every i in 0..spellings.size {
      every j in 0..i {
        spellings[i].first.form().spelling != spellings[j].first.form().spelling
      }
    }
  }

pub spec fn Index.knows(self, form: Form) -> Bool {
  @by_letters.get(form.letters) is some(spellings)
    and any each in spellings { is_spelled_like(each.first.form(), form) }
}

fn Index.add(edit self, sighting: Sighting) {
  proved require @mail.has(sighting.sentence)
  claim identical(@mail, old @mail) and @knows(sighting.form())
  claim every form: Form {
    if (old self).knows(form) { @knows(form) }
  }

  form = sighting.form()
  edit spellings = @by_letters.get_or_insert(form.letters, [])
  if spellings.find_where(each => each.first.form().spelling == form.spelling) is some(at) {
    spellings[at].add(sighting)
  } else {
    var spelling = Spelling { first: sighting }
    spelling.add(sighting)
    spellings.push(spelling)
  }
}

pub fn Index.of(sentences: [Frozen<Sentence>]) -> Index {
  claim result.mail == sentences
  claim every sentence in sentences {
    every word in sentence.words {
      if sentence.attests(word.form) { result.knows(word.form) }
    }
  }

  var index = Index { mail: sentences }
  for sentence in sentences {
    for at in 0..sentence.words.size {
      if Sighting.of(sentence, at) is some(sighting) { index.add(sighting) }
    }
  }

  index
}

pub fn Index.spelling_count(self, letters: Str) -> Int { @by_letters.get(letters)?.size else 0 }

pub fn Index.sighting_count(self, letters: Str) -> Int {
  spellings = @by_letters.get(letters) else return 0
  spellings.sum(spelling => spelling.total)
}

pub spec fn Index.has_no_spelling_for(self, typed: Form) -> Bool {
  every sentence in @mail {
    every word in sentence.words {
      not (sentence.attests(word.form) and word.form.completes(typed))
    }
  }
}

pub spec fn Index.has_several_spellings_for(self, typed: Form) -> Bool {
  any one: Form {
    any other: Form {
      @knows(one)
        and one.completes(typed)
        and @knows(other)
        and other.completes(typed)
        and one.spelling != other.spelling
    }
  }
}

// Returns each spelling that `typed` might stand for, the likeliest first. Ties keep the order of
// the mail.
pub fn Index.suggest(self, typed: Form, neighbors: Neighbors) -> List<Suggestion> {
  // Nothing is made up, and nothing belongs to another word.
  claim every each in result {
    @mail.has(each.example.sentence) and each.example.form().letters == typed.letters
  }

  // No spelling is listed twice.
  claim result.all_distinct(each => each.example.form().spelling)

  // No spelling of a bare word is hidden behind another.
  claim every form: Form {
    if @knows(form) and form.letters == typed.letters and not typed.has_marks() {
      any each in result { is_spelled_like(each.example.form(), form) }
    }
  }

  // Marks that were typed rule out the spellings that lack them, and no others.
  claim every each in result { each.example.form().completes(typed) }
  claim every form: Form {
    if @knows(form) and form.completes(typed) {
      any each in result { is_spelled_like(each.example.form(), form) }
    }
  }

  claim if @has_no_spelling_for(typed) { result.size == 0 }
  claim if @has_several_spellings_for(typed) { result.size > 1 }

  spellings = @by_letters.get(typed.letters) else return []
  var suggestions = spellings.filter_map(each => if each.first.form().completes(typed) {
    each.suggestion(neighbors)
  } else {
    none
  })

  spec unsorted = suggestions
  prove unsorted.all_distinct(each => each.example.form().spelling)
  suggestions.sort_with((a, b) => a.support.rank() > b.support.rank())
  proof permutation_distinct(suggestions, unsorted, each => each.example.form().spelling)
  suggestions
}
