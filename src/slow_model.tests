// Compares read, questions and letters with a slow model of the rules for answers and drafts. The
// model takes a word's suggestions from the program, and a sentence's kind when nobody is trusted.
// It works out the rest.
import random
import ./drafts
import ./index { Index }
import ./mail_reader { Mail }
import ./questions
import ./readings { Reading }
import ./report
import ./samples
import ./sentences { Kind, Sentence }

table Sender | header: Str       | writer: Str {
  tunde      | "Tunde <t@x.org>" | "tunde"
  tunde_bare | "T@X.org"         | "tunde"
  mama       | "Màmá <m@x.org>"  | "mama"
  nobody     | ""                | ""
}

// So few words that sentences often answer each other, and answers often disagree.
table Token | written: Str | letters: Str | tone: Str | has_dot: Bool {
  oko       | "oko"        | "oko"        | ""        | false
  dotted    | "ọkọ"        | "oko"        | ""        | true
  vehicle   | "ọkọ̀"        | "oko"        | "low"     | true
  hoe       | "ọkọ́"        | "oko"        | "high"    | true
  stone     | "okò"        | "oko"        | "low"     | false
  ra        | "ra"         | "ra"         | ""        | false
  rot       | "rà"         | "ra"         | "low"     | false
  mi        | "mi"         | "mi"         | ""        | false
  breathe   | "mí"         | "mi"         | "high"    | false
}

// `kind` is the sentence's when nobody is trusted.
data Line {
  position: Int,
  message: Int,
  sender: Sender,
  is_reply: Bool,
  is_trusted: Bool,
  kind: Kind,
  tokens: List<Token>,
  sentence: Frozen<Sentence>,
}

fn random_tokens(edit rng: random.Rng) -> List<Token> {
  wordings = [["ra", "oko", "mi"], ["ra", "oko", "mi"], ["oko", "ra", "oko"]]
  is_bare = rng.below(3) == 0
  wordings[rng.below(3)][..2 + rng.below(2)].map(letters => {
    choices = Token.all.filter(each => each.letters == letters and (each.tone == "" or not is_bare))
    choices[rng.below(choices.size)]
  })
}

fn random_lines(seed: u64, trusted: [Sender]) -> List<Line> {
  var rng = random.new(seed), all_mail = List<Mail>()
  var written = List<(Int, Sender, Bool, List<Token>)>()
  for message in 1..=2 + rng.below(6) {
    sender = Sender.all[rng.below(Sender.all.size)]
    is_reply = rng.below(2) == 0
    var body = ""
    for _ in 0..=rng.below(3) {
      tokens = random_tokens(edit rng)
      body.add(tokens.map(token => token.written).join(" ") + [". ", "! "][rng.below(2)])
      written.push((message, sender, is_reply, tokens))
    }

    all_mail.push(
      if is_reply { samples.reply(sender.header, body) } else { samples.news(sender.header, body) }
    )
  }

  untrusted = samples.received(all_mail)
  mail = samples.received(all_mail, trusted.map(sender => copy sender.header))
  List.filled_by(mail.size, position => {
    (message, sender, is_reply, tokens) = written[position]
    is_trusted = trusted.has(sender)
    kind = untrusted[position].kind
    Line { position, message, sender, is_reply, is_trusted, kind, tokens, sentence: mail[position] }
  })
}

fn Token.keeps(self, typed: Token) -> Bool {
  @letters == typed.letters
    and (typed.tone == "" or typed.tone == @tone)
    and (@has_dot or not typed.has_dot)
}

// Every generated sentence is Yoruba. One with no tone is unmarked, whoever wrote it.
fn Line.needs_marks(self) -> Bool {
  @tokens.all(token => token.tone == "") or (@kind is :unmarked and not @is_trusted)
}

fn Line.teaches(self, at: Int) -> Bool { @tokens[at].tone != "" or not @needs_marks() }

fn Line.answers(self, asked: Line) -> Bool {
  if not asked.needs_marks() or not @is_reply or @message == asked.message { return false }

  if @tokens.size != asked.tokens.size { return false }
  for at, token in @tokens {
    if not token.keeps(asked.tokens[at]) { return false }
  }

  true
}

// The position of the answer that has the credit for the word, if it's settled.
fn Line.credit(self, at: Int, lines: [Line]) -> Int? {
  if @tokens[at].tone != "" { return none }

  var counted = lines.filter(line => line.answers(self) and line.teaches(at))
  if @sender is not :nobody and counted.any(line => line.sender.writer == @sender.writer) {
    counted.retain(line => line.sender.writer == @sender.writer)
  }

  if Set.of(counted.map(line => line.tokens[at])).size == 1 { counted[0].position } else { none }
}

fn Line.open_words(self, lines: [Line], index: Index) -> List<Reading> {
  var open = List<Reading>()
  for at, reading in readings.of_phrase(index, @sentence.text) {
    if @needs_marks() and @tokens[at].tone == "" and @credit(at, lines) is none {
      open.push(reading)
    }
  }

  open
}

fn Line.doubts(self, lines: [Line], index: Index) -> List<Reading> {
  @open_words(lines, index)
    .filter(each => each.suggestions.size != 1 or each.suggestions[0].context is none)
}

fn Line.quotation(self) -> Text { "{@sentence.text} [message {@message}]\n" }

fn model_read(lines: [Line], index: Index) -> Text {
  var entries = List<Text>()
  for asked in lines {
    var notes = ""
    for answer in lines {
      var words = List<Str>()
      for at in 0..asked.tokens.size {
        if asked.credit(at, lines) == answer.position { words.push(answer.tokens[at].written) }
      }

      if words.is_empty() { continue }
      notes.add("  Settled by {answer.sender.header}: {words.join(", ")}\n    {answer.quotation()}")
    }

    notes.add(report.possibilities(asked.open_words(lines, index)))
    if not notes.is_empty() { entries.push(asked.quotation() + notes) }
  }

  if entries.is_empty() {
    "There are no unmarked Yoruba sentences to read.\n"
  } else {
    entries.join("\n")
  }
}

// Each doubtful word, with how many places it has and the first of the least supported ones.
fn model_questions(lines: [Line], index: Index) -> List<Text> {
  places = lines.flat_map(line => line.doubts(lines, index).map(reading => (line, reading)))
  places
    .group_by(place => place.1.form.written)
    .map((word, its_places) => {
      chosen = its_places.sorted_by(
        place => place.1.suggestions.first()?.support.rank() else (0, false, 0, 0)
      )
      "{word} {its_places.size}: {chosen[0].0.sentence.text} {chosen[0].0.message}"
    })
    .sorted()
}

fn model_letters(lines: [Line], index: Index, only: Int?, count: Int) -> Text {
  var asked = List<Line>()
  for line in lines {
    if line.sender is :nobody or (only is not none and only != line.message) { continue }
    if line.doubts(lines, index).is_empty() { continue }
    if lines.any(other => other.answers(line) or line.answers(other)) { continue }
    if asked.any(each => each.sender.writer == line.sender.writer and each.tokens == line.tokens) {
      continue
    }

    asked.push(line)
  }

  if asked.is_empty() { return "There's nothing to ask.\n" }
  asked
    .group_by(line => copy line.sender.writer)
    .map((_, own) => {
      ranked = own.sorted_by(line => (-line.doubts(lines, index).size, line.position))
      "To: {own[0].sender.header}\nSubject: Tone marks\n\n"
        + "Please type each of these again, with all of its marks.\n\n"
        + ranked.first_items(count).map(line => "> {line.sentence.text}\n").join("")
    })
    .join("\n")
}

test "read, questions and letters agree with the model" {
  // Tunde's mail from his bare address is never trusted.
  trusted: List<Sender> = each([], [:mama], [:tunde])
  var settled = 0, drafted = 0
  for seed in 0..400 {
    lines = random_lines(u64(seed), trusted)
    index = Index.of(lines.map(line => line.sentence))

    var read = List<u8>()
    report.annotate(index, index.mail, text => read.extend(text))
    expect read.utf8_lossy() == model_read(lines, index)

    asked = questions.to_ask(index).map(each => {
      "{each.reading.form.written} {each.places}: {each.sentence.text} {each.sentence.message.number}"
    })

    expect asked.sorted() == model_questions(lines, index)

    only = if seed % 3 == 0 { some(2) } else { none }
    count = 1 + seed % 4
    letters = report.letters(drafts.to_send(index, only, count))
    expect letters == model_letters(lines, index, only, count)

    if read.contains("Settled") { settled += 1 }
    if letters.contains("To:") { drafted += 1 }
  }

  expect settled > 100 and drafted > 100
}
