// Lays out what the commands print.
import csv
import printf
import unicode
import ./answers { Replies, Settlement }
import ./cards { Card }
import ./drafts { Draft }
import ./index { Index, Suggestion }
import ./messages { Message, draft_subject }
import ./questions { Doubt, Question }
import ./readings { Reading }
import ./sentences { Analyzer, Sentence }

// Anyone can send mail, so none of its control characters may reach the terminal.
fn line(text: Str) -> Text { printf.replace_control_chars(text) + "\n" }

fn quotation(sentence: Sentence) -> Text { "{sentence.text} [message {sentence.message.number}]" }

pub fn listing(messages: [Message]) -> Text {
  var analyzer = Analyzer()
  var rows: List<List<Text>> = [["No.", "Marked", "Unmarked", "Date", "From", "Subject"]]
  for message in messages {
    found = analyzer.sentences(Frozen.of(message))
    rows.push([
      "{message.number}",
      "{found.count(sentence => sentence.kind is :marked)}",
      "{found.count(sentence => sentence.kind is :unmarked)}",
      message.date else "-",
      message.sender,
      message.subject,
    ])
  }

  unicode.format_table(rows, [:right, :right, :right])
}

fn evidence(suggestion: Suggestion) -> Text {
  support = suggestion.support
  seen = "seen {support.total.with_noun("time", "times")}"
  match suggestion.context {
    none => seen
    some(:between(previous, next)) => "{seen}, {support.between} between {previous} and {next}"
    some(:after(previous)) => "{seen}, {support.after} after {previous}"
    some(:before(next)) => "{seen}, {support.before} before {next}"
  }
}

// This is the only place that prints a suggested spelling, so each comes with its sentence.
fn suggestion_lines(suggestions: [Suggestion]) -> Text {
  var text = ""
  for at, suggestion in suggestions {
    example = suggestion.example
    text.add(line("    {at + 1}. {example.form().written}  ({evidence(suggestion)})"))
    text.add(line("       {quotation(example.sentence)}"))
  }

  text
}

pub fn possibilities(readings: [Reading]) -> Text {
  var text = ""
  for reading in readings {
    note = if reading.suggestions.is_empty() { ": no spelling in the marked mail" } else { "" }
    text.add(line("  {reading.form.written}{note}"))
    text.add(suggestion_lines(reading.suggestions))
  }

  text
}

// Each answer that has any credit is shown once, under the words that it's credited with.
fn settlement_lines(settled: [Settlement?]) -> Text {
  in_order = settled.filter_map(each => each).sorted_by(each => each.order)
  var text = ""
  for credited in in_order.chunks_by(each => each.order) {
    answer = credited[0].word.sentence
    words = credited.map(each => each.word.form().written).join(", ")
    text.add(line("  Settled by {answer.message.sender}: {words}"))
    text.add(line("    {quotation(answer)}"))
  }

  text
}

// This can be many times as long as the mail, so it's passed on a sentence at a time.
pub fn annotate<E>(index: Index, sentences: [Frozen<Sentence>], add: fn([u8]) fails E) {
  replies = Replies.of(index.mail)
  var is_first = true
  for sentence in sentences {
    settled = replies.settle(sentence)
    found = readings.of_sentence(index, sentence, settled)
    notes = settlement_lines(settled) + possibilities(found)
    if notes.is_empty() { continue }

    if not is_first { add("\n") }
    add(line(quotation(sentence)) + notes)
    is_first = false
  }

  if is_first { add("There are no unmarked Yoruba sentences to read.\n") }
}

fn source(message: Message) -> Text {
  date = if message.date is some(day) { ", {day}" } else { "" }
  "message {message.number}, from {message.sender}{date}"
}

// The answers come last, so that they can't be seen by accident.
pub fn card_sheet(deck: [Card]) -> Text {
  if deck.is_empty() { return "There are no marked sentences to make cards from.\n" }

  var prompts = "Put the marks on each word in brackets.\n\n", answers = "\nAnswers\n\n"
  for at, card in deck {
    number = "{at + 1}".pad_start(3)
    answer = card.answer
    prompts.add(line("{number}. {card.prompt()}"))
    answers.add(line("{number}. {answer.form().written}"))
    answers.add(line("     {answer.sentence.text}"))
    answers.add(line("     {source(answer.sentence.message)}"))
  }

  prompts + answers
}

// There's no header, which a flashcard program would import as a card.
pub fn card_csv(deck: [Card]) -> Text {
  var writer = csv.Writer.for_people(',')
  for card in deck {
    answer = card.answer
    cells = [
      card.prompt(),
      answer.form().written,
      answer.sentence.text,
      source(answer.sentence.message),
    ]
    writer.write_row(cells.map(cell => printf.replace_control_chars(cell)))
  }

  writer.take_text()
}

table question_text(doubt: Doubt) -> Str {
  :several_spellings => "Is it one of these, or another word?"
  :no_spelling       => "How is it marked, and what does it mean?"
  :unconfirmed       => "Is it this, or another word?"
}

const nothing_to_ask = "There's nothing to ask.\n"

pub fn question_list(questions: [Question]) -> Text {
  if questions.is_empty() { return nothing_to_ask }

  var entries = List<Text>()
  for at, question in questions {
    sentence = question.sentence
    word = question.reading.form.written
    more = if question.places > 1 { " (in doubt in {question.places} places)" } else { "" }
    entries.push(
      line("{at + 1}. Ask {sentence.message.sender} about \"{word}\"{more}")
        + line("  {quotation(sentence)}")
        + line("  {question_text(question.doubt)}")
        + suggestion_lines(question.reading.suggestions)
    )
  }

  entries.join("\n")
}

// The sentences are quoted, so that they aren't read as the writer's own when they come back.
fn letter(draft: Draft) -> Text {
  var text = line("To: {draft.to}") + line("Subject: {draft_subject}")
  text.add("\nPlease type each of these again, with all of its marks.\n\n")
  for sentence in draft.sentences { text.add(line("> {sentence.text}")) }
  text
}

pub fn letters(drafts: [Draft]) -> Text {
  if drafts.is_empty() { nothing_to_ask } else { drafts.map(letter).join("\n") }
}
