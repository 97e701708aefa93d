// tonemarks COMMAND MAIL...
//
// Reads the command line and the mail, and prints what the other modules make of them.
import cli
import grants
import io
import system
import ./cards
import ./drafts
import ./index { Index }
import ./mail_reader { Contents, Mail, MailReader }
import ./messages { Message, Selected, Selection }
import ./questions
import ./readings
import ./report
import ./sentences

// Builds Yoruba reading cards from your family's mail. MAIL is an mbox file, a Maildir, a single
// message or a folder of .eml files.
data Options {
  senders: List<Text>,   // use only messages whose sender has TEXT in it
  subjects: List<Text>,  // use only messages whose subject has TEXT in it
  pick: List<Text>,      // use only these messages, such as 1,3-5
  trusted: List<Text>,   // count Yoruba with any tone as marked if its sender has TEXT in it
  command: Command,
}

type Command =
  | list(mail: Sources)                  // number the messages, and count their Yoruba sentences
  | read(mail: Sources, Read)            // show what each unmarked word might stand for
  | lookup(phrase: Text, mail: Sources)  // do the same for a word or a phrase that you type
  | cards(mail: Sources, Cards)          // make practice cards from the marked sentences
  | questions(mail: Sources)             // list what to ask the family
  | letters(mail: Sources, Letters)      // draft a letter that asks each writer for the marks

data Read {
  message: Int?,  // read only this message, with the spellings from all that are selected
}

Read is cli.Cli { message as "-m --message NUMBER" }

data Cards {
  count: Count?,  // make only the first N cards
  csv: Bool,      // print rows of prompt, answer, sentence and source, for a flashcard program
}

Cards is cli.Cli { count as "-n --count N" }

data Letters {
  count: Count = 10,  // put at most N sentences in each draft
  message: Int?,      // take sentences from only this message
}

Letters is cli.Cli { count as "-n --count N", message as "-m --message NUMBER" }

type Count = Int where it >= 1, "has to be at least 1"
type Sources = List<cli.File> where it.size > 0

Options is cli.Cli {
  senders as "--from TEXT",
  subjects as "--subject TEXT",
  pick as "--pick NUMBERS",
  trusted as "--trust TEXT",
  command as "COMMAND"
}

fn Command.sources(self) -> [cli.File] {
  match self {
    :list(sources)
      | :read(sources, _)
      | :lookup(_, sources)
      | :cards(sources, _)
      | :questions(sources)
      | :letters(sources, _) => sources
  }
}

type Refusal { reason: Text }

fn refusal_of(source: cli.File, reason: Str) -> Refusal {
  Refusal { reason: "{source.text()}: {reason}" }
}

const no_answer = "the mail reader gave no answer"

fn read_source(source: cli.File) -> Contents {
  match MailReader.read(grants.readable(source.path())) {
    :ok(contents) => contents
    :failed(e) => fail refusal_of(source, e.reason)
    :timed_out | :canceled | :malformed => fail refusal_of(source, no_answer)
  }
}

fn check_unchanged(source: cli.File, stamp: Str) {
  match MailReader.stamp(grants.readable(source.path())) {
    :ok(now) if now == stamp => {}
    :ok(_) | :failed(_) => fail refusal_of(source, "it changed while it was read, so try again")
    :timed_out | :canceled | :malformed => fail refusal_of(source, no_answer)
  }
}

fn read_mail(sources: [cli.File]) -> List<Mail> {
  var mail = List<Mail>(), stamps = List<Text>()
  for source in sources {
    Contents { mail: found, stamp } = read_source(source)
    mail.append(found)
    stamps.push(stamp)
  }

  // This waits until all have been read, since a message may move from one source to another.
  for at, source in sources { check_unchanged(source, stamps[at]) }
  mail
}

fn select_messages(options: Options) -> Selected {
  var selection = Selection { senders: options.senders, subjects: options.subjects }
  for text in options.pick {
    ranges = messages.parse_numbers(text)
      else fail Refusal { reason: "--pick takes message numbers, such as 1,3-5" }
    selection.numbers.extend(ranges)
  }

  mail = read_mail(options.command.sources())
  if selection.numbers.first_where(range => range.last > mail.size) is some(range) {
    fail Refusal { reason: "there's no message {range.last}" }
  }

  selected = messages.select(mail, selection, options.trusted)
  if selected.messages.is_empty() and selected.unreadable.is_empty() {
    fail Refusal { reason: "no messages were selected" }
  }

  selected
}

fn index_of(messages: [Message]) -> Index { Index.of(sentences.of_messages(messages)) }

fn check_selected(messages: [Message], only: Int?) {
  if only is some(number) and not messages.any(message => message.number == number) {
    fail Refusal { reason: "message {number} isn't among those that were selected and readable" }
  }
}

fn print_readings(messages: [Message], only: Int?, add: fn([u8]) fails io.Error) {
  check_selected(messages, only)
  index = index_of(messages)
  wanted = index.mail.filter(sentence => only is none or sentence.message.number == only)
  report.annotate(index, wanted, add)
}

fn print_results(command: Command, messages: [Message], add: fn([u8]) fails io.Error) {
  match command {
    :list(_) => add(report.listing(messages))
    :read(_, options) => print_readings(messages, options.message, add)
    :lookup(phrase, _) => {
      found = readings.of_phrase(index_of(messages), phrase)
      if found.is_empty() { fail Refusal { reason: "the phrase has no words in it" } }
      add(report.possibilities(found))
    }
    :cards(_, options) => {
      var deck = cards.deck(index_of(messages))
      if options.count is some(count) { deck.truncate(count) }
      add(if options.csv { report.card_csv(deck) } else { report.card_sheet(deck) })
    }
    :questions(_) => add(report.question_list(questions.to_ask(index_of(messages))))
    :letters(_, options) => {
      check_selected(messages, options.message)
      add(report.letters(drafts.to_send(index_of(messages), options.message, options.count)))
    }
  }
}

fn complain(exit_code: u8, message: Str) -> u8 {
  io.report(exit_code, "tonemarks: {system.unquoted_line(message)}")
}

fn run(options: Options) -> u8 {
  selected = select_messages(options)
  var exit_code: u8 = 0
  for skipped in selected.unreadable {
    exit_code = complain(1, "message {skipped.number} was left out, because {skipped.reason}")
  }

  io.with_stdout(add => print_results(options.command, selected.messages, add)) catch io.Error(e) {
    return complain(3, "the output is incomplete: {e}")
  }

  exit_code
}

fn main() -> u8 {
  options = cli.read<Options>("tonemarks") catch e { return cli.report(e) }
  run(options) catch refusal { complain(2, refusal.reason) }
}
