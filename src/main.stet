// tonemarks COMMAND MAIL...
//
// Reads the command line and the mail, and prints what the other modules make of them.
import cli
import grants
import io
import system
import ./mail_reader { Mail, MailReader }
import ./messages { Selected, Selection }
import ./report

// Builds Yoruba reading cards from your family's mail. MAIL is an mbox file, a Maildir, a single
// message or a folder of .eml files.
data Options {
  senders: List<Text>,   // use only messages whose sender has TEXT in it
  subjects: List<Text>,  // use only messages whose subject has TEXT in it
  pick: List<Text>,      // use only these messages, such as 1,3-5
  command: Command,
}

type Command =
  | list(mail: Sources)  // number the messages, and count their Yoruba sentences

type Sources = List<cli.File> where it.size > 0

Options is cli.Cli {
  senders as "--from TEXT",
  subjects as "--subject TEXT",
  pick as "--pick NUMBERS",
  command as "COMMAND"
}

type Refusal { reason: Text }

fn read_mail(sources: [cli.File]) -> List<Mail> {
  var mail = List<Mail>()
  for source in sources {
    match MailReader.read(grants.readable(source.path())) {
      :ok(found) => mail.extend(found)
      :failed(e) => fail Refusal { reason: "{source.text()}: {e.reason}" }
      :timed_out | :canceled | :malformed => fail Refusal {
        reason: "{source.text()}: the mail reader gave no answer",
      }
    }
  }

  mail
}

fn select_messages(options: Options, sources: [cli.File]) -> Selected {
  var selection = Selection { senders: options.senders, subjects: options.subjects }
  for text in options.pick {
    ranges = messages.parse_numbers(text)
      else fail Refusal { reason: "--pick takes message numbers, such as 1,3-5" }
    selection.numbers.extend(ranges)
  }

  mail = read_mail(sources)
  if selection.numbers.first_where(range => range.last > mail.size) is some(range) {
    fail Refusal { reason: "there's no message {range.last}" }
  }

  selected = messages.select(mail, selection)
  if selected.messages.is_empty() and selected.unreadable.is_empty() {
    fail Refusal { reason: "no messages were selected" }
  }

  selected
}

fn complain(exit_code: u8, message: Str) -> u8 {
  io.report(exit_code, "tonemarks: {system.unquoted_line(message)}")
}

fn run(options: Options) -> u8 {
  :list(sources) = options.command
  selected = select_messages(options, sources)
  io.with_stdout(add => add(report.listing(selected.messages))) catch e {
    return complain(3, "the output is incomplete: {e}")
  }

  var exit_code: u8 = 0
  for skipped in selected.unreadable {
    exit_code = complain(1, "message {skipped.number} was left out, because {skipped.reason}")
  }

  exit_code
}

fn main() -> u8 {
  options = cli.read<Options>("tonemarks") catch e { return cli.report(e) }
  run(options) catch refusal { complain(2, refusal.reason) }
}
