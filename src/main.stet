// tonemarks COMMAND MAIL...
//
// Reads the command line and the mail, and prints what the other modules make of them.
import cli
import grants
import io
import system
import ./mail_reader { Mail, MailReader }
import ./messages { Message }
import ./report

// Builds Yoruba reading cards from your family's mail. MAIL is an mbox file, a Maildir, a single
// message or a folder of .eml files.
data Options { command: Command }

type Command =
  | list(mail: Sources)  // number the messages

type Sources = List<cli.File> where it.size > 0

Options is cli.Cli { command as "COMMAND" }

type Refusal { reason: Text }

fn read_mail(sources: [cli.File]) -> List<Mail> {
  var mail = List<Mail>()
  for source in sources {
    match MailReader.read(grants.readable(source.path())) {
      :ok(found) => mail.extend(found)
      :failed(e) => fail Refusal { reason: "{source.text()}: {e.reason}" }
      :timed_out | :canceled | :malformed => fail Refusal {
        reason: "{source.text()}: the mail reader gave no answer",
      }
    }
  }

  mail
}

fn complain(exit_code: u8, message: Str) -> u8 {
  io.report(exit_code, "tonemarks: {system.unquoted_line(message)}")
}

fn run(options: Options) -> u8 {
  :list(sources) = options.command
  selected = messages.select(read_mail(sources))
  io.with_stdout(add => add(report.listing(selected.messages))) catch e {
    return complain(3, "the output is incomplete: {e}")
  }

  var exit_code: u8 = 0
  for skipped in selected.unreadable {
    exit_code = complain(1, "message {skipped.number} was left out, because {skipped.reason}")
  }

  exit_code
}

fn main() -> u8 {
  options = cli.read<Options>("tonemarks") catch e { return cli.report(e) }
  run(options) catch refusal { complain(2, refusal.reason) }
}
