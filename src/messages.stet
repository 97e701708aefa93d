// Numbers the mail, and sets aside what can't be read.
import ./mail_reader { Mail }

// `number` counts from 1 through all of the supplied mail.
pub data Message { number: Int, sender: Text, date: Text?, subject: Text, body: Text }
pub data Unreadable { number: Int, reason: Text }
pub data Selected { messages: List<Message> = [], unreadable: List<Unreadable> = [] }

pub fn select(all_mail: [Mail]) -> Selected {
  var selected = Selected {}
  for at, mail in all_mail {
    number = at + 1
    match mail.body {
      :text(body) => selected.messages.push(Message {
        number,
        sender: mail.sender,
        date: mail.date,
        subject: mail.subject,
        body,
      })
      :unreadable(reason) => selected.unreadable.push(Unreadable { number, reason })
    }
  }

  selected
}
