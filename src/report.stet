// Lays out what the commands print.
import unicode
import ./messages { Message }

pub fn listing(messages: [Message]) -> Text {
  var rows: List<List<Text>> = [["No.", "Date", "From", "Subject"]]
  for message in messages {
    rows.push(["{message.number}", message.date else "-", message.sender, message.subject])
  }

  unicode.format_table(rows, [:right])
}
