// Lays out what the commands print.
import unicode
import ./messages { Message }
import ./sentences { Analyzer }

pub fn listing(messages: [Message]) -> Text {
  var analyzer = Analyzer()
  var rows: List<List<Text>> = [["No.", "Marked", "Unmarked", "Date", "From", "Subject"]]
  for message in messages {
    found = analyzer.sentences(Frozen.of(message))
    rows.push([
      "{message.number}",
      "{found.count(sentence => sentence.kind is :marked)}",
      "{found.count(sentence => sentence.kind is :unmarked)}",
      message.date else "-",
      message.sender,
      message.subject,
    ])
  }

  unicode.format_table(rows, [:right, :right, :right])
}
