// Makes sentences for the other tests.
import ./messages { Message }
import ./sentences { Sentence }

// Each body is one message.
pub fn mail(bodies: [Str]) -> List<Frozen<Sentence>> {
  var messages = List<Message>()
  for at, body in bodies {
    messages.push(Message { number: at + 1, sender: "Màmá", date: none, subject: "", body })
  }

  sentences.of_messages(messages)
}

// A few words, so that generated sentences often share their letters and their neighbors.
pub table Sample | written: Str             | letters: Str | spelling: Str {
  farm           | "oko"                    | "oko"        | "oko"
  husband        | "ọkọ"                    | "oko"        | "ọkọ"
  vehicle        | "ọkọ̀"                    | "oko"        | "ọkọ̀"
  vehicle_lined  | "o\u{329}k\u{f2}\u{329}" | "oko"        | "ọkọ̀"
  hoe            | "ọkọ́"                    | "oko"        | "ọkọ́"
  buy            | "ra"                     | "ra"         | "ra"
  rot            | "rà"                     | "ra"         | "rà"
  my             | "mi"                     | "mi"         | "mi"
  to             | "sí"                     | "si"         | "sí"
}

// Each list of words becomes a message of one sentence.
pub fn generated_mail(lines: [List<Sample>]) -> List<Frozen<Sentence>> {
  bodies = lines.map(line => line.map(word => word.written).join(" ") + ".")
  mail(bodies.map(body => body[..]))
}
