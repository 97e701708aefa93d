// Makes sentences for the other tests.
import ./messages { Message }
import ./sentences { Sentence }

// Each body is one message.
pub fn mail(bodies: [Str]) -> List<Frozen<Sentence>> {
  var messages = List<Message>()
  for at, body in bodies {
    messages.push(Message { number: at + 1, sender: "Màmá", date: none, subject: "", body })
  }

  sentences.of_messages(messages)
}
