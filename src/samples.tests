// Makes mail for the other tests, and turns it into sentences.
import ./mail_reader { Mail }
import ./messages { Selection }
import ./sentences { Sentence }

pub fn news(sender: Str, body: Str) -> Mail {
  Mail { sender, date: none, subject: "News", body: :text(body) }
}

pub fn reply(sender: Str, body: Str) -> Mail {
  Mail { ..news(sender, body), subject: "Re: Tone marks" }
}

// Each gets a subject of its own, so that none is left out as a copy.
pub fn received(all_mail: [Mail], trusted: [Text] = []) -> List<Frozen<Sentence>> {
  distinct = List.filled_by(all_mail.size, at => {
    Mail { ..all_mail[at], subject: "{all_mail[at].subject} {at}" }
  })

  sentences.of_messages(messages.select(distinct, Selection {}, trusted).messages)
}

// Each body is one message.
pub fn sentences_of(bodies: [Str]) -> List<Frozen<Sentence>> {
  received(bodies.map(body => news("Màmá", body)))
}

pub fn trusted_sentences_of(bodies: [Str]) -> List<Frozen<Sentence>> {
  received(bodies.map(body => news("Màmá", body)), trusted: ["mama"])
}

// A few words, so that generated sentences often share their letters and their neighbors.
pub table Sample | written: Str             | letters: Str | spelling: Str {
  farm           | "oko"                    | "oko"        | "oko"
  husband        | "ọkọ"                    | "oko"        | "ọkọ"
  vehicle        | "ọkọ̀"                    | "oko"        | "ọkọ̀"
  vehicle_lined  | "o\u{329}k\u{f2}\u{329}" | "oko"        | "ọkọ̀"
  hoe            | "ọkọ́"                    | "oko"        | "ọkọ́"
  buy            | "ra"                     | "ra"         | "ra"
  rot            | "rà"                     | "ra"         | "rà"
  my             | "mi"                     | "mi"         | "mi"
  to             | "sí"                     | "si"         | "sí"
}

// Each list of words becomes a message of one sentence.
pub fn generated_sentences(lines: [List<Sample>]) -> List<Frozen<Sentence>> {
  bodies = lines.map(line => line.map(word => word.written).join(" ") + ".")
  sentences_of(bodies.map(body => body[..]))
}
