// Numbers the mail, and picks out the messages that the learner asked for.
import text_search
import unicode
import ./garbling
import ./mail_reader { Body, Mail }
import ./quoting

// `number` counts from 1 through all of the supplied mail, so a selection doesn't change it.
// `body` has only the sender's own words. `writer` is the key that one person's messages share.
// `is_trusted` means that the learner says its sender always types their marks.
pub data Message {
  number: Int,
  sender: Text,
  date: Text?,
  subject: Text,
  body: Text,
  writer: Text?,
  is_reply: Bool,
  is_trusted: Bool,
}

pub data Unreadable { number: Int, reason: Text }
pub data Selected { messages: List<Message> = [], unreadable: List<Unreadable> = [] }

// A draft has this subject, and any message that mentions it is a reply.
pub const draft_subject = "Tone marks"

pub data NumberRange { first: Int, last: Int } where 1 <= first <= last

// A message has to match one item of each list that isn't empty.
pub data Selection {
  senders: List<Text> = [],
  subjects: List<Text> = [],
  numbers: List<NumberRange> = [],
}

// Reads a list such as "1,3-5".
pub fn parse_numbers(text: Str) -> List<NumberRange>? {
  var ranges = List<NumberRange>()
  for item in text.split(',') {
    (from, to) = item.cut('-')
    first = try from.trim().to_int()
    last = try (to else from).trim().to_int()
    if not (1 <= first <= last) { return none }
    ranges.push(NumberRange { first, last })
  }

  ranges
}

// Ignores case and marks, which the learner may not be able to type.
fn mentions_any(header: Str, wanted: [Text]) -> Bool {
  wanted.any(part => text_search.fold(header).contains(text_search.fold(part)))
}

// Returns what's in the last pair of angle brackets, unless that's blank.
fn address_in(sender: Str) -> Str? {
  closed = sender[..try sender.bytes.find_last('>')]
  opened = try closed.cut_last('<').1
  address = opened.cut('>').0.trim()
  if address.is_empty() { none } else { address }
}

fn writer_of(sender: Str) -> Text? {
  if sender.is_empty() { none } else { unicode.name_key(address_in(sender) else sender) }
}

fn Selection.includes(self, number: Int, mail: Mail) -> Bool {
  (@numbers.is_empty() or @numbers.any(range => range.first <= number <= range.last))
    and (@senders.is_empty() or mentions_any(mail.sender, @senders))
    and (@subjects.is_empty() or mentions_any(mail.subject, @subjects))
}

spec fn Message.is_made_from(self, mail: Mail) -> Bool {
  @sender == mail.sender
    and @date == mail.date
    and @subject == mail.subject
    and @writer == writer_of(mail.sender)
    and @is_reply == mentions_any(mail.subject, [draft_subject])
    and mail.body is :text(text)
    and @body == quoting.own_words(text)
}

// Spelled out, so that it doesn't depend on how `select` looks for a copy.
spec fn is_copy(a: Mail, b: Mail) -> Bool {
  a.sender == b.sender and a.date == b.date and a.subject == b.subject and a.body == b.body
}

// Garbling in a quote doesn't count, since that's never read.
spec fn is_readable(mail: Mail) -> Bool {
  mail.body is :text(text) and not garbling.has_garbled_letter(quoting.own_words(text))
}

// Returns the sender's own words, or the reason why they can't be used.
fn usable_body(mail: Mail) -> Body {
  :text(text) = mail.body else return mail.body
  own_words = quoting.own_words(text)
  if garbling.has_garbled_letter(own_words) { return :unreadable("its marked letters are garbled") }
  :text(own_words)
}

fn Message.of(mail: Mail, number: Int, take body: Text, trusted: [Text]) -> Message {
  Message {
    number,
    sender: mail.sender,
    date: mail.date,
    subject: mail.subject,
    body,
    writer: writer_of(mail.sender),
    is_reply: mentions_any(mail.subject, [draft_subject]),
    is_trusted: mentions_any(mail.sender, trusted),
  }
}

// A message that was supplied twice is kept once, so that it isn't counted twice as evidence. An
// unreadable one is never kept, so each of its copies is reported.
// `trusted` has parts of senders, and selects nothing.
pub fn select(all_mail: [Mail], selection: Selection, trusted: [Text] = []) -> Selected {
  // Each message is one that was asked for, under its own number.
  claim every message in result.messages {
    all_mail.get(message.number - 1) is some(mail)
      and selection.includes(message.number, mail)
      and message.is_made_from(mail)
  }

  // Trust depends on the message's own sender alone, and nobody has it unasked.
  claim every message in result.messages {
    message.is_trusted == mentions_any(message.sender, trusted)
      and not (message.is_trusted and trusted.is_empty())
  }

  // None that was asked for is lost, unless it's reported or an exact copy is kept.
  claim every at, mail in all_mail {
    if selection.includes(at + 1, mail) {
      if is_readable(mail) {
        any kept in result.messages { is_copy(all_mail[kept.number - 1], mail) }
      } else {
        any skipped in result.unreadable { skipped.number == at + 1 }
      }
    }
  }

  // None that's kept is garbled, and none is reported without cause.
  claim every message in result.messages { not garbling.has_garbled_letter(message.body) }
  claim every skipped in result.unreadable {
    all_mail.get(skipped.number - 1) is some(mail) and not is_readable(mail)
  }

  // None is counted twice.
  claim result.messages.all_distinct(message => all_mail[message.number - 1])

  var selected = Selected {}, kept_mail = Set<Mail>()
  for at, mail in all_mail {
    invariant every kept in selected.messages {
      1 <= kept.number <= at and kept_mail.has(all_mail[kept.number - 1])
    }

    invariant every known in kept_mail {
      is_readable(known)
        and any kept in selected.messages { is_copy(all_mail[kept.number - 1], known) }
    }

    number = at + 1
    if not selection.includes(number, mail) or kept_mail.has(mail) { continue }

    match usable_body(mail) {
      :text(body) => {
        _ = kept_mail.add(mail)
        selected.messages.push(Message.of(mail, number, body, trusted))
      }
      :unreadable(reason) => selected.unreadable.push(Unreadable { number, reason })
    }
  }

  selected
}
