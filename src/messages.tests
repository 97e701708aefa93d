import grants
import ./mail_reader { opened }

fn empty_mail(sender: Str, subject: Str) -> Mail {
  Mail { sender, date: none, subject, body: :text("") }
}

fn selected(selection: Selection, trusted: [Text]) -> List<Message> {
  all_mail = [
    empty_mail("Màmá", "Ilé"),
    empty_mail("Bàbá", "Ilé"),
    empty_mail("Màmá", "Oko"),
    empty_mail("Màmá", "Ilé"),
  ]
  select(all_mail, selection, trusted).messages
}

fn numbers(selection: Selection) -> List<Int> {
  selected(selection, []).map(message => message.number)
}

fn ranges(text: Str) -> List<NumberRange> { parse_numbers(text) else panic("bad numbers") }

test "a second copy of a message counts only if the first isn't selected" {
  expect numbers(Selection {}) == [1, 2, 3]
  expect numbers(Selection { numbers: ranges("2,4") }) == [2, 4]
}

test "a message that differs from another in any way isn't a copy" {
  first = Mail { sender: "Màmá", date: "2026-03-14", subject: "Ilé", body: :text("Ọkọ̀ dé.") }
  second = each(
    Mail { ..first, sender: "Bàbá" },
    Mail { ..first, date: "2026-03-15" },
    Mail { ..first, subject: "Oko" },
    Mail { ..first, body: :text("Ọkọ́ dé.") },
  )
  expect select([first, second, first], Selection {}).messages.map(each => each.number) == [1, 2]
}

test "each copy of a garbled or damaged message is reported" {
  body: Body = each(:text("Mo ti dÃ©."), :unreadable("it's cut short"))
  mail = Mail { ..empty_mail("Màmá", "Ilé"), body }
  found = select([mail, mail], Selection {})
  expect found.messages.is_empty() and found.unreadable.map(each => each.number) == [1, 2]
}

test "a filter looks only at its own header, and a range includes both of its ends" {
  expect numbers(Selection { senders: ["ile"] }).is_empty()
  expect numbers(Selection { subjects: ["mama"] }).is_empty()
  expect numbers(Selection { numbers: ranges("2-3") }) == [2, 3]
  expect numbers(Selection { numbers: ranges("3, 1") }) == [1, 3]
}

test "senders and subjects match without case or marks" {
  expect numbers(Selection { senders: ["mama"] }) == [1, 3]
  expect numbers(Selection { senders: ["nobody", "BÀBÁ"] }) == [2]
  expect numbers(Selection { subjects: ["ile"] }) == [1, 2]
}

test "a message has to pass every kind of filter" {
  expect numbers(Selection { senders: ["mama"], subjects: ["ile"], numbers: ranges("2-4") }) == [4]
}

fn trusted_numbers(trusted: [Text]) -> List<Int> {
  selected(Selection {}, trusted).filter(each => each.is_trusted).map(each => each.number)
}

test "nobody is trusted unless a text is in their sender" {
  expect trusted_numbers([]).is_empty()
  expect trusted_numbers([each("nobody", "Ilé")]).is_empty()
  expect trusted_numbers(["nobody", "BABA"]) == [2]
  expect trusted_numbers(["mama", "bàb"]) == [1, 2, 3]
}

test "a trusted sender is matched as a selected one is" {
  text: Text = each("mama", "MÀMÁ", "Ma\u{300}", "ám", "a", "", " ", "mama baba")
  expect trusted_numbers([text]) == numbers(Selection { senders: [text] })
}

test "trust leaves no message out, and brings none back" {
  selection = each(
    Selection {},
    Selection { senders: ["baba"] },
    Selection { subjects: ["oko"] },
    Selection { numbers: ranges("2,4") },
  )
  expect selected(selection, [each("mama", "baba", "nobody")]).map(message => message.number)
    == numbers(selection)
}

test "bad lists of numbers are refused" {
  expect parse_numbers(each("", "0", "3-2", "1,", "-1", "1-", "1-2-3", "one")) is none
}

fn message(sender: Str, subject: Str) -> Message {
  select([empty_mail(sender, subject)], Selection {}).messages[0]
}

test "a writer is the address in the sender's last angle brackets, in any case" {
  sender = each(
    "tunde@example.org",
    "TUNDE@example.org",
    "Tunde <Tunde@Example.org>",
    "< tunde@example.org >",
    "\"Bisi <bisi@example.org>\" <tunde@example.org>",
    "Tunde <3 <tunde@example.org>",
    "Tunde <tunde@example.org> <3",
    "Tunde <tunde@example.org> :->",
  )
  expect message(sender, "").writer == "tunde@example.org"
}

test "a sender with no address is the writer as a whole, and no sender is no writer" {
  expect message(each("Màmá", "MÀMÁ", "Ma\u{300}ma\u{301}"), "").writer
    == message("màmá", "").writer
  expect message("Màmá", "").writer != message("Mama", "").writer
  sender = each("tunde <>", "tunde <tunde@example.org", "> tunde <")
  expect message(sender, "").writer == sender
  expect message("", "").writer is none
}

test "a reply has the draft's subject in its own, in any case and with any marks" {
  expect message("", each("Tone marks", "RE: TONE MARKS", "Re: tóne màrks again")).is_reply
  expect not message("Tone marks", each("", "Re: News", "Tone mark", "Marks, tone")).is_reply
}

fn bodies(source: grants.Readable) -> List<Text> {
  select(opened(source), Selection {}).messages
    .map(message => message.body.words().list().join(" "))
}

test "a reply has its own words once, in plain text or in HTML" {
  expect bodies(grants.readable("testdata/quoting/plain-and-html.mbox"))
    == ["Ọkọ̀ ni.", "Rárá, ọmọ mi. Ọkọ̀ ni."]
}

test "a flowed line doesn't run on into a quote, or leave a word in pieces" {
  expect bodies(grants.readable("testdata/quoting/flowed.mbox")) == ["Rárá Ó dé.", "Bàbá dé."]
}

test "the learner's attempt is left out, however a mailer quotes it" {
  expect bodies(grants.readable("testdata/quoting/mailers.mbox")) == List<Text>.filled(7, "Rárá o.")
}

test "an mbox file gives its letters as they were written, and a copy of it adds none" {
  expect bodies(grants.readable("testdata/sources/envelopes.mbox"))
    == ["From Grandma: Bàbá dé.", "Ó dé. From Grandma: Bàbá dé."]
  expect opened(grants.readable("testdata/sources/envelopes-from-windows.mbox"))
    == opened(grants.readable("testdata/sources/envelopes.mbox"))
}
