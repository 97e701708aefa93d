// These tests run the real Python on the files in testdata/.

pub fn opened(source: grants.Readable) -> List<Mail> {
  :ok(contents) = MailReader.read(source) else panic("the mail couldn't be opened")
  contents.mail
}

fn Mail.text(self) -> Text {
  match @body {
    :text(text) => text.trim()
    :unreadable(reason) => "unreadable: {reason}"
  }
}

test "an mbox file gives its messages in order" {
  mail = opened(grants.readable("testdata/family.mbox"))
  expect mail.map(each => each.subject) == ["Ìròyìn ilé", "Oko", "Weekend"]
  expect mail[0].sender == "Màmá <mama@example.org>" and mail[0].date == "2026-03-14"
  expect mail[0].text().starts_with("Ẹ kú àárọ̀")
}

test "a Maildir gives old and new messages, and a bad date is no date" {
  mail = opened(grants.readable("testdata/sources/maildir"))
  expect mail.map(each => each.text()) == ["Baba", "Bàbá"]
  expect mail[0].date is none
}

test "every way of sending a text gives the same text, without attachments" {
  mail = opened(grants.readable("testdata/decoding/encodings"))
  expect mail.size == 7 and mail[0].subject == "Ọkọ̀"
  for each in mail { expect each.text() == "Ọkọ̀ ti dé." }
}

test "a missing or mistaken label doesn't garble the marks, and a hidden file isn't read" {
  mail = opened(grants.readable("testdata/decoding/charset-labels"))
  expect mail.all(each => each.sender == "mama@example.org")
  expect mail.map(each => each.text())
    == List<Text>.filled(5, "Bàbá dé.") + ["unreadable: its text isn't valid utf-7"]
}

test "HTML keeps words apart, or together, as a reader sees them" {
  expect opened(grants.readable("testdata/html/layout.eml"))[0].text().words().list().join(" ")
    == "ọkọ̀ ọkọ́ ilé ọjà owó ọwọ́ Èkó Ó dé lánàá, Bàbá."
}

test "a file may hold a single message" {
  expect opened(grants.readable("testdata/decoding/encodings/1-base64.eml")).size == 1
}

test "a damaged message isn't repaired, and doesn't hide the next one" {
  expect opened(grants.readable("testdata/damaged/kinds.mbox")).map(each => each.text()) == [
    "unreadable: its text isn't valid utf-8",
    "unreadable: its character set, 'runes', is unknown",
    "unreadable: its base64 is damaged",
    "unreadable: its parts can't be found",
    "Baba",
  ]
}

test "what isn't mail is refused" {
  expect MailReader.read(grants.readable("testdata/sources/notes.txt")) is :failed(_)
  expect MailReader.read(grants.readable("testdata/sources/maildir/cur")) is :failed(_)
}

test "a body is decoded or reported, and never passed on as it was encoded" {
  expect opened(grants.readable("testdata/decoding/transfers.mbox")).map(each => each.text())
    == List<Text>.filled(3, "Bàbá dé.")
      + ["unreadable: its headers are damaged", "unreadable: it's encrypted"]
}

test "text that's seen to be cut short is reported, since it may have lost a tone" {
  expect opened(grants.readable("testdata/damaged/cut-short.mbox")).map(each => each.text())
    == ["unreadable: its base64 is damaged", "unreadable: it's cut short", "Ó rí ọkọ̀."]
}

test "a single message that the email module can't parse is reported like any other" {
  expect opened(grants.readable("testdata/damaged/bad-parameter.eml"))[0].body is :unreadable(_)
}

test "an unfinished tag isn't read as the letter's words" {
  expect opened(grants.readable("testdata/damaged/unfinished-tag.eml"))[0].text()
    == "unreadable: it's cut short"
}

test "a Windows apostrophe is read as one, though the label says Latin-1" {
  expect opened(grants.readable("testdata/decoding/latin-1.eml"))[0].text() == "Bàbá wà n’ílé."
}

test "a word that's struck out isn't read" {
  expect opened(grants.readable("testdata/html/struck-out.eml"))[0].text() == "Mo rí ọkọ̀ náà."
}
