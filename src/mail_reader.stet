// Opens mail with Python's mailbox and email modules. mail_reader.py answers the port.
import grants

// A body that can't be decoded exactly is unreadable, since a repair could invent a spelling.
pub type Body = text(Text) | unreadable(Text)

// `date` is the day as the sender wrote it, in the form 2026-03-14. No text here has a direction
// mark.
pub data Mail { sender: Text, date: Text?, subject: Text, body: Body }

// If the source changed while it was read, `mail` may be neither the old mail nor the new. It's
// whole if the source still has this stamp afterward.
pub data Contents { mail: List<Mail>, stamp: Text }

pub data CantOpen { reason: Text }

pub port MailReader {
  // The source is an mbox file, a Maildir, a single message or a folder of .eml files.
  read(source: grants.Readable) readonly within forever -> ok(Contents) | failed(CantOpen)

  // It differs after any change to the mail, but not after a Maildir's message moves to cur/.
  stamp(source: grants.Readable) readonly within forever -> ok(Text) | failed(CantOpen)
}
