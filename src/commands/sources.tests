// How every command opens its sources, and when it refuses them.
import server/scenarios { run_command }
import ../mail_reader { CantOpen, MailReader }
import ../main { prints, refuses, with_tool }

test "list reads each kind of source, and leaves out a copy that's in another" with scenarios {
  with_tool(() => {
    top = "testdata/sources/each-kind"
    expect run_command("list {top}/a.mbox {top}/box {top}/saved") == prints("""
      No.  Marked  Unmarked  Date        From                    Subject
        1       1         0  2026-03-14  Màmá <iya@example.org>  Car
        2       0         1  -           tunde@example.org       Farm
        4       0         2  -           tunde@example.org       Money
        5       1         0  -           Màmá <iya@example.org>  Hoe
      """)
  })
}

test "a source that isn't mail stops the run" with scenarios {
  command = each("list", "cards")
  with_tool(() => {
    expect run_command("{command} testdata/family.mbox testdata/sources/notes.txt")
      == refuses("testdata/sources/notes.txt: it isn't an mbox file or a message")
  })
}

test "a reader that gives no answer stops the run" with scenarios {
  MailReader.read.answer_next(:malformed)
  with_tool(() => {
    expect run_command("list testdata/family.mbox")
      == refuses("testdata/family.mbox: the mail reader gave no answer")
  })
}

test "no command answers from a source that has changed" with scenarios {
  command = each("list", "read", "lookup oko", "cards", "questions", "letters")
  source = each("testdata/family.mbox", "testdata/damaged/kinds.mbox", "testdata/sources/maildir")
  MailReader.stamp.answer_next(each(:ok("another stamp"), :failed(CantOpen { reason: "gone" })))
  with_tool(() => {
    expect run_command("{command} {source} testdata/decoding/latin-1.eml")
      == refuses("{source}: it changed while it was read, so try again")
  })
}
