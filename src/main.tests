// These tests run the real main on a simulated machine, with the real Python reading testdata/.
import server/scenarios { CommandResult, run_command }
import ./mail_reader { CantOpen }

pub fn with_tool(scene: fn()) { scenarios.run(main, autostart: false, scene) }

pub fn prints(text: Str) -> CommandResult { CommandResult { stdout: "{text}\n" } }

pub fn refuses(reason: Str) -> CommandResult {
  CommandResult { exit_code: 2, stderr: "tonemarks: {reason}\n" }
}

test "unreadable messages are reported, and the rest are used" with scenarios {
  with_tool(() => {
    ran = run_command("list testdata/damaged/kinds.mbox")
    expect ran.exit_code == 1 and ran.stdout.lines().size == 2 and ran.stderr.lines().size == 4
    expect ran.stderr.contains("message 3 was left out, because its base64 is damaged")
  })
}

test "a source that isn't mail stops the run" with scenarios {
  command = each("list", "cards")
  with_tool(() => {
    expect run_command("{command} testdata/family.mbox testdata/sources/notes.txt")
      == refuses("testdata/sources/notes.txt: it isn't an mbox file or a message")
  })
}

test "options select messages, which keep their numbers" with scenarios {
  with_tool(() => {
    expect run_command("list testdata/family.mbox --from baba --from tunde --pick 1-2")
      == prints("""
        No.  Marked  Unmarked  Date        From                     Subject
          2       4         0  2026-04-02  Bàbá <baba@example.org>  Oko
        """)
    expect run_command("list testdata/damaged/kinds.mbox --pick 5").exit_code == 0
  })
}

test "a selection that can't be met is refused" with scenarios {
  with_tool(() => {
    list = "list testdata/family.mbox"
    expect run_command("{list} --subject taxes") == refuses("no messages were selected")
    expect run_command("{list} --pick 2-4") == refuses("there's no message 4")
    expect run_command("{list} --pick x") == refuses("--pick takes message numbers, such as 1,3-5")
  })
}

test "a message that isn't selected gives no spellings" with scenarios {
  with_tool(() => {
    expect run_command("lookup owo testdata/family.mbox --from mama")
      == prints("  owo: no spelling in the marked mail")
  })
}

test "repeated picks add up, as far as the last message" with scenarios {
  with_tool(() => {
    listed = run_command("list testdata/family.mbox --pick 1 --pick 3").stdout
    expect listed.lines()[1..].map(line => copy line[..3]) == ["  1", "  3"]
  })
}

test "no command prints anything from a message that isn't selected" with scenarios {
  command = each("list", "read", "lookup 'owo oko'", "cards", "cards --csv", "questions")
  with_tool(() => {
    everything = run_command("{command} testdata/family.mbox").stdout
    ran = run_command("{command} testdata/family.mbox --pick 1,3")
    traces = ["message 2", "baba@example.org", "ọkọ́", "ọwọ́"]
    expect traces.any(trace => everything.contains(trace))
    expect ran.exit_code == 0 and not traces.any(trace => ran.stdout.contains(trace))
  })
}

test "no command prints the mail's control characters" with scenarios {
  command = each("list", "read", "lookup baba", "cards", "cards --csv", "questions", "letters")
  with_tool(() => {
    printed = run_command("{command} testdata/control-characters/hostile.mbox").stdout
    expect printed.contains("\u{fffd}")
    expect not printed.contains("\u{1b}") and not printed.contains("\u{202e}")
  })
}

test "a reader that gives no answer stops the run" with scenarios {
  MailReader.read.answer_next(:malformed)
  with_tool(() => {
    expect run_command("list testdata/family.mbox")
      == refuses("testdata/family.mbox: the mail reader gave no answer")
  })
}

test "direction marks don't spoil an answer, a sentence's end or a sender" with scenarios {
  with_tool(() => {
    expect run_command("cards testdata/control-characters/direction-in-body.eml") == prints("""
      Put the marks on each word in brackets.

        1. [Baba] ra oko tuntun.
        2. Baba ra [oko] tuntun.

      Answers

        1. Bàbá
           Bàbá ra ọkọ̀ tuntun.
           message 1, from mama@example.org
        2. ọkọ̀
           Bàbá ra ọkọ̀ tuntun.
           message 1, from mama@example.org
      """)
    expect run_command("list testdata/control-characters/direction-in-sender.eml") == prints("""
      No.  Marked  Unmarked  Date  From                     Subject
        1       1         1  -     Mama <mama@example.org>  News
      """)
  })
}

test "a message in an unknown transfer encoding is reported and left out" with scenarios {
  with_tool(() => {
    ran = run_command("list testdata/decoding/transfer-labels")
    expect ran.exit_code == 1
    expect ran.stderr
      == "tonemarks: message 1 was left out, because its transfer encoding, 'quoted_printable', "
        + "is unknown\n"
    expect ran.stdout == """
      No.  Marked  Unmarked  Date  From               Subject
        2       1         0  -     tunde@example.org  News

      """
  })
}

test "a reply that isn't selected answers nothing" with scenarios {
  with_tool(() => {
    mail = "testdata/answers/answered.mbox --pick 1-2"
    expect not run_command("read {mail}").stdout.contains("Settled")
    expect run_command("letters {mail}").stdout.contains("> Baba ti ra oko tuntun.\n")
  })
}

test "trust neither brings back a message nor leaves one out" with scenarios {
  with_tool(() => {
    expect run_command("lookup 'ata lo' --pick 2-3 --trust mama testdata/trust/picked.mbox")
      == prints("""
          ata: no spelling in the marked mail
          lo
            1. lọ  (seen 1 time)
               Bàbá ti lọ. [message 2]
            2. lò  (seen 1 time)
               Mo lò ó. [message 3]
        """)
  })
}

test "--trust with no text is refused, as --from is" with scenarios {
  with_tool(() => {
    expect run_command("list testdata/trust/counted.mbox --trust")
      == refuses("--trust needs a value after it: TEXT (see --help)")
  })
}

test "every command has --trust in its help, and a text that matches nobody changes nothing"
    with scenarios {
  command = each("list", "read", "lookup de", "cards", "questions", "letters")
  with_tool(() => {
    expect run_command("{command} --help").stdout.contains("--trust TEXT")

    ran = run_command("{command} testdata/trust/counted.mbox --trust nobody")
    expect ran.exit_code == 0 and ran == run_command("{command} testdata/trust/counted.mbox")
  })
}

test "a word whose tone was typed after its vowel is no spelling, and gives no card"
    with scenarios {
  with_tool(() => {
    expect run_command("lookup \"oko ale n'ile\" testdata/skipped-words/late-tones.mbox")
      == prints("""
          oko: no spelling in the marked mail
          ale: no spelling in the marked mail
          n'ile
            1. n`ílé  (seen 1 time)
               Bàbá wà n`ílé. [message 2]
        """)
    rows = run_command("cards --csv testdata/skipped-words/late-tones.mbox").stdout
      .lines()
      .map(row => copy row)
    expect rows.filter_map(row => row.split('"').get(3)).sorted()
      == ["Bàbá", "n`ílé", "ní", "wà", "Ìbàdàn"]
  })
}

fn garbled(number: Int) -> Text {
  "tonemarks: message {number} was left out, because its marked letters are garbled\n"
}

test "UTF-8 that can only be decoded as Latin-1 is reported, and gives no spelling" with scenarios {
  with_tool(() => {
    ran = run_command("lookup 'ba de' testdata/garbled/footer.mbox")
    expect ran.exit_code == 1 and ran.stderr == garbled(1)
    expect ran.stdout == """
        ba: no spelling in the marked mail
        de
          1. dé  (seen 1 time)
             Bàbá ti dé. [message 2]

      """
  })
}

test "text that was sent garbled is reported, but a quote of it or true Latin-1 isn't"
    with scenarios {
  with_tool(() => {
    ran = run_command("list testdata/garbled/kinds.mbox")
    expect ran.exit_code == 1 and ran.stderr == garbled(1) + garbled(4)
    expect ran.stdout == """
      No.  Marked  Unmarked  Date  From                    Subject
        2       1         0  -     Màmá <iya@example.org>  Quoted
        3       1         0  -     Màmá <iya@example.org>  Latin

      """
    expect run_command("list testdata/garbled/kinds.mbox --pick 2-3").exit_code == 0
  })
}

test "no command answers from a source that has changed" with scenarios {
  command = each("list", "read", "lookup oko", "cards", "questions", "letters")
  source = each("testdata/family.mbox", "testdata/damaged/kinds.mbox", "testdata/sources/maildir")
  MailReader.stamp.answer_next(each(:ok("another stamp"), :failed(CantOpen { reason: "gone" })))
  with_tool(() => {
    expect run_command("{command} {source} testdata/decoding/latin-1.eml")
      == refuses("{source}: it changed while it was read, so try again")
  })
}

test "list reads each kind of source, and leaves out a copy that's in another" with scenarios {
  with_tool(() => {
    top = "testdata/sources/each-kind"
    expect run_command("list {top}/a.mbox {top}/box {top}/saved") == prints("""
      No.  Marked  Unmarked  Date        From                    Subject
        1       1         0  2026-03-14  Màmá <iya@example.org>  Car
        2       0         1  -           tunde@example.org       Farm
        4       0         2  -           tunde@example.org       Money
        5       1         0  -           Màmá <iya@example.org>  Hoe
      """)
  })
}

test "lookup counts only the messages that match both the sender and the subject" with scenarios {
  with_tool(() => {
    mail = "testdata/selection/senders-and-subjects.mbox"
    expect run_command("lookup 'fi oko' --from MAMA --subject ile {mail}") == prints("""
        fi
          1. fi  (seen 1 time, 1 before oko)
             Mo fi ọkọ́ ṣiṣẹ́. [message 1]
        oko
          1. ọkọ́  (seen 1 time, 1 after fi)
             Mo fi ọkọ́ ṣiṣẹ́. [message 1]
          2. ọkọ̀  (seen 2 times)
             Bàbá ra ọkọ̀ tuntun. [message 1]
      """)
  })
}

test "a garbled letter is reported even if it's in entities, at the end of the text"
    with scenarios {
  with_tool(() => {
    ran = run_command("list testdata/garbled/entities")
    expect ran.exit_code == 1 and ran.stderr == garbled(1)
    expect ran.stdout == """
      No.  Marked  Unmarked  Date  From               Subject
        2       0         1  -     tunde@example.org  Farm

      """
  })
}
