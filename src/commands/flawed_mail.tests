// What the commands do with mail that's damaged or garbled, or has stray characters in it.
import server/scenarios { run_command }
import ../main { prints, with_tool }

test "unreadable messages are reported, and the rest are used" with scenarios {
  with_tool(() => {
    ran = run_command("list testdata/damaged/kinds.mbox")
    expect ran.exit_code == 1 and ran.stdout.lines().size == 2 and ran.stderr.lines().size == 4
    expect ran.stderr.contains("message 3 was left out, because its base64 is damaged")
  })
}

test "a message in an unknown transfer encoding is reported and left out" with scenarios {
  with_tool(() => {
    ran = run_command("list testdata/decoding/transfer-labels")
    expect ran.exit_code == 1
    expect ran.stderr
      == "tonemarks: message 1 was left out, because its transfer encoding, 'quoted_printable', "
        + "is unknown\n"
    expect ran.stdout == """
      No.  Marked  Unmarked  Date  From               Subject
        2       1         0  -     tunde@example.org  News

      """
  })
}

fn garbled(number: Int) -> Text {
  "tonemarks: message {number} was left out, because its marked letters are garbled\n"
}

test "UTF-8 that can only be decoded as Latin-1 is reported, and gives no spelling" with scenarios {
  with_tool(() => {
    ran = run_command("lookup 'ba de' testdata/garbled/footer.mbox")
    expect ran.exit_code == 1 and ran.stderr == garbled(1)
    expect ran.stdout == """
        ba: no spelling in the marked mail
        de
          1. dé  (seen 1 time)
             Bàbá ti dé. [message 2]

      """
  })
}

test "text that was sent garbled is reported, but a quote of it or true Latin-1 isn't"
    with scenarios {
  with_tool(() => {
    ran = run_command("list testdata/garbled/kinds.mbox")
    expect ran.exit_code == 1 and ran.stderr == garbled(1) + garbled(4)
    expect ran.stdout == """
      No.  Marked  Unmarked  Date  From                    Subject
        2       1         0  -     Màmá <iya@example.org>  Quoted
        3       1         0  -     Màmá <iya@example.org>  Latin

      """
    expect run_command("list testdata/garbled/kinds.mbox --pick 2-3").exit_code == 0
  })
}

test "a garbled letter is reported even if it's in entities, at the end of the text"
    with scenarios {
  with_tool(() => {
    ran = run_command("list testdata/garbled/entities")
    expect ran.exit_code == 1 and ran.stderr == garbled(1)
    expect ran.stdout == """
      No.  Marked  Unmarked  Date  From               Subject
        2       0         1  -     tunde@example.org  Farm

      """
  })
}

test "a word whose tone was typed after its vowel is no spelling, and gives no card"
    with scenarios {
  with_tool(() => {
    expect run_command("lookup \"oko ale n'ile\" testdata/skipped-words/late-tones.mbox")
      == prints("""
          oko: no spelling in the marked mail
          ale: no spelling in the marked mail
          n'ile
            1. n`ílé  (seen 1 time)
               Bàbá wà n`ílé. [message 2]
        """)
    rows = run_command("cards --csv testdata/skipped-words/late-tones.mbox").stdout
      .lines()
      .map(row => copy row)
    expect rows.filter_map(row => row.split('"').get(3)).sorted()
      == ["Bàbá", "n`ílé", "ní", "wà", "Ìbàdàn"]
  })
}

test "direction marks don't spoil an answer, a sentence's end or a sender" with scenarios {
  with_tool(() => {
    expect run_command("cards testdata/control-characters/direction-in-body.eml") == prints("""
      Put the marks on each word in brackets.

        1. [Baba] ra oko tuntun.
        2. Baba ra [oko] tuntun.

      Answers

        1. Bàbá
           Bàbá ra ọkọ̀ tuntun.
           message 1, from mama@example.org
        2. ọkọ̀
           Bàbá ra ọkọ̀ tuntun.
           message 1, from mama@example.org
      """)
    expect run_command("list testdata/control-characters/direction-in-sender.eml") == prints("""
      No.  Marked  Unmarked  Date  From                     Subject
        1       1         1  -     Mama <mama@example.org>  News
      """)
  })
}

test "no command prints the mail's control characters" with scenarios {
  command = each("list", "read", "lookup baba", "cards", "cards --csv", "questions", "letters")
  with_tool(() => {
    printed = run_command("{command} testdata/control-characters/hostile.mbox").stdout
    expect printed.contains("\u{fffd}")
    expect not printed.contains("\u{1b}") and not printed.contains("\u{202e}")
  })
}
