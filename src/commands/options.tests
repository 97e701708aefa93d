// The options that every command takes: `--from`, `--subject`, `--pick` and `--trust`. What trust
// does to one command's answer is with that command's tests.
import server/scenarios { run_command }
import ../main { prints, refuses, with_tool }

test "options select messages, which keep their numbers" with scenarios {
  with_tool(() => {
    expect run_command("list testdata/family.mbox --from baba --from tunde --pick 1-2")
      == prints("""
        No.  Marked  Unmarked  Date        From                     Subject
          2       4         0  2026-04-02  Bàbá <baba@example.org>  Oko
        """)
    expect run_command("list testdata/damaged/kinds.mbox --pick 5").exit_code == 0
  })
}

test "repeated picks add up, as far as the last message" with scenarios {
  with_tool(() => {
    listed = run_command("list testdata/family.mbox --pick 1 --pick 3").stdout
    expect listed.lines()[1..].map(line => copy line[..3]) == ["  1", "  3"]
  })
}

test "a selection that can't be met is refused" with scenarios {
  with_tool(() => {
    list = "list testdata/family.mbox"
    expect run_command("{list} --subject taxes") == refuses("no messages were selected")
    expect run_command("{list} --pick 2-4") == refuses("there's no message 4")
    expect run_command("{list} --pick x") == refuses("--pick takes message numbers, such as 1,3-5")
  })
}

test "a message that isn't selected gives no spellings" with scenarios {
  with_tool(() => {
    expect run_command("lookup owo testdata/family.mbox --from mama")
      == prints("  owo: no spelling in the marked mail")
  })
}

test "lookup counts only the messages that match both the sender and the subject" with scenarios {
  with_tool(() => {
    mail = "testdata/selection/senders-and-subjects.mbox"
    expect run_command("lookup 'fi oko' --from MAMA --subject ile {mail}") == prints("""
        fi
          1. fi  (seen 1 time, 1 before oko)
             Mo fi ọkọ́ ṣiṣẹ́. [message 1]
        oko
          1. ọkọ́  (seen 1 time, 1 after fi)
             Mo fi ọkọ́ ṣiṣẹ́. [message 1]
          2. ọkọ̀  (seen 2 times)
             Bàbá ra ọkọ̀ tuntun. [message 1]
      """)
  })
}

test "a reply that isn't selected answers nothing" with scenarios {
  with_tool(() => {
    mail = "testdata/answers/answered.mbox --pick 1-2"
    expect not run_command("read {mail}").stdout.contains("Settled")
    expect run_command("letters {mail}").stdout.contains("> Baba ti ra oko tuntun.\n")
  })
}

test "no command prints anything from a message that isn't selected" with scenarios {
  command = each("list", "read", "lookup 'owo oko'", "cards", "cards --csv", "questions")
  with_tool(() => {
    everything = run_command("{command} testdata/family.mbox").stdout
    ran = run_command("{command} testdata/family.mbox --pick 1,3")
    traces = ["message 2", "baba@example.org", "ọkọ́", "ọwọ́"]
    expect traces.any(trace => everything.contains(trace))
    expect ran.exit_code == 0 and not traces.any(trace => ran.stdout.contains(trace))
  })
}

test "every command has --trust in its help, and a text that matches nobody changes nothing"
    with scenarios {
  command = each("list", "read", "lookup de", "cards", "questions", "letters")
  with_tool(() => {
    expect run_command("{command} --help").stdout.contains("--trust TEXT")

    ran = run_command("{command} testdata/trust/counted.mbox --trust nobody")
    expect ran.exit_code == 0 and ran == run_command("{command} testdata/trust/counted.mbox")
  })
}

test "--trust with no text is refused, as --from is" with scenarios {
  with_tool(() => {
    expect run_command("list testdata/trust/counted.mbox --trust")
      == refuses("--trust needs a value after it: TEXT (see --help)")
  })
}

test "trust neither brings back a message nor leaves one out" with scenarios {
  with_tool(() => {
    expect run_command("lookup 'ata lo' --pick 2-3 --trust mama testdata/trust/picked.mbox")
      == prints("""
          ata: no spelling in the marked mail
          lo
            1. lọ  (seen 1 time)
               Bàbá ti lọ. [message 2]
            2. lò  (seen 1 time)
               Mo lò ó. [message 3]
        """)
  })
}
