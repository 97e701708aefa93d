// What `read` prints: the open words, then those that replies settle, and then both with `--trust`.
import server/scenarios { run_command }
import ../main { prints, refuses, with_tool }

test "read goes through the unmarked sentences" with scenarios {
  with_tool(() => {
    read = "read testdata/family.mbox testdata/sources/maildir"
    expect run_command(read).stdout.lines().filter(line => line.size > 0 and line[0] != ' ') == [
      "Baba ti ra oko tuntun. [message 3]",
      "A maa lo si oko ni ola. [message 3]",
      "Mu owo wa fun iyawo mi. [message 3]",
      "Baba [message 4]",
    ]
    expect run_command("{read} --message 4") == prints("""
      Baba [message 4]
        Baba
          1. Bàbá  (seen 2 times)
             Bàbá ra ọkọ̀ tuntun ní Ìbàdàn. [message 1]
      """)
    expect run_command("{read} -m 1") == prints("There are no unmarked Yoruba sentences to read.")
    expect run_command("{read} -m 3 --pick 1")
      == refuses("message 3 isn't among those that were selected and readable")
  })
}

test "read shows a sentence's settled words, from answers typed between the quotes" with scenarios {
  with_tool(() => {
    expect run_command("read testdata/answers/answered.mbox") == prints("""
      Baba ti ra oko tuntun. [message 2]
        Settled by Tunde <tunde@example.org>: Bàbá, ti, ra, ọkọ̀, tuntun
          Bàbá ti ra ọkọ̀ tuntun! [message 3]

      A maa lo si oko ni ola. [message 2]
        Settled by Tunde <tunde@example.org>: A, máa, lọ, sí, oko, ní, ọ̀la
          A máa lọ sí oko ní ọ̀la. [message 3]
      """)
  })
}

test "read leaves a word open while the answers disagree" with scenarios {
  with_tool(() => {
    expect run_command("read testdata/answers/disagreeing.mbox") == prints("""
      Mo ri oko naa. [message 1]
        Settled by mama@example.org: Mo, rí, náà
          Mo rí ọkọ̀ náà. [message 2]
        oko
          1. ọkọ̀  (seen 1 time, 1 between ri and naa)
             Mo rí ọkọ̀ náà. [message 2]
          2. ọkọ́  (seen 1 time, 1 between ri and naa)
             Mo rí ọkọ́ náà. [message 3]
      """)
  })
}

test "read credits each answer with its own words, in the mail's order" with scenarios {
  with_tool(() => {
    expect run_command("read --message 1 testdata/answers/own-writer.mbox") == prints("""
      Mo ri oko naa. [message 1]
        Settled by mama@example.org: Mo, rí, náà
          Mo rí ọkọ̀ náà. [message 2]
        Settled by TUNDE@example.org: ọkọ́
          Mo ri ọkọ́ naa. [message 3]
      """)
  })
}

test "a sentence that drops a mark or has no tone settles nothing" with scenarios {
  with_tool(() => {
    expect run_command("read --message 1 testdata/answers/dropped-marks.mbox") == prints("""
      Mo ri ọkọ. [message 1]
        Mo
          1. Mo  (seen 1 time, 1 before ri)
             Mo rí òkò. [message 2]
        ri
          1. rí  (seen 1 time, 1 between mo and oko)
             Mo rí òkò. [message 2]
        ọkọ: no spelling in the marked mail

      Mo ra eja. [message 1]
        Mo
          1. Mo  (seen 1 time)
             Mo rí òkò. [message 2]
        ra: no spelling in the marked mail
        eja: no spelling in the marked mail
      """)
  })
}

test "an answer that ends in an emoji settles its sentence" with scenarios {
  with_tool(() => {
    expect run_command("read testdata/stops/answer.mbox") == prints("""
      Mo ri oko naa. [message 1]
        Settled by tunde@example.org: Mo, rí, ọkọ̀, náà
          Mo rí ọkọ̀ náà.🙏 [message 2]
      """)
  })
}

test "a trusted sentence teaches its bare words, and isn't read as unmarked" with scenarios {
  with_tool(() => {
    expect run_command("read --trust mama testdata/trust/market.mbox") == prints("""
      Mo ra ata. [message 2]
        Mo
          1. Mo  (seen 1 time)
             Mo fẹ́ ra ata. [message 1]
        ra
          1. ra  (seen 1 time, 1 before ata)
             Mo fẹ́ ra ata. [message 1]
        ata
          1. ata  (seen 1 time, 1 after ra)
             Mo fẹ́ ra ata. [message 1]
      """)
  })
}

test "a trusted answer settles the whole sentence" with scenarios {
  with_tool(() => {
    expect run_command("read --trust mama testdata/trust/answer.mbox") == prints("""
      Mo ti de. [message 1]
        Settled by Màmá <iya@example.org>: Mo, ti, dé
          Mo ti dé. [message 2]
      """)
  })
}

test "a trusted answer with no tone settles nothing, and is itself read as unmarked"
    with scenarios {
  with_tool(() => {
    expect run_command("read --trust mama testdata/trust/toneless.mbox") == prints("""
      Mo ra eja. [message 1]
        Mo: no spelling in the marked mail
        ra: no spelling in the marked mail
        eja: no spelling in the marked mail

      Mo ra ẹja. [message 2]
        Mo: no spelling in the marked mail
        ra: no spelling in the marked mail
        ẹja: no spelling in the marked mail

      Mo ra ata. [message 2]
        Mo: no spelling in the marked mail
        ra: no spelling in the marked mail
        ata: no spelling in the marked mail
      """)
  })
}

test "a trusted writer's reply settles her own unmarked sentence" with scenarios {
  with_tool(() => {
    expect run_command("read --trust mama testdata/trust/own-answer.mbox") == prints("""
      Mo ri oko naa. [message 1]
        Settled by Màmá <iya@example.org>: Mo, rí, ọkọ̀, náà
          Mo rí ọkọ̀ náà. [message 2]

      Ra oko. [message 1]
        Ra: no spelling in the marked mail
        oko
          1. ọkọ̀  (seen 1 time)
             Mo rí ọkọ̀ náà. [message 2]
      """)
  })
}
