// These tests run the real main on a simulated machine, with the real Python reading testdata/.
import server/scenarios { CommandResult, run_command }
import ./mail_reader { CantOpen }

fn with_tool(scene: fn()) { scenarios.run(main, autostart: false, scene) }

fn prints(text: Str) -> CommandResult { CommandResult { stdout: "{text}\n" } }

fn refuses(reason: Str) -> CommandResult {
  CommandResult { exit_code: 2, stderr: "tonemarks: {reason}\n" }
}

test "list numbers the messages through all of the sources" with scenarios {
  with_tool(() => {
    expect run_command("list testdata/family.mbox testdata/sources/maildir") == prints("""
      No.  Marked  Unmarked  Date        From                       Subject
        1       5         0  2026-03-14  Màmá <mama@example.org>    Ìròyìn ilé
        2       4         0  2026-04-02  Bàbá <baba@example.org>    Oko
        3       0         3  2026-05-09  Tunde <tunde@example.org>  Weekend
        4       0         1  -           mama@example.org           First
        5       0         1  -           mama@example.org           Second
      """)
  })
}

test "unreadable messages are reported, and the rest are used" with scenarios {
  with_tool(() => {
    ran = run_command("list testdata/damaged/kinds.mbox")
    expect ran.exit_code == 1 and ran.stdout.lines().size == 2 and ran.stderr.lines().size == 4
    expect ran.stderr.contains("message 3 was left out, because its base64 is damaged")
  })
}

test "a source that isn't mail stops the run" with scenarios {
  command = each("list", "cards")
  with_tool(() => {
    expect run_command("{command} testdata/family.mbox testdata/sources/notes.txt")
      == refuses("testdata/sources/notes.txt: it isn't an mbox file or a message")
  })
}

test "options select messages, which keep their numbers" with scenarios {
  with_tool(() => {
    expect run_command("list testdata/family.mbox --from baba --from tunde --pick 1-2")
      == prints("""
        No.  Marked  Unmarked  Date        From                     Subject
          2       4         0  2026-04-02  Bàbá <baba@example.org>  Oko
        """)
    expect run_command("list testdata/damaged/kinds.mbox --pick 5").exit_code == 0
  })
}

test "a selection that can't be met is refused" with scenarios {
  with_tool(() => {
    list = "list testdata/family.mbox"
    expect run_command("{list} --subject taxes") == refuses("no messages were selected")
    expect run_command("{list} --pick 2-4") == refuses("there's no message 4")
    expect run_command("{list} --pick x") == refuses("--pick takes message numbers, such as 1,3-5")
  })
}

test "lookup ranks spellings, and shows a sentence for each" with scenarios {
  with_tool(() => {
    expect run_command("lookup 'fi oko yen' testdata/family.mbox") == prints("""
        fi
          1. fi  (seen 1 time, 1 before oko)
             Mo fi ọkọ́ ṣiṣẹ́ títí di alẹ́. [message 2]
        oko
          1. ọkọ́  (seen 1 time, 1 after fi)
             Mo fi ọkọ́ ṣiṣẹ́ títí di alẹ́. [message 2]
          2. ọkọ̀  (seen 2 times)
             Bàbá ra ọkọ̀ tuntun ní Ìbàdàn. [message 1]
          3. oko  (seen 2 times)
             Ó máa wa ọkọ̀ náà lọ sí oko ní ọ̀la. [message 1]
          4. Ọkọ  (seen 1 time)
             Ọkọ Bísí ti dé láti Èkó. [message 1]
        yen: no spelling in the marked mail
      """)
    expect run_command("lookup ... testdata/family.mbox")
      == refuses("the phrase has no words in it")
  })
}

test "a message that isn't selected gives no spellings" with scenarios {
  with_tool(() => {
    expect run_command("lookup owo testdata/family.mbox --from mama")
      == prints("  owo: no spelling in the marked mail")
  })
}

test "read goes through the unmarked sentences" with scenarios {
  with_tool(() => {
    read = "read testdata/family.mbox testdata/sources/maildir"
    expect run_command(read).stdout.lines().filter(line => line.size > 0 and line[0] != ' ') == [
      "Baba ti ra oko tuntun. [message 3]",
      "A maa lo si oko ni ola. [message 3]",
      "Mu owo wa fun iyawo mi. [message 3]",
      "Baba [message 4]",
    ]
    expect run_command("{read} --message 4") == prints("""
      Baba [message 4]
        Baba
          1. Bàbá  (seen 2 times)
             Bàbá ra ọkọ̀ tuntun ní Ìbàdàn. [message 1]
      """)
    expect run_command("{read} -m 1") == prints("There are no unmarked Yoruba sentences to read.")
    expect run_command("{read} -m 3 --pick 1")
      == refuses("message 3 isn't among those that were selected and readable")
  })
}

test "cards come as a sheet or as CSV" with scenarios {
  with_tool(() => {
    expect run_command("cards testdata/family.mbox -n 2") == prints("""
      Put the marks on each word in brackets.

        1. Baba ra [oko] tuntun ni Ibadan.
        2. [Oko] Bisi ti de lati Eko.

      Answers

        1. ọkọ̀
           Bàbá ra ọkọ̀ tuntun ní Ìbàdàn.
           message 1, from Màmá <mama@example.org>, 2026-03-14
        2. Ọkọ
           Ọkọ Bísí ti dé láti Èkó.
           message 1, from Màmá <mama@example.org>, 2026-03-14
      """)
    expect run_command("cards testdata/family.mbox -n 1 --csv --from baba").stdout
      == `"Mo fi [oko] sise titi di ale.","ọkọ́","Mo fi ọkọ́ ṣiṣẹ́ títí di alẹ́.",`
        + "\"message 2, from Bàbá <baba@example.org>, 2026-04-02\"\r\n"
    expect run_command("cards testdata/family.mbox --from tunde")
      == prints("There are no marked sentences to make cards from.")
    expect run_command("cards testdata/family.mbox -n 0").exit_code == 2
  })
}

test "questions name who to ask, and show each spelling's sentence" with scenarios {
  with_tool(() => {
    asked =
      run_command("questions testdata/family.mbox").stdout.split_text("\n\n").map(each => copy each)
    expect asked[2] == """
      3. Ask Tunde <tunde@example.org> about "owo"
        Mu owo wa fun iyawo mi. [message 3]
        Is it one of these, or another word?
          1. Owó  (seen 1 time)
             Owó ọjà ti pọ̀ jù. [message 2]
          2. ọwọ́  (seen 1 time)
             Fọ ọwọ́ rẹ kí o tó jẹun. [message 2]
      """
    expect asked[6] == """
      7. Ask Tunde <tunde@example.org> about "iyawo"
        Mu owo wa fun iyawo mi. [message 3]
        How is it marked, and what does it mean?
      """
    expect run_command("questions testdata/family.mbox --pick 1")
      == prints("There's nothing to ask.")
  })
}

test "repeated picks add up, as far as the last message" with scenarios {
  with_tool(() => {
    listed = run_command("list testdata/family.mbox --pick 1 --pick 3").stdout
    expect listed.lines()[1..].map(line => copy line[..3]) == ["  1", "  3"]
  })
}

test "no command prints anything from a message that isn't selected" with scenarios {
  command = each("list", "read", "lookup 'owo oko'", "cards", "cards --csv", "questions")
  with_tool(() => {
    everything = run_command("{command} testdata/family.mbox").stdout
    ran = run_command("{command} testdata/family.mbox --pick 1,3")
    traces = ["message 2", "baba@example.org", "ọkọ́", "ọwọ́"]
    expect traces.any(trace => everything.contains(trace))
    expect ran.exit_code == 0 and not traces.any(trace => ran.stdout.contains(trace))
  })
}

test "no command prints the mail's control characters" with scenarios {
  command = each("list", "read", "lookup baba", "cards", "cards --csv", "questions", "letters")
  with_tool(() => {
    printed = run_command("{command} testdata/control-characters/hostile.mbox").stdout
    expect printed.contains("\u{fffd}")
    expect not printed.contains("\u{1b}") and not printed.contains("\u{202e}")
  })
}

test "a reader that gives no answer stops the run" with scenarios {
  MailReader.read.answer_next(:malformed)
  with_tool(() => {
    expect run_command("list testdata/family.mbox")
      == refuses("testdata/family.mbox: the mail reader gave no answer")
  })
}

test "direction marks don't spoil an answer, a sentence's end or a sender" with scenarios {
  with_tool(() => {
    expect run_command("cards testdata/control-characters/direction-in-body.eml") == prints("""
      Put the marks on each word in brackets.

        1. [Baba] ra oko tuntun.
        2. Baba ra [oko] tuntun.

      Answers

        1. Bàbá
           Bàbá ra ọkọ̀ tuntun.
           message 1, from mama@example.org
        2. ọkọ̀
           Bàbá ra ọkọ̀ tuntun.
           message 1, from mama@example.org
      """)
    expect run_command("list testdata/control-characters/direction-in-sender.eml") == prints("""
      No.  Marked  Unmarked  Date  From                     Subject
        1       1         1  -     Mama <mama@example.org>  News
      """)
  })
}

test "a message in an unknown transfer encoding is reported and left out" with scenarios {
  with_tool(() => {
    ran = run_command("list testdata/decoding/transfer-labels")
    expect ran.exit_code == 1
    expect ran.stderr
      == "tonemarks: message 1 was left out, because its transfer encoding, 'quoted_printable', "
        + "is unknown\n"
    expect ran.stdout == """
      No.  Marked  Unmarked  Date  From               Subject
        2       1         0  -     tunde@example.org  News

      """
  })
}

test "a hurried sentence in a marked letter is asked about" with scenarios {
  with_tool(() => {
    expect run_command("questions testdata/partly-marked/hurried") == prints("""
      1. Ask mama@example.org about "Mo" (in doubt in 2 places)
        Mo lo si oja pelu ọmọ. [message 1]
        How is it marked, and what does it mean?

      2. Ask mama@example.org about "oja" (in doubt in 2 places)
        Mo lo si oja pelu ọmọ. [message 1]
        How is it marked, and what does it mean?

      3. Ask mama@example.org about "pelu"
        Mo lo si oja pelu ọmọ. [message 1]
        How is it marked, and what does it mean?

      4. Ask mama@example.org about "ọmọ"
        Mo lo si oja pelu ọmọ. [message 1]
        How is it marked, and what does it mean?
      """)
  })
}

test "a sentence with underdots alone gives no card" with scenarios {
  with_tool(() => {
    expect run_command("cards testdata/partly-marked/underdots-alone.eml") == prints("""
      Put the marks on each word in brackets.

        1. [Mama] ti de ni ana.
        2. Mama ti [de] ni ana.
        3. Mama ti de [ni] ana.
        4. Mama ti de ni [ana].
        5. [Baba] ra eja.
        6. Baba ra [eja].

      Answers

        1. Màmá
           Màmá ti dé ní àná.
           message 1, from mama@example.org
        2. dé
           Màmá ti dé ní àná.
           message 1, from mama@example.org
        3. ní
           Màmá ti dé ní àná.
           message 1, from mama@example.org
        4. àná
           Màmá ti dé ní àná.
           message 1, from mama@example.org
        5. Bàbá
           Bàbá ra ẹja.
           message 1, from mama@example.org
        6. ẹja
           Bàbá ra ẹja.
           message 1, from mama@example.org
      """)
  })
}

test "a tone on a later name doesn't make spellings of the other words" with scenarios {
  with_tool(() => {
    expect run_command("lookup ọkọ testdata/partly-marked/tone-on-a-name.eml") == prints("""
        ọkọ
          1. ọkọ̀  (seen 1 time)
             Bàbá ra ọkọ̀ tuntun ní àná. [message 1]
      """)
  })
}

test "each way of typing an underdot is one spelling, shown as it was written" with scenarios {
  with_tool(() => {
    expect run_command("lookup ṣe testdata/underdots/kinds.eml") == prints("""
        ṣe
          1. Şé  (seen 4 times)
             Şé o ti dé? [message 1]
          2. şe  (seen 1 time)
             Kí ni o şe ní àná? [message 1]
      """)
  })
}

test "two ways of typing an underdot don't cancel each other's cards" with scenarios {
  with_tool(() => {
    expect run_command("cards testdata/underdots/ogonek") == prints("""
      Put the marks on each word in brackets.

        1. Mo [ri] omo naa.
        2. Mo ri [omo] naa.
        3. Mo ri omo [naa].

      Answers

        1. rí
           Mo rí ǫmǫ náà.
           message 1, from mama@example.org
        2. ǫmǫ
           Mo rí ǫmǫ náà.
           message 1, from mama@example.org
        3. náà
           Mo rí ǫmǫ náà.
           message 1, from mama@example.org
      """)
  })
}

test "read shows a sentence's settled words, from answers typed between the quotes" with scenarios {
  with_tool(() => {
    expect run_command("read testdata/answers/answered.mbox") == prints("""
      Baba ti ra oko tuntun. [message 2]
        Settled by Tunde <tunde@example.org>: Bàbá, ti, ra, ọkọ̀, tuntun
          Bàbá ti ra ọkọ̀ tuntun! [message 3]

      A maa lo si oko ni ola. [message 2]
        Settled by Tunde <tunde@example.org>: A, máa, lọ, sí, oko, ní, ọ̀la
          A máa lọ sí oko ní ọ̀la. [message 3]
      """)
  })
}

test "read leaves a word open while the answers disagree" with scenarios {
  with_tool(() => {
    expect run_command("read testdata/answers/disagreeing.mbox") == prints("""
      Mo ri oko naa. [message 1]
        Settled by mama@example.org: Mo, rí, náà
          Mo rí ọkọ̀ náà. [message 2]
        oko
          1. ọkọ̀  (seen 1 time, 1 between ri and naa)
             Mo rí ọkọ̀ náà. [message 2]
          2. ọkọ́  (seen 1 time, 1 between ri and naa)
             Mo rí ọkọ́ náà. [message 3]
      """)
  })
}

test "read credits each answer with its own words, in the mail's order" with scenarios {
  with_tool(() => {
    expect run_command("read --message 1 testdata/answers/own-writer.mbox") == prints("""
      Mo ri oko naa. [message 1]
        Settled by mama@example.org: Mo, rí, náà
          Mo rí ọkọ̀ náà. [message 2]
        Settled by TUNDE@example.org: ọkọ́
          Mo ri ọkọ́ naa. [message 3]
      """)
  })
}

test "a sentence that drops a mark or has no tone settles nothing" with scenarios {
  with_tool(() => {
    expect run_command("read --message 1 testdata/answers/dropped-marks.mbox") == prints("""
      Mo ri ọkọ. [message 1]
        Mo
          1. Mo  (seen 1 time, 1 before ri)
             Mo rí òkò. [message 2]
        ri
          1. rí  (seen 1 time, 1 between mo and oko)
             Mo rí òkò. [message 2]
        ọkọ: no spelling in the marked mail

      Mo ra eja. [message 1]
        Mo
          1. Mo  (seen 1 time)
             Mo rí òkò. [message 2]
        ra: no spelling in the marked mail
        eja: no spelling in the marked mail
      """)
  })
}

test "questions pass over a settled place, but not the same word in another sentence"
    with scenarios {
  with_tool(() => {
    expect run_command("questions testdata/answers/one-of-two.mbox") == prints("""
      1. Ask Tunde <tunde@example.org> about "oko"
        Mo ri oko re. [message 1]
        Is it one of these, or another word?
          1. ọkọ́  (seen 1 time, 1 between ri and re)
             Mo rí ọkọ́ rẹ. [message 2]
          2. ọkọ̀  (seen 1 time, 1 after ri)
             Mo rí ọkọ̀ náà. [message 3]
      """)
  })
}

test "letters has a draft for each writer" with scenarios {
  with_tool(() => {
    expect run_command("letters testdata/answers/writers.mbox") == prints("""
      To: Tunde <tunde@example.org>
      Subject: Tone marks

      Please type each of these again, with all of its marks.

      > Mu owo wa fun mi.
      > O dabo.
      > Baba ti lo.

      To: bisi@example.org
      Subject: Tone marks

      Please type each of these again, with all of its marks.

      > Mo ra oko.
      """)
  })
}

test "letters takes a message and a count" with scenarios {
  with_tool(() => {
    expect run_command("letters --message 1 --count 2 testdata/answers/one-message.mbox")
      == prints("""
        To: Tunde <tunde@example.org>
        Subject: Tone marks

        Please type each of these again, with all of its marks.

        > Baba ko lo sibe.
        > Mo ra eja.
        """)
  })
}

test "letters leaves out a sentence that has an answer, and the answer too" with scenarios {
  with_tool(() => {
    expect run_command("letters testdata/answers/all-answered.mbox") == prints("""
      There's nothing to ask.
      """)
  })
}

test "letters refuses a bad count or message, as cards and read do" with scenarios {
  with_tool(() => {
    mail = "testdata/family.mbox"
    count = each("-n 0", "--count -1", "-n two")
    ran = run_command("letters {mail} {count}")
    expect ran.exit_code == 2 and ran.stdout == ""
    expect ran.stderr.lines()[0] == run_command("cards {mail} {count}").stderr.lines()[0]
    expect run_command("letters {mail} -m 3 --pick 1")
      == refuses("message 3 isn't among those that were selected and readable")
  })
}

test "a reply that isn't selected answers nothing" with scenarios {
  with_tool(() => {
    mail = "testdata/answers/answered.mbox --pick 1-2"
    expect not run_command("read {mail}").stdout.contains("Settled")
    expect run_command("letters {mail}").stdout.contains("> Baba ti ra oko tuntun.\n")
  })
}

test "the README's round trip settles a sentence, and letters moves on" with scenarios {
  with_tool(() => {
    expect run_command("letters testdata/family.mbox --count 1").stdout
      .ends_with("marks.\n\n> Mu owo wa fun iyawo mi.\n")

    mail = "testdata/family.mbox testdata/answers/from-tunde.eml"
    expect run_command("read {mail}").stdout.ends_with("""
      Mu owo wa fun iyawo mi. [message 3]
        Settled by Tunde <tunde@example.org>: Mú, owó, wá, fún, ìyàwó, mi
          Mú owó wá fún ìyàwó mi. [message 4]

      """)
    expect not run_command("questions {mail}").stdout.contains("Mu owo wa")
    expect run_command("letters {mail} --count 1").stdout.ends_with("> A maa lo si oko ni ola.\n")
  })
}

test "list counts a trusted sender's short note as marked, and nobody else's" with scenarios {
  with_tool(() => {
    expect run_command("list --trust MAMA --trust nobody testdata/trust/counted.mbox") == prints("""
      No.  Marked  Unmarked  Date  From                    Subject
        1       1         0  -     Màmá <iya@example.org>  Home
        2       0         1  -     baba@example.org        Gone
        3       0         1  -     tunde@example.org       Hello
      """)
  })
}

test "a trusted sentence gives cards" with scenarios {
  with_tool(() => {
    expect run_command("cards --trust iya@ testdata/trust/question.mbox") == prints("""
      Put the marks on each word in brackets.

        1. [Se] o ti jeun?
        2. Se o ti [jeun]?

      Answers

        1. Ṣé
           Ṣé o ti jẹun?
           message 1, from Màmá <iya@example.org>
        2. jẹun
           Ṣé o ti jẹun?
           message 1, from Màmá <iya@example.org>
      """)
  })
}

test "a trusted sentence teaches its bare words, and isn't read as unmarked" with scenarios {
  with_tool(() => {
    expect run_command("read --trust mama testdata/trust/market.mbox") == prints("""
      Mo ra ata. [message 2]
        Mo
          1. Mo  (seen 1 time)
             Mo fẹ́ ra ata. [message 1]
        ra
          1. ra  (seen 1 time, 1 before ata)
             Mo fẹ́ ra ata. [message 1]
        ata
          1. ata  (seen 1 time, 1 after ra)
             Mo fẹ́ ra ata. [message 1]
      """)
  })
}

test "a trusted answer settles the whole sentence" with scenarios {
  with_tool(() => {
    expect run_command("read --trust mama testdata/trust/answer.mbox") == prints("""
      Mo ti de. [message 1]
        Settled by Màmá <iya@example.org>: Mo, ti, dé
          Mo ti dé. [message 2]
      """)
  })
}

test "letters leaves out the sentences that trusted senders gave a tone" with scenarios {
  with_tool(() => {
    expect run_command("letters --trust mama --trust baba testdata/trust/two-senders.mbox")
      == prints("""
        To: tunde@example.org
        Subject: Tone marks

        Please type each of these again, with all of its marks.

        > Ó ti lọ.
        """)
  })
}

test "a trusted answer that another disagrees with leaves a question" with scenarios {
  with_tool(() => {
    expect run_command("questions --trust mama testdata/trust/disagreeing.mbox") == prints("""
      1. Ask tunde@example.org about "oko"
        Mo ti ri oko. [message 1]
        Is it one of these, or another word?
          1. oko  (seen 1 time, 1 after ri)
             Mo ti rí oko. [message 2]
          2. ọkọ̀  (seen 1 time, 1 after ri)
             Mo ti rí ọkọ̀. [message 3]
      """)
  })
}

test "trust neither brings back a message nor leaves one out" with scenarios {
  with_tool(() => {
    expect run_command("lookup 'ata lo' --pick 2-3 --trust mama testdata/trust/picked.mbox")
      == prints("""
          ata: no spelling in the marked mail
          lo
            1. lọ  (seen 1 time)
               Bàbá ti lọ. [message 2]
            2. lò  (seen 1 time)
               Mo lò ó. [message 3]
        """)
  })
}

test "--trust with no text is refused, as --from is" with scenarios {
  with_tool(() => {
    expect run_command("list testdata/trust/counted.mbox --trust")
      == refuses("--trust needs a value after it: TEXT (see --help)")
  })
}

test "every command has --trust in its help, and a text that matches nobody changes nothing"
    with scenarios {
  command = each("list", "read", "lookup de", "cards", "questions", "letters")
  with_tool(() => {
    expect run_command("{command} --help").stdout.contains("--trust TEXT")

    ran = run_command("{command} testdata/trust/counted.mbox --trust nobody")
    expect ran.exit_code == 0 and ran == run_command("{command} testdata/trust/counted.mbox")
  })
}

test "list counts a sentence with no tone as unmarked, even if it's trusted" with scenarios {
  with_tool(() => {
    expect run_command("list --trust mama testdata/trust/toneless.mbox") == prints("""
      No.  Marked  Unmarked  Date  From                    Subject
        1       0         1  -     tunde@example.org       Fish
        2       0         2  -     Màmá <iya@example.org>  Re: Tone marks
      """)
    expect run_command("list --trust mama testdata/trust/mixed.mbox") == prints("""
      No.  Marked  Unmarked  Date  From                    Subject
        1       1         2  -     Màmá <iya@example.org>  News
      """)
  })
}

test "a trusted answer with no tone settles nothing, and is itself read as unmarked"
    with scenarios {
  with_tool(() => {
    expect run_command("read --trust mama testdata/trust/toneless.mbox") == prints("""
      Mo ra eja. [message 1]
        Mo: no spelling in the marked mail
        ra: no spelling in the marked mail
        eja: no spelling in the marked mail

      Mo ra ẹja. [message 2]
        Mo: no spelling in the marked mail
        ra: no spelling in the marked mail
        ẹja: no spelling in the marked mail

      Mo ra ata. [message 2]
        Mo: no spelling in the marked mail
        ra: no spelling in the marked mail
        ata: no spelling in the marked mail
      """)
  })
}

test "a trusted writer's reply settles her own unmarked sentence" with scenarios {
  with_tool(() => {
    expect run_command("read --trust mama testdata/trust/own-answer.mbox") == prints("""
      Mo ri oko naa. [message 1]
        Settled by Màmá <iya@example.org>: Mo, rí, ọkọ̀, náà
          Mo rí ọkọ̀ náà. [message 2]

      Ra oko. [message 1]
        Ra: no spelling in the marked mail
        oko
          1. ọkọ̀  (seen 1 time)
             Mo rí ọkọ̀ náà. [message 2]
      """)
  })
}

test "lookup takes no spelling from a trusted sentence with no tone" with scenarios {
  with_tool(() => {
    expect run_command("lookup ata --trust mama testdata/trust/toneless.mbox")
      == prints("  ata: no spelling in the marked mail")
  })
}

test "there's no card from a trusted sentence with no tone" with scenarios {
  with_tool(() => {
    expect run_command("cards --trust mama testdata/trust/toneless.mbox")
      == prints("There are no marked sentences to make cards from.")
  })
}

test "trust doesn't change the questions about a sentence with no tone" with scenarios {
  with_tool(() => {
    expect run_command("questions --trust mama testdata/trust/toneless.mbox --from mama")
      == run_command("questions testdata/trust/toneless.mbox --from mama")
    expect run_command("questions --trust mama testdata/trust/mixed.mbox").stdout
      .contains("about \"oko\"\n  Baba ti ra oko tuntun. [message 1]\n")
  })
}

test "letters asks a trusted writer for her sentences that have no tone" with scenarios {
  with_tool(() => {
    expect run_command("letters --trust mama testdata/trust/toneless.mbox") == prints("""
      To: Màmá <iya@example.org>
      Subject: Tone marks

      Please type each of these again, with all of its marks.

      > Mo ra ata.
      """)
    expect run_command("letters --trust mama testdata/trust/mixed.mbox") == prints("""
      To: Màmá <iya@example.org>
      Subject: Tone marks

      Please type each of these again, with all of its marks.

      > Baba ti ra oko tuntun.
      > Mo ra ẹja.
      """)
  })
}

test "a sentence ends with signs or no space after its stop, but not at a title or a comma"
    with scenarios {
  with_tool(() => {
    expect run_command("list testdata/stops/kinds.mbox") == prints("""
      No.  Marked  Unmarked  Date  From                    Subject
        1       1         1  -     Màmá <iya@example.org>  Bold
        2       1         1  -     Màmá <iya@example.org>  Stop
        3       1         1  -     Màmá <iya@example.org>  Dots
        4       1         1  -     Màmá <iya@example.org>  Emoji
        5       0         1  -     Màmá <iya@example.org>  Title
        6       0         1  -     Màmá <iya@example.org>  Address
        7       0         1  -     Màmá <iya@example.org>  Comma
      """)
    expect run_command("lookup oko testdata/stops/kinds.mbox")
      == prints("  oko: no spelling in the marked mail")
  })
}

test "a sentence after an emoji is asked about" with scenarios {
  with_tool(() => {
    expect run_command("letters --trust mama testdata/stops/after-english.mbox") == prints("""
      To: Màmá <iya@example.org>
      Subject: Tone marks

      Please type each of these again, with all of its marks.

      > Mu owo wa.

      To: tunde@example.org
      Subject: Tone marks

      Please type each of these again, with all of its marks.

      > Mo ra oko ni oja.
      """)
  })
}

test "an answer that ends in an emoji settles its sentence" with scenarios {
  with_tool(() => {
    expect run_command("read testdata/stops/answer.mbox") == prints("""
      Mo ri oko naa. [message 1]
        Settled by tunde@example.org: Mo, rí, ọkọ̀, náà
          Mo rí ọkọ̀ náà.🙏 [message 2]
      """)
  })
}

test "a word whose tone was typed after its vowel is no spelling, and gives no card"
    with scenarios {
  with_tool(() => {
    expect run_command("lookup \"oko ale n'ile\" testdata/skipped-words/late-tones.mbox")
      == prints("""
          oko: no spelling in the marked mail
          ale: no spelling in the marked mail
          n'ile
            1. n`ílé  (seen 1 time)
               Bàbá wà n`ílé. [message 2]
        """)
    rows = run_command("cards --csv testdata/skipped-words/late-tones.mbox").stdout
      .lines()
      .map(row => copy row)
    expect rows.filter_map(row => row.split('"').get(3)).sorted()
      == ["Bàbá", "n`ílé", "ní", "wà", "Ìbàdàn"]
  })
}

fn garbled(number: Int) -> Text {
  "tonemarks: message {number} was left out, because its marked letters are garbled\n"
}

test "UTF-8 that can only be decoded as Latin-1 is reported, and gives no spelling" with scenarios {
  with_tool(() => {
    ran = run_command("lookup 'ba de' testdata/garbled/footer.mbox")
    expect ran.exit_code == 1 and ran.stderr == garbled(1)
    expect ran.stdout == """
        ba: no spelling in the marked mail
        de
          1. dé  (seen 1 time)
             Bàbá ti dé. [message 2]

      """
  })
}

test "text that was sent garbled is reported, but a quote of it or true Latin-1 isn't"
    with scenarios {
  with_tool(() => {
    ran = run_command("list testdata/garbled/kinds.mbox")
    expect ran.exit_code == 1 and ran.stderr == garbled(1) + garbled(4)
    expect ran.stdout == """
      No.  Marked  Unmarked  Date  From                    Subject
        2       1         0  -     Màmá <iya@example.org>  Quoted
        3       1         0  -     Màmá <iya@example.org>  Latin

      """
    expect run_command("list testdata/garbled/kinds.mbox --pick 2-3").exit_code == 0
  })
}

test "no command answers from a source that has changed" with scenarios {
  command = each("list", "read", "lookup oko", "cards", "questions", "letters")
  source = each("testdata/family.mbox", "testdata/damaged/kinds.mbox", "testdata/sources/maildir")
  MailReader.stamp.answer_next(each(:ok("another stamp"), :failed(CantOpen { reason: "gone" })))
  with_tool(() => {
    expect run_command("{command} {source} testdata/decoding/latin-1.eml")
      == refuses("{source}: it changed while it was read, so try again")
  })
}

test "list reads each kind of source, and leaves out a copy that's in another" with scenarios {
  with_tool(() => {
    top = "testdata/sources/each-kind"
    expect run_command("list {top}/a.mbox {top}/box {top}/saved") == prints("""
      No.  Marked  Unmarked  Date        From                    Subject
        1       1         0  2026-03-14  Màmá <iya@example.org>  Car
        2       0         1  -           tunde@example.org       Farm
        4       0         2  -           tunde@example.org       Money
        5       1         0  -           Màmá <iya@example.org>  Hoe
      """)
  })
}

test "a row of CSV has the day as its sender wrote it, or no day" with scenarios {
  with_tool(() => {
    rows = `"Baba ra [oko] tuntun.","ọkọ̀","Bàbá ra ọkọ̀ tuntun.",`
      + "\"message 1, from Màmá <iya@example.org>, 2026-03-14\"\r\n"
      + `"Mo ri [oko] naa.","ọkọ́","Mo rí ọkọ́ náà.",`
      + "\"message 2, from tunde@example.org\"\r\n"
    expect run_command("cards --csv --count 2 testdata/cards/two-senders.mbox")
      == CommandResult { stdout: rows }
  })
}

test "lookup finds a word that HTML or a flowed line broke, but none that's struck out or quoted"
    with scenarios {
  with_tool(() => {
    expect run_command("lookup oko testdata/decoding/html-and-flowed") == prints("""
        oko
          1. ọkọ̀  (seen 1 time)
             Bàbá ra ọkọ̀ tuntun. [message 1]
          2. ọkọ́  (seen 1 time)
             Mo rí ọkọ́ náà. [message 2]
      """)
  })
}

test "lookup takes no spelling from an HTML twin or an attachment" with scenarios {
  with_tool(() => {
    expect run_command("lookup oko testdata/decoding/nested-parts.eml") == prints("""
        oko
          1. ọkọ̀  (seen 1 time)
             Mo rí ọkọ̀ náà. [message 1]
      """)
  })
}

test "lookup counts only the messages that match both the sender and the subject" with scenarios {
  with_tool(() => {
    mail = "testdata/selection/senders-and-subjects.mbox"
    expect run_command("lookup 'fi oko' --from MAMA --subject ile {mail}") == prints("""
        fi
          1. fi  (seen 1 time, 1 before oko)
             Mo fi ọkọ́ ṣiṣẹ́. [message 1]
        oko
          1. ọkọ́  (seen 1 time, 1 after fi)
             Mo fi ọkọ́ ṣiṣẹ́. [message 1]
          2. ọkọ̀  (seen 2 times)
             Bàbá ra ọkọ̀ tuntun. [message 1]
      """)
  })
}

test "a late tone costs one word, and a lost letter or an interruption its whole token"
    with scenarios {
  with_tool(() => {
    expect run_command("lookup 'ile eko oja iwe' testdata/skipped-words/hyphens.eml") == prints("""
        ile
          1. ilé  (seen 1 time)
             Ó wà ní ilé-ẹkọ´ àti ọjà-?ba pẹ̀lú ìwé-à*gbà*do. [message 1]
        eko: no spelling in the marked mail
        oja: no spelling in the marked mail
        iwe: no spelling in the marked mail
      """)
  })
}

test "a garbled letter is reported even if it's in entities, at the end of the text"
    with scenarios {
  with_tool(() => {
    ran = run_command("list testdata/garbled/entities")
    expect ran.exit_code == 1 and ran.stderr == garbled(1)
    expect ran.stdout == """
      No.  Marked  Unmarked  Date  From               Subject
        2       0         1  -     tunde@example.org  Farm

      """
  })
}
