// What `cards` prints, and which words get a card.
import server/scenarios { CommandResult, run_command }
import ../main { prints, with_tool }

test "cards come as a sheet or as CSV" with scenarios {
  with_tool(() => {
    expect run_command("cards testdata/family.mbox -n 2") == prints("""
      Put the marks on each word in brackets.

        1. Baba ra [oko] tuntun ni Ibadan.
        2. [Oko] Bisi ti de lati Eko.

      Answers

        1. ọkọ̀
           Bàbá ra ọkọ̀ tuntun ní Ìbàdàn.
           message 1, from Màmá <mama@example.org>, 2026-03-14
        2. Ọkọ
           Ọkọ Bísí ti dé láti Èkó.
           message 1, from Màmá <mama@example.org>, 2026-03-14
      """)
    expect run_command("cards testdata/family.mbox -n 1 --csv --from baba").stdout
      == `"Mo fi [oko] sise titi di ale.","ọkọ́","Mo fi ọkọ́ ṣiṣẹ́ títí di alẹ́.",`
        + "\"message 2, from Bàbá <baba@example.org>, 2026-04-02\"\r\n"
    expect run_command("cards testdata/family.mbox --from tunde")
      == prints("There are no marked sentences to make cards from.")
    expect run_command("cards testdata/family.mbox -n 0").exit_code == 2
  })
}

test "a row of CSV has the day as its sender wrote it, or no day" with scenarios {
  with_tool(() => {
    rows = `"Baba ra [oko] tuntun.","ọkọ̀","Bàbá ra ọkọ̀ tuntun.",`
      + "\"message 1, from Màmá <iya@example.org>, 2026-03-14\"\r\n"
      + `"Mo ri [oko] naa.","ọkọ́","Mo rí ọkọ́ náà.",`
      + "\"message 2, from tunde@example.org\"\r\n"
    expect run_command("cards --csv --count 2 testdata/cards/two-senders.mbox")
      == CommandResult { stdout: rows }
  })
}

test "a sentence with underdots alone gives no card" with scenarios {
  with_tool(() => {
    expect run_command("cards testdata/partly-marked/underdots-alone.eml") == prints("""
      Put the marks on each word in brackets.

        1. [Mama] ti de ni ana.
        2. Mama ti [de] ni ana.
        3. Mama ti de [ni] ana.
        4. Mama ti de ni [ana].
        5. [Baba] ra eja.
        6. Baba ra [eja].

      Answers

        1. Màmá
           Màmá ti dé ní àná.
           message 1, from mama@example.org
        2. dé
           Màmá ti dé ní àná.
           message 1, from mama@example.org
        3. ní
           Màmá ti dé ní àná.
           message 1, from mama@example.org
        4. àná
           Màmá ti dé ní àná.
           message 1, from mama@example.org
        5. Bàbá
           Bàbá ra ẹja.
           message 1, from mama@example.org
        6. ẹja
           Bàbá ra ẹja.
           message 1, from mama@example.org
      """)
  })
}

test "two ways of typing an underdot don't cancel each other's cards" with scenarios {
  with_tool(() => {
    expect run_command("cards testdata/underdots/ogonek") == prints("""
      Put the marks on each word in brackets.

        1. Mo [ri] omo naa.
        2. Mo ri [omo] naa.
        3. Mo ri omo [naa].

      Answers

        1. rí
           Mo rí ǫmǫ náà.
           message 1, from mama@example.org
        2. ǫmǫ
           Mo rí ǫmǫ náà.
           message 1, from mama@example.org
        3. náà
           Mo rí ǫmǫ náà.
           message 1, from mama@example.org
      """)
  })
}

test "a trusted sentence gives cards" with scenarios {
  with_tool(() => {
    expect run_command("cards --trust iya@ testdata/trust/question.mbox") == prints("""
      Put the marks on each word in brackets.

        1. [Se] o ti jeun?
        2. Se o ti [jeun]?

      Answers

        1. Ṣé
           Ṣé o ti jẹun?
           message 1, from Màmá <iya@example.org>
        2. jẹun
           Ṣé o ti jẹun?
           message 1, from Màmá <iya@example.org>
      """)
  })
}

test "there's no card from a trusted sentence with no tone" with scenarios {
  with_tool(() => {
    expect run_command("cards --trust mama testdata/trust/toneless.mbox")
      == prints("There are no marked sentences to make cards from.")
  })
}
