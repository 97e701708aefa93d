// What `letters` prints, and which sentences go in a draft.
import server/scenarios { run_command }
import ../main { prints, refuses, with_tool }

test "letters has a draft for each writer" with scenarios {
  with_tool(() => {
    expect run_command("letters testdata/answers/writers.mbox") == prints("""
      To: Tunde <tunde@example.org>
      Subject: Tone marks

      Please type each of these again, with all of its marks.

      > Mu owo wa fun mi.
      > O dabo.
      > Baba ti lo.

      To: bisi@example.org
      Subject: Tone marks

      Please type each of these again, with all of its marks.

      > Mo ra oko.
      """)
  })
}

test "letters takes a message and a count" with scenarios {
  with_tool(() => {
    expect run_command("letters --message 1 --count 2 testdata/answers/one-message.mbox")
      == prints("""
        To: Tunde <tunde@example.org>
        Subject: Tone marks

        Please type each of these again, with all of its marks.

        > Baba ko lo sibe.
        > Mo ra eja.
        """)
  })
}

test "letters refuses a bad count or message, as cards and read do" with scenarios {
  with_tool(() => {
    mail = "testdata/family.mbox"
    count = each("-n 0", "--count -1", "-n two")
    ran = run_command("letters {mail} {count}")
    expect ran.exit_code == 2 and ran.stdout == ""
    expect ran.stderr.lines()[0] == run_command("cards {mail} {count}").stderr.lines()[0]
    expect run_command("letters {mail} -m 3 --pick 1")
      == refuses("message 3 isn't among those that were selected and readable")
  })
}

test "a sentence after an emoji is asked about" with scenarios {
  with_tool(() => {
    expect run_command("letters --trust mama testdata/stops/after-english.mbox") == prints("""
      To: Màmá <iya@example.org>
      Subject: Tone marks

      Please type each of these again, with all of its marks.

      > Mu owo wa.

      To: tunde@example.org
      Subject: Tone marks

      Please type each of these again, with all of its marks.

      > Mo ra oko ni oja.
      """)
  })
}

test "letters leaves out a sentence that has an answer, and the answer too" with scenarios {
  with_tool(() => {
    expect run_command("letters testdata/answers/all-answered.mbox") == prints("""
      There's nothing to ask.
      """)
  })
}

test "the README's round trip settles a sentence, and letters moves on" with scenarios {
  with_tool(() => {
    expect run_command("letters testdata/family.mbox --count 1").stdout
      .ends_with("marks.\n\n> Mu owo wa fun iyawo mi.\n")

    mail = "testdata/family.mbox testdata/answers/from-tunde.eml"
    expect run_command("read {mail}").stdout.ends_with("""
      Mu owo wa fun iyawo mi. [message 3]
        Settled by Tunde <tunde@example.org>: Mú, owó, wá, fún, ìyàwó, mi
          Mú owó wá fún ìyàwó mi. [message 4]

      """)
    expect not run_command("questions {mail}").stdout.contains("Mu owo wa")
    expect run_command("letters {mail} --count 1").stdout.ends_with("> A maa lo si oko ni ola.\n")
  })
}

test "letters leaves out the sentences that trusted senders gave a tone" with scenarios {
  with_tool(() => {
    expect run_command("letters --trust mama --trust baba testdata/trust/two-senders.mbox")
      == prints("""
        To: tunde@example.org
        Subject: Tone marks

        Please type each of these again, with all of its marks.

        > Ó ti lọ.
        """)
  })
}

test "letters asks a trusted writer for her sentences that have no tone" with scenarios {
  with_tool(() => {
    expect run_command("letters --trust mama testdata/trust/toneless.mbox") == prints("""
      To: Màmá <iya@example.org>
      Subject: Tone marks

      Please type each of these again, with all of its marks.

      > Mo ra ata.
      """)
    expect run_command("letters --trust mama testdata/trust/mixed.mbox") == prints("""
      To: Màmá <iya@example.org>
      Subject: Tone marks

      Please type each of these again, with all of its marks.

      > Baba ti ra oko tuntun.
      > Mo ra ẹja.
      """)
  })
}
