// What `questions` prints, and which words it asks about.
import server/scenarios { run_command }
import ../main { prints, with_tool }

test "questions name who to ask, and show each spelling's sentence" with scenarios {
  with_tool(() => {
    asked =
      run_command("questions testdata/family.mbox").stdout.split_text("\n\n").map(each => copy each)
    expect asked[2] == """
      3. Ask Tunde <tunde@example.org> about "owo"
        Mu owo wa fun iyawo mi. [message 3]
        Is it one of these, or another word?
          1. Owó  (seen 1 time)
             Owó ọjà ti pọ̀ jù. [message 2]
          2. ọwọ́  (seen 1 time)
             Fọ ọwọ́ rẹ kí o tó jẹun. [message 2]
      """
    expect asked[6] == """
      7. Ask Tunde <tunde@example.org> about "iyawo"
        Mu owo wa fun iyawo mi. [message 3]
        How is it marked, and what does it mean?
      """
    expect run_command("questions testdata/family.mbox --pick 1")
      == prints("There's nothing to ask.")
  })
}

test "a hurried sentence in a marked letter is asked about" with scenarios {
  with_tool(() => {
    expect run_command("questions testdata/partly-marked/hurried") == prints("""
      1. Ask mama@example.org about "Mo" (in doubt in 2 places)
        Mo lo si oja pelu ọmọ. [message 1]
        How is it marked, and what does it mean?

      2. Ask mama@example.org about "oja" (in doubt in 2 places)
        Mo lo si oja pelu ọmọ. [message 1]
        How is it marked, and what does it mean?

      3. Ask mama@example.org about "pelu"
        Mo lo si oja pelu ọmọ. [message 1]
        How is it marked, and what does it mean?

      4. Ask mama@example.org about "ọmọ"
        Mo lo si oja pelu ọmọ. [message 1]
        How is it marked, and what does it mean?
      """)
  })
}

test "questions pass over a settled place, but not the same word in another sentence"
    with scenarios {
  with_tool(() => {
    expect run_command("questions testdata/answers/one-of-two.mbox") == prints("""
      1. Ask Tunde <tunde@example.org> about "oko"
        Mo ri oko re. [message 1]
        Is it one of these, or another word?
          1. ọkọ́  (seen 1 time, 1 between ri and re)
             Mo rí ọkọ́ rẹ. [message 2]
          2. ọkọ̀  (seen 1 time, 1 after ri)
             Mo rí ọkọ̀ náà. [message 3]
      """)
  })
}

test "a trusted answer that another disagrees with leaves a question" with scenarios {
  with_tool(() => {
    expect run_command("questions --trust mama testdata/trust/disagreeing.mbox") == prints("""
      1. Ask tunde@example.org about "oko"
        Mo ti ri oko. [message 1]
        Is it one of these, or another word?
          1. oko  (seen 1 time, 1 after ri)
             Mo ti rí oko. [message 2]
          2. ọkọ̀  (seen 1 time, 1 after ri)
             Mo ti rí ọkọ̀. [message 3]
      """)
  })
}

test "trust doesn't change the questions about a sentence with no tone" with scenarios {
  with_tool(() => {
    expect run_command("questions --trust mama testdata/trust/toneless.mbox --from mama")
      == run_command("questions testdata/trust/toneless.mbox --from mama")
    expect run_command("questions --trust mama testdata/trust/mixed.mbox").stdout
      .contains("about \"oko\"\n  Baba ti ra oko tuntun. [message 1]\n")
  })
}
