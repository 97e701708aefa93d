// These tests run the real main on a simulated machine, with the real Python reading testdata/.
import server/scenarios { CommandResult, run_command }

fn with_tool(scene: fn()) { scenarios.run(main, autostart: false, scene) }

fn prints(text: Str) -> CommandResult { CommandResult { stdout: "{text}\n" } }

fn refuses(reason: Str) -> CommandResult {
  CommandResult { exit_code: 2, stderr: "tonemarks: {reason}\n" }
}

test "list numbers the messages through all of the sources" with scenarios {
  with_tool(() => {
    expect run_command("list testdata/family.mbox testdata/maildir") == prints("""
      No.  Marked  Unmarked  Date        From                       Subject
        1       5         0  2026-03-14  Màmá <mama@example.org>    Ìròyìn ilé
        2       4         0  2026-04-02  Bàbá <baba@example.org>    Oko
        3       0         3  2026-05-09  Tunde <tunde@example.org>  Weekend
        4       0         1  -           mama@example.org           First
        5       0         1  -           mama@example.org           Second
      """)
  })
}

test "unreadable messages are reported, and the rest are used" with scenarios {
  with_tool(() => {
    ran = run_command("list testdata/damaged.mbox")
    expect ran.exit_code == 1 and ran.stdout.lines().size == 2 and ran.stderr.lines().size == 4
    expect ran.stderr.contains("message 3 was left out, because its base64 is damaged")
  })
}

test "a source that isn't mail stops the run" with scenarios {
  with_tool(() => {
    expect run_command("list testdata/family.mbox testdata/notes.txt")
      == refuses("testdata/notes.txt: it isn't an mbox file or a message")
  })
}

test "options select messages, which keep their numbers" with scenarios {
  with_tool(() => {
    expect run_command("list testdata/family.mbox --from baba --from tunde --pick 1-2")
      == prints("""
        No.  Marked  Unmarked  Date        From                     Subject
          2       4         0  2026-04-02  Bàbá <baba@example.org>  Oko
        """)
    expect run_command("list testdata/damaged.mbox --pick 5").exit_code == 0
  })
}

test "a selection that can't be met is refused" with scenarios {
  with_tool(() => {
    list = "list testdata/family.mbox"
    expect run_command("{list} --subject taxes") == refuses("no messages were selected")
    expect run_command("{list} --pick 2-4") == refuses("there's no message 4")
    expect run_command("{list} --pick x") == refuses("--pick takes message numbers, such as 1,3-5")
  })
}
