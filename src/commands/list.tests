// What `list` prints.
import server/scenarios { run_command }
import ../main { prints, with_tool }

test "list numbers the messages through all of the sources" with scenarios {
  with_tool(() => {
    expect run_command("list testdata/family.mbox testdata/sources/maildir") == prints("""
      No.  Marked  Unmarked  Date        From                       Subject
        1       5         0  2026-03-14  Màmá <mama@example.org>    Ìròyìn ilé
        2       4         0  2026-04-02  Bàbá <baba@example.org>    Oko
        3       0         3  2026-05-09  Tunde <tunde@example.org>  Weekend
        4       0         1  -           mama@example.org           First
        5       0         1  -           mama@example.org           Second
      """)
  })
}

test "list counts a trusted sender's short note as marked, and nobody else's" with scenarios {
  with_tool(() => {
    expect run_command("list --trust MAMA --trust nobody testdata/trust/counted.mbox") == prints("""
      No.  Marked  Unmarked  Date  From                    Subject
        1       1         0  -     Màmá <iya@example.org>  Home
        2       0         1  -     baba@example.org        Gone
        3       0         1  -     tunde@example.org       Hello
      """)
  })
}

test "list counts a sentence with no tone as unmarked, even if it's trusted" with scenarios {
  with_tool(() => {
    expect run_command("list --trust mama testdata/trust/toneless.mbox") == prints("""
      No.  Marked  Unmarked  Date  From                    Subject
        1       0         1  -     tunde@example.org       Fish
        2       0         2  -     Màmá <iya@example.org>  Re: Tone marks
      """)
    expect run_command("list --trust mama testdata/trust/mixed.mbox") == prints("""
      No.  Marked  Unmarked  Date  From                    Subject
        1       1         2  -     Màmá <iya@example.org>  News
      """)
  })
}

test "a sentence ends with signs or no space after its stop, but not at a title or a comma"
    with scenarios {
  with_tool(() => {
    expect run_command("list testdata/stops/kinds.mbox") == prints("""
      No.  Marked  Unmarked  Date  From                    Subject
        1       1         1  -     Màmá <iya@example.org>  Bold
        2       1         1  -     Màmá <iya@example.org>  Stop
        3       1         1  -     Màmá <iya@example.org>  Dots
        4       1         1  -     Màmá <iya@example.org>  Emoji
        5       0         1  -     Màmá <iya@example.org>  Title
        6       0         1  -     Màmá <iya@example.org>  Address
        7       0         1  -     Màmá <iya@example.org>  Comma
      """)
    expect run_command("lookup oko testdata/stops/kinds.mbox")
      == prints("  oko: no spelling in the marked mail")
  })
}
