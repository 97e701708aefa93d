// What `lookup` prints, and so which spellings the mail teaches.
import server/scenarios { run_command }
import ../main { prints, refuses, with_tool }

test "lookup ranks spellings, and shows a sentence for each" with scenarios {
  with_tool(() => {
    expect run_command("lookup 'fi oko yen' testdata/family.mbox") == prints("""
        fi
          1. fi  (seen 1 time, 1 before oko)
             Mo fi ọkọ́ ṣiṣẹ́ títí di alẹ́. [message 2]
        oko
          1. ọkọ́  (seen 1 time, 1 after fi)
             Mo fi ọkọ́ ṣiṣẹ́ títí di alẹ́. [message 2]
          2. ọkọ̀  (seen 2 times)
             Bàbá ra ọkọ̀ tuntun ní Ìbàdàn. [message 1]
          3. oko  (seen 2 times)
             Ó máa wa ọkọ̀ náà lọ sí oko ní ọ̀la. [message 1]
          4. Ọkọ  (seen 1 time)
             Ọkọ Bísí ti dé láti Èkó. [message 1]
        yen: no spelling in the marked mail
      """)
    expect run_command("lookup ... testdata/family.mbox")
      == refuses("the phrase has no words in it")
  })
}

test "each way of typing an underdot is one spelling, shown as it was written" with scenarios {
  with_tool(() => {
    expect run_command("lookup ṣe testdata/underdots/kinds.eml") == prints("""
        ṣe
          1. Şé  (seen 4 times)
             Şé o ti dé? [message 1]
          2. şe  (seen 1 time)
             Kí ni o şe ní àná? [message 1]
      """)
  })
}

test "a tone on a later name doesn't make spellings of the other words" with scenarios {
  with_tool(() => {
    expect run_command("lookup ọkọ testdata/partly-marked/tone-on-a-name.eml") == prints("""
        ọkọ
          1. ọkọ̀  (seen 1 time)
             Bàbá ra ọkọ̀ tuntun ní àná. [message 1]
      """)
  })
}

test "lookup takes no spelling from a trusted sentence with no tone" with scenarios {
  with_tool(() => {
    expect run_command("lookup ata --trust mama testdata/trust/toneless.mbox")
      == prints("  ata: no spelling in the marked mail")
  })
}

test "a late tone costs one word, and a lost letter or an interruption its whole token"
    with scenarios {
  with_tool(() => {
    expect run_command("lookup 'ile eko oja iwe' testdata/skipped-words/hyphens.eml") == prints("""
        ile
          1. ilé  (seen 1 time)
             Ó wà ní ilé-ẹkọ´ àti ọjà-?ba pẹ̀lú ìwé-à*gbà*do. [message 1]
        eko: no spelling in the marked mail
        oja: no spelling in the marked mail
        iwe: no spelling in the marked mail
      """)
  })
}

test "lookup finds a word that HTML or a flowed line broke, but none that's struck out or quoted"
    with scenarios {
  with_tool(() => {
    expect run_command("lookup oko testdata/decoding/html-and-flowed") == prints("""
        oko
          1. ọkọ̀  (seen 1 time)
             Bàbá ra ọkọ̀ tuntun. [message 1]
          2. ọkọ́  (seen 1 time)
             Mo rí ọkọ́ náà. [message 2]
      """)
  })
}

test "lookup takes no spelling from an HTML twin or an attachment" with scenarios {
  with_tool(() => {
    expect run_command("lookup oko testdata/decoding/nested-parts.eml") == prints("""
        oko
          1. ọkọ̀  (seen 1 time)
             Mo rí ọkọ̀ náà. [message 1]
      """)
  })
}
