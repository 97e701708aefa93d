# Reviews

## 2027-01-07, at a92ef43
I read the code and ran the built program on made-up mail. I tried sentence ends, HTML, quotes and
replies, `--trust` with odd senders and texts, extreme numbers in options, the same mail twice, links,
a cut file, and a draft fed back in. For size I tried 400 MB of attachments (11 s), 200,000 sentences
in one message, 5,000 parts, a 1.5 MB word, and 6,000 copies of a greeting of which 2,000 were replies
(7 s). Nothing panicked or took minutes, and I found no bug in `--trust` itself.

Each input below is the body of a UTF-8 message, in plain text unless it has tags.

### Bugs, worst first
1. **A sentence doesn't end if an emoji, or the next word, comes straight after its stop.** NOTES.md
   says that it ends at `.`, `!`, `?` or `…`. Each case here is right once a space follows the stop.
   - `Ẹ kú àárọ̀ o, ọmọ mi ọ̀wọ́n!😊 Mo ra oko.` The second sentence has no tone, so it should teach
     nothing and be asked about (rules 7 and 5). But `lookup oko` offers `oko`, and `questions` says
     "There's nothing to ask." With `Mo ra ẹja.` in its place, `cards` gives a card for `ẹja`. `lookup`
     and `questions` do the same after `ọ̀wọ́n!* ` (the end of bold text), `ọ̀wọ́n...` or `ọ̀wọ́n.` with no
     space, and `ọ̀wọ́n!` with U+200B before the space.
   - `Thank you so much for the lovely photos!😊 Mo ra oko ni oja.` should count as one unmarked
     sentence. `list` shows none, and `letters` has nothing to ask. With
     `Bàbá ra ọkọ̀ tuntun ní Ìbàdàn.` after the emoji there should be four cards, and there are none.
   - `Mo ri oko naa.`, and then under "Re: Tone marks", `Mo rí ọkọ̀ náà.🙏 Ó dàbọ̀.` The reply has that
     very sentence, so it should settle all four words. `read` settles none.
2. **Some struck-out text is read, and becomes a card's answer.**
   `<div>Bàbá ra <b style="text-decoration:line-through">òkò</b> ọkọ̀ tuntun.</div>` should teach just
   `ọkọ̀`, since NOTES.md says that struck-out text isn't read. `cards` gives "Baba ra [oko] oko tuntun."
   with the answer `òkò`, which the writer took back. That style on `font`, `p` or `li` is read too,
   though on `span` it isn't.
3. **Striking out a word along with both of its spaces makes a spelling that nobody wrote.**
   `<div>Bàbá ra<s> òkò </s>ọkọ̀ tuntun.</div>` should give the words `ra` and `ọkọ̀` (rules 1 and 4).
   `cards` gives "Baba [raoko] tuntun." with the answer `raọkọ̀`.
4. **A quoted line in a preformatted paragraph is taken for the sender's.** The second line here begins
   with `>`, so NOTES.md has it left out, as it is with `div` in place of `p`. `cards` gives
   "> Baba ra [oko] tuntun." with the answer `òkò`, which may be the learner's own attempt.

       <p style="white-space:pre-wrap">Ó dára.
       &gt; Bàbá ra òkò tuntun.
       </p>
5. **Some encrypted mail isn't reported,** though NOTES.md says that it is. Try a plain body that's a
   `-----BEGIN PGP MESSAGE-----` block, or a multipart/encrypted part inside a multipart/mixed with a
   mailing list's footer. `list` should report each and exit with 1. It shows them as messages with no
   Yoruba, and exits with 0.
6. **A copy is counted twice if the mbox has one of its lines as a bare `From `.** Put
   `Bàbá ra ọkọ̀ tuntun ní Ìbàdàn.`, with `From Màmá` on the next line, in both an .eml file and an mbox.
   `list` on the two should show one message, as it does if the mbox has `>From Màmá`. It shows two.

### For the owner to decide
I saw each of these. They may be deliberate, but they could hurt a learner, and none gives a warning.

Not named in README.md or NOTES.md:
- **A tone that's typed after its letter is lost.** ``Bàbá ra ọkọ` tuntun ní Ìbàdàn.`` and
  `Mo fi ọkọ´ ṣiṣẹ´ títí di alẹ´.` teach one spelling, `ọkọ`, "seen 2 times", and give cards with the
  answers `ọkọ`, `ṣiṣẹ` and `alẹ`. Both signs count as apostrophes, but ọ̀ and ọ́ have no single
  character, so a writer may well type them this way.
- **Two more kinds of quote are missed:** text with no `>` under `---- On Sat, 14 Mar 2026 Sam <s@x>
  wrote ----`, and the part of a long quoted line that a mailer wrapped onto a line with no `>`.
- **A dotless ı with an accent,** as text pasted from a PDF may have, isn't í. `lookup ni` doesn't find
  such a `nı́`.
- **Mail that was deleted but is still in the mbox** (`X-Mozilla-Status: 0009`) is read.

Named there:
- **Wrong answers on cards.** A letter that was lost as `?` at a word's end, or a file that was cut
  there, gives a card with what's left. `Bàbá ti rí ọkọ`, cut before the grave, has the answer `ọkọ`.
- **The learner's own words are taught** under "De :" and "Envoyé :", or a bare "Sam wrote:". And
  "Not òkò but ọkọ̀." offers the rejected `òkò` first.
- **A relative's words are dropped** after "On Sunday Grandma wrote:".
- **A trusted sentence with no tone** is neither asked about nor taught. If the only mail is Màmá's
  "Mo ra ẹja.", `cards --trust mama` says that there are no marked sentences. The ticket asks for a card
  here, and this is the open question in NOTES.md.
- **Trust reaches far.** `--trust mama` also trusts "Mamadou", and a text that's empty or one space
  trusts everyone. A trusted "Mo ra oko fun Túndé." teaches `oko` because of the tone on the name.
- **An answer with no stop can be lost.** If it has 45 characters or more, it runs on into the answer on
  the next line, and neither settles anything.
- **A number needn't match,** so "Mo rí ọkọ̀ 3." settles "Mo ri oko 2."
- **`letters` stops asking** once "Mo ra eja." has come back as "Mo ra ẹja.", which settles nothing.
- **A list in lower case with no stops is one sentence,** which each card repeats. A list of 3,000
  words, one to a line, gave 159 MB of cards.

## 2027-01-07, second review, at 4d6c179
The code hasn't changed since the review above, so I looked elsewhere: mail that changes while it's
read, character sets, headers, MIME and HTML that's a little malformed, odd files in a folder, a draft's
"To:" line, and the CSV. Nothing panicked on 5,000 random bodies or 5,000 randomly damaged messages.
Nothing was slow either: I tried 1,000 files as arguments (1 s), and 30,000 messages with 310 MB of
text, most of it quoted (25 s).

As above, an input is the body of a UTF-8 message unless it says otherwise.

### Bugs, worst first
1. **Mail is lost with no warning if an mbox is rewritten while it's read,** as a mail program may do
   when it saves. Make an mbox of 4,000 messages with different subjects, in which Mama's
   `Bàbá ra ọkọ̀ tuntun.` alternates with Sam's `Bàbá ra òkò tuntun.` Start `lookup oko --from mama`. A
   second later, rewrite the file in place, with `Status: RO` added to the first message's headers. Both
   versions have all her mail, so it should say "seen 2,000 times", or report a problem. It said "seen
   980 times", and exited with 0. With the first message deleted instead, `lookup oko` had `ọkọ̀` 1,003
   times against 2,000 for `òkò`. The numbers vary with the timing. Replacing the file by a rename is fine.
2. **It panics if a message leaves a Maildir while that's read.** Run `list` on a Maildir of 4,000
   messages, and a second later delete the last one. It should list the rest, or refuse with one of
   README.md's exit codes. It lists nothing, prints a Python traceback (`KeyError`) and a panic, and
   exits with 101. Moving a message from new/ to cur/ is fine.
3. **One stray byte turns a whole letter into spellings that nobody wrote.** Take
   `Bàbá ti dé láti Ìbàdàn.` in UTF-8, labeled `charset=iso-8859-1`, which is read rightly. Add a footer
   `© 2026` in Latin-1 (the byte A9). It should still be read, or be reported as it is when it's labeled
   UTF-8. `cards` gives the answers `BÃ`, `dÃ` and `lÃ`, `lookup ba` offers `BÃ`, and both exit with 0.
   That follows NOTES.md's line on character sets, but breaks rules 1 and 4. Text that arrives already
   garbled in this way gives the same cards.
4. **`--from` misses a writer whose name is in Latin-1, or is labeled so.** Give it three different
   letters from `Màmá <iya@x.org>`, with the name in raw UTF-8, in raw Latin-1 (`M\xe0m\xe1`, in a message
   that's labeled Latin-1), and as `=?iso-8859-1?q?M=C3=A0m=C3=A1?=`. `list --from mama` should show all
   three, since a body is read rightly in each of these encodings. It shows only the first, with no
   warning. Without the filter, the others are from `M�m�` and `MÃ mÃ¡`.
5. **Some readable letters are taken for empty ones.** Each of these has
   `Bàbá ra ọkọ̀ tuntun ní Ìbàdàn.` in place of `…` or as its body, and should give four cards or be
   reported. `list` shows no Yoruba, and exits with 0.
   - `<p><span style="text-decoration:line-through">òkò</p><p>…</p>`, or
     `<div><blockquote>hi</div><p>…</p>`. In HTML, the outer end tag closes the inner element too.
   - `Content-Type: text/plain (Plain text); charset=utf-8`. MIME allows the comment.
   - A multipart/alternative that has the letter in HTML, and only U+FEFF in its plain part.
6. **Unicode's line and paragraph separators don't end a line.** Put U+2028 or U+2029, as pasted text may
   have, between `Ẹ kú àárọ̀ o, ọmọ mi ọ̀wọ́n` and `Mo ra oko.` The second sentence has no tone, so it
   should teach nothing, as with an ordinary line end, and be asked about (rules 7 and 5). `lookup oko`
   offers `oko`, and `questions` says "There's nothing to ask." A `>` quote after U+2029 is taught too.
7. **Part of a garbled word becomes a card's answer.** In `Ó rí ọkọ̀ &agrave;wọn ọ̀rẹ́.`, the fourth word
   should be skipped, as `&#224;wọn` is. `cards` gives the answer `wọn`, and `lookup won` offers it,
   though the writer's word was `àwọn`. HTML with `&amp;agrave;` does the same.
8. **A draft's "To:" line can name two recipients.** Send `Mo ra oko.` from
   `=?utf-8?q?Ad=C3=A9=2C_B=C3=ADs=C3=AD?= <b@x.org>`. `letters` should print
   `To: "Adé, Bísí" <b@x.org>`. It leaves out the quotes, so Python's address parser, for one, reads that
   as `Adé` and `Bísí <b@x.org>`.

### For the owner to decide
I saw each of these too. They may be deliberate, but they could hurt a learner, and none gives a warning.
- **A word can be settled against its writer's own underdots.** Mama writes "Mo ri oko naa.", and answers
  "Mo ri ọkọ naa." Someone else answers "Mo rí òkò náà." `read` settles the word as `òkò`, which her
  answer rules out, and `letters` has nothing to ask.
- **Short answers in lower case are lost.** "mo rí ọkọ̀ náà" and "mú owó wá", each on its own line with no
  stop, are read as one sentence, so neither settles anything.
- **An answer is dropped if the quote was trimmed.** That happens under "On Sat, 14 Mar 2026, Sam <s@x>
  wrote:" if the quoted lines were deleted, or have "[...]" above them.
- **A mailing list makes everyone one writer.** Mail from `'Mama' via Family <fam@g.org>` and
  `'Tunde' via Family <fam@g.org>` gives one draft, under Mama's name, with Tunde's sentence in it.
- **A name in capitals can make a sentence marked.** "Ki BÍSÍ ati TÚNDÉ." teaches `Ki` and `ati`, and isn't
  asked about, while "Ki Bísí ati Túndé." is unmarked.
- **English is taught as Yoruba.** "We ate àmàlà." is a marked sentence, and teaches `We` and `ate`.
- **An underline that stands for an underdot is lost.** `<p>Bàbá ra <u>o</u>k<u>ò</u> tuntun.</p>` gives a
  card with the answer `okò`.
- **An invitation can split a message.** In an mbox that doesn't escape it, "From the Ade family" above
  "Date: Saturday 21 March" begins a message with no sender, so `--from` drops the rest of the letter.
