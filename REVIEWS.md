# Reviews

## 2027-01-07, at a92ef43
I read the code and ran the built program on made-up mail. I tried sentence ends, HTML, quotes and
replies, `--trust` with odd senders and texts, extreme numbers in options, the same mail twice, links,
a cut file, and a draft fed back in. For size I tried 400 MB of attachments (11 s), 200,000 sentences
in one message, 5,000 parts, a 1.5 MB word, and 6,000 copies of a greeting of which 2,000 were replies
(7 s). Nothing panicked or took minutes, and I found no bug in `--trust` itself.

Each input below is the body of a UTF-8 message, in plain text unless it has tags.

### Bugs, worst first
1. **A sentence doesn't end if an emoji, or the next word, comes straight after its stop.** NOTES.md
   says that it ends at `.`, `!`, `?` or `…`. Each case here is right once a space follows the stop.
   - `Ẹ kú àárọ̀ o, ọmọ mi ọ̀wọ́n!😊 Mo ra oko.` The second sentence has no tone, so it should teach
     nothing and be asked about (rules 7 and 5). But `lookup oko` offers `oko`, and `questions` says
     "There's nothing to ask." With `Mo ra ẹja.` in its place, `cards` gives a card for `ẹja`. `lookup`
     and `questions` do the same after `ọ̀wọ́n!* ` (the end of bold text), `ọ̀wọ́n...` or `ọ̀wọ́n.` with no
     space, and `ọ̀wọ́n!` with U+200B before the space.
   - `Thank you so much for the lovely photos!😊 Mo ra oko ni oja.` should count as one unmarked
     sentence. `list` shows none, and `letters` has nothing to ask. With
     `Bàbá ra ọkọ̀ tuntun ní Ìbàdàn.` after the emoji there should be four cards, and there are none.
   - `Mo ri oko naa.`, and then under "Re: Tone marks", `Mo rí ọkọ̀ náà.🙏 Ó dàbọ̀.` The reply has that
     very sentence, so it should settle all four words. `read` settles none.
2. **Some struck-out text is read, and becomes a card's answer.**
   `<div>Bàbá ra <b style="text-decoration:line-through">òkò</b> ọkọ̀ tuntun.</div>` should teach just
   `ọkọ̀`, since NOTES.md says that struck-out text isn't read. `cards` gives "Baba ra [oko] oko tuntun."
   with the answer `òkò`, which the writer took back. That style on `font`, `p` or `li` is read too,
   though on `span` it isn't.
3. **Striking out a word along with both of its spaces makes a spelling that nobody wrote.**
   `<div>Bàbá ra<s> òkò </s>ọkọ̀ tuntun.</div>` should give the words `ra` and `ọkọ̀` (rules 1 and 4).
   `cards` gives "Baba [raoko] tuntun." with the answer `raọkọ̀`.
4. **A quoted line in a preformatted paragraph is taken for the sender's.** The second line here begins
   with `>`, so NOTES.md has it left out, as it is with `div` in place of `p`. `cards` gives
   "> Baba ra [oko] tuntun." with the answer `òkò`, which may be the learner's own attempt.

       <p style="white-space:pre-wrap">Ó dára.
       &gt; Bàbá ra òkò tuntun.
       </p>
5. **Some encrypted mail isn't reported,** though NOTES.md says that it is. Try a plain body that's a
   `-----BEGIN PGP MESSAGE-----` block, or a multipart/encrypted part inside a multipart/mixed with a
   mailing list's footer. `list` should report each and exit with 1. It shows them as messages with no
   Yoruba, and exits with 0.
6. **A copy is counted twice if the mbox has one of its lines as a bare `From `.** Put
   `Bàbá ra ọkọ̀ tuntun ní Ìbàdàn.`, with `From Màmá` on the next line, in both an .eml file and an mbox.
   `list` on the two should show one message, as it does if the mbox has `>From Màmá`. It shows two.

### For the owner to decide
I saw each of these. They may be deliberate, but they could hurt a learner, and none gives a warning.

Not named in README.md or NOTES.md:
- **A tone that's typed after its letter is lost.** ``Bàbá ra ọkọ` tuntun ní Ìbàdàn.`` and
  `Mo fi ọkọ´ ṣiṣẹ´ títí di alẹ´.` teach one spelling, `ọkọ`, "seen 2 times", and give cards with the
  answers `ọkọ`, `ṣiṣẹ` and `alẹ`. Both signs count as apostrophes, but ọ̀ and ọ́ have no single
  character, so a writer may well type them this way.
- **Two more kinds of quote are missed:** text with no `>` under `---- On Sat, 14 Mar 2026 Sam <s@x>
  wrote ----`, and the part of a long quoted line that a mailer wrapped onto a line with no `>`.
- **A dotless ı with an accent,** as text pasted from a PDF may have, isn't í. `lookup ni` doesn't find
  such a `nı́`.
- **Mail that was deleted but is still in the mbox** (`X-Mozilla-Status: 0009`) is read.

Named there:
- **Wrong answers on cards.** A letter that was lost as `?` at a word's end, or a file that was cut
  there, gives a card with what's left. `Bàbá ti rí ọkọ`, cut before the grave, has the answer `ọkọ`.
- **The learner's own words are taught** under "De :" and "Envoyé :", or a bare "Sam wrote:". And
  "Not òkò but ọkọ̀." offers the rejected `òkò` first.
- **A relative's words are dropped** after "On Sunday Grandma wrote:".
- **A trusted sentence with no tone** is neither asked about nor taught. If the only mail is Màmá's
  "Mo ra ẹja.", `cards --trust mama` says that there are no marked sentences. The ticket asks for a card
  here, and this is the open question in NOTES.md.
- **Trust reaches far.** `--trust mama` also trusts "Mamadou", and a text that's empty or one space
  trusts everyone. A trusted "Mo ra oko fun Túndé." teaches `oko` because of the tone on the name.
- **An answer with no stop can be lost.** If it has 45 characters or more, it runs on into the answer on
  the next line, and neither settles anything.
- **A number needn't match,** so "Mo rí ọkọ̀ 3." settles "Mo ri oko 2."
- **`letters` stops asking** once "Mo ra eja." has come back as "Mo ra ẹja.", which settles nothing.
- **A list in lower case with no stops is one sentence,** which each card repeats. A list of 3,000
  words, one to a line, gave 159 MB of cards.
