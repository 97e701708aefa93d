# Tone Marks From Letters

`tonemarks` is for someone who is learning Yoruba from their family's mail. Some of that mail has its
tone marks and some has none, although only the marks tell ọkọ̀, a vehicle, from ọkọ́, a hoe. The program
learns spellings from the marked sentences, and shows what the unmarked words might stand for. It also
makes practice cards from real sentences, lists questions to ask the family, and drafts letters that ask
them. It has no dictionary, and it never changes your mail or sends it anywhere.

## Getting started
To build it you need Stet, Python 3.11 or later and a C compiler. Keep the whole of out/ together.

    stet release -o out/tonemarks

The sample mailbox has two marked letters and an unmarked one. This makes two cards from it:

    $ out/tonemarks cards testdata/family.mbox --count 2
    Put the marks on each word in brackets.

      1. Baba ra [oko] tuntun ni Ibadan.
      2. [Oko] Bisi ti de lati Eko.

    Answers

      1. ọkọ̀
         Bàbá ra ọkọ̀ tuntun ní Ìbàdàn.
         message 1, from Màmá <mama@example.org>, 2026-03-14
      2. Ọkọ
         Ọkọ Bísí ti dé láti Èkó.
         message 1, from Màmá <mama@example.org>, 2026-03-14

This shows what an unmarked phrase might stand for:

    $ out/tonemarks lookup "ra oko" testdata/family.mbox
      ra
        1. ra  (seen 1 time, 1 before oko)
           Bàbá ra ọkọ̀ tuntun ní Ìbàdàn. [message 1]
      oko
        1. ọkọ̀  (seen 2 times, 1 after ra)
           Bàbá ra ọkọ̀ tuntun ní Ìbàdàn. [message 1]
        2. oko  (seen 2 times)
           Ó máa wa ọkọ̀ náà lọ sí oko ní ọ̀la. [message 1]
        3. Ọkọ  (seen 1 time)
           Ọkọ Bísí ti dé láti Èkó. [message 1]
        4. ọkọ́  (seen 1 time)
           Mo fi ọkọ́ ṣiṣẹ́ títí di alẹ́. [message 2]

A spelling that was seen beside the same words comes first, and then the commonest. The order is a
hint, and the right word may be one that nobody has marked yet.

## Commands
| Command | What it prints |
|-|-|
| `list` | Each message's number, and how many marked and unmarked Yoruba sentences it has |
| `read` | Each unmarked sentence, with the words that replies have settled and the possible spellings of the rest. `--message` reads just one message |
| `lookup` | The possible spellings of a word or a phrase that you type |
| `cards` | Sentences with their marks taken off, and then the answers. `--count` sets how many, and `--csv` is for a flashcard program |
| `questions` | The words that your mail leaves in doubt, and who to ask |
| `letters` | A draft for each writer, which asks for their doubtful sentences again with the marks. `--count` sets how many sentences, by default 10, and `--message` takes them from just one message |

Give a command any number of sources: mbox files, Maildirs, single messages or folders of .eml files.
Select messages with `--from TEXT`, `--subject TEXT` and `--pick 1,3-5`. Use those to leave out your own
mail, since spellings are learned from everything that's selected. NOTES.md has the finer rules.

The program exits with 1 if it reported and left out a message that was damaged, garbled or couldn't be
decoded. It exits with 2 for a bad command line, an empty selection or a source that can't be opened,
and with 3 if output was lost. If a source changes while the mail is being read, it names that source,
prints no answer and exits with 2, so run it again.

### Asking the family
`letters` prints a draft for you to send:

    $ out/tonemarks letters testdata/family.mbox --count 1
    To: Tunde <tunde@example.org>
    Subject: Tone marks

    Please type each of these again, with all of its marks.

    > Mu owo wa fun iyawo mi.

Tunde replies under "Re: Tone marks", and types "Mú owó wá fún ìyàwó mi." on a line of his own. When you
give his reply along with the rest of your mail, that answer *settles* the words of the sentence:

    $ out/tonemarks read testdata/family.mbox testdata/answers/from-tunde.eml | tail -n 3
    Mu owo wa fun iyawo mi. [message 3]
      Settled by Tunde <tunde@example.org>: Mú, owó, wá, fún, ìyàwó, mi
        Mú owó wá fún ìyàwó mi. [message 4]

`questions` no longer asks about those words in that sentence, and `letters` moves on to the next.
Anyone may answer, but the writer's own answer outranks the others. A word stays open while the
answers that count disagree. Nothing is saved, so the reply has to be selected each time.

### Trusting a writer who always types their marks
A short note such as "Mo ti dé." has too few marks to pass for marked. If you know that Màmá always
types hers, say so with `--trust TEXT`. Here her answer then settles all three words, and not just the last:

    $ out/tonemarks read testdata/trust/answer.mbox --trust mama
    Mo ti de. [message 1]
      Settled by Màmá <iya@example.org>: Mo, ti, dé
        Mo ti dé. [message 2]

A message is trusted if its sender has TEXT in it, ignoring case and marks. Each of its Yoruba sentences
that has a tone on any word counts as marked, so it teaches spellings and gives cards, and nobody is
asked for its marks. One with no tone is unmarked, like anyone's. A trusted answer has no more weight
than any other. Every command takes `--trust`, as often as you like. It selects nothing, and quoted text
is still left out.

## Limits
The program goes by rules of thumb, so read the sentence that comes with a spelling before you rely on
it. The limits that you'll meet most come first. You get no warning of one unless it says so.

### Sentences with few marks
- **A sentence that's all in the middle tone teaches nothing,** even from a trusted writer. "Mo ra ẹja."
  is unmarked, so it gives no spelling and no card, and as an answer it settles no word.
- **A partly marked sentence may pass for marked,** and its bare words are then taught, or settled, as
  middle tones. That happens to the `oja` of "Mo lọ sí oja.", and of "Mo lo sí oja." in a marked or
  trusted letter. Tones on names can be enough, if the writer is trusted ("Mo ra oko fun Túndé.") or the
  names are in capitals ("Ki BÍSÍ ati TÚNDÉ.").
- **Any word with a tone is taught,** even the rejected `òkò` of "Not òkò but ọkọ̀", or the French "à".
- **English can pass for Yoruba.** "Hi Sam" is asked about, and in a marked letter "We ate àmàlà." teaches
  `We` and `ate`. Unmarked Yoruba in an English sentence isn't asked about.
- **Trust can reach too far.** `--trust mama` also trusts Mamadou. An empty TEXT trusts everyone, and a
  single space trusts every sender that has one.

### Where sentences end
When two sentences run together, one with no tone can pass for part of a marked one.
- **An emoji with no stop doesn't end a sentence,** so "Bàbá ti dé ní àná 😊 Mo ra oko." teaches `oko`.
- **A line with no stop runs on** if it has 45 characters or more, or the next begins in lower case. So a
  list in lower case is one sentence, which each of its cards repeats, however long it is. Unicode's line
  and paragraph separators (U+2028 and U+2029) don't end a line at all.
- **Some stops are missed.** With no space after the stop, that happens if the next word is in lower case
  ("dé.mo"), if the stop follows anything but a lower-case letter ("DÉ.Mo", "3.Mo", "(dé).Mo"), or if an
  address touches either word. It also happens at a comma ("dé!, Mo"), and at "dé?Mo", whose `?` is taken
  for a lost letter.
- **Some sentences are cut in two,** at an abbreviation other than Mr., Mrs., Ms., Dr. or Prof. ("Ph.D",
  "etc.;"), at a title just after a bracket ("(Dr. Ade)"), or at a name such as "oko.Ng" that has no `@`,
  `://` or `www.`. In "dé.“Mo", the opening quote stays with the first sentence, and so does the `?` of
  "dé.?MỌ", though it may be a lost letter.

### Quoted text
Quotes are left out, since they may hold your own attempts, but they're told by their look alone.
- **Some quotes are missed,** so your attempt can come back as the family's spelling. Text with no `>` is
  read under a heading that isn't English ("De :", "Envoyé :"), a bare "Sam wrote:" or
  "---- On … wrote ----", and where a mailer wrapped a long quoted line. A `>` is missed after U+2028 or
  U+2029, and on the later lines of an HTML `<p>` that's styled as preformatted.
- **A relative's words are dropped** after a line that looks like the start of a quote, such as
  "On Sunday Grandma wrote:", or her own "From: Màmá" and "To: Sam". So is an answer under "On … wrote:"
  if the quoted lines were deleted, or have "[...]" above them.
- **Marks typed inside a quote are lost.** The answer has to be on a line with no `>`.

### Answers and drafts
- **One respelled word spoils an answer.** If "dabo" comes back as "dàábọ̀", or a word is added or dropped,
  or a mark that was there is lost, it's another sentence. None of its words is settled, and `letters`
  asks again if it still has a doubtful word. Two answers with no stop that run together fail in that way.
- **`letters` doesn't ask twice.** A sentence that has an answer is left out, even if the answer has no
  tone or the answers disagree. `questions` still lists its doubtful words.
- **A reply with a changed subject settles nothing,** unless "tone marks" is still in it. It's read as
  ordinary mail, so it still teaches spellings.
- **A word can be settled wrongly.** Numbers needn't match, so "Mo rí ọkọ̀ 3." settles "Mo ri oko 2." And
  if the writer's own answer has just the underdots of "ọkọ", someone else's can settle it as `òkò`.
- **A draft can be misaddressed.** Everyone who writes through one mailing list's address is taken for one
  writer. A name with a comma may lack its quotes, so `To: Adé, Bísí <b@x.org>` reads as two recipients.

### Mistyped, lost and garbled letters
- **A late tone, which is typed after its vowel, is never guessed.** A word such as ``ọkọ` `` or `ọkọ´` is
  skipped, so it isn't taught, asked about or looked up, and an answer that has one lacks that word. So is
  a word in which the sign was meant as an apostrophe or a closing quote, after a vowel with no tone.
- **Other makeshift marks are lost.** That goes for a tone that's typed as `'`, before its vowel, after an
  n or m or after another tone, and for an HTML underline that stands for an underdot. So "ọkọ'" teaches
  `ọkọ`. A dotless ı with an accent, as in text from a PDF, isn't taken for í.
- **Part of a word can become a card's answer.** A `?` at a word's end is a question mark and not a lost
  letter, so "díẹ̀" sent as "dí?" teaches `dí`. `&agrave;wọn` teaches `wọn`, and a file that was cut after
  the "ọkọ" of "ọkọ̀" may teach `ọkọ`.
- **One garbled letter loses its whole message,** which is reported and never repaired. That's a marked
  Yoruba letter whose UTF-8 is shown as Latin-1 or Windows-1252, such as "Ã¡" for á. Another language's á
  counts too, and so does true text that looks the same, such as the Portuguese "IRMÃ”".
- **Other garbling isn't noticed,** and may still teach a spelling: that of other letters and signs ("Ã±",
  "â€™"), through another character set, or with a byte dropped or changed, as when the no-break space
  of a garbled à has become a plain one. Senders, subjects and quotes aren't checked.

### Mailboxes and formats
- **Some struck-out text is read.** That happens if the message has a plain-text version too, or if a style
  strikes out anything but a `span` or a `div`. And a word that's struck out with both of its spaces joins
  its neighbors, as in `raọkọ̀`.
- **Deleted mail is read** for as long as it's still in the mbox file.
- **`--from` and `--trust` can miss a name** that's in raw Latin-1, or in UTF-8 that's labeled as Latin-1.
- **Some letters are taken for empty,** wholly or in part. That happens after a quote or a struck-out
  element that HTML leaves unclosed, with a comment in the type ("text/plain (Plain text)"), and when the
  plain-text version has only U+FEFF. It also happens to a PGP block in plain text and to an encrypted
  part inside another, though other encrypted mail is reported.
- **A line that begins with "From " can mislead,** in an mbox file that doesn't escape it. "From the Ade
  family" above "Date: Saturday" begins a new message with no sender. Any such line also makes a copy of
  the letter from another kind of source count twice.
- **A source that stays half written for the whole run** can't be told from a shorter one.
- **All of the text is held in memory.** The program reads about 1,000 short messages a second.

## What's proved and what's only tested
In short, it's proved that every suggested spelling is in a sentence of the selected mail, that a card's
answer is a word of its own sentence, and that spellings with different marks stay apart. Opening the
mail, finding its sentences and words, judging which are marked, and printing are only tested.
`stet prove` checks the proofs, and `stet test --scripts` runs the tests.

### Proved
The proofs start from the messages that Python has decoded, and stop before anything is printed. Each
covers one step, and relies on the jobs under "Only tested". So a word or a sentence below is whatever
the program took for one.

**Selecting.** Every message that's used passed the filters, and keeps its number, sender, date and
subject. One that passed them is left out only if it's counted as unreadable, or is a copy of one that's
kept. It's counted so only if Python couldn't decode it or its own words were found to be garbled, and no
such message is used. A copy has exactly the same sender, day, subject and decoded body, and only one
copy is used. Every sentence comes from the message that it names, and holds every word that was found
in it.

**Marked sentences and trust.** A sentence's words alone decide whether it's Yoruba. A Yoruba sentence
with no tone is unmarked, whoever is trusted, and no sentence without a tone teaches a spelling or gives
a card. A message is trusted exactly if its own sender matches a `--trust` text. A trusted Yoruba
sentence that has a tone is marked, and is never in a question or a draft.

**Spellings.** A spelling keeps all the letters and marks that Python finds in its word, apart from case,
invisible characters, an apostrophe's shape and a repeated mark. A dot, line, cedilla, comma, ogonek or
bar below, or several of them, counts as one underdot. A word has a tone exactly if a letter has a grave,
acute, circumflex, tilde, macron or caron on it. Two words are one spelling exactly if they have the same
letters, with the same marks on each. That is proved for words whose marks are ordinary accents (U+0300
to U+036F), each on a letter.

**Suggestions.** A sentence teaches each of its words that has a tone, and a marked sentence teaches all
its Yoruba words too. Nothing else is taught. A word with no marks is offered every spelling of its
letters that the mail teaches, each once, and a word with some marks is offered just those that fit it.
Every suggestion has the word's letters, comes with a sentence of the selected mail, and is written in it
byte for byte.

**Cards.** A card's answer is a word of a marked sentence, and has marks of its own. The prompt has that
word's bare letters in brackets. No card asks for a word if a sentence with the same words teaches
another spelling in that place, as "Mo ra ọkọ ní ọjà." does for the `ọkọ̀` of "Mo ra ọkọ̀ ní ọjà." Apart
from those, every Yoruba word with marks in a marked sentence has a card for its spelling, before
`--count` cuts the deck. No spelling has two.

**Answers.** An answer to an unmarked sentence is a sentence in another message, a reply. It has the same
words in the same order, and each fits the word that it answers. For each word, the answers that teach a
spelling for it count. If any of those is the writer's own, only the writer's count. A word is settled
exactly if it has no tone, at least one answer counts for it, and all that count give one spelling. The
settled spelling is that very word of an answer that counts, and never contradicts an answer in which the
writer gave that word a tone.

**Questions.** A word is open if it has no tone, is in an unmarked sentence and isn't settled there. If
several spellings fit an open word, or it's shaped like Yoruba and none does, `read` finds it in that
sentence, and there's a question about it, which may quote another sentence. A question's word is in the
sentence that it quotes, in a place that isn't settled. The question treats it as having no spelling
exactly if it offers none, and several exactly if it offers several.

**Drafts.** A draft goes to the sender of one of its writer's messages. It has at least one sentence, and
no more than `--count`. Each is an unmarked sentence from that writer's mail, that neither has an answer
nor is one. With `--message`, each is from that message.

### Checked as it's built or run
The build refuses code that uses the network, runs a program, lets Python write or takes it out of its
sandbox. As it runs, the program may only read the paths that you name, and Python may only read those
and the system's own files. Each time that Python separates a word, its letters and marks are checked to
add up to that word.

### Only tested
- **Reading the mail.** Nothing is proved about the Python. Tests show that no command changes a source,
  that the same letters read alike from each kind of source, and that damaged ones and unknown encodings
  are reported. They show that a source that changes gives the old answer, the new one or a refusal, that
  direction marks change nothing, and that every encoding of a word is separated alike.
- **Senders and subjects.** Tests cover whether they match a filter or a `--trust` text, who wrote a
  message and whether it's a reply. They show that trusting one sender changes neither which of another's
  sentences are marked nor which copy of a message is kept, and that a text that matches nobody changes
  nothing.
- **Sentences and words.** Tests cover removing quotes, recognizing garbled text, finding where sentences
  and words end, and skipping words, such as those with a late tone. They also cover judging what is
  Yoruba and what is marked, and which spellings fit a word with some marks, as `ọkọ̀` fits `ọko` and `òkò`
  doesn't.
- **Choosing and ordering.** Tests cover which words `lookup` looks up, the ranking and its counts, the
  order of cards and questions, the sentence chosen for each, the rest of a card's prompt, and asking about
  a word that has one spelling. They cover which answer is credited, that a settled place isn't counted,
  which sentences a draft has and in what order, each draft's place and sender, and that none is missing.
- **The commands.** Tests show that each runs the right steps on the right values, and cover all printing,
  including that each suggestion is shown with its sentence.

## Finding your way in the code
src/main.stet runs the commands, and each other module in src/ begins by saying what it does. The Python
in src/mail/ opens and decodes the mail. A module's tests are beside it, src/commands/ tests each command
on the mail in testdata/, and src/slow_model.tests compares `read`, `questions` and `letters` with a
model. The scripts in test/ try the built program on generated mail.
