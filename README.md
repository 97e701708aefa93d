# Tone Marks From Letters

Some of your family's Yoruba mail has its tone marks, and some has none. `tonemarks` learns spellings
from the first kind, and shows what the words of the second might stand for. It also makes practice
cards from real sentences, a list of questions to ask the family, and drafts of letters that ask them.
It has no dictionary, and never changes your mail or sends it anywhere.

## Running it
Building needs Python 3.11 or later and a C compiler. Keep the whole of out/ together.

    stet release -o out/tonemarks

    out/tonemarks list testdata/family.mbox
    out/tonemarks read testdata/family.mbox --message 3
    out/tonemarks lookup "ra oko" testdata/family.mbox
    out/tonemarks cards testdata/family.mbox --count 10
    out/tonemarks questions testdata/family.mbox
    out/tonemarks letters testdata/family.mbox

| Command | What it prints |
|-|-|
| `list` | Each message's number, and how many marked and unmarked Yoruba sentences it has |
| `read` | Each unmarked sentence, with the words that replies have settled and the possible spellings of the rest. `--message` reads just one message |
| `lookup` | The possible spellings of a word or a phrase that you type |
| `cards` | Sentences with their marks taken off, and then the answers. `--csv` is for a flashcard program |
| `questions` | The words that your mail can't settle, and who to ask |
| `letters` | A draft for each writer, which asks for their doubtful sentences again with the marks. `--count` sets how many, by default 10, and `--message` takes them from just one message |

Give it any number of mbox files, Maildirs, single messages or folders of .eml files. Every command
takes `--from TEXT`, `--subject TEXT` and `--pick 1,3-5` to select messages. Use them to leave out
your own mail, since spellings are learned from everything that's selected. Every command also takes
`--trust TEXT`, for a writer who always types their marks.

The `lookup` above prints this for `oko`:

      oko
        1. ọkọ̀  (seen 2 times, 1 after ra)
           Bàbá ra ọkọ̀ tuntun ní Ìbàdàn. [message 1]
        2. oko  (seen 2 times)
           Ó máa wa ọkọ̀ náà lọ sí oko ní ọ̀la. [message 1]
        3. Ọkọ  (seen 1 time)
           Ọkọ Bísí ti dé láti Èkó. [message 1]
        4. ọkọ́  (seen 1 time)
           Mo fi ọkọ́ ṣiṣẹ́ títí di alẹ́. [message 2]

A spelling that was seen beside the same words comes first, and then the commonest. The order is a
hint, and the right word may be one that nobody has marked yet. NOTES.md has the finer rules.

It exits with 1 if it left out a message that was damaged, garbled or couldn't be decoded, with 2 for a
bad command line, an empty selection or a source that can't be opened, and with 3 if output was lost. If
a source changes while the mail is being read, it names that source, prints no answer and exits with 2,
so run it again. A Maildir's messages may move from new/ to cur/ meanwhile. It reads about 1,000 short
messages a second, and holds their text in memory.

## Asking the family
`out/tonemarks letters testdata/family.mbox --count 1` prints a draft for you to send:

    To: Tunde <tunde@example.org>
    Subject: Tone marks

    Please type each of these again, with all of its marks.

    > Mu owo wa fun iyawo mi.

Tunde replies under "Re: Tone marks", and types the sentence on a line of his own:

    > > Mu owo wa fun iyawo mi.
    Mú owó wá fún ìyàwó mi.

Give the reply along with the rest of your mail, as in
`out/tonemarks read testdata/family.mbox testdata/answers/from-tunde.eml`, and it now shows:

    Mu owo wa fun iyawo mi. [message 3]
      Settled by Tunde <tunde@example.org>: Mú, owó, wá, fún, ìyàwó, mi
        Mú owó wá fún ìyàwó mi. [message 4]

`questions` no longer asks about those words in that sentence, and `letters` moves on to the next.
Anyone may answer, but the writer's own answer outranks the others. A word stays open while the
answers that count disagree. Nothing is saved, so the reply has to be selected each time.

## A writer who always types their marks
A short note such as "Mo ti dé." has too few marks to pass for marked. If you know that Màmá always
types hers, say so with `--trust`:

    out/tonemarks read testdata/trust/answer.mbox --trust mama

Her answer now settles the whole sentence, and not just its last word:

    Mo ti de. [message 1]
      Settled by Màmá <iya@example.org>: Mo, ti, dé
        Mo ti dé. [message 2]

A message is trusted if its sender has TEXT in it, ignoring case and marks, and you can repeat the
option. Each Yoruba sentence in it that has a tone anywhere counts as marked, so it teaches spellings and
gives cards, and nobody is asked for its marks. One with no tone is unmarked, like anyone's. A trusted
answer has no more weight than any other. `--trust` selects nothing, and quoted text is still left out.

## Limits
- **Some quotes are missed,** so your own attempt can come back as the family's spelling. That happens
  under a heading that isn't English ("De :", "Envoyé :"), under a bare "Sam wrote:" with no `>`, and
  where your words are struck out in a message's HTML but not in its plain text.
- **A relative's words are dropped,** with no warning, after a line that looks like the start of a
  quote, such as "On Sunday Grandma wrote:", or her own "From: Màmá" and "To: Sam".
- **Some sentences still run together,** so one with no tone can pass for part of a marked one. With no
  space after the stop, that happens if the next word is in lower case ("dé.mo"), if the stop follows
  anything but a lower-case letter ("DÉ.Mo", "3.Mo", "(dé).Mo"), or if an address touches either word. It
  also happens at a comma ("dé!, Mo"), and at "dé?Mo", whose `?` is taken for a lost letter.
- **Some sentences are cut in two,** at an abbreviation other than Mr., Mrs., Ms., Dr. or Prof. ("Ph.D",
  "etc.;"), at a title just after a bracket ("(Dr. Ade)"), or at a name such as "oko.Ng" that has no `@`,
  `://` or `www.`. In "dé.“Mo", the opening quote stays with the first sentence, and so does the `?` of
  "dé.?MỌ", though it may be a lost letter.
- **A tone that's typed after its letter is never guessed.** A word such as ``ọkọ` `` or `ọkọ´` is skipped,
  so it isn't taught, asked about or looked up, and an answer that has one lacks that word. So is a word
  in which the sign was meant as an apostrophe or a closing quote, if it follows a vowel with no tone.
  A tone that's typed as `'`, before its vowel, after an n or m, or after another tone is still lost, so
  "ọkọ'" teaches `ọkọ`.
- **One garbled letter loses its whole message,** which is reported and never repaired. That's a marked
  Yoruba letter shown as Latin-1 or Windows-1252, such as "Ã¡" for á. Another language's á counts too, and
  so does true text that looks the same, such as the Portuguese "IRMÃ”".
- **Other garbling isn't noticed,** and may still teach a spelling: that of other letters and signs ("Ã±",
  "â€™"), through another character set, or with a byte dropped or changed, as when the no-break space
  of a garbled à has become a plain one. Senders, subjects and quotes aren't checked.
- **A source that stays half written for the whole run** can't be told from a shorter one.
- **A sentence with one tone may still be marked only in part.** In a marked letter, "Mo lo sí oja."
  counts as marked, so it teaches `oja` and raises no question.
- **A trusted writer who marks only some words of a sentence is taken at their word.** Their "Mo lo sí
  oja." teaches `lo` and `oja`, and raises no question. A tone on just a name is enough for that.
- **A sentence that's all in the middle tone teaches nothing,** even from a trusted writer. "Mo ra ẹja."
  is unmarked, so it gives no spelling and no card, and as an answer it settles no word.
- **A reply with a changed subject settles nothing,** unless "tone marks" is still in it. It's read as
  ordinary mail, so it still teaches spellings.
- **One respelled word spoils an answer.** If "dabo" comes back as "dàábọ̀", or a word is added or
  dropped, or a mark that was there is lost, it's another sentence. None of its words is settled, and
  `letters` asks again if it still has a doubtful word.
- **Marks typed inside the quote are lost,** since a line that begins with `>` is never read. The
  answer has to be on a line of its own.
- **A partly marked answer may pass for marked.** Its bare words are then settled as middle tones, so
  "Mo lọ sí oja." settles `oja`, and you're no longer told to ask about it there.
- **`letters` doesn't ask twice.** A sentence that has an answer is left out, even if the answer has no
  marks or the answers disagree. `questions` still lists its doubtful words.

## What's proved
The proofs start from the messages that Python has decoded, and stop before anything is printed. Each
covers one step. That a command runs the right steps on the right values is only tested.

The rules below share these gaps, since these jobs are only tested:
- **Removing quoted text.** It isn't proved that all of a relative's words are used, or that none of
  yours is taken for theirs.
- **Finding where sentences and words end.** A sentence below is whatever the program took for one. If
  it runs two together, as it does at "dé.mo", one with no tone can teach spellings, give cards and go
  unasked. Numbers, addresses and garbled words don't count as words.
- **Recognizing garbled text,** including a tone that's typed after its letter.
- **Deciding which spellings fit a word that has some marks,** as `ọkọ̀` fits `ọko` and `òkò` doesn't.
- **Reading senders and subjects:** whether they match a filter or a `--trust` text, who wrote a
  message, and whether it's a reply.

**Selecting.** Every message that's used passed the filters, and keeps its number, sender, date and
subject. One that passed them is left out only if it's counted as unreadable, or is a copy of one that's
kept. It's counted so only if Python couldn't decode it or its own words were found to be garbled, and no
such message is used. A copy has exactly the same sender, day, subject and decoded body, and only one
copy is used. Every sentence comes from the message that it names, and holds every word that was found
in it.

**Trust.** A message is trusted exactly if its own sender matches a `--trust` text, so none is without
the option. The rules for selecting hold whoever is trusted.
- A sentence's words alone decide whether it's Yoruba.
- A trusted Yoruba sentence that has a tone is marked. It's never asked about in a question or put in a
  draft.
- A Yoruba sentence with no tone is unmarked, whoever is trusted, so the rules below for unmarked
  sentences cover it.

**Spellings.** Python separates each word into letters and marks.
- A spelling keeps them all, apart from case, invisible characters, an apostrophe's shape and a repeated
  mark. A dot, line, cedilla, comma, ogonek or bar below, or several of them, counts as one underdot.
- A word has a tone exactly if a letter has a grave, acute, circumflex, tilde, macron or caron on it.
- Two words are one spelling exactly if they have the same letters, with the same marks on each. This is
  proved for words whose marks are ordinary accents (U+0300 to U+036F), each on a letter. That Python
  separates every encoding of a word alike is only tested.

**Suggestions.**
- Every suggestion has the word's letters, comes with a sentence of the selected mail, and is written
  in it byte for byte.
- A sentence teaches each of its words that has a tone. A marked sentence teaches all its Yoruba words
  too. Nothing else is taught.
- A sentence with no tone is never judged to be marked. So it teaches no spelling and gives no card,
  even if it has underdots.
- A word with no marks is offered every spelling of its letters that the mail teaches, each once. A
  word with some marks is offered just those that fit it.

**Cards.**
- A card's answer is a word of its sentence. The word has marks of its own, and the sentence was judged
  to be marked. The prompt has the word's bare letters in brackets, and the rest of it is only tested.
- No card asks for a word if a sentence with the same words teaches another spelling in that place. So
  "Mo ra ọkọ ní ọjà." stops the card for `ọkọ̀` in "Mo ra ọkọ̀ ní ọjà.", but "Mo ra ọkọ ni ọja.", which
  has no tone, doesn't.
- Apart from those, every Yoruba word with marks in a marked sentence has a card for its spelling, before
  `--count` cuts the deck. No spelling has two.

**Answers.** An answer to an unmarked sentence is a sentence in another message, a reply. It has the same
words in the same order, and each fits the word that it answers. For each word, the answers that teach a
spelling for it count. If any of those is the writer's own, only the writer's count.
- A word is settled exactly if it has no tone, at least one answer counts for it, and all that count
  give one spelling.
- The settled spelling is that very word of an answer that counts. It never contradicts an answer in
  which the writer gave that word a tone.

**Drafts.** A draft goes to the sender of one of its writer's messages. It has at least one
sentence, and no more than `--count`. Each is an unmarked sentence from that writer's mail, that neither
has an answer nor is one. With `--message`, each is from that message. That no draft or sentence is
missing is only tested.

**Questions.** A word is open if it has no tone, is in an unmarked sentence and isn't settled there.
- If several spellings fit an open word, or it's shaped like Yoruba and none does, `read` finds it in
  that sentence, and there's a question about it. The question may quote another sentence with that word.
- A question's word is in the sentence that it quotes, in a place that isn't settled. The question
  treats it as having no spelling exactly if it offers none, and several exactly if it offers several.

## What's checked as it's built or run
- Each time that Python separates a word, its letters and marks are checked to add up to that word.
- The build refuses code that uses the network, runs a program, lets Python write or takes it out of
  its sandbox. As it runs, the program may only read the paths that you name, and Python may only read
  those and the system's own files.

## What's only tested
Nothing is proved about the Python, which opens and decodes the mail. Besides the jobs named above,
these are only tested:
- that no command changes an mbox file, a Maildir, a folder of .eml files or a single message
- that the same letters read alike from each kind of source, and that those that are damaged or in an
  unknown encoding are reported
- that a source that changes while it's read gives the old answer, the new one or a refusal
- that direction marks in the mail or in a phrase change nothing
- which words `lookup` looks up, the ranking and its counts, the order of cards and questions, which
  sentence is chosen for each, and asking about a word that has one spelling
- that trusting one sender doesn't change which of another's sentences are marked, or which of two
  copies of a message is kept, and that a `--trust` text that matches nobody changes nothing
- which answer is credited, that a settled place isn't counted, and that an open word's ranking and
  question are as before
- which sentences of a draft are doubtful or repeats, their order, and each draft's place and sender
- all printing, including that each suggestion is shown with its sentence
- judging whether a word or a sentence is Yoruba, and whether a sentence is marked. These are rules of
  thumb, and a writer who marks a word wrongly or only in part is taken at their word
