# Tone Marks From Letters

Some of your family's Yoruba mail has its tone marks, and some has none. `tonemarks` learns spellings
from the first kind, and shows what the words of the second might stand for. It also makes practice
cards from real sentences, and a list of questions to ask the family. It has no dictionary, and never
changes your mail or sends it anywhere.

## Running it
Building needs Python 3.11 or later and a C compiler. Keep the whole of out/ together.

    stet release -o out/tonemarks

    out/tonemarks list testdata/family.mbox
    out/tonemarks read testdata/family.mbox --message 3
    out/tonemarks lookup "ra oko" testdata/family.mbox
    out/tonemarks cards testdata/family.mbox --count 10
    out/tonemarks questions testdata/family.mbox

| Command | What it prints |
|-|-|
| `list` | Each message's number, and how many marked and unmarked Yoruba sentences it has |
| `read` | Each unmarked sentence, with the possible spellings of its words. `--message` reads just one message |
| `lookup` | The possible spellings of a word or a phrase that you type |
| `cards` | Sentences with their marks taken off, and then the answers. `--csv` is for a flashcard program |
| `questions` | The words that your mail can't settle, and who to ask |

Give it any number of mbox files, Maildirs, single messages or folders of .eml files. Every command
takes `--from TEXT`, `--subject TEXT` and `--pick 1,3-5` to select messages. Use them to leave out
your own mail, since everything that's selected is trusted.

The `lookup` above prints this for `oko`:

      oko
        1. ọkọ̀  (seen 2 times, 1 after ra)
           Bàbá ra ọkọ̀ tuntun ní Ìbàdàn. [message 1]
        2. oko  (seen 2 times)
           Ó máa wa ọkọ̀ náà lọ sí oko ní ọ̀la. [message 1]
        3. Ọkọ  (seen 1 time)
           Ọkọ Bísí ti dé láti Èkó. [message 1]
        4. ọkọ́  (seen 1 time)
           Mo fi ọkọ́ ṣiṣẹ́ títí di alẹ́. [message 2]

A spelling that was seen beside the same words comes first, and then the commonest. The order is a
hint, and the right word may be one that nobody has marked yet. NOTES.md has the finer rules.

It exits with 1 if a message couldn't be decoded and was left out, with 2 for a bad command line, a
source that can't be opened or an empty selection, and with 3 if output was lost. It reads about
1,000 short messages a second, and holds their text in memory.

## What's proved
These start from the sentences, once they've been taken from the selected messages.
- Every suggestion comes with one of those sentences, and is written in it byte for byte.
- A word with no marks is offered every spelling of its letters that the index learned, each once.
  The index learns every word that has a tone, and every Yoruba word of a marked sentence.
- A card's answer is a word of one of those sentences. The word has marks of its own, and the sentence
  was judged to be marked.

Two smaller steps are proved as well. Tidying a letter's marks loses none and adds none, apart from
turning a line below into a dot. And a word with no suggestion, or several, is always judged doubtful.

## What's checked as it runs
- Each time that Python separates a word, its letters and marks are checked to add up to that word.
- Python runs in a sandbox with no network, and can only read the mail that you name.

## What's only tested
Nothing is proved about the Python, which opens and decodes the mail. These are only tested too:
- selecting messages, removing quoted text, and splitting sentences and words
- recognizing marks and tones, and that two words count as one spelling exactly if they have the same letters and marks
- which words `read` and `questions` look up, the ranking, a card's prompt, gathering the doubtful
  words into questions, and all printing
- judging whether a sentence is Yoruba, and whether it's marked. Both are rules of thumb, and a writer
  who marks a word wrongly or only in part is taken at their word
