# Notes

## Rules that must always hold
A word or a sentence here is what the program takes for one. README.md's limits say where that goes wrong.

1. Every spelling that I'm offered is a word of the mail that I selected, and I'm shown its sentence.
2. Spellings that differ in a tone mark or an underdot are never merged. The same marks count as one spelling, however they were encoded and however the underdot was typed.
3. A card's answer is the word as that very sentence has it, and never a guess.
4. When my mail has several spellings for a word with no tone in an unmarked sentence, or has none and the word is shaped like Yoruba, I'm told to ask, except in a place where a reply has settled it.
5. A Yoruba sentence with no tone is unmarked, whoever is trusted. No sentence without a tone teaches me a spelling or gives me a card.
6. A word is settled only by a reply that has all the words of its sentence, and never while the answers that count disagree.
7. Trusting a sender never changes whether a sentence in an untrusted message counts as marked.
8. No spelling or card's answer is a word with a late tone, or comes from a garbled message, as those are defined below.
9. My mail is never changed or sent anywhere.
10. A source that changes during a run never gives a partial answer without a warning.

## Other rules
These are the ones that SPEC.md and README.md don't give.

### Sources and selection
- Messages are numbered through all the sources in order, whatever is selected. Of several copies of a message, the first that's selected is kept. Each copy of an unreadable one is reported.
- A message has to match each kind of filter, and any one value of a repeated one. Case and marks are ignored.
- `--trust` matches as `--from` does, and a TEXT that matches nobody isn't an error. A writer's mail under another sender may be untrusted.
- Once all the sources have been read, each is checked again, and any change refuses the run, even new mail or a change to a message that isn't selected. A file counts as changed if it was written, touched or replaced. A folder does only if its messages or their order differ, so a Maildir's message may move to cur/ or get new flags.
- In an mbox file, `>From ` is read as the writer's own `From `. A `From ` line with no date or headers doesn't begin a message.

### The text of a message
- Plain text is used in preference to its HTML twin, even if only the twin is free of garbled or lost letters. Attachments, forwarded messages and a Maildir's subfolders aren't read, but a text file that's attached inline is.
- Text labeled ASCII, Latin-1 or Windows-1252 is read as UTF-8 if it's valid as that, and otherwise Latin-1 is read as Windows-1252. Damaged text is never repaired.
- In HTML, a block ends a sentence and a picture separates words. Text isn't read in `s`, `strike` or `del`, or in a `span` or `div` whose own style has `line-through`. Text that a style hides is read.
- Direction marks (U+061C, U+200E, U+200F, U+202A to U+202E and U+2066 to U+2069) are dropped from a body, a header and a looked-up phrase, which read and print just as they would without them.
- A line that begins with `>` is a quote, and so is a line ending in `wrote:` just before one. The rest of a message is left out after an "Original Message" or "Forwarded message" heading, a block of From and Sent, Date, To or Subject lines, or any other `wrote:` line that begins with "On", has a number or an address, or says "you wrote:". A flowed line never runs on into a quote or a heading.

### Messages that are reported and left out
- A message is *garbled* if its own words, without quotes or headers, show a marked Yoruba letter's UTF-8 as Latin-1 or Windows-1252. Such a letter is a vowel with one tone, an e, o or s with any kind of underdot, an e or o with both, an m or n with a grave, acute or macron, or a tone or underdot by itself. `�` is taken for the byte 8D, which ends "ọ".
- A message is reported if text that would be read has an unknown transfer encoding. The known labels are 7bit, 7-bit, 8bit, 8-bit, binary, quoted-printable and base64, in any case, and with any quotes, comments or parameters. A missing or empty label is fine, unless the nearest one on a multipart around the text is unknown.
- A message is reported as encrypted only if the type of the whole of it is multipart/encrypted, application/pkcs7-mime or application/x-pkcs7-mime.
- A message is reported if its headers break off before saying how it's encoded, or its text is seen to be cut short. One with no final line end is taken to be whole.

### Sentences
A *token* is all the text between two spaces, and an *address* is a token that has `@`, `://` or `www.`.
- A sentence ends at `.`, `!`, `?`, `…` or a blank line, or at a line of under 45 characters unless the next begins in lower case.
- Emoji, invisible characters and signs other than a comma may come between a stop and the space, and stay with its sentence. With no space, it ends if the stop follows a lower-case letter, with any marks, and a capital comes after those signs.
- A sentence never ends inside an address, or at a `?` or `??` between two letters. The `.` of Mr., Mrs., Ms., Dr. or Prof. ends one only before a space, and only if other text comes before the title with no space, or closing quotes or brackets come after it.
- A sentence is Yoruba if more than half of its words have Yoruba syllables, not counting some common English ones. It's marked if at least half of those words have a mark, and one that isn't capitalized has a tone. In a message that passes that test as a whole, one tone on any of those words is enough, but an underdot isn't.
- Both tests pass over capitalized words after the first, since people mark names even in unmarked mail. In a trusted message, a tone on a name or a foreign word is enough, but one on a skipped word isn't.

### Words
- A hyphen separates words, and an apostrophe doesn't, even if it's typed as a backtick or `´`.
- A whole token is skipped if it's an address, has a lost letter or is interrupted. A *lost letter* is an `&#`, or a `?` before a letter, a digit or an accent, as in `?eré` and `de?Mo`. A `?` before just an invisible character is a question mark. A token is *interrupted* if `*`, `_` or a control character comes inside a word, as in `à*gbà*do`.
- A single word is skipped if it begins with a digit or has a *late tone*, which is a backtick or `´` straight after an a, e, i, o or u that has no tone, with or without an underdot. A word that's joined to it by a hyphen or a comma is still read.
- The marks that count as a dot below, on any letter, are U+0323, U+0326 to U+0329 and U+0331.
- A spelling is shown as its sentence has it, except that a control character is printed as `�`.

### Suggestions, cards and questions
- Spellings rank by uses between both neighbors, then by having been beside each, then by uses beside either, then by all uses. Ties keep the mail's order.
- A spelling fits a word if it has the same letters, and every mark that was typed on them.
- A spelling's card is from the sentence nearest to seven words. Words with the most spellings come first.
- A prompt shows square brackets as round ones. It takes the marks off skipped text too, but keeps a late tone's sign.
- There's one question for each doubtful word, about its least supported use. A word with one spelling is doubtful too, unless that was seen beside one of the same neighbors. A foreign-looking word is asked about only if somebody has marked it.

### Answers and drafts
- A writer is the address in the sender's last `<…>`, or else the whole sender, as it is when those brackets are empty. Case, spaces around the address and how an accent was encoded are ignored. Mail with no sender has no writer, so it gets no draft, and two such messages aren't from the same writer.
- A reply is a selected message with "tone marks" in its subject, ignoring case and marks. Apart from its answers, it's ordinary mail.
- An answer's case, punctuation and skipped text needn't match. Dates and the order of messages don't matter, and one answer may serve several sentences.
- `read` credits a settled word to the first answer that counts for it, and shows the credited answers in the mail's order, ahead of the open words. `questions` neither counts nor chooses a settled place.
- A draft has its writer's unmarked sentences that have a doubtful place. It leaves out one that has an answer or is one, and then one with the same words and marks as an earlier one that's left. With `--message`, only that message's sentences can be earlier ones, but answers are looked for in all the selected mail.
- Sentences with the most doubtful places come first, and ties keep the mail's order. A writer's earliest sentence gives the draft its place and its "To:" line, even if `--count` then cuts it.
