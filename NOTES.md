# Notes

## Rules that must always hold
A word or a sentence here is what the program takes for one. README.md's limits say where that goes wrong.

1. Every spelling that I'm offered is a word of the mail that I selected, and I'm shown its sentence.
2. Spellings that differ in a tone mark or an underdot are never merged. The same marks count as one spelling, however they were encoded and however the underdot was typed.
3. A card's answer is the word as that very sentence has it, and never a guess.
4. When my mail has several spellings for a word with no tone in an unmarked sentence, or has none and the word is shaped like Yoruba, I'm told to ask, except in a place where a reply has settled it.
5. A Yoruba sentence with no tone is unmarked, whoever is trusted. No sentence without a tone teaches me a spelling or gives me a card.
6. A word is settled only by a reply that has all the words of its sentence, and never while the answers that count disagree.
7. Trusting a sender never changes whether a sentence in an untrusted message counts as marked.
8. No spelling or card's answer is a word with a late tone, or comes from a garbled message, as those are defined below.
9. My mail is never changed or sent anywhere.
10. A source that changes during a run never gives a partial answer without a warning.

## Other rules
Mail
- Messages are numbered through all the sources in order, whatever is selected. A second copy of a message, with the same sender, day, subject and body, is left out.
- Once all the sources have been read, each is checked again, and any change refuses the run, even new mail or a change to a message that isn't selected. A file counts as changed if it was written, touched or replaced. A folder does only if its messages or their order differ, so a Maildir's message may move to cur/ or get new flags.
- In an mbox file, `>From ` is read as the writer's own `From `. A `From ` line with no date or headers doesn't begin a message.
- A message has to match each kind of filter, and any one value of a repeated one. Case and marks are ignored.
- A message is trusted if its sender has any `--trust` TEXT in it, matched as `--from` matches. So an empty TEXT trusts every message, and a writer's mail under another sender may be untrusted. `--trust` selects nothing, and a TEXT that matches nobody isn't an error.
- Plain text is used in preference to its HTML twin. Attachments, forwarded messages and a Maildir's subfolders aren't read, but a text file that's attached inline is.
- Quoted text is left out, since it may be the learner's own attempt. It's told by its look alone, and nothing says how much was dropped.
- A line that begins with `>` is a quote, and so is a line ending in `wrote:` just before one. The rest of a message is left out after an "Original Message" or "Forwarded message" heading, a block of From and Sent, Date, To or Subject lines, or any other `wrote:` line that begins with "On", has a number or an address, or says "you wrote:".
- In HTML, a block ends a sentence, a picture separates words, and struck-out text isn't read, though text that a style hides is. A flowed line never runs on into a quote or a heading.
- Text labeled ASCII, Latin-1 or Windows-1252 is read as UTF-8 if it's valid as that, and otherwise Latin-1 is read as Windows-1252. Damaged text is never repaired.
- A message is reported and left out if its own words, without quotes or headers, show a marked Yoruba letter's UTF-8 as Latin-1 or Windows-1252. Such a letter is a vowel with one tone, an e, o or s with any kind of underdot, an e or o with both, an m or n with a grave, acute or macron, or a tone or underdot by itself. `�` is taken for the byte 8D, which ends "ọ". An intact HTML twin isn't used instead, and each copy is reported.
- Direction marks (U+061C, U+200E, U+200F, U+202A to U+202E and U+2066 to U+2069) are dropped from a body, a header and a looked-up phrase, which read and print just as they would without them.
- A message is reported and left out if text that would be read has an unknown transfer encoding. The known labels are 7bit, 7-bit, 8bit, 8-bit, binary, quoted-printable and base64, in any case, and with any quotes, comments or parameters. A missing or empty label is fine, unless the nearest one on a multipart around the text is unknown.
- An encrypted message is reported and left out, and so is one whose headers break off before saying how it's encoded, or whose text is seen to be cut short.
- A message with no final line end is taken to be whole, so one that was cut after the "ọkọ" of "ọkọ̀" may teach `ọkọ`.

Words and sentences
- A sentence ends at `.`, `!`, `?`, `…` or a blank line, or at a line of under 45 characters unless the next begins in lower case.
- Emoji, invisible characters and signs other than a comma may come between a stop and the space, and stay with its sentence. With no space, it ends if the stop follows a lower-case letter, with any marks, and a capital comes after those signs.
- A sentence never ends inside an address, which is all the text between two spaces if that has `@`, `://` or `www.`, or at a `?` or `??` between two letters. The `.` of Mr., Mrs., Ms., Dr. or Prof. ends one only before a space, and only if other text comes before the title with no space, or closing quotes or brackets come after it.
- A hyphen separates words, and an apostrophe doesn't, even if it's typed as a backtick or `´`. Numbers, addresses and garbled words such as `?eré` or `à*gbà*do` are skipped.
- A word is skipped too if a backtick or `´` comes straight after an a, e, i, o or u that has no tone, with or without an underdot. A word that's joined to it by a hyphen or a comma is still read, and a card's prompt keeps the sign.
- A `?` inside a word is a lost letter, so both words of "de?Mo" are skipped. At a word's end it's a question mark, even before an invisible character, so "díẹ̀" sent as "dí?" teaches `dí`. An intact HTML twin isn't used in its place.
- A line below (U+0329), cedilla (U+0327), comma below (U+0326), ogonek (U+0328) or bar below (U+0331) is the same mark as a dot below, on any letter. Two of them on one letter count once.
- Case, invisible characters and a mark that was typed twice don't make a new spelling. A spelling is shown as its sentence has it, except that a direction mark is dropped and any other control character is printed as `�`.
- A sentence is Yoruba if more than half of its words have Yoruba syllables, not counting some common English ones.
- It's marked if at least half of those words have a mark, and one that isn't capitalized has a tone. In a message that passes that test as a whole, one tone on any of those words is enough, but an underdot isn't. So "Mo ra ẹja." is unmarked, and is asked about.
- Both tests skip capitalized words after the first, since people mark names even in unmarked mail.
- In a trusted message, a tone on any of a Yoruba sentence's words is enough to make it marked, even on a name or a foreign word, but not on one that's skipped.
- A word with a tone is a spelling wherever it appears, as in "The word for car is ọkọ̀", "Not òkò but ọkọ̀" or the French "à demain".
- Any other word is one only in a marked sentence that has a tone, where it's taken to be in the middle tone. If it has no marks at all, it's suggested but is never a card's answer.

Suggestions, cards and questions
- Spellings rank by uses between both neighbors, then by having been beside each, then by uses beside either, then by all uses. Ties keep the mail's order.
- Marks that were typed rule out the spellings that lack them.
- There's at most one card for a spelling, from the sentence nearest to seven words. Words with the most spellings come first.
- A prompt shows square brackets as round ones. It takes the marks off numbers, addresses and garbled words too.
- If the same sentence was marked in two ways, the words that differ give no card.
- Only unmarked Yoruba sentences raise questions, and a foreign-looking word does only if somebody has marked it. So Yoruba in an English sentence isn't asked about, and English with Yoruba's shape, such as "Hi Sam", is.
- There's one question for each doubtful word, about its least supported use. A word with one spelling is doubtful too, unless that was seen beside one of the same neighbors.

Answers and drafts
- A writer is the address in the sender's last `<…>`, or else the whole sender, as it is when those brackets are empty. Case, spaces around the address and how an accent was encoded are ignored. Mail with no sender has no writer, so it gets no draft, and two such messages aren't from the same writer.
- A reply is a selected message with "tone marks" in its subject, ignoring case and marks. Anyone may send one, and otherwise it's ordinary mail.
- An answer to an unmarked sentence is a sentence in another message, a reply, with the same words in the same order, ignoring case and punctuation. Each word keeps its marks, and may gain more. A number, an address or a garbled word needn't match. Dates and order don't matter, and one answer may serve several sentences.
- Each word without a tone is decided by itself. The answers that teach a spelling for it count, or only the writer's own if any of those does. It's settled if at least one counts, and they all give one spelling. A trusted answer has no more weight than any other.
- `read` credits a settled word to the first answer that counts for it, and shows the credited answers in the mail's order, ahead of the open words. `questions` neither counts nor chooses a settled place.
- A draft has its writer's unmarked sentences that have a doubtful place. It leaves out one that has an answer or is one, even if that settles nothing, and then one with the same words and marks as an earlier one that's left. With `--message`, only that message's sentences can be earlier ones, but answers are looked for in all the selected mail.
- Sentences with the most doubtful places come first, and ties keep the mail's order. A writer's earliest sentence gives the draft its place and its "To:" line, even if `--count` then cuts it.
