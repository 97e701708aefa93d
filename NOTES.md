# Notes

## Open questions about the spec
- **Is a word with no marks unmarked?** Yoruba leaves the middle tone unwritten, so `oko` (farm) is
  a complete spelling. Here it counts as one only in a sentence that's otherwise marked. Since that's
  an inference, it can be suggested, but it's never a card's answer.
- **Is a vertical line below (`e̩`) the same mark as a dot below (`ẹ`)?** Unicode says no, but Yoruba
  uses them for the same letter, so here they count as one.
- **Is quoted text part of a message?** Here it isn't. It may be the learner's own attempt, which
  mustn't come back to him as an answer.

## Rules that must always hold
1. Every spelling that I'm offered was written in the mail that I selected, and I'm shown its sentence.
2. Spellings that differ in a tone mark or an underdot are never merged.
3. The same marks count as one spelling, however they were encoded.
4. A card's answer is what the writer put in that very sentence, and never a guess.
5. When my mail has several spellings for a word, or none, I'm told to ask.
6. My mail is never changed or sent anywhere.
