// Finds the words in a sentence, and skips what can't be relied on as a spelling.
//
// A token may hold several words, as "ilé-ìwé" does. `is_skipped_token` has the reasons to skip all
// of them, and `is_skipped_word` has the reasons to skip just one.
import unicode
import ./forms
import ./tokens {
  attaches_to_letter, continues_word, is_address, is_letter_or_digit, starts_with_sign,
}

// Byte offsets in a sentence.
pub data Span { start: Size, end: Size }

pub fn words(sentence: Str) -> List<Span> {
  var spans = List<Span>(), offset = 0
  for token in sentence.split(' ') {
    if not is_skipped_token(token) { spans.append(token_words(token, offset)) }
    offset += token.size + 1
  }

  spans
}

fn is_skipped_token(token: Str) -> Bool {
  is_address(token) or has_lost_letter(token) or is_interrupted(token)
}

fn is_skipped_word(word: Str) -> Bool { is_number(word) or has_late_tone(word) }

fn token_words(token: Str, offset: Size) -> List<Span> {
  var spans = List<Span>(), rest = token
  loop {
    rest = unicode.split_prefix_where(rest, char => not is_letter_or_digit(char)).1
    if rest.is_empty() { return spans }

    word = first_word(rest)
    start = offset + token.size - rest.size
    if not is_skipped_word(word) { spans.push(Span { start, end: start + word.size }) }
    rest = rest[word.size..]
  }
}

// Returns the word that `text` begins with. An apostrophe stays inside a word, since in "n'ílé",
// from "ní ilé", the first tone isn't that of "ilé".
fn first_word(text: Str) -> Str {
  var rest = text
  loop {
    rest = unicode.split_prefix_where(rest, continues_word).1
    word = text[..text.size - rest.size]
    sign = rest.next_char() else return word
    if not forms.is_apostrophe(sign) { return word }
    if is_late_tone(word, sign) { return longest_possible_word(text) }
    if not (rest.next_char() is some(next) and is_letter_or_digit(next)) { return word }
  }
}

// Goes on through any number of apostrophes, so that no piece of a skipped word is left over.
fn longest_possible_word(text: Str) -> Str {
  unicode.split_prefix_where(text, char => continues_word(char) or forms.is_apostrophe(char)).0
}

// An old mailer sends a letter that its character set lacks as "?" or as "&#7885;". What's left on
// either side of that isn't a word.
fn has_lost_letter(token: Str) -> Bool {
  token.contains("&#") or token.split('?').list()[1..].any(after => {
    visible = unicode.trim_where(after, unicode.is_default_ignorable)
    not visible.is_empty() and not starts_with_sign(visible)
  })
}

// Plain text shows a bold or underlined syllable as in "à*gbà*do", and a control character may
// stray into a word too. The pieces aren't words.
fn is_interrupted(token: Str) -> Bool {
  var follows_letter = false, follows_stray = false
  for char in token.chars {
    if char is '*' | '_' or unicode.category(char) is :control {
      follows_stray = follows_letter
    } else {
      follows_letter = continues_word(char)
      if follows_letter and follows_stray { return true }
      follows_stray = false
    }
  }

  false
}

fn is_number(word: Str) -> Bool { word[0].is_digit() }

fn has_late_tone(word: Str) -> Bool {
  unicode.char_indices(word).any(((at, char)) => is_late_tone(word[..at], char))
}

// Whether `char` is a tone that was typed after its vowel, as in "ọkọ`". It might be an apostrophe
// too, so the word's spelling could only be guessed.
fn is_late_tone(before: Str, char: Char) -> Bool {
  if char is not '`' | '´' { return false }

  (letters, marks) = unicode.split_suffix_where(before, attaches_to_letter)
  var rest = letters
  last = rest.next_back() else return false
  letter = unicode.nfd("{last}{marks}")
  letter[0].lower_ascii() is 'a' | 'e' | 'i' | 'o' | 'u' and not letter.chars.any(forms.is_tone)
}
