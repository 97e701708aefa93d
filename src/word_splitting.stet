// Finds the words in a sentence.
import unicode
import ./forms
import ./tokens { attaches_to_letter, is_address, is_letter_or_digit, starts_with_sign }

// Byte offsets in a sentence.
pub data Span { start: Size, end: Size }

// An old mailer sends a letter that its character set lacks as "?" or as "&#7885;". What's left on
// either side of that isn't a word.
fn is_garbled(token: Str) -> Bool {
  token.contains("&#") or token.split('?').list()[1..].any(after => {
    visible = unicode.trim_where(after, unicode.is_default_ignorable)
    not visible.is_empty() and not starts_with_sign(visible)
  })
}

// Plain text shows a bold or underlined syllable as in "à*gbà*do". Its pieces aren't words either.
fn is_interrupted(token: Str) -> Bool {
  var follows_letter = false, follows_stray = false
  for char in token.chars {
    if char is '*' | '_' or unicode.category(char) is :control {
      follows_stray = follows_letter
    } else {
      follows_letter = is_letter_or_digit(char) or attaches_to_letter(char)
      if follows_letter and follows_stray { return true }
      follows_stray = false
    }
  }

  false
}

// Whether `char` is a tone that was typed after its vowel, as in "ọkọ`". It might be an apostrophe
// too, so the word's spelling could only be guessed.
fn is_late_tone(before: Str, char: Char) -> Bool {
  if char is not '`' | '´' { return false }

  (letters, marks) = unicode.split_suffix_where(before, attaches_to_letter)
  var rest = letters
  last = rest.next_back() else return false
  letter = unicode.nfd("{last}{marks}")
  letter[0].lower_ascii() is 'a' | 'e' | 'i' | 'o' | 'u' and not letter.chars.any(forms.is_tone)
}

// An apostrophe stays inside a word. In "n'ílé", from "ní ilé", the first tone isn't that of "ilé".
fn token_words(token: Str, offset: Size) -> List<Span> {
  var spans = List<Span>(), is_in_word = false, follows_apostrophe = false, is_skipping = false
  for (at, char) in unicode.char_indices(token) {
    if is_in_word and is_late_tone(token[..at], char) {
      _ = spans.pop()
      is_in_word = false
      is_skipping = true
    }

    if is_skipping {
      is_skipping =
        is_letter_or_digit(char) or attaches_to_letter(char) or forms.is_apostrophe(char)
      continue
    }

    start = offset + at
    end = start + char.utf8_size()
    if is_letter_or_digit(char) and not is_in_word and not follows_apostrophe {
      spans.push(Span { start, end })
    }

    follows_apostrophe = is_in_word and forms.is_apostrophe(char)
    is_in_word = is_letter_or_digit(char) or (is_in_word and attaches_to_letter(char))
    if is_in_word { spans[spans.size - 1].end = end }
  }

  spans.filter(span => not token[span.start - offset].is_digit())
}

// Leaves out numbers, web and mail addresses, and garbled words.
pub fn words(sentence: Str) -> List<Span> {
  var spans = List<Span>(), offset = 0
  for token in sentence.split(' ') {
    is_skipped = is_address(token) or is_garbled(token) or is_interrupted(token)
    if not is_skipped { spans.append(token_words(token, offset)) }
    offset += token.size + 1
  }

  spans
}
