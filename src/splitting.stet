// Finds the sentences in a message, and the words in a sentence.
import unicode
import ./forms

// Mailers wrap at 70 to 78 bytes, which may be only 50 characters of marked text. A line that's
// shorter than this was ended on purpose.
const shortest_wrapped_line = 45

fn is_stop(char: Char) -> Bool { char is '.' | '!' | '?' | '…' }
fn is_closer(char: Char) -> Bool { char is '"' | '\'' | '”' | '’' | '»' | ')' | ']' }

// Whether it begins with a letter, a digit or an accent. Unicode counts ℹ and a keycap's digit
// among those, but they're emoji.
fn begins_with_word(text: Str) -> Bool {
  var rest = text
  first = rest.next_char() else return false
  if first == 'ℹ' or rest.trim_prefix("\u{fe0f}").starts_with("\u{20e3}") { return false }
  begins_word(first) or (attaches_to_letter(first) and not unicode.is_default_ignorable(first))
}

fn without_leading_signs(text: Str) -> Str {
  var rest = text
  while not begins_with_word(rest) and not rest.starts_with(",") {
    if rest.next_char() is none { break }
  }

  rest
}

// A stop in a token. `before` goes back to the start of the token or of the sentence, `signs` run
// up to a word or a comma, and `after` is the rest of the token.
data Stop { before: Str, char: Char, signs: Str, after: Str }

fn Stop.is_in_title(self) -> Bool {
  word =
    unicode.split_suffix_where(@before, char => begins_word(char) or attaches_to_letter(char)).1
  unicode.trim_where(word, unicode.is_default_ignorable) is "Mr" | "Mrs" | "Ms" | "Dr" | "Prof"
    and @char == '.'
    and not @signs.chars.any(is_stop)
}

fn Stop.ends_sentence_at_space(self, is_in_address: Bool) -> Bool {
  if is_in_address and @signs.has('/') { return false }
  if not @is_in_title() { return true }

  // A title that has a quote or a bracket with it may be the sentence's last word.
  is_alone = @signs.is_empty() and @before.chars.all(begins_word)
  not is_alone and @signs.chars.all(is_closer)
}

fn Stop.ends_sentence_without_space(self) -> Bool {
  var before = unicode.split_suffix_where(@before, attaches_to_letter).0, after = @after
  is_lost_letter =
    @char == '?' and @signs.chars.all(char => char == '?' or unicode.is_default_ignorable(char))

  before.next_back() is some(last)
    and unicode.is_lower(last)
    and after.next_char() is some(next)
    and unicode.is_upper(next)
    and not is_lost_letter
    and not @is_in_title()
}

// Returns each piece of the token that ends a sentence, and then whatever is left.
fn cut_after_stops(token: Str) -> (List<Str>, Str) {
  is_in_address = is_address(token)
  var endings = List<Str>(), left = token, unread = token
  loop {
    var rest = unicode.split_prefix_where(unread, char => not is_stop(char)).1
    before = left[..left.size - rest.size]
    char = rest.next_char() else return (endings, left)
    unread = without_leading_signs(rest)
    stop = Stop { before, char, signs: rest[..rest.size - unread.size], after: unread }
    ends_sentence = if unread.is_empty() {
      stop.ends_sentence_at_space(is_in_address)
    } else {
      not is_in_address and stop.ends_sentence_without_space()
    }

    if ends_sentence {
      endings.push(left[..left.size - unread.size])
      left = unread
    }
  }
}

fn runs_on(line: Str, next: Str) -> Bool {
  var rest = next
  first = rest.next_char() else return false
  unicode.is_lower(first) or unicode.grapheme_count(line) >= shortest_wrapped_line
}

// Each run of white space in a sentence becomes one space, and a byte-order mark is dropped.
// Nothing else changes.
pub fn sentences(body: Str) -> List<Text> {
  lines = body.lines().map(line => unicode.trim(line))
  var found = List<Text>(), tokens = List<Str>()
  for at, line in lines {
    for token in unicode.words(line) {
      (endings, left) = cut_after_stops(token)
      for ending in endings {
        tokens.push(ending)
        found.push(replace(edit tokens, []).join(" "))
      }

      if not left.is_empty() { tokens.push(left) }
    }

    if not tokens.is_empty() and not (lines.get(at + 1) is some(next) and runs_on(line, next)) {
      found.push(replace(edit tokens, []).join(" "))
    }
  }

  found
}

// Byte offsets in a sentence.
pub data Span { start: Size, end: Size }

// U+FFFD stands for a letter that was lost on the way. Splitting there would make up two words.
fn begins_word(char: Char) -> Bool {
  (unicode.is_letter(char)
      and not forms.is_apostrophe(char)
      and not unicode.is_default_ignorable(char))
    or char.is_digit()
    or char == '\u{fffd}'
}

fn attaches_to_letter(char: Char) -> Bool {
  unicode.category(char) is :nonspacing_mark or unicode.is_default_ignorable(char)
}

fn is_address(token: Str) -> Bool {
  token.contains("@") or token.contains("://") or token.lower_ascii().contains("www.")
}

// An old mailer sends a letter that its character set lacks as "?" or as "&#7885;". What's left on
// either side of that isn't a word.
fn is_garbled(token: Str) -> Bool {
  token.contains("&#") or token.split('?').list()[1..].any(after => {
    begins_with_word(unicode.trim_where(after, unicode.is_default_ignorable))
  })
}

// Plain text shows a bold or underlined syllable as in "à*gbà*do". Its pieces aren't words either.
fn is_interrupted(token: Str) -> Bool {
  var follows_letter = false, follows_stray = false
  for char in token.chars {
    if char is '*' | '_' or unicode.category(char) is :control {
      follows_stray = follows_letter
    } else {
      follows_letter = begins_word(char) or attaches_to_letter(char)
      if follows_letter and follows_stray { return true }
      follows_stray = false
    }
  }

  false
}

// Whether `char` is a tone that was typed after its vowel, as in "ọkọ`". It might be an apostrophe
// too, so the word's spelling could only be guessed.
fn is_late_tone(before: Str, char: Char) -> Bool {
  if char is not '`' | '´' { return false }

  (letters, marks) = unicode.split_suffix_where(before, attaches_to_letter)
  var rest = letters
  last = rest.next_back() else return false
  letter = unicode.nfd("{last}{marks}")
  letter[0].lower_ascii() is 'a' | 'e' | 'i' | 'o' | 'u' and not letter.chars.any(forms.is_tone)
}

// An apostrophe stays inside a word. In "n'ílé", from "ní ilé", the first tone isn't that of "ilé".
fn token_words(token: Str, offset: Size) -> List<Span> {
  var spans = List<Span>(), is_in_word = false, follows_apostrophe = false, is_skipping = false
  for (at, char) in unicode.char_indices(token) {
    if is_in_word and is_late_tone(token[..at], char) {
      _ = spans.pop()
      is_in_word = false
      is_skipping = true
    }

    if is_skipping {
      is_skipping = begins_word(char) or attaches_to_letter(char) or forms.is_apostrophe(char)
      continue
    }

    start = offset + at
    end = start + char.utf8_size()
    if begins_word(char) and not is_in_word and not follows_apostrophe {
      spans.push(Span { start, end })
    }

    follows_apostrophe = is_in_word and forms.is_apostrophe(char)
    is_in_word = begins_word(char) or (is_in_word and attaches_to_letter(char))
    if is_in_word { spans[spans.size - 1].end = end }
  }

  spans.filter(span => not token[span.start - offset].is_digit())
}

// Leaves out numbers, web and mail addresses, and garbled words.
pub fn words(sentence: Str) -> List<Span> {
  var spans = List<Span>(), offset = 0
  for token in sentence.split(' ') {
    is_skipped = is_address(token) or is_garbled(token) or is_interrupted(token)
    if not is_skipped { spans.append(token_words(token, offset)) }
    offset += token.size + 1
  }

  spans
}
