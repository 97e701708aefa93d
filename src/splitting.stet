// Finds the sentences in a message, and the words in a sentence.
import unicode
import ./forms

// Mailers wrap at 70 to 78 bytes, which may be only 50 characters of marked text. A line that's
// shorter than this was ended on purpose.
const shortest_wrapped_line = 45

fn ends_sentence(token: Str) -> Bool {
  if token is "Mr." | "Mrs." | "Ms." | "Dr." | "Prof." { return false }

  var rest = token
  while rest.next_back() is some(char) {
    if char is not '"' | '\'' | '”' | '’' | '»' | ')' | ']' { return char is '.' | '!' | '?' | '…' }
  }

  false
}

fn runs_on(line: Str, next: Str) -> Bool {
  var rest = next
  first = rest.next_char() else return false
  unicode.is_lower(first) or unicode.grapheme_count(line) >= shortest_wrapped_line
}

// Each run of white space becomes one space, and a byte-order mark is dropped. Nothing else
// changes.
pub fn sentences(body: Str) -> List<Text> {
  lines = body.lines().map(line => unicode.trim(line))
  var found = List<Text>(), tokens = List<Str>()
  for at, line in lines {
    for token in unicode.words(line) {
      tokens.push(token)
      if ends_sentence(token) { found.push(replace(edit tokens, []).join(" ")) }
    }

    if not tokens.is_empty() and not (lines.get(at + 1) is some(next) and runs_on(line, next)) {
      found.push(replace(edit tokens, []).join(" "))
    }
  }

  found
}

// Byte offsets in a sentence.
pub data Span { start: Size, end: Size }

// U+FFFD stands for a letter that was lost on the way. Splitting there would make up two words.
fn begins_word(char: Char) -> Bool {
  (unicode.is_letter(char)
      and not forms.is_apostrophe(char)
      and not unicode.is_default_ignorable(char))
    or char.is_digit()
    or char == '\u{fffd}'
}

fn attaches_to_letter(char: Char) -> Bool {
  unicode.category(char) is :nonspacing_mark or unicode.is_default_ignorable(char)
}

fn is_address(token: Str) -> Bool {
  token.contains("@") or token.contains("://") or token.lower_ascii().contains("www.")
}

// An old mailer sends a letter that its character set lacks as "?" or as "&#7885;". What's left on
// either side of that isn't a word.
fn is_garbled(token: Str) -> Bool {
  token.contains("&#") or token.split('?').list()[1..].any(after => {
    var rest = after
    rest.next_char() is some(char) and (begins_word(char) or attaches_to_letter(char))
  })
}

// Plain text shows a bold or underlined syllable as in "à*gbà*do". Its pieces aren't words either.
fn is_interrupted(token: Str) -> Bool {
  var follows_letter = false, follows_stray = false
  for char in token.chars {
    if char is '*' | '_' or unicode.category(char) is :control {
      follows_stray = follows_letter
    } else {
      follows_letter = begins_word(char) or attaches_to_letter(char)
      if follows_letter and follows_stray { return true }
      follows_stray = false
    }
  }

  false
}

// An apostrophe stays inside a word. In "n'ílé", from "ní ilé", the first tone isn't that of "ilé".
fn token_words(token: Str, offset: Size) -> List<Span> {
  var spans = List<Span>(), is_in_word = false, follows_apostrophe = false
  for (at, char) in unicode.char_indices(token) {
    start = offset + at
    end = start + char.utf8_size()
    if begins_word(char) and not is_in_word and not follows_apostrophe {
      spans.push(Span { start, end })
    }

    follows_apostrophe = is_in_word and forms.is_apostrophe(char)
    is_in_word = begins_word(char) or (is_in_word and attaches_to_letter(char))
    if is_in_word { spans[spans.size - 1].end = end }
  }

  spans.filter(span => not token[span.start - offset].is_digit())
}

// Leaves out numbers, web and mail addresses, and garbled words.
pub fn words(sentence: Str) -> List<Span> {
  var spans = List<Span>(), offset = 0
  for token in sentence.split(' ') {
    is_skipped = is_address(token) or is_garbled(token) or is_interrupted(token)
    if not is_skipped { spans.append(token_words(token, offset)) }
    offset += token.size + 1
  }

  spans
}
