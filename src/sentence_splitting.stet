// Finds where a message's sentences end.
import unicode
import ./tokens {
  attaches_to_letter, continues_word, is_address, is_letter_or_digit, starts_with_sign,
}

// Mailers wrap at 70 to 78 bytes, which may be only 50 characters of marked text. A line that's
// shorter than this was ended on purpose.
const shortest_wrapped_line = 45

fn is_stop(char: Char) -> Bool { char is '.' | '!' | '?' | '…' }
fn is_closer(char: Char) -> Bool { char is '"' | '\'' | '”' | '’' | '»' | ')' | ']' }

fn without_leading_signs(text: Str) -> Str {
  var rest = text
  while starts_with_sign(rest) and not rest.starts_with(",") { _ = rest.next_char() }
  rest
}

// A stop in a token. `before` goes back to the start of the token or of the sentence, `signs` run
// up to a word or a comma, and `after` is the rest of the token.
data Stop { before: Str, char: Char, signs: Str, after: Str }

fn Stop.is_in_title(self) -> Bool {
  word = unicode.split_suffix_where(@before, continues_word).1
  unicode.trim_where(word, unicode.is_default_ignorable) is "Mr" | "Mrs" | "Ms" | "Dr" | "Prof"
    and @char == '.'
    and not @signs.chars.any(is_stop)
}

fn Stop.ends_sentence_at_space(self, is_in_address: Bool) -> Bool {
  if is_in_address and @signs.has('/') { return false }
  if not @is_in_title() { return true }

  // A title that has a quote or a bracket with it may be the sentence's last word.
  is_alone = @signs.is_empty() and @before.chars.all(is_letter_or_digit)
  not is_alone and @signs.chars.all(is_closer)
}

fn Stop.ends_sentence_without_space(self) -> Bool {
  var before = unicode.split_suffix_where(@before, attaches_to_letter).0, after = @after
  is_lost_letter =
    @char == '?' and @signs.chars.all(char => char == '?' or unicode.is_default_ignorable(char))

  before.next_back() is some(last)
    and unicode.is_lower(last)
    and after.next_char() is some(next)
    and unicode.is_upper(next)
    and not is_lost_letter
    and not @is_in_title()
}

// Returns each piece of the token that ends a sentence, and then whatever is left.
fn cut_after_stops(token: Str) -> (List<Str>, Str) {
  is_in_address = is_address(token)
  var endings = List<Str>(), left = token, unread = token
  loop {
    var rest = unicode.split_prefix_where(unread, char => not is_stop(char)).1
    before = left[..left.size - rest.size]
    char = rest.next_char() else return (endings, left)
    unread = without_leading_signs(rest)
    stop = Stop { before, char, signs: rest[..rest.size - unread.size], after: unread }
    ends_sentence = if unread.is_empty() {
      stop.ends_sentence_at_space(is_in_address)
    } else {
      not is_in_address and stop.ends_sentence_without_space()
    }

    if ends_sentence {
      endings.push(left[..left.size - unread.size])
      left = unread
    }
  }
}

fn runs_on(line: Str, next: Str) -> Bool {
  var rest = next
  first = rest.next_char() else return false
  unicode.is_lower(first) or unicode.grapheme_count(line) >= shortest_wrapped_line
}

// Each run of white space in a sentence becomes one space, and a byte-order mark is dropped.
// Nothing else changes.
pub fn sentences(body: Str) -> List<Text> {
  lines = body.lines().map(line => unicode.trim(line))
  var found = List<Text>(), tokens = List<Str>()
  for at, line in lines {
    for token in unicode.words(line) {
      (endings, left) = cut_after_stops(token)
      for ending in endings {
        tokens.push(ending)
        found.push(replace(edit tokens, []).join(" "))
      }

      if not left.is_empty() { tokens.push(left) }
    }

    if not tokens.is_empty() and not (lines.get(at + 1) is some(next) and runs_on(line, next)) {
      found.push(replace(edit tokens, []).join(" "))
    }
  }

  found
}
