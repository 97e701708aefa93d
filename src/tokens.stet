// A token is all the text between two spaces. These are the rules about one that finding sentences
// and finding words both need.
import unicode
import ./forms

pub fn is_address(token: Str) -> Bool {
  token.contains("@") or token.contains("://") or token.lower_ascii().contains("www.")
}

// The replacement character, U+FFFD, counts as a letter. Splitting there would make up two words.
pub fn is_letter_or_digit(char: Char) -> Bool {
  (unicode.is_letter(char)
      and not forms.is_apostrophe(char)
      and not unicode.is_default_ignorable(char))
    or char.is_digit()
    or char == '\u{fffd}'
}

pub fn attaches_to_letter(char: Char) -> Bool {
  unicode.category(char) is :nonspacing_mark or unicode.is_default_ignorable(char)
}

pub fn continues_word(char: Char) -> Bool { is_letter_or_digit(char) or attaches_to_letter(char) }

// A sign is anything but a letter, a digit or a visible mark. Unicode counts ℹ and a keycap's digit
// among those, but they're emoji.
pub fn starts_with_sign(text: Str) -> Bool {
  var rest = text
  first = rest.next_char() else return false
  if first == 'ℹ' or rest.trim_prefix("\u{fe0f}").starts_with("\u{20e3}") { return true }
  not is_letter_or_digit(first) and not is_visible_mark(first)
}

fn is_visible_mark(char: Char) -> Bool {
  attaches_to_letter(char) and not unicode.is_default_ignorable(char)
}
