// A token is all the text between two spaces. These are the rules about one that finding sentences
// and finding words both need.
import unicode
import ./forms

pub fn is_address(token: Str) -> Bool {
  token.contains("@") or token.contains("://") or token.lower_ascii().contains("www.")
}

// U+FFFD stands for a letter that was lost on the way. Splitting there would make up two words.
pub fn begins_word(char: Char) -> Bool {
  (unicode.is_letter(char)
      and not forms.is_apostrophe(char)
      and not unicode.is_default_ignorable(char))
    or char.is_digit()
    or char == '\u{fffd}'
}

pub fn attaches_to_letter(char: Char) -> Bool {
  unicode.category(char) is :nonspacing_mark or unicode.is_default_ignorable(char)
}

// Whether it begins with a letter, a digit or an accent. Unicode counts ℹ and a keycap's digit
// among those, but they're emoji.
pub fn begins_with_word(text: Str) -> Bool {
  var rest = text
  first = rest.next_char() else return false
  if first == 'ℹ' or rest.trim_prefix("\u{fe0f}").starts_with("\u{20e3}") { return false }
  begins_word(first) or (attaches_to_letter(first) and not unicode.is_default_ignorable(first))
}
