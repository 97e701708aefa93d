// Finds Yoruba whose UTF-8 was read as Latin-1 or Windows-1252, which shows "á" as "Ã¡".
import unicode
import ./forms

// What Windows-1252 shows for the bytes from 0x80 to 0x9f. It agrees with Latin-1 on the rest.
const windows_1252: List<Char> =
  "€\u{81}‚ƒ„…†‡ˆ‰Š‹Œ\u{8d}Ž\u{8f}\u{90}‘’“”•–—˜™š›œ\u{9d}žŸ".char_list()

// Returns the byte that either character set shows as `char`.
fn byte_shown_as(char: Char) -> u8? {
  // Some mailers show this for a byte that Windows-1252 lacks, such as the last of "ọ".
  if char == '\u{fffd}' { return 0x8d }
  u8.of(Int(char)) else u8(0x80 + try windows_1252.find(char))
}

// A tone or an underdot by itself counts, since it may follow its letter. Other letters don't, or
// the true Latin-1 of "«Bàbá»…" would be taken for a garbled Vietnamese "ễ".
fn is_marked_yoruba(char: Char) -> Bool {
  match unicode.nfd("{unicode.lower_char(char)}").char_list() {
    [mark] => forms.is_tone(mark) or forms.is_underdot(mark)
    ['a' | 'i' | 'u', mark] => forms.is_tone(mark)
    ['e' | 'o', mark] => forms.is_tone(mark) or forms.is_underdot(mark)
    ['e' | 'o', under, over] => forms.is_underdot(under) and forms.is_tone(over)
    ['s', mark] => forms.is_underdot(mark)
    ['m' | 'n', mark] => mark is '\u{300}' | '\u{301}' | '\u{304}'
    else => false
  }
}

pub fn has_garbled_letter(text: Str) -> Bool {
  // A space stands for any other character, since it can't be a part of a letter's UTF-8.
  bytes = text.chars.map(char => byte_shown_as(char) else ' ')
  for at, byte in bytes {
    if byte >= 0x80 and bytes.decode_char(at) is some((char, _)) and is_marked_yoruba(char) {
      return true
    }
  }

  false
}
