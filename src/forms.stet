// Decides when two written words are the same spelling, and when they only share their letters.
part proofs/forms

import unicode
import ./marks { Letter, Marks }

const dot_below = '\u{323}'

// A word as somebody wrote it, such as "Ọkọ̀".
// - `bare` is that without its marks: "Oko".
// - `letters` is the key that all the spellings of a word share: "oko".
// - `spelling` is the key that all the encodings and cases of one spelling share: "ọkọ̀".
pub type Form {
  pub readonly written: Text,
  pub readonly bare: Text,
  pub readonly letters: Text,
  pub readonly spelling: Text,
  pub readonly has_tone: Bool,
  pub readonly is_yoruba: Bool,
}

pub fn Form.has_marks(self) -> Bool { @spelling != @letters }

// A word that's all in capitals doesn't count, unless it's a single letter.
pub fn Form.is_capitalized(self) -> Bool {
  var rest = @bare[..]
  rest.next_char() is some(first) and unicode.is_upper(first) and rest == unicode.lower(rest)
}

// Whether this could be `typed` with more marks. Someone who types "ọko" can't mean "òkò".
pub fn Form.completes(self, typed: Form) -> Bool {
  claim if result { @letters == typed.letters }
  claim if @letters == typed.letters and not typed.has_marks() { result }

  if @letters != typed.letters { return false }
  not typed.has_marks() or has_in_order(@spelling, typed.spelling)
}

fn has_in_order(text: Str, wanted: Str) -> Bool {
  claim never panics
  claim terminates

  var missing = wanted
  for char in text.chars {
    var rest = missing
    if rest.next_char() == char { missing = rest }
  }

  missing.is_empty()
}

// Grave, acute, circumflex, tilde, macron and caron.
spec fn is_tone_mark(mark: Char) -> Bool {
  mark is '\u{300}' | '\u{301}' | '\u{302}' | '\u{303}' | '\u{304}' | '\u{30c}'
}

pub fn is_tone(mark: Char) -> Bool {
  claim result == is_tone_mark(mark)

  mark is '\u{300}'..='\u{304}' | '\u{30c}'
}

pub fn is_apostrophe(char: Char) -> Bool { char is '\'' | '’' | '‘' | 'ʼ' | '`' | '´' }

// A dot, line, cedilla, comma, ogonek or bar below.
spec fn is_underdot_mark(mark: Char) -> Bool {
  mark is '\u{323}' | '\u{329}' | '\u{327}' | '\u{326}' | '\u{328}' | '\u{331}'
}

pub fn is_underdot(mark: Char) -> Bool {
  claim result == is_underdot_mark(mark)

  mark is '\u{323}' | '\u{326}'..='\u{329}' | '\u{331}'
}

// Each mark that isn't an underdot once, where it first came.
spec fn other_marks(marks: [Char]) -> [Char] {
  last = marks.last() else return []
  before = other_marks(marks[..marks.size - 1])
  if is_underdot_mark(last) or before.has(last) { before } else { before + [last] }
}

// One dot for any number of underdots, and then the other marks.
spec fn tidied(marks: [Char]) -> [Char] {
  if marks.any(mark => is_underdot_mark(mark)) {
    ['\u{323}'] + other_marks(marks)
  } else {
    other_marks(marks)
  }
}

// The underdot goes first, since Unicode puts a cedilla before some marks that a dot comes after.
// The others keep their order, since grave then acute is a different tune from acute then grave.
fn standard_marks(marks: [Char]) -> List<Char> {
  claim result == tidied(marks)
  claim if marks.all_distinct(mark => mark) {
    result
      == (if result.has(dot_below) { [dot_below] } else { [] })
        + marks.filter(mark => not is_underdot_mark(mark))
  }

  claim every mark in marks { is_underdot_mark(mark) or result.has(mark) }
  claim result.has(dot_below) == marks.any(mark => is_underdot_mark(mark))
  claim every mark in result {
    mark == dot_below or (marks.has(mark) and not is_underdot_mark(mark))
  }

  proof only_repeats_are_dropped(marks)
  var standard = List<Char>()
  for mark in marks {
    if not is_underdot(mark) { _ = standard.push_unique(mark) }
  }

  if marks.any(is_underdot) { standard.insert(0, dot_below) }
  standard
}

// A Yoruba syllable is a nasal, or a vowel with at most one consonant before it. "gb" is one
// consonant, and so is "sh", which people type for ṣ.
fn has_yoruba_shape(letters: Str) -> Bool {
  sounds = letters.replace("'", "").replace("gb", "b").replace("sh", "s")
  for at, sound in sounds.bytes {
    next = sounds.get(at + 1)
    fits = match sound {
      'a' | 'e' | 'i' | 'o' | 'u' | 'n' => true
      'm' => next is not none or at == 0
      'b' | 'd' | 'f' | 'g' | 'h' | 'j' | 'k' | 'l' | 'p' | 'r' | 's' | 't' | 'w' | 'y' =>
        next is some('a' | 'e' | 'i' | 'o' | 'u')
      else => false
    }

    if not fits { return false }
  }

  true
}

spec fn visible_chars(text: Str) -> [Char] {
  text.chars.remaining().filter(char => not unicode.is_default_ignorable(char))
}

// Has Python separate the word, and checks that it neither lost nor added anything.
fn separate(written: Str) -> List<Letter> {
  claim last Marks.separate(word) returned answer
    and answer == result
    and word.chars.remaining() == visible_chars(written)

  var visible = "", rejoined = ""
  for char in written.chars {
    invariant visible.chars.remaining() + visible_chars(_rest) == visible_chars(written)

    if not unicode.is_default_ignorable(char) { visible.push_char(char) }
  }

  parts = Marks.separate(visible)
  for part in parts {
    rejoined.push_char(part.base)
    for mark in part.marks { rejoined.push_char(mark) }
  }

  if unicode.nfd(rejoined) != unicode.nfd(visible) {
    panic("Python changed a word's letters or marks")
  }

  parts
}

// A letter apart from its case, or the shape of an apostrophe.
spec fn folded(base: Char) -> Char {
  if base is '\'' | '’' | '‘' | 'ʼ' | '`' | '´' { '\'' } else { unicode.lower_char(base) }
}

// Each letter, and then its marks.
spec fn spelled(parts: [Letter]) -> [Char] {
  parts.flat_map(part => [folded(part.base)] + tidied(part.marks))
}

spec fn Form.is_made_of(self, parts: [Letter]) -> Bool {
  @bare.chars.remaining() == parts.map(part => part.base)
    and @letters.chars.remaining() == parts.map(part => folded(part.base))
    and @spelling.chars.remaining() == spelled(parts)
    and @has_tone == parts.any(part => part.marks.any(mark => is_tone_mark(mark)))
}

pub fn Form.new(written: Str) -> Form {
  claim result.written == written
  claim last separate(word) returned answer and word == written and result.is_made_of(answer)

  parts = separate(written)
  var bare = "", letters = "", spelling = "", has_tone = false
  for at, part in parts {
    invariant bare.chars.remaining() == parts[..at].map(each => each.base)
    invariant letters.chars.remaining() == parts[..at].map(each => folded(each.base))
    invariant spelling.chars.remaining() == spelled(parts[..at])
    invariant has_tone == parts[..at].any(each => each.marks.any(mark => is_tone_mark(mark)))

    base = if is_apostrophe(part.base) { '\'' } else { unicode.lower_char(part.base) }
    bare.push_char(part.base)
    letters.push_char(base)
    spelling.push_char(base)
    for mark in standard_marks(part.marks) { spelling.push_char(mark) }
    if part.marks.any(is_tone) { has_tone = true }
  }

  Form { written, bare, letters, spelling, has_tone, is_yoruba: has_yoruba_shape(letters) }
}

// Unicode's block of combining accents, which has every tone and underdot.
spec fn is_accent(char: Char) -> Bool { char is '\u{300}'..='\u{36f}' }

// No accent was taken for a letter, or anything else for a mark.
spec fn are_accented_letters(parts: [Letter]) -> Bool {
  every part in parts {
    not is_accent(folded(part.base)) and every mark in part.marks { is_accent(mark) }
  }
}

spec fn are_marked_alike(a: [Letter], b: [Letter]) -> Bool {
  a.size == b.size and every at in 0..a.size {
    folded(a[at].base) == folded(b[at].base) and tidied(a[at].marks) == tidied(b[at].marks)
  }
}

// Two words have one spelling exactly if they have the same letters, with the same marks on each.
pub proof fn only_the_same_marks_are_merged(
  a: Form,
  a_parts: [Letter],
  b: Form,
  b_parts: [Letter],
) {
  require a.is_made_of(a_parts), are_accented_letters(a_parts)
  require b.is_made_of(b_parts), are_accented_letters(b_parts)
  claim (a.spelling == b.spelling) == are_marked_alike(a_parts, b_parts)

  same_chars_same_text(a.spelling, b.spelling)
  spelling_shows_each_letter(a_parts, b_parts)
}

// The claims on cards and suggestions call `has_marks`, so it has to mean what it says.
pub proof fn has_marks_if_a_letter_does(form: Form, parts: [Letter]) {
  require form.is_made_of(parts)
  claim form.has_marks() == parts.any(part => part.marks.size > 0)

  same_chars_same_text(form.spelling, form.letters)
  marks_make_a_spelling_longer(parts)
}
