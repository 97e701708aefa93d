// The lemmas behind the public ones in forms.stet.
part of forms

proof fn same_chars_same_text(a: Str, b: Str) {
  claim (a.chars.remaining() == b.chars.remaining()) == (a == b)

  prove a.char_list().map(char => Int(u32(char))) == utf8_chars(a)
    and a.char_list() == a.chars.remaining()
  prove b.char_list().map(char => Int(u32(char))) == utf8_chars(b)
    and b.char_list() == b.chars.remaining()

  utf8_back(a, b)
}

// A spelling can be cut back into its letters, since each one's marks end where the next begins.
proof fn spelling_shows_each_letter(a: [Letter], b: [Letter]) {
  require are_accented_letters(a), are_accented_letters(b)
  claim (spelled(a) == spelled(b)) == are_marked_alike(a, b)

  if a.size > 0 { first_letter(a) }
  if b.size > 0 { first_letter(b) }
  if a.size > 0 and b.size > 0 {
    spelling_shows_each_letter(a[1..], b[1..])
    if spelled(a) == spelled(b) {
      accents_end_at_a_letter(
        tidied(a[0].marks),
        spelled(a[1..]),
        tidied(b[0].marks),
        spelled(b[1..]),
      )
    }
  }
}

proof fn first_letter(parts: [Letter]) {
  require parts.size > 0, are_accented_letters(parts)
  claim spelled(parts) == [folded(parts[0].base)] + tidied(parts[0].marks) + spelled(parts[1..])
  claim every mark in tidied(parts[0].marks) { is_accent(mark) }
}

proof fn accents_end_at_a_letter(a: [Char], after_a: [Char], b: [Char], after_b: [Char]) {
  require a + after_a == b + after_b
  require (every mark in a { is_accent(mark) }), after_a.size == 0 or not is_accent(after_a[0])
  require (every mark in b { is_accent(mark) }), after_b.size == 0 or not is_accent(after_b[0])
  claim a == b and after_a == after_b
}

proof fn marks_make_a_spelling_longer(parts: [Letter]) {
  claim if parts.any(part => part.marks.size > 0) {
    spelled(parts).size > parts.size
  } else {
    spelled(parts) == parts.map(part => folded(part.base))
  }

  if parts.size > 0 { marks_make_a_spelling_longer(parts[1..]) }
}

proof fn only_repeats_are_dropped(marks: [Char]) {
  claim every mark in other_marks(marks) { marks.has(mark) and not is_underdot_mark(mark) }
  claim if marks.all_distinct(mark => mark) {
    other_marks(marks) == marks.filter(mark => not is_underdot_mark(mark))
  }

  if marks.size > 0 { only_repeats_are_dropped(marks[..marks.size - 1]) }
}
