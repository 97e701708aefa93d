import sim
import tasks

test "tones and underdots keep spellings apart" {
  forms = ["oko", "ọkọ", "ọkọ̀", "ọkọ́", "òkò", "okó"].map(word => Form(word))
  expect Set.of(forms.map(form => form.spelling)).size == 6
  expect forms.all(form => form.letters == "oko")
  expect forms.map(form => form.has_tone) == [false, false, true, true, true, true]
  expect Form("a\u{300}\u{301}").spelling != Form("a\u{301}\u{300}").spelling
}

test "every encoding of the same marks is one spelling" {
  written = each(
    "\u{1ecd}k\u{1ecd}\u{300}",                // composed
    "o\u{323}ko\u{323}\u{300}",                // decomposed
    "\u{1ecd}k\u{f2}\u{323}",                  // the tone first
    "o\u{329}k\u{f2}\u{329}",                  // lines below
    "\u{1eb}ko\u{327}\u{300}",                 // an ogonek and a cedilla
    "o\u{326}k\u{f2}\u{331}",                  // a comma and a bar below
    "\u{1ecd}k\u{1ecd}\u{340}",                // the deprecated tone mark
    "\u{1ecd}\u{323}k\u{1ecd}\u{300}\u{300}",  // keys pressed twice
    "\u{1ecd}\u{ad}k\u{f2}\u{34f}\u{323}",     // invisible characters
    "\u{1ecc}K\u{1ecc}\u{300}",                // capitals
  )
  expect Form(written).spelling == "o\u{323}ko\u{323}\u{300}"
}

table Base | text: Str {
  e        | "e"
  o        | "o"
  s        | "s"
  n        | "n"
}

table Tone | mark: Str {
  mid      | ""
  low      | "\u{300}"
  high     | "\u{301}"
  level    | "\u{304}"
  falling  | "\u{302}"
  rising   | "\u{30c}"
  doubled  | "\u{303}"
}

table Underdot | mark: Str {
  dot          | "\u{323}"
  line         | "\u{329}"
  cedilla      | "\u{327}"
  comma        | "\u{326}"
  ogonek       | "\u{328}"
  bar          | "\u{331}"
}

data Sound { base: Base, tone: Tone, has_dot: Bool }
data Typing { is_composed: Bool, is_tone_first: Bool, underdot: Underdot }

fn typed(sounds: [Sound], typing: Typing) -> Text {
  var text = ""
  for sound in sounds {
    dot = if sound.has_dot { typing.underdot.mark } else { "" }
    text.add(sound.base.text)
    text.add(if typing.is_tone_first { sound.tone.mark + dot } else { dot + sound.tone.mark })
  }

  if typing.is_composed { unicode.nfc(text) } else { text }
}

test "two words have one spelling exactly if they sound the same" (
  before: List<Sound>,
  a: Sound,
  b: Sound,
  one: Typing,
  other: Typing,
) {
  first = Form(typed(before + [a], one))
  expect Form(typed(before + [a], other)).spelling == first.spelling

  second = Form(typed(before + [b], other))
  expect (first.spelling == second.spelling) == (a == b)
  expect (first.letters == second.letters) == (a.base == b.base)
}

test "each tone is a spelling of its own, with or without an underdot" {
  typing = Typing {
    is_composed: each(false, true),
    is_tone_first: true,
    underdot: each(Underdot.all),
  }

  var spellings = Set<Text>()
  for tone in Tone.all {
    for has_dot in [false, true] {
      form = Form(typed([Sound { base: :o, tone, has_dot }], typing))
      expect form.has_tone == (tone is not :mid)
      expect form.has_marks() == (has_dot or tone is not :mid)
      expect spellings.add(form.spelling)
    }
  }
}

test "two underdots on one letter count once" {
  (first, second) = (each(Underdot.all), each(Underdot.all))
  expect Form("s{first.mark}\u{301}{second.mark}").spelling == Form("ṣ\u{301}").spelling
}

test "an underdot is the same whichever other accent its letter has, and no other is taken for it" {
  for code in 0x300..0x370 {
    accent = Char.of(u32(code)) else panic("not a character")
    dotted = Form("o\u{323}{accent}").spelling
    for underdot in Underdot.all {
      expect Form("o{underdot.mark}{accent}").spelling == dotted
      expect Form("o{accent}{underdot.mark}").spelling == dotted
    }

    expect (Form("o{accent}").spelling == dotted) == Underdot.all.any(way => way.mark == "{accent}")
  }
}

test "other marks aren't tones" {
  form = Form(each("ẹ", "e\u{329}", "ë", "ç", "ă", "å", "ż", "e\u{305}"))
  expect form.has_marks() and not form.has_tone
}

// Stet's own Unicode tables are the reference for Python's.
test "Python takes the marks off every Latin letter, and puts them in one order" {
  (first, end) = each((0xc0, 0x250), (0x1e00, 0x1f00))
  for code in first..end {
    letter = Char.of(u32(code)) else panic("not a character")
    for written in ["{letter}", "{letter}\u{301}\u{323}"] {
      chars = unicode.nfd(written).char_list()
      expect separate(written) == [Letter { base: chars[0], marks: chars[1..] }]
    }
  }
}

test "a bare word keeps its case and its apostrophe" {
  expect Form("L’Ọ́run").bare == "L’Orun" and Form("L’Ọ́run").letters == "l'orun"
}

test "a spelling completes a word if it has all of the marks that were typed" {
  expect Form("ọkọ̀").completes(Form(each("oko", "ọko", "ọkọ", "okò", "Ọkọ̀")))
  expect not Form("ọkọ̀").completes(Form(each("òko", "ọkọ́", "ko", "okoo")))
  expect not Form("ọko").completes(Form("okọ"))
}

test "a typed mark has to be on the same letter of the spelling" {
  typing = Typing { is_composed: true, is_tone_first: false, underdot: :dot }
  sounds = [Tone.mid, :low, :high].flat_map(tone => [
    Sound { base: :o, tone, has_dot: false },
    Sound { base: :o, tone, has_dot: true },
  ])
  words = sounds.flat_map(first => sounds.map(second => [first, second]))
  for full in words {
    for partial in words {
      fits = [0, 1].all(
        at => (full[at].has_dot or not partial[at].has_dot)
          and (partial[at].tone is :mid or partial[at].tone == full[at].tone)
      )
      expect Form(typed(full, typing)).completes(Form(typed(partial, typing))) == fits
    }
  }
}

test "most English words don't have a Yoruba shape" {
  expect Form(each("gbogbo", "ń", "ǹkan", "n'ílé", "òrom̀bó", "sho", "Ìbàdàn")).is_yoruba
  expect not Form(each("the", "café", "Sam", "is", "don't", "ok\u{fffd}")).is_yoruba
}

test "every Yoruba syllable has a Yoruba shape" {
  for consonant in " b d f g gb h j k l m n p r s ṣ t w y".split(' ') {
    for vowel in "a e ẹ i o ọ u an ẹn in ọn un".split(' ') {
      expect Form(consonant + vowel).is_yoruba
    }
  }

  expect Form(each("ḿ", "ǹ")).is_yoruba
}

test "any text can be separated" (text: Text) { expect Form(text).written == text }

test "an answer from Python that drops a mark is caught" {
  sim.allow_panics(1)
  Marks.separate.answer_next([Letter { base: 'o', marks: [] }])
  expect tasks.isolated(() => Form("ó").has_tone) fails tasks.StopReport { .. }
}

expect Form("Ìbàdàn").is_capitalized() and not Form("ilé").is_capitalized()
expect not Form("ILÉ").is_capitalized()
