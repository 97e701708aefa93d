// Separates letters from their marks with Python's unicodedata. marks.py answers the port.

// `marks` are combining characters, in Unicode's canonical order.
pub data Letter { base: Char, marks: List<Char> }

pub port Marks {
  separate(word: Str) readonly -> List<Letter>
}
