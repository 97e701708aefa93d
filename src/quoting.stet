// Removes what a message quotes. That may be the learner's own attempt at the marks, and it would
// count the same sentence again in each reply.
import unicode

// A `quote` is one line, and an `earlier_message` runs to the end.
type Role = own | quote | earlier_message

// A line as a reader sees it. Mailers pad their headings with odd spaces, and star the bold parts.
fn as_seen(line: Str) -> Text {
  var seen = ""
  for char in line.chars {
    if char != '*' and not unicode.is_default_ignorable(char) { seen.push_char(char) }
  }

  unicode.words(seen).join(" ")
}

fn is_quoted(line: Str) -> Bool { line.starts_with(">") }

fn is_heading(line: Str) -> Bool {
  heading = line.trim_chars(ascii_set("-_ :")).lower_ascii()
  heading is "original message" | "forwarded message" | "begin forwarded message"
}

fn is_header(line: Str) -> Bool { line.cut(':').0 is "Sent" | "Date" | "To" | "Subject" }
fn is_sentence(line: Str) -> Bool { line.bytes.last() is some('.' | '!' | '?') }
fn has_digit(line: Str) -> Bool { line.bytes.any(byte => byte.is_digit()) }

fn without_leading_blanks(lines: [Text]) -> [Text] {
  lines[lines.find_where(line => not line.is_empty()) else lines.size..]
}

// The sender may take up a second line.
fn begins_headers(line: Str, following: [Text]) -> Bool {
  if not line.starts_with("From:") { return false }

  rest = without_leading_blanks(following)
  [second, ..] = rest else return false
  if is_header(second) { return true }
  not is_sentence(second) and without_leading_blanks(rest[1..]) is [third, ..] and is_header(third)
}

// A mailer gives a date or an address, and "you" is the learner. Otherwise a relative is just
// saying what someone wrote.
fn names_earlier_message(line: Str) -> Bool {
  line.starts_with("On ")
    or has_digit(line)
    or line.has('@')
    or line.lower_ascii().ends_with("you wrote:")
}

// As in "On 2 March, Sam wrote:", which may be wrapped, or have the earlier message straight after
// it.
fn attribution_role(line: Str, following: [Text]) -> Role {
  if line.ends_with("wrote:") {
    if without_leading_blanks(following) is [next, ..] and is_quoted(next) { return :quote }
    return if names_earlier_message(line) { :earlier_message } else { :own }
  }

  if not (line.starts_with("On ") and has_digit(line)) { return :own }
  if line.contains("wrote:") {
    return if line.has('@') { :earlier_message } else { :own }
  }

  rest = without_leading_blanks(following)
  [next, ..] = rest else return :own
  if is_sentence(line) or is_quoted(next) or next.starts_with("On ") { return :own }
  if next.contains("wrote:") { attribution_role("{line} {next}", rest[1..]) } else { :own }
}

fn role_of(line: Str, following: [Text]) -> Role {
  if is_quoted(line) { return :quote }
  if is_heading(line) or begins_headers(line, following) { return :earlier_message }
  attribution_role(line, following)
}

// A quoted line becomes a blank one, so that the text on either side isn't joined.
pub fn own_words(body: Str) -> Text {
  lines = body.lines()
  seen = lines.map(as_seen)
  var kept = ""
  for at, line in lines {
    match role_of(seen[at], seen[at + 1..]) {
      :own => kept.add(line.trim())
      :quote => {}
      :earlier_message => break
    }

    kept.add("\n")
  }

  kept
}
