// Removes what a message quotes. That may be the learner's own attempt at the marks, and it would
// count the same sentence again in each reply.
import unicode

// A `quote` is one line, and an `earlier_message` runs to the end.
type Role = own | quote | earlier_message

// A line as a reader sees it. Mailers pad their headings with odd spaces, and star the bold parts.
fn as_seen(line: Str) -> Text {
  var seen = ""
  for char in line.chars {
    if char != '*' and not unicode.is_default_ignorable(char) { seen.push_char(char) }
  }

  unicode.words(seen).join(" ")
}

fn is_quoted(line: Str) -> Bool { line.starts_with(">") }

fn is_heading(line: Str) -> Bool {
  heading = line.trim_chars(ascii_set("-_ :")).lower_ascii()
  heading is "original message" | "forwarded message" | "begin forwarded message"
}

fn first_filled(lines: [Text]) -> read Text? { lines.first_where(line => not line.is_empty()) }

fn is_header(line: Str) -> Bool { line.cut(':').0 is "Sent" | "Date" | "To" | "Subject" }

// The sender may take up a second line, which isn't a sentence.
fn begins_headers(line: Str, following: [Text]) -> Bool {
  if not line.starts_with("From:") { return false }

  at = following.find_where(each => not each.is_empty()) else return false
  if is_header(following[at]) { return true }
  if following[at].bytes.last() is some('.' | '!' | '?') { return false }
  first_filled(following[at + 1..]) is some(next) and is_header(next)
}

// As in "On 2 March, Sam wrote:", which may be wrapped, or have the earlier message straight after
// it.
fn attribution_role(line: Str, following: [Text]) -> Role {
  if line.ends_with("wrote:") {
    return if first_filled(following) is some(next) and is_quoted(next) {
      :quote
    } else {
      :earlier_message
    }
  }

  if not (line.starts_with("On ") and line.bytes.any(byte => byte.is_digit())) { return :own }
  if line.contains("wrote:") {
    return if line.has('@') { :earlier_message } else { :own }
  }

  [next, ..] = following else return :own
  if is_quoted(next) or next.starts_with("On ") or not next.contains("wrote:") { return :own }
  attribution_role("{line} {next}", following[1..])
}

fn role_of(line: Str, following: [Text]) -> Role {
  if is_quoted(line) { return :quote }
  if is_heading(line) or begins_headers(line, following) { return :earlier_message }
  attribution_role(line, following)
}

// A quoted line becomes a blank one, so that the text on either side isn't joined.
pub fn own_words(body: Str) -> Text {
  lines = body.lines()
  seen = lines.map(as_seen)
  var kept = ""
  for at, line in lines {
    match role_of(seen[at], seen[at + 1..]) {
      :own => kept.add(line.trim())
      :quote => {}
      :earlier_message => break
    }

    kept.add("\n")
  }

  kept
}
