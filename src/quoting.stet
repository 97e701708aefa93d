// Removes what a message quotes. That may be the learner's own attempt at the marks, and it would
// count the same sentence again in each reply.

fn is_quoted(line: Str) -> Bool { line.starts_with(">") }

// As in "On Monday, Sam wrote:".
fn is_attribution(line: Str) -> Bool { line.ends_with("wrote:") }

// Some mailers put the earlier message under a heading, and don't mark its lines.
fn begins_earlier_message(line: Str, following: [Str]) -> Bool {
  heading = line.trim_chars(ascii_set("-_ :")).lower_ascii()
  if heading is "original message" | "forwarded message" | "begin forwarded message" { return true }
  if not (line.starts_with("From:") or is_attribution(line)) { return false }

  next = following.first_where(each => not each.is_empty()) else return false
  if is_attribution(line) { return not is_quoted(next) }
  next.cut(':').0 is "Sent" | "Date" | "To" | "Subject"
}

// A quoted line becomes a blank one, so that the text on either side isn't joined.
pub fn own_words(body: Str) -> Text {
  lines = body.lines().map(line => line.trim())
  var kept = ""
  for at, line in lines {
    if begins_earlier_message(line, lines[at + 1..]) { break }
    if not is_quoted(line) and not is_attribution(line) { kept.add(line) }
    kept.add("\n")
  }

  kept
}
