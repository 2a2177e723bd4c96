// The header of a stored message.
import io
import extra/mime

// Reads no further than the chunk in which the header ends, so a large attachment costs nothing.
pub fn read_header(file: io.File) -> mime.Headers {
  var start = List<u8>(), searched = 0
  while file.read_more(start.size, edit start) {
    if start[searched..].contains("\n\n") or start[searched..].contains("\n\r\n") { break }
    searched = max(start.size - 2, 0)  // The blank line may straddle two chunks.
  }

  mime.Headers.parse(without_envelope(start))
}

// Some mail servers put an mbox line, such as `From ann@example.com Wed Jan 6`, before the header.
// Forwarding can add more, and quote the earlier ones with a `>`.
fn is_mbox_line(line: [u8]) -> Bool {
  sender = line.strip_prefix("From ") else line.strip_prefix(">From ") else return false
  not sender.trim().starts_with(":")
}

fn without_envelope(message: [u8]) -> [u8] {
  var rest = message
  while rest.cut('\n') is (line, some(after)) and is_mbox_line(line) { rest = after }
  rest
}

pub const blank = ascii_set(" \t")

// Makes each run of spaces and tabs one space, since a folded header may have any such run.
pub fn single_spaced(text: Str) -> Text {
  var spaced = ""
  for at, word in text.split_in(blank) {
    if at > 0 and not spaced.ends_with(" ") { spaced.push(' ') }
    spaced.add(word)
  }

  spaced
}

expect single_spaced("\t a \t b\tc\n\u{a0}d  ") == " a b c\n\u{a0}d "
