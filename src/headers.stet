// The header of a stored message.
import io
import extra/mime

// Reads no further than the chunk in which the header ends, so a large attachment costs nothing.
pub fn read_header(file: io.File) -> mime.Headers {
  var start = List<u8>(), searched = 0
  while file.read_more(start.size, edit start) {
    if start[searched..].contains("\n\n") or start[searched..].contains("\n\r\n") { break }
    searched = max(start.size - 2, 0)  // The blank line may straddle two chunks.
  }

  mime.Headers.parse(without_envelope(start))
}

// Some mail servers put an mbox line, such as `From ann@example.com Wed Jan 6`, before the header.
fn without_envelope(message: [u8]) -> [u8] {
  (first_line, some(rest)) = message.cut('\n') else return message
  if first_line.strip_prefix("From ") is some(sender) and not sender.trim().starts_with(":") {
    rest
  } else {
    message
  }
}
