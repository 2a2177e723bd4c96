// Which texts a `has-address` test may be given.

const separators = ascii_set(" \t\r\n,()<>")

// A text such as `Ann <ann@x.com>` or `@x.com` would match no mail, and so would protect none.
pub fn is_bare_address(text: Str) -> Bool {
  if text.starts_with("@") or text.ends_with("\"") { return false }

  // A separator has to be followed by the end of the quotes that it's in.
  var is_quoted = false, is_escaped = false, needs_closing = false
  for byte in text.bytes {
    if separators.has(byte) {
      if not is_quoted { return false }
      needs_closing = true
    } else if byte == '"' and not is_escaped {
      is_quoted = not is_quoted
      needs_closing = false
    }

    is_escaped = is_quoted and byte == '\\' and not is_escaped
  }

  not needs_closing
}
