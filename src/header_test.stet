// A test of one header, such as `Subject contains invoice`, as found in a condition or a rule.
import unicode
import extra/mime
import ./addresses { is_bare_address }
import ./headers { blank, single_spaced }

// Any condition that isn't a mark or an age is read as a header test, so these cover them all.
pub table BadCondition | message: LogLine {
  not_a_condition      | "expected a mark, older-than N, or HEADER TEST TEXT"
  bad_header           | "a header's name is ASCII, and is written without its colon"
  bad_test             | "the test has to be contains, is or has-address"
  bad_address          | "has-address wants one bare address, such as ann@example.com"
}

pub table Test | word: Str {
  contains     | "contains"
  equals       | "is"
  has_address  | "has-address"
}

// Removes the differences that don't count. In an address that's only case and blanks, and ß isn't
// ss.
fn Test.fold(self, text: Str) -> Text {
  if self is :has_address { return unicode.fold_simple(single_spaced(text)) }

  // Folding case can turn an accent into a letter, so the accents are put in order first. They're
  // composed afterwards, so that cafe isn't found in café.
  unicode.nfc(unicode.fold_full(unicode.nfd(single_spaced(text))))
}

// `header` is in lower case, and `text` has been folded.
pub type HeaderTest { pub readonly header: Text, pub readonly test: Test, pub readonly text: Text }

pub fn cut_word(text: Str) -> (Str, Str) {
  end = text.find_in(blank) else text.size
  (text[..end], text[end..].trim())
}

pub fn HeaderTest.parse(words: Str) -> HeaderTest {
  (header, rest) = cut_word(words)
  (word, text) = cut_word(rest)
  if text.is_empty() { fail BadCondition.not_a_condition }
  if not header.bytes.all(byte => '!' <= byte <= '~' and byte != ':') {
    fail BadCondition.bad_header
  }

  test = Test.all.first_where(test => test.word == word) else fail BadCondition.bad_test
  if test is :has_address and not is_bare_address(text) { fail BadCondition.bad_address }
  HeaderTest { header: header.lower_ascii(), test, text: test.fold(text) }
}

// What this kind of test looks at in the fields called `name`, decoded and folded. That's slow, so
// callers do it once for all the tests that share it.
pub fn Test.texts_in(self, header: mime.Headers, name: Str) -> List<Text> {
  header.get_all(name).flat_map(value => @texts_of(value))
}

fn Test.texts_of(self, value: [u8]) -> List<Text> {
  match self {
    :contains => [@fold(mime.decode_header_text(value))]
    :equals => [@fold(mime.decode_header_text(value)).trim()]
    :has_address => {
      // A field that's malformed has no address that can be trusted.
      mailboxes = mime.parse_mailboxes_strict(value) catch _ { return [] }
      mailboxes.map(mailbox => @fold(mailbox.address))
    }
  }
}

// `text` is one of those from `Test.texts_in`.
pub fn HeaderTest.accepts(self, text: Str) -> Bool {
  if @test is :contains { text.contains(@text) } else { text == @text }
}
