// Conditions on a message, such as `read`, `older-than 30` or `Subject contains invoice`.
import unicode
import extra/mime
import ./headers { blank, single_spaced }
import ./names { Mark }

// What can be wrong with a condition, or with a filing rule.
pub table Mistake | message: LogLine {
  not_a_condition | "expected a mark, older-than N, or HEADER TEST TEXT"
  not_a_rule      | "expected HEADER TEST TEXT -> FOLDER"
  no_rule_above   | "a condition needs a rule above it"
  bad_header      | "a header's name is ASCII, and is written without its colon"
  bad_test        | "the test has to be contains, is or has-address"
  bad_address     | "has-address wants one bare address, such as ann@example.com"
  bad_folder      | "a folder's name can't start with a dot, or have a slash or a control character"
}

pub table Test | word: Str {
  contains     | "contains"
  equals       | "is"
  has_address  | "has-address"
}

// Removes the differences that don't count. In an address that's only case and blanks, and ß isn't
// ss.
fn Test.fold(self, text: Str) -> Text {
  if self is :has_address { return unicode.fold_simple(single_spaced(text)) }

  // Folding case can turn an accent into a letter, so the accents are put in order first. They're
  // composed afterwards, so that cafe isn't found in café.
  unicode.nfc(unicode.fold_full(unicode.nfd(single_spaced(text))))
}

// `header` is in lower case, and `text` has been folded.
pub type HeaderTest { pub readonly header: Text, pub readonly test: Test, pub readonly text: Text }

pub fn cut_word(text: Str) -> (Str, Str) {
  end = text.find_in(blank) else text.size
  (text[..end], text[end..].trim())
}

const separators = ascii_set(" \t\r\n,()<>")

// A text such as `Ann <ann@x.com>` or `@x.com` would match no mail, and so would protect none.
fn is_bare_address(text: Str) -> Bool {
  if text.starts_with("@") or text.ends_with("\"") { return false }

  // A separator has to be followed by the end of the quotes that it's in.
  var is_quoted = false, is_escaped = false, needs_closing = false
  for byte in text.bytes {
    if separators.has(byte) {
      if not is_quoted { return false }
      needs_closing = true
    } else if byte == '"' and not is_escaped {
      is_quoted = not is_quoted
      needs_closing = false
    }

    is_escaped = is_quoted and byte == '\\' and not is_escaped
  }

  not needs_closing
}

pub fn HeaderTest.parse(words: Str) -> HeaderTest {
  (header, rest) = cut_word(words)
  (word, text) = cut_word(rest)
  if text.is_empty() { fail Mistake.not_a_condition }
  if not header.bytes.all(byte => '!' <= byte <= '~' and byte != ':') { fail Mistake.bad_header }

  test = Test.all.first_where(test => test.word == word) else fail Mistake.bad_test
  if test is :has_address and not is_bare_address(text) { fail Mistake.bad_address }
  HeaderTest { header: header.lower_ascii(), test, text: test.fold(text) }
}

// What this kind of test looks at in the fields called `name`, decoded and folded. That's slow, so
// callers do it once for all the tests that share it.
pub fn Test.texts_in(self, header: mime.Headers, name: Str) -> List<Text> {
  header.get_all(name).flat_map(value => @texts_of(value))
}

fn Test.texts_of(self, value: [u8]) -> List<Text> {
  match self {
    :contains => [@fold(mime.decode_header_text(value))]
    :equals => [@fold(mime.decode_header_text(value)).trim()]
    :has_address => {
      // A field that's malformed has no address that can be trusted.
      mailboxes = mime.parse_mailboxes_strict(value) catch _ { return [] }
      mailboxes.map(mailbox => @fold(mailbox.address))
    }
  }
}

// `text` is one of those from `Test.texts_in`.
pub fn HeaderTest.accepts(self, text: Str) -> Bool {
  if @test is :contains { text.contains(@text) } else { text == @text }
}

pub fn is_older_than(days: Size, delivered: Moment, now: Moment) -> Bool {
  // Nothing is too old before its time is up, even if it's dated in the future.
  claim if result { now.micros() - delivered.micros() > days * 86_400_000_000 }
  claim if now.micros() - delivered.micros() > days * 86_400_000_000 { result }

  now - delivered > 24h * days
}

pub type Condition = marked(Mark) | older_than(days: Size) | header(HeaderTest)

pub fn Condition.parse(words: Str) -> Condition {
  if Mark.from_name(words) is some(mark) { return :marked(mark) }
  (first, rest) = cut_word(words)
  if first == "older-than" and rest.to_int() is some(days) {
    return :older_than(Size.of(days) else fail Mistake.not_a_condition)
  }

  :header(HeaderTest.parse(words))
}

pub Condition is Shown {
  fn text(self) -> Text {
    match self {
      :marked(mark) => mark.name
      :older_than(days) => "older-than {days}"
      :header(test) => "{test.header} {test.test.word} {test.text}"
    }
  }
}

pub Condition is FromText {
  misfit =
    "has to be a mark, older-than N, or HEADER TEST TEXT, where has-address wants one bare address"

  fn read(text: Str) -> Condition? {
    Condition.parse(text.trim()) catch _ { return none }
  }
}

// What has been read of a message's files in one folder.
pub data Facts {
  letters: List<u8> = [],  // the marks that are on any of them
  has_unreadable_marks: Bool = false,
  times: List<Moment> = [],         // when each was delivered
  passed: Set<HeaderTest> = Set(),  // of the tests that were tried, those that any of them passes
}

fn Condition.holds(self, facts: Facts, now: Moment) -> Bool {
  match self {
    :marked(mark) => facts.letters.has(mark.letter)
    :older_than(days) => facts.times.all(delivered => is_older_than(days, delivered, now))
    :header(test) => facts.passed.has(test)
  }
}

// What a condition is about. Each of these costs more to read than the one before.
pub type Topic = marks | age | headers

table Condition.topic(self) -> Topic {
  :marked(_)     => :marks
  :older_than(_) => :age
  :header(_)     => :headers
}

// These pick a message if all that are `wanted` hold, and none that's `unwanted` does.
pub data Conditions { wanted: List<Condition> = [], unwanted: List<Condition> = [] }

pub fn Conditions.ask_about(self, topic: Topic) -> Bool {
  @wanted.any(condition => condition.topic() == topic)
    or @unwanted.any(condition => condition.topic() == topic)
}

pub fn header_tests(conditions: [Condition]) -> List<HeaderTest> {
  conditions.filter_map(condition => if condition is :header(test) { test } else { none })
}

// Tries each of their tests in turn, which suits the few of a command line. Rules use a Matcher.
pub fn Conditions.add_passed(self, header: mime.Headers, edit passed: Set<HeaderTest>) {
  var decoded = Map<(Text, Test), List<Text>>()
  for test in header_tests(@wanted) + header_tests(@unwanted) {
    key = (test.header, test.test)
    texts = decoded.get_or_insert_by(key, () => test.test.texts_in(header, test.header))
    if texts.any(text => test.accepts(text)) { passed.add(test) }
  }
}

// This only looks at the facts on `topic`. Marks that can't be read rule nothing out.
pub fn Conditions.rule_out(self, topic: Topic, facts: Facts, now: Moment) -> Bool {
  if topic is :marks and facts.has_unreadable_marks { return false }
  @wanted.any(condition => condition.topic() == topic and not condition.holds(facts, now))
    or @unwanted.any(condition => condition.topic() == topic and condition.holds(facts, now))
}

// `unknown` means that it depends on marks that can't be read.
pub type Verdict = picked | passed_over | unknown

pub fn Conditions.verdict(self, facts: Facts, now: Moment) -> Verdict {
  // A message is picked when every wanted condition holds, and no unwanted one does.
  claim if not facts.has_unreadable_marks or not @ask_about(:marks) {
    result is not :unknown
      and (result is :picked)
        == ((every condition in @wanted { condition.holds(facts, now) })
          and (every condition in @unwanted { not condition.holds(facts, now) }))
  }

  // Otherwise it's never picked, and only its age or headers can have it passed over.
  claim if facts.has_unreadable_marks and @ask_about(:marks) {
    result is not :picked
      and (result is :unknown)
        == ((every condition in @wanted { condition is :marked(_) or condition.holds(facts, now) })
          and (every condition in @unwanted {
            condition is :marked(_) or not condition.holds(facts, now)
          }))
  }

  if @rule_out(:marks, facts, now)
      or @rule_out(:age, facts, now)
      or @rule_out(:headers, facts, now) {
    :passed_over
  } else if facts.has_unreadable_marks and @ask_about(:marks) {
    :unknown
  } else {
    :picked
  }
}
