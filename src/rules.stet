// Filing rules. A rules file has one on each line, as in `List-Id contains stet.example -> Lists`.
import unicode
import extra/mime
import ./folders { Folder, FolderName }
import ./headers { blank, single_spaced }

table Test    | word: Str {
  contains    | "contains"
  equals      | "is"
  has_address | "has-address"
}

// Removes the differences that don't count. In an address that's only case and blanks, and ß isn't
// ss.
fn Test.fold(self, text: Str) -> Text {
  if self is :has_address { return unicode.fold_simple(single_spaced(text)) }

  // Folding case can turn an accent into a letter, so the accents are put in order first. They're
  // composed afterwards, so that cafe isn't found in café.
  unicode.nfc(unicode.fold_full(unicode.nfd(single_spaced(text))))
}

// `text` has been folded.
pub type Rule { header: Text, test: Test, text: Text, target: Folder }

table Mistake | message: LogLine {
  not_a_rule  | "expected HEADER TEST TEXT -> FOLDER"
  bad_header  | "a header's name is ASCII, and is written without its colon"
  bad_test    | "the test has to be contains, is or has-address"
  bad_folder  | "a folder's name can't start with a dot, or have a slash or a control character"
}

pub data BadRule { line_number: Int, mistake: Mistake }

pub BadRule is Shown {
  fn text(self) -> LogLine { "line {@line_number} of the rules: {@mistake.message}" }
}

fn cut_word(text: Str) -> (Str, Str) {
  end = text.find_in(blank) else text.size
  (text[..end], text[end..].trim())
}

fn parse_rule(line: Str) -> Rule {
  // The text may have an arrow of its own, so the folder follows the last one.
  pieces = line.split_text("->").list()
  folder_text = pieces.last() else fail Mistake.not_a_rule
  (header, rest) = cut_word(pieces[..pieces.size - 1].join("->"))
  (word, text) = cut_word(rest)
  if text.is_empty() or folder_text.is_blank() { fail Mistake.not_a_rule }
  if not header.bytes.all(byte => '!' <= byte <= '~' and byte != ':') { fail Mistake.bad_header }

  test = Test.all.first_where(test => test.word == word) else fail Mistake.bad_test
  folder = FolderName.of(folder_text.trim()) else fail Mistake.bad_folder
  Rule { header, test, text: test.fold(text), target: Folder.named(folder) }
}

pub fn parse(text: Str) -> List<Rule> {
  var rules = List<Rule>()
  for index, untrimmed in text.lines() {
    line = untrimmed.trim()
    if line.is_empty() or line.starts_with("#") { continue }
    rules.push(parse_rule(line) catch mistake { fail BadRule { line_number: index + 1, mistake } })
  }

  rules
}

fn Rule.matches_value(self, value: [u8]) -> Bool {
  match @test {
    :contains => @test.fold(mime.decode_header_text(value)).contains(@text)
    :equals => @test.fold(mime.decode_header_text(value)).trim() == @text
    :has_address => {
      // A field that's malformed has no address that can be trusted.
      mailboxes = mime.parse_mailboxes_strict(value) catch _ { return false }
      mailboxes.any(mailbox => @test.fold(mailbox.address) == @text)
    }
  }
}

fn Rule.matches(self, header: mime.Headers) -> Bool {
  header.get_all(@header).any(value => @matches_value(value))
}

// The first rule that matches decides.
pub fn target_for(rules: [Rule], header: mime.Headers) -> Folder? {
  claim (result is none) == every rule in rules { not rule.matches(header) }
  claim every at, rule in rules {
    if rule.matches(header) and every earlier in rules[..at] { not earlier.matches(header) } {
      result == rule.target
    }
  }

  rules.first_where(rule => rule.matches(header))?.target
}
