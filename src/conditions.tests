// The header, test and text of a condition that tests a header.
fn parts_of(words: Str) -> (Text, Test, Text)? {
  :header(test) = try Condition.read(words) else return none
  (test.header, test.test, test.text)
}

test "a condition is a mark, an age or a test of a header" {
  mark = each(Mark.all)
  expect Condition.read(mark.name) == :marked(mark)
  expect Condition.read(" older-than \t30 ") == :older_than(30)
  expect parts_of("Subject  is A -> b") == ("subject", :equals, "a -> b")
}

test "a header may have the name of another condition" {
  header = each("read", "older-than")
  expect parts_of("{header} is 3") == (header, :equals, "3")
}

test "a text that isn't a mark, an age or a test of a header is no condition" {
  expect Condition.read(each("", " ", "unread", "Read", "S", "read flagged", "not read")) is none
  expect Condition.read("older-than {each("", "-1", "1.5", "1d", "1 2", "9".repeat(20))}") is none
  expect Condition.read(each("Subject", "Subject is ", "Subject: is a", "Subject has a")) is none
}

test "an open quote quotes nothing, and a line break is a blank" {
  text =
    each(`"Ann <ann@x.com>`, `"ann lee\"@x.com`, `a\"nn" lee\"a"@x.com`, "ann@x.com\nbob@x.com")
  expect Condition.parse("From has-address {text}") fails :bad_address
}
