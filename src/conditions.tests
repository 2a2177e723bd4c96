test "a message is old once its days have fully passed" {
  now = Moment.from_seconds(1_800_000_000)
  expect is_older_than(2, now - 48h - 1us, now) and not is_older_than(2, now - 48h, now)
  expect not is_older_than(0, now + 1h, now) and not is_older_than(1 << 50, Moment.epoch(), now)
}

test "a condition is a mark, an age or a test of a header" {
  mark = each(Mark.all)
  expect Condition.read(mark.name) == :marked(mark)
  expect Condition.read(" older-than \t30 ") == :older_than(30)
  expect Condition.read("Subject  is A -> b")
    == :header(HeaderTest { header: "subject", test: :equals, text: "a -> b" })
}

test "a header may have the name of another condition" {
  header = each("read", "older-than")
  expect Condition.read("{header} is 3") == :header(HeaderTest { header, test: :equals, text: "3" })
}

test "a text that isn't a mark, an age or a test of a header is no condition" {
  expect Condition.read(each("", " ", "unread", "Read", "S", "read flagged", "not read")) is none
  expect Condition.read("older-than {each("", "-1", "1.5", "1d", "1 2", "9".repeat(20))}") is none
  expect Condition.read(each("Subject", "Subject is ", "Subject: is a", "Subject has a")) is none
}

test "an open quote quotes nothing, and a line break is a blank" {
  text =
    each(`"Ann <ann@x.com>`, `"ann lee\"@x.com`, `a\"nn" lee\"a"@x.com`, "ann@x.com\nbob@x.com")
  expect Condition.parse("From has-address {text}") fails :bad_address
}
