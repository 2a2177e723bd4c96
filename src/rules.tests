fn filed_to(rules: Str, message: Str) -> Text {
  target = target_for(parse(rules), mime.Headers.parse(message)) else return "nowhere"
  target.name()
}

test "the first rule that matches decides" {
  rules = "# Comment\r\n\r\n Subject\tis  hi -> Short Notes \nSubject contains hi -> Other\n"
  expect filed_to(rules, "Subject: Hi \n\n") == "Short Notes"
  expect filed_to(rules, "Subject: this\n\n") == "Other"
  expect filed_to(rules, each("", "To: hi\n\n", "To: a\n\nSubject: hi\n")) == "nowhere"
  expect filed_to("", "Subject: hi\n\n") == "nowhere"
}

test "headers are unfolded and decoded, and case doesn't count" {
  rule = "subject contains Café au lait -> Food"
  expect filed_to(rule, "SUBJECT: =?iso-8859-1?Q?CAF=C9?= au\r\n lait\r\n\r\n") == "Food"
  expect filed_to("Received contains b -> B", "Received: a\nReceived: b\n\n") == "B"
  expect filed_to("Subject is a -> b -> C", "Subject: a -> b\n\n") == "C"
}

test "an address has to match whole, and not in a display name" {
  rule = "To has-address ann@example.com -> Ann"
  expect filed_to(rule, "To: bob@example.com, Ann <ANN@example.com>\n\n") == "Ann"
  expect filed_to(rule, "To: joann@example.com\n\n") == "nowhere"
  expect filed_to(rule, "To: \"ann@example.com\" <eve@example.net>\n\n") == "nowhere"
}

test "a mistake is reported with its line" {
  line = each("Subject is a", "Subject is -> A", "Subject is a ->", "-> A")
  expect parse("\n{line}") fails BadRule { line_number: 2, mistake: :not_a_rule }
  expect parse("Subject: is a -> A") fails BadRule { line_number: 1, mistake: :bad_header }
  expect parse("Subject was a -> A") fails BadRule { line_number: 1, mistake: :bad_test }
  expect parse("Subject is a -> ../A") fails BadRule { line_number: 1, mistake: :bad_folder }
}

test "no rule or header causes a panic" (rule: Text, value: List<u8>, test: Test) {
  rules = parse("To {test.word} a -> A\n{rule}") catch _ { parse("To {test.word} a -> A") }
  _ = target_for(rules, mime.Headers.parse(concat(["To: ", value])))
}

type Word = red | green | blue

test "rules count in the order of their lines" (words: List<Word>, subject: List<Word>) {
  lines = List.filled_by(words.size, at => "Subject contains {words[at]} -> F{at}\n")
  expected = words.find_where(word => subject.has(word)).map(at => "F{at}") else "nowhere"
  expect filed_to(lines.join(""), "Subject: {subject.map(word => word.name).join(" ")}\n\n")
    == expected
}

test "case doesn't count where a letter has more than one small form" {
  expect filed_to("Subject contains ΛΟΓΑΡΙΑΣ -> Bills", "Subject: ΛΟΓΑΡΙΑΣΜΟΣ\n\n") == "Bills"
  expect filed_to("Subject is straße -> Roads", "Subject: STRASSE\n\n") == "Roads"
  expect filed_to("To has-address a@strasse.de -> A", "To: a@straße.de\n\n") == "nowhere"
}
