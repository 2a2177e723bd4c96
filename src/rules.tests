import codec
import extra/mime
import ./header_test { Test }

// The message is 36 hours old. `marks` is none if they can't be read.
fn filed_to(rules: Str, message: [u8], marks: Str? = "") -> Text {
  var facts = Facts {
    letters: (marks else "").bytes,
    has_unreadable_marks: marks is none,
    times: [Moment.epoch()],
  }

  (parsed, header) = (parse(rules), mime.Headers.parse(message))
  parsed.matcher.add_passed(header, edit facts.passed)

  // The same conditions on a command line would find the same.
  var one_by_one = Set<HeaderTest>()
  for rule in parsed.list { rule.conditions.add_passed(header, edit one_by_one) }
  expect one_by_one == facts.passed

  match target_for(parsed, facts, Moment.epoch() + 36h) {
    :folder(target) => target.name()
    :nowhere => "nowhere"
    :unknown => "refused"
  }
}

test "the first rule that matches decides" {
  rules = "# Comment\r\n\r\n Subject\tis  hi -> Short Notes \nSubject contains hi -> Other\n"
  expect filed_to(rules, "Subject: Hi \n\n") == "Short Notes"
  expect filed_to(rules, "Subject: this\n\n") == "Other"
  expect filed_to(rules, each("", "To: hi\n\n", "To: a\n\nSubject: hi\n")) == "nowhere"
  expect filed_to("", "Subject: hi\n\n") == "nowhere"
}

test "headers are unfolded and decoded, and case doesn't count" {
  rule = "subject contains Café au lait -> Food"
  expect filed_to(rule, "SUBJECT: =?iso-8859-1?Q?CAF=C9?= au\r\n lait\r\n\r\n") == "Food"
  expect filed_to("Received contains b -> B", "Received: a\nReceived: b\n\n") == "B"
  expect filed_to("Subject is a -> b -> C", "Subject: a -> b\n\n") == "C"
}

test "an address has to match whole, and not in a display name" {
  rule = "To has-address ann@example.com -> Ann"
  expect filed_to(rule, "To: bob@example.com, Ann <ANN@example.com>\n\n") == "Ann"
  expect filed_to(rule, "To: joann@example.com\n\n") == "nowhere"
  expect filed_to(rule, "To: \"ann@example.com\" <eve@example.net>\n\n") == "nowhere"
}

test "a mistake is reported with its line" {
  line = each("Subject is a", "Subject is -> A", "Subject is a ->", "-> A")
  expect parse("\n{line}") fails BadRule { line_number: 2, mistake: :not_a_rule }
  expect parse("Subject: is a -> A") fails BadRule {
    line_number: 1,
    mistake: :bad_condition(:bad_header),
  }

  expect parse("Subject was a -> A") fails BadRule {
    line_number: 1,
    mistake: :bad_condition(:bad_test),
  }

  expect parse("Subject is a -> ../A") fails BadRule { line_number: 1, mistake: :bad_folder }
}

test "no rule or header causes a panic" (rule: Text, value: List<u8>, test: Test) {
  rules = parse("To {test.word} a -> A\n{rule}") catch _ { parse("To {test.word} a -> A") }
  var facts = Facts {}
  rules.matcher.add_passed(mime.Headers.parse(concat(["To: ", value])), edit facts.passed)
  _ = target_for(rules, facts, Moment.epoch())
}

type Word = red | green | blue

test "rules count in the order of their lines" (words: List<Word>, subject: List<Word>) {
  lines = List.filled_by(words.size, at => "Subject contains {words[at]} -> F{at}\n")
  expected = words.find_where(word => subject.has(word)).map(at => "F{at}") else "nowhere"
  expect filed_to(lines.join(""), "Subject: {subject.map(word => word.name).join(" ")}\n\n")
    == expected
}

test "case doesn't count where a letter has more than one small form" {
  expect filed_to("Subject contains ΛΟΓΑΡΙΑΣ -> Bills", "Subject: ΛΟΓΑΡΙΑΣΜΟΣ\n\n") == "Bills"
  expect filed_to("Subject is straße -> Roads", "Subject: STRASSE\n\n") == "Roads"
  expect filed_to("To has-address a@strasse.de -> A", "To: a@straße.de\n\n") == "nowhere"
}

// What a person sees in a header, and the ways in which it may be written.
type Sign = gap | e | e_acute | e_two_accents | a_ring | alpha_with_iota | ha | han
type Spelling = Int where 0 <= it < 4
type Written = List<(Sign, Spelling)>

table spellings(sign: Sign) -> [Str; 4] {
  :gap             => [" ", "\t", "        ", " \t "]
  :e               => ["e", "E", "e", "E"]
  :e_acute         => ["\u{e9}", "e\u{301}", "\u{c9}", "E\u{341}"]
  :e_two_accents   => ["\u{1ec7}", "e\u{323}\u{302}", "e\u{302}\u{323}", "\u{ca}\u{323}"]
  :a_ring          => ["\u{e5}", "a\u{30a}", "\u{c5}", "\u{212b}"]
  :alpha_with_iota => ["\u{1fb4}", "α\u{301}\u{345}", "α\u{345}\u{301}", "\u{1fb3}\u{301}"]
  :ha              => ["\u{d558}", "\u{1112}\u{1161}", "\u{d558}", "\u{1112}\u{1161}"]
  :han             => ["\u{d55c}", "\u{1112}\u{1161}\u{11ab}", "\u{d558}\u{11ab}", "\u{d55c}"]
}

// `fold` goes before each gap.
fn spelled(written: Written, fold: Str = "") -> Text {
  written
    .map(((sign, way)) => "{if sign is :gap { fold } else { "" }}{spellings(sign)[way]}")
    .join("")
}

// The signs, with one gap for a run of them, and none at either end.
fn as_seen(written: Written) -> List<Sign> {
  var seen = List<Sign>()
  for (sign, _) in written {
    if sign is not :gap or (seen.last() is some(last) and last is not :gap) { seen.push(sign) }
  }

  if seen.last() is some(:gap) { _ = seen.pop() }
  seen
}

fn expect_filed_as_seen(wanted: Written, subject: Written) {
  (text, seen) = (as_seen(wanted), as_seen(subject))
  if text.is_empty() { return }  // That isn't a rule.

  var is_inside = false
  for at in 0..seen.size {
    is_inside = is_inside or seen[at..].first_items(text.size) == text
  }

  expected = if seen == text { "Same" } else if is_inside { "Inside" } else { "nowhere" }

  rules = "Subject is {spelled(wanted)} -> Same\nSubject contains {spelled(wanted)} -> Inside"
  encoded = "=?utf-8?B?{codec.base64(spelled(subject))}?="
  for value in [spelled(subject), spelled(subject, "\n"), spelled(subject, "\r\n"), encoded] {
    expect filed_to(rules, "Subject:{value}\nTo: ann\n\n") == expected
  }
}

test "a rule matches just where a person sees its text" (wanted: Written, subject: Written) {
  expect_filed_as_seen(wanted.first_items(3), subject)
}

test "a rule matches its text however the two are spelled" (
  before: Written,
  shared: List<(Sign, Spelling, Spelling)>,
  after: Written,
) {
  wanted = shared.map(((sign, way, _)) => (sign, way))
  respelled = shared.map(((sign, _, way)) => (sign, way))
  expect_filed_as_seen(wanted, respelled)
  expect_filed_as_seen(wanted, before + respelled + after)
}

test "how addresses are folded doesn't change where they're filed" (fold: Written) {
  gap = spelled([(:gap, 0)] + fold.map(((_, way)) => (Sign.gap, way)), each("", "\n", "\r\n"))
  value = each("Ann Lee <ann@a.b>", "\"Ann Lee\" <ann@a.b>", "bob@a.b, ann@a.b (Ann Lee)")
  expect filed_to("To has-address ann@a.b -> Ann", "To: {value.replace(" ", gap)}\n\n") == "Ann"
}

test "a fold inside an address doesn't change where it's filed" {
  rule = "To has-address \"ann{each(" ", "\t ")}lee\"@a.b -> Ann"
  gap = each(" ", "\t", "\n\t", " \r\n   ")
  expect filed_to(rule, "To: \"ann{gap}lee\"@a.b\n\n") == "Ann"
  expect filed_to(rule, "To: Ann <\"ann{gap}lee\"@a.b>\n\n") == "Ann"
  expect filed_to(rule, "To: \"annlee\"@a.b\n\n") == "nowhere"
}

test "conditions narrow the rule above them, and then the next is tried" {
  rules = """
    To is ann -> Bills
    \tif Subject contains invoice

    # Flagged bills need an answer.
    unless flagged
    To is ann -> Old
      if older-than 2
    To is ann -> Other
      if older-than 1
    """
  expect filed_to(rules, "To: ann\nSubject: invoice\n\n", "S") == "Bills"
  expect filed_to(rules, "To: ann\nSubject: invoice\n\n", "FS") == "Other"
  expect filed_to(rules, "To: bob\nSubject: invoice\n\n") == "nowhere"

  // Marks that can't be read only matter to a rule that nothing else rules out.
  expect filed_to(rules, "To: ann\nSubject: invoice\n\n", none) == "refused"
  expect filed_to(rules, "To: ann\n\n", none) == "Other"
  expect filed_to("To is ann -> A\n{rules}", "To: ann\nSubject: invoice\n\n", none) == "A"
}

test "a rule about a header called if or unless is still a rule" {
  word = each("if", "unless")
  expect filed_to("To is ann -> A\n{word} contains is b -> B", "{word}: this is b\n\n") == "B"
  expect filed_to("To is ann -> A\nif Subject is a -> b", "To: ann\nSubject: a -> b\n\n") == "A"
}

test "a bad condition is a mistake, and so is one with no rule above it" {
  expect parse("# To is a -> A\n{each("if", "unless")} read\nTo is a -> A") fails BadRule {
    line_number: 2,
    mistake: :no_rule_above,
  }

  expect parse(
    "To is a -> A\n{each("if", "if unread", "unless older-than -1", "if To is")}"
  ) fails BadRule { line_number: 2, mistake: :bad_condition(:not_a_condition) }
  expect parse("To is a -> A\nif To was a") fails BadRule {
    line_number: 2,
    mistake: :bad_condition(:bad_test),
  }

  expect parse("To is a -> A\nIf read") fails BadRule { line_number: 2, mistake: :not_a_rule }
}

// The ways of writing a sender, around its address.
table Sender     | before: Str   | after: Str {
  bare           | ""            | ""
  in_brackets    | "<"           | ">"
  named          | "Ann\t<"      | ">"
  name_in_quotes | `"Lee, Ann"<` | ">"
  with_comment   | ""            | "(Ann)"
  in_a_list      | "bob@x.com,"  | ""
}

test "a sender that's pasted into a rule either matches its mail or is a mistake" {
  (sender, address) = (each(Sender.all), each("ann@x.com", "root", `"ann lee"@x.com`))
  text = "{sender.before}{address}{sender.after}"
  rule = "From has-address {text} -> Ann"
  if sender is :bare {
    expect filed_to(rule, "From: {text}\n\n") == "Ann"
  } else {
    expect parse(rule) fails BadRule { line_number: 1, .. }
  }
}

// What a has-address text is made of, and whether it may stand outside double quotes.
table Piece | text: Str | is_plain: Bool {
  word      | "ann"     | true
  domain    | "@x.com"  | true
  space     | " "       | false
  tab       | "\t"      | false
  comma     | ","       | false
  opening   | "("       | false
  closing   | ")"       | false
  less      | "<"       | false
  greater   | ">"       | false
}

type Escape = nothing | quote | backslash
type Chunk = unquoted(Piece) | quoted(Piece, Escape, Piece)

fn Chunk.text(self) -> Text {
  match self {
    :unquoted(piece) => piece.text
    :quoted(first, escape, second) => {
      "\"{first.text}{["", `\"`, `\\`][Int(escape)]}{second.text}\""
    }
  }
}

test "a has-address text is a mistake just if it isn't bare, wherever it stands" (
  chunks: List<Chunk>,
) {
  first = each(Chunk.unquoted(:word), :unquoted(:domain), :quoted(:space, :quote, :less))
  last = each(Chunk.unquoted(:domain), :unquoted(:greater), :quoted(:word, :nothing, :domain))
  whole = [first] + chunks.first_items(each(1, 4)) + [last]
  is_bare = first is not :unquoted(:domain)
    and last is not :quoted(_, _, _)
    and whole.all(chunk => chunk is not :unquoted(piece) or piece.is_plain)

  text = whole.map(chunk => chunk.text()).join("")
  expect (Condition.read("To has-address {text}") is not none) == is_bare
  for line in [
    "To has-address {text} -> A",
    "if To has-address {text}",
    "unless To has-address {text}",
    "if has-address {text} -> A",
  ] {
    rules = "To contains {text} -> A\nTo is {text} -> A\n{line}"
    if is_bare {
      expect parse(rules) succeeds
    } else {
      expect parse(rules) fails BadRule { line_number: 3, .. }
    }
  }
}

// A plain model of many rules, whose few and short texts often overlap, repeat or match together.
table Name | text: Str {
  to       | "To"
  to_again | "tO"
  cc       | "Cc"
}

table Sample | text: Str {
  a          | "a"
  b          | "b"
  ab         | "ab"
  ba         | "ba"
  aba        | "aba"
  upper_ab   | "AB"
}

data ModelField { name: Name, first: Sample, second: Sample? }
data ModelTest { name: Name, test: Test, sample: Sample }
data ModelRule { own: ModelTest, wanted: ModelTest?, unwanted: ModelTest? }

fn ModelField.value(self) -> Text {
  if @second is some(second) { "{@first.text}, {second.text}" } else { @first.text }
}

fn ModelTest.words(self) -> Text { "{@name.text} {@test.word} {@sample.text}" }

fn ModelTest.holds(self, fields: [ModelField]) -> Bool {
  fields.any(field => {
    (value, text) = (field.value().lower_ascii(), @sample.text.lower_ascii())
    field.name.text.equals_no_case_ascii(@name.text) and match @test {
      :contains => value.contains(text)
      :equals => value == text
      :has_address => value.split_text(", ").has(text)
    }
  })
}

test "many rules file a message where trying each in turn would" (
  rules: List<ModelRule>,
  fields: [ModelField; 3],
) {
  present = fields[..each(1..=3)]
  message = present.map(field => "{field.name.text}: {field.value()}\n").join("")

  // Dropping rules from the top gives each of them its turn to decide.
  for start in 0..rules.size {
    var lines = "", expected: Text? = none
    for at, rule in rules[start..] {
      lines.add("{rule.own.words()} -> F{at}\n")
      if rule.wanted is some(test) { lines.add("if {test.words()}\n") }
      if rule.unwanted is some(test) { lines.add("unless {test.words()}\n") }
      is_picked = rule.own.holds(present)
        and (rule.wanted?.holds(present) else true)
        and not (rule.unwanted?.holds(present) else false)
      if is_picked and expected is none { expected = "F{at}" }
    }

    expect filed_to(lines, "{message}\n") == (expected else "nowhere")
  }
}
