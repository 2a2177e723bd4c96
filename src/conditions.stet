// Conditions on a message, such as `read`, `older-than 30` or `Subject contains invoice`.
import extra/mime
import ./header_test { BadCondition, HeaderTest, Test, cut_word }
import ./names { Mark }

pub type Condition = marked(Mark) | older_than(days: Size) | header(HeaderTest)

pub fn Condition.parse(words: Str) -> Condition {
  if Mark.from_name(words) is some(mark) { return :marked(mark) }
  (first, rest) = cut_word(words)
  if first == "older-than" and rest.to_int() is some(days) {
    return :older_than(Size.of(days) else fail BadCondition.not_a_condition)
  }

  :header(HeaderTest.parse(words))
}

pub Condition is Shown {
  fn text(self) -> Text {
    match self {
      :marked(mark) => mark.name
      :older_than(days) => "older-than {days}"
      :header(test) => "{test.header} {test.test.word} {test.text}"
    }
  }
}

pub Condition is FromText {
  misfit =
    "has to be a mark, older-than N, or HEADER TEST TEXT, where has-address wants one bare address"

  fn read(text: Str) -> Condition? {
    Condition.parse(text.trim()) catch _ { return none }
  }
}

// What a condition is about. Each of these costs more to read than the one before.
pub type Topic = marks | age | headers

pub table Condition.topic(self) -> Topic {
  :marked(_)     => :marks
  :older_than(_) => :age
  :header(_)     => :headers
}

// These pick a message if all that are `wanted` hold, and none that's `unwanted` does.
pub data Conditions { wanted: List<Condition> = [], unwanted: List<Condition> = [] }

pub fn Conditions.ask_about(self, topic: Topic) -> Bool {
  @wanted.any(condition => condition.topic() == topic)
    or @unwanted.any(condition => condition.topic() == topic)
}

pub fn header_tests(conditions: [Condition]) -> List<HeaderTest> {
  conditions.filter_map(condition => if condition is :header(test) { test } else { none })
}

// Tries each of their tests in turn, which suits the few of a command line. Rules use a Matcher.
pub fn Conditions.add_passed(self, header: mime.Headers, edit passed: Set<HeaderTest>) {
  var decoded = Map<(Text, Test), List<Text>>()
  for test in header_tests(@wanted) + header_tests(@unwanted) {
    key = (test.header, test.test)
    texts = decoded.get_or_insert_by(key, () => test.test.texts_in(header, test.header))
    if texts.any(text => test.accepts(text)) { passed.add(test) }
  }
}
