// Filing rules. A rules file has one on each line, as in `List-Id contains stet.example -> Lists`.
// The lines `if CONDITION` and `unless CONDITION` narrow the rule above them.
import ./conditions { Condition, Conditions, header_tests }
import ./folders { Folder, FolderName }
import ./header_test { BadCondition, HeaderTest, cut_word }
import ./matcher { Matcher }
import ./verdicts { Facts }

// The rule's own test is the first of its conditions.
pub type Rule { conditions: Conditions, target: Folder }

// What can be wrong with a line of a rules file.
pub type Mistake = not_a_rule | no_rule_above | bad_folder | bad_condition(BadCondition)

fn Mistake.message(self) -> LogLine {
  match self {
    :not_a_rule => "expected HEADER TEST TEXT -> FOLDER"
    :no_rule_above => "a condition needs a rule above it"
    :bad_folder => "a folder's name can't start with a dot, or have a slash or a control character"
    :bad_condition(flaw) => flaw.message
  }
}

pub data BadRule { line_number: Int, mistake: Mistake }

pub BadRule is Shown {
  fn text(self) -> LogLine { "line {@line_number} of the rules: {@mistake.message()}" }
}

fn parse_rule(line: Str) -> Rule {
  // The text may have an arrow of its own, so the folder follows the last one.
  pieces = line.split_text("->").list()
  folder_text = pieces.last() else fail Mistake.not_a_rule
  if folder_text.is_blank() { fail Mistake.not_a_rule }
  test = HeaderTest.parse(pieces[..pieces.size - 1].join("->")) catch flaw {
    if flaw is :not_a_condition { fail Mistake.not_a_rule }
    fail Mistake.bad_condition(flaw)
  }

  folder = FolderName.of(folder_text.trim()) else fail Mistake.bad_folder
  Rule { conditions: Conditions { wanted: [:header(test)] }, target: Folder.named(folder) }
}

fn add_line(edit rules: List<Rule>, line: Str) {
  // A header may be called if or unless, so a line is only a condition if it isn't a rule.
  rule = parse_rule(line) catch mistake {
    (word, rest) = cut_word(line)
    if word is not "if" | "unless" or mistake is :bad_condition(:bad_address) { fail mistake }
    condition = Condition.parse(rest) catch flaw { fail Mistake.bad_condition(flaw) }
    if rules.is_empty() { fail Mistake.no_rule_above }
    edit above = rules[rules.size - 1].conditions
    if word == "if" { above.wanted.push(condition) } else { above.unwanted.push(condition) }
    return
  }

  rules.push(rule)
}

pub type Rules {
  list: List<Rule>,
  pub readonly matcher: Matcher,  // for all of their header tests
  // Each rule's position is kept under a test that it wants, and only tried if that one passes.
  waiting: Map<HeaderTest, List<Size>>,
}
  claim every at, rule in @list { is_waiting(@waiting, at, rule) }

spec fn is_waiting(waiting: Map<HeaderTest, List<Size>>, at: Int, rule: Rule) -> Bool {
  any condition in rule.conditions.wanted {
    condition is :header(test) and waiting.get(test) is some(positions) and positions.has(at)
  }
}

fn Rules.new(take list: List<Rule>) -> Rules {
  var rule_counts = Map<HeaderTest, Int>()
  for rule in list {
    for test in header_tests(rule.conditions.wanted + rule.conditions.unwanted) {
      rule_counts.increment(test)
    }
  }

  // Many rules may share their own test and differ in an `if`, so each waits for its rarest.
  var waiting = Map<HeaderTest, List<Size>>()
  for at, rule in list {
    invariant every done, earlier in list[..at] { is_waiting(waiting, done, earlier) }

    wanted = header_tests(rule.conditions.wanted)
    rarest = wanted.min_by(test => rule_counts[test]) else panic("a rule has a test of its own")
    waiting.get_or_insert(rarest, []).push(at)
  }

  Rules { list, matcher: Matcher(rule_counts.keys()), waiting }
}

pub fn parse(text: Str) -> Rules {
  var rules = List<Rule>()
  for index, untrimmed in text.lines() {
    line = untrimmed.trim()
    if line.is_empty() or line.starts_with("#") { continue }
    add_line(edit rules, line) catch mistake { fail BadRule { line_number: index + 1, mistake } }
  }

  Rules(rules)
}

// `unknown` means that a rule needs marks that can't be read.
pub type Target = folder(Folder) | nowhere | unknown

spec fn Rule.passes_over(self, facts: Facts, now: Moment) -> Bool {
  facts.verdict(@conditions, now) is :passed_over
}

// The positions of the rules that may not pass the message over, in order.
fn Rules.candidates(self, facts: Facts) -> List<Size> {
  claim result.is_sorted()
  claim every test in facts.passed {
    if @waiting.get(test) is some(positions) {
      every at in positions { result.has(at) }
    }
  }

  var positions = List<Size>()
  for test in facts.passed {
    if @waiting.get(test) is some(more) { positions.extend(more) }
  }

  positions.sorted()
}

// The first rule that doesn't pass the message over decides.
pub fn target_for(rules: Rules, facts: Facts, now: Moment) -> Target {
  claim (result is :nowhere) == every rule in rules.list { rule.passes_over(facts, now) }
  claim every at, rule in rules.list {
    if every earlier in rules.list[..at] { earlier.passes_over(facts, now) } {
      match facts.verdict(rule.conditions, now) {
        :picked => result == :folder(rule.target)
        :unknown => result is :unknown
        :passed_over => true
      }
    }
  }

  for at in rules.candidates(facts) {
    rule = rules.list[at]
    match facts.verdict(rule.conditions, now) {
      :picked => return :folder(rule.target)
      :unknown => return :unknown
      :passed_over => {}
    }
  }

  :nowhere
}
