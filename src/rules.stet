// Filing rules. A rules file has one on each line, as in `List-Id contains stet.example -> Lists`.
// The lines `if CONDITION` and `unless CONDITION` narrow the rule above them.
import ./conditions { Condition, Conditions, Facts, HeaderTest, Mistake, cut_word }
import ./folders { Folder, FolderName }

// The rule's own test is the first of its conditions.
pub type Rule { conditions: Conditions, target: Folder }

pub data BadRule { line_number: Int, mistake: Mistake }

pub BadRule is Shown {
  fn text(self) -> LogLine { "line {@line_number} of the rules: {@mistake.message}" }
}

fn parse_rule(line: Str) -> Rule {
  // The text may have an arrow of its own, so the folder follows the last one.
  pieces = line.split_text("->").list()
  folder_text = pieces.last() else fail Mistake.not_a_rule
  if folder_text.is_blank() { fail Mistake.not_a_rule }
  test = HeaderTest.parse(pieces[..pieces.size - 1].join("->")) catch :not_a_condition {
    fail Mistake.not_a_rule
  }

  folder = FolderName.of(folder_text.trim()) else fail Mistake.bad_folder
  Rule { conditions: Conditions { wanted: [:header(test)] }, target: Folder.named(folder) }
}

fn add_line(edit rules: List<Rule>, line: Str) {
  // A header may be called if or unless, so a line is only a condition if it isn't a rule.
  rule = parse_rule(line) catch mistake {
    (word, rest) = cut_word(line)
    if word is not "if" | "unless" or mistake is :bad_address { fail mistake }
    condition = Condition.parse(rest)
    if rules.is_empty() { fail Mistake.no_rule_above }
    edit above = rules[rules.size - 1].conditions
    if word == "if" { above.wanted.push(condition) } else { above.unwanted.push(condition) }
    return
  }

  rules.push(rule)
}

pub fn parse(text: Str) -> List<Rule> {
  var rules = List<Rule>()
  for index, untrimmed in text.lines() {
    line = untrimmed.trim()
    if line.is_empty() or line.starts_with("#") { continue }
    add_line(edit rules, line) catch mistake { fail BadRule { line_number: index + 1, mistake } }
  }

  rules
}

// `unknown` means that a rule needs marks that can't be read.
pub type Target = folder(Folder) | nowhere | unknown

spec fn Rule.passes_over(self, facts: Facts, now: Moment) -> Bool {
  @conditions.verdict(facts, now) is :passed_over
}

// The first rule that doesn't pass the message over decides.
pub fn target_for(rules: [Rule], facts: Facts, now: Moment) -> Target {
  claim (result is :nowhere) == every rule in rules { rule.passes_over(facts, now) }
  claim every at, rule in rules {
    if every earlier in rules[..at] { earlier.passes_over(facts, now) } {
      match rule.conditions.verdict(facts, now) {
        :picked => result == :folder(rule.target)
        :unknown => result is :unknown
        :passed_over => true
      }
    }
  }

  for rule in rules {
    match rule.conditions.verdict(facts, now) {
      :picked => return :folder(rule.target)
      :unknown => return :unknown
      :passed_over => {}
    }
  }

  :nowhere
}
