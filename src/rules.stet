// Filing rules. A rules file has one on each line, as in `List-Id contains stet.example -> Lists`.
import extra/mime
import ./conditions { HeaderTest, Mistake }
import ./folders { Folder, FolderName }

pub type Rule { test: HeaderTest, target: Folder }

pub data BadRule { line_number: Int, mistake: Mistake }

pub BadRule is Shown {
  fn text(self) -> LogLine { "line {@line_number} of the rules: {@mistake.message}" }
}

fn parse_rule(line: Str) -> Rule {
  // The text may have an arrow of its own, so the folder follows the last one.
  pieces = line.split_text("->").list()
  folder_text = pieces.last() else fail Mistake.not_a_rule
  if folder_text.is_blank() { fail Mistake.not_a_rule }
  test = HeaderTest.parse(pieces[..pieces.size - 1].join("->")) catch :not_a_condition {
    fail Mistake.not_a_rule
  }

  folder = FolderName.of(folder_text.trim()) else fail Mistake.bad_folder
  Rule { test, target: Folder.named(folder) }
}

pub fn parse(text: Str) -> List<Rule> {
  var rules = List<Rule>()
  for index, untrimmed in text.lines() {
    line = untrimmed.trim()
    if line.is_empty() or line.starts_with("#") { continue }
    rules.push(parse_rule(line) catch mistake { fail BadRule { line_number: index + 1, mistake } })
  }

  rules
}

fn Rule.matches(self, header: mime.Headers) -> Bool { @test.matches(header) }

// The first rule that matches decides.
pub fn target_for(rules: [Rule], header: mime.Headers) -> Folder? {
  claim (result is none) == every rule in rules { not rule.matches(header) }
  claim every at, rule in rules {
    if rule.matches(header) and every earlier in rules[..at] { not earlier.matches(header) } {
      result == rule.target
    }
  }

  rules.first_where(rule => rule.matches(header))?.target
}
