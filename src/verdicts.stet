// Whether conditions pick a message, given what has been read of it.
import ./conditions { Condition, Conditions, Topic }
import ./header_test { HeaderTest }

pub fn is_older_than(days: Size, delivered: Moment, now: Moment) -> Bool {
  // Nothing is too old before its time is up, even if it's dated in the future.
  claim if result { now.micros() - delivered.micros() > days * 86_400_000_000 }
  claim if now.micros() - delivered.micros() > days * 86_400_000_000 { result }

  now - delivered > 24h * days
}

// What has been read of a message's files in one folder.
pub data Facts {
  letters: List<u8> = [],  // the marks that are on any of them
  has_unreadable_marks: Bool = false,
  times: List<Moment> = [],         // when each was delivered
  passed: Set<HeaderTest> = Set(),  // of the tests that were tried, those that any of them passes
}

fn Facts.meet(self, condition: Condition, now: Moment) -> Bool {
  match condition {
    :marked(mark) => @letters.has(mark.letter)
    :older_than(days) => @times.all(delivered => is_older_than(days, delivered, now))
    :header(test) => @passed.has(test)
  }
}

// This only looks at the facts on `topic`. Marks that can't be read rule nothing out.
pub fn Facts.rule_out(self, conditions: Conditions, topic: Topic, now: Moment) -> Bool {
  if topic is :marks and @has_unreadable_marks { return false }
  conditions.wanted.any(condition => condition.topic() == topic and not @meet(condition, now))
    or conditions.unwanted.any(condition => condition.topic() == topic and @meet(condition, now))
}

// `unknown` means that it depends on marks that can't be read.
pub type Verdict = picked | passed_over | unknown

pub fn Facts.verdict(self, conditions: Conditions, now: Moment) -> Verdict {
  // A message is picked when every wanted condition holds, and no unwanted one does.
  claim if not @has_unreadable_marks or not conditions.ask_about(:marks) {
    result is not :unknown
      and (result is :picked)
        == ((every condition in conditions.wanted { @meet(condition, now) })
          and (every condition in conditions.unwanted { not @meet(condition, now) }))
  }

  // Otherwise it's never picked, and only its age or headers can have it passed over.
  claim if @has_unreadable_marks and conditions.ask_about(:marks) {
    result is not :picked
      and (result is :unknown)
        == ((every condition in conditions.wanted {
          condition is :marked(_) or @meet(condition, now)
        })
          and (every condition in conditions.unwanted {
            condition is :marked(_) or not @meet(condition, now)
          }))
  }

  if @rule_out(conditions, :marks, now)
      or @rule_out(conditions, :age, now)
      or @rule_out(conditions, :headers, now) {
    :passed_over
  } else if @has_unreadable_marks and conditions.ask_about(:marks) {
    :unknown
  } else {
    :picked
  }
}
