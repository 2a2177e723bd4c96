// Finding out whether conditions pick a message, while reading as little of it as they allow.
import ./conditions { Conditions }
import ./file_marks { has_no_unwanted_mark, have_wanted_marks, refuse_unreadable_marks }
import ./folders { MessageFile }
import ./handling { Progress }
import ./headers { read_header }
import ./mailbox { Mailbox }
import ./matcher { Matcher }
import ./verdicts { Facts, Verdict }

// Adds all that a rule could ask about to what `pick` has read.
pub fn read_facts(
  mailbox: Mailbox,
  files: [MessageFile],
  take picked: Facts,
  matcher: Matcher,
) -> Facts {
  // It opens the message's own files, and all of them.
  claim before Mailbox.open_message(_, file) { files.has(file) }
  claim if succeeds {
    every file in files { Mailbox.open_message(_, file) returned _ }
  }

  var facts = picked
  for file in files {
    opened = mailbox.open_message(file)
    facts.times.push(opened.stat().modified.moment())
    matcher.add_passed(read_header(opened), edit facts.passed)
  }

  facts
}

// Returns what it has read if the message is picked. Another process may have renamed a file since
// it was listed, so the caller has to act on these very names, and ask again if one has vanished.
pub fn pick(
  mailbox: Mailbox,
  files: [MessageFile],
  conditions: Conditions,
  now: Moment,
  progress: Progress = Progress.new(),
) -> Facts? {
  claim if succeeds and result is some(read) { read.verdict(conditions, now) == Verdict.picked }
  claim if succeeds and result is not none {
    (every file in files { has_no_unwanted_mark(file, conditions) })
      and (files.size <= progress.files_left or have_wanted_marks(files, conditions))
  }

  // Conditions on marks alone pass over no message that fits them.
  claim if succeeds and result is none and files.size > progress.files_left {
    conditions.ask_about(:age)
      or conditions.ask_about(:headers)
      or not have_wanted_marks(files, conditions)
      or any file in files { not has_no_unwanted_mark(file, conditions) }
  }

  var facts = progress.facts_with(files)
  if facts.rule_out(conditions, :marks, now) { return none }

  // Looking at each of several files also shows that none has new marks, before any is changed.
  if conditions.ask_about(:age) or (files.size > 1 and conditions.ask_about(:marks)) {
    for file in files { facts.times.push(mailbox.delivery_time(file)) }
  }

  if facts.rule_out(conditions, :age, now) { return none }
  if conditions.ask_about(:headers) {
    for file in files {
      conditions.add_passed(read_header(mailbox.open_message(file)), edit facts.passed)
    }
  }

  if facts.rule_out(conditions, :headers, now) { return none }
  if conditions.ask_about(:marks) { refuse_unreadable_marks(files) }
  facts
}
