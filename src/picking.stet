// Finding out whether conditions pick a message, while reading as little of it as they allow.
import ./conditions { Conditions, Facts }
import ./folders { MessageFile }
import ./headers { read_header }
import ./mailbox { Mailbox, refuse_unreadable_marks }
import ./names { has_readable_marks, letters_of }

// What the names alone say.
fn facts_of(files: [MessageFile]) -> Facts {
  var facts = Facts {}
  for file in files {
    facts.letters.extend(letters_of(file.name))
    if not has_readable_marks(file.name) { facts.has_unreadable_marks = true }
  }

  facts
}

// Reads all that any condition could ask about.
pub fn read_facts(mailbox: Mailbox, files: [MessageFile]) -> Facts {
  var facts = facts_of(files)
  for file in files {
    opened = mailbox.open_message(file)
    facts.times.push(opened.stat().modified.moment())
    facts.headers.push(read_header(opened))
  }

  facts
}

// Returns what it has read if the message is picked. Another process may have renamed a file since
// it was listed, so the caller has to act on these very names, and ask again if one has vanished.
pub fn pick(mailbox: Mailbox, files: [MessageFile], conditions: Conditions, now: Moment) -> Facts? {
  var facts = facts_of(files)
  if conditions.rule_out(:marks, facts, now) { return none }

  // Looking at each of several files also shows that none has new marks, before any is changed.
  if conditions.ask_about(:age) or (files.size > 1 and conditions.ask_about(:marks)) {
    for file in files { facts.times.push(mailbox.delivery_time(file)) }
  }

  if conditions.rule_out(:age, facts, now) { return none }
  if conditions.ask_about(:headers) {
    for file in files { facts.headers.push(read_header(mailbox.open_message(file))) }
  }

  if conditions.rule_out(:headers, facts, now) { return none }
  if conditions.ask_about(:marks) { refuse_unreadable_marks(files) }
  facts
}
