// Changing the files of a picked message, one by one, for `file`, `expire` and `--from`.
import io
import ./chasing { chase_all }
import ./file_marks { UnreadableMarks, are_all_readable, has_letter, has_unreadable_marks }
import ./folders { MessageFile }
import ./mailbox { Vanished }
import ./names { Id, letters_of }
import ./verdicts { Facts }
import ./view { View }

// How far a command has got with one message. A file may be renamed before its turn, and then the
// command tries again with those that are left. The message mustn't be split because the file that
// got it picked has gone, so this keeps what was known.
pub type Progress {
  pub readonly has_changed: Bool = false,  // whether any file has been, or in a dry run would be
  pub readonly files_left: Size = 0,
  facts: Facts = Facts {},
}

pub fn Progress.new() -> Progress { Progress {} }

// Notes that all but `rest` have been changed. A mark that's on one of those isn't kept, so that
// clearing it there still saves that file.
fn Progress.note(edit self, facts: Facts, rest: [MessageFile]) {
  if rest.is_empty() {
    self = Progress { has_changed: true }
    return
  }

  letters = facts.letters.filter(letter => not has_letter(rest, letter))
  self = Progress { has_changed: true, files_left: rest.size, facts: Facts { ..facts, letters } }
}

// Adds what the names say. If there are more files than were left, one may be a handled file's new
// link, which was made to change its marks. Then the old ones no longer count.
pub fn Progress.facts_with(self, files: [MessageFile]) -> Facts {
  claim result.has_unreadable_marks == not are_all_readable(files)
  claim every letter: u8 {
    if has_letter(files, letter) { result.letters.has(letter) }
  }

  claim if files.size > @files_left {
    every letter in result.letters { has_letter(files, letter) }
  }

  var facts = if files.size <= @files_left { @facts } else { Facts {} }
  for file in files { facts.letters.extend(letters_of(file.name)) }
  facts.has_unreadable_marks = has_unreadable_marks(files)
  facts
}

// Calls `change` for each file, unless it's a dry run. `facts` are what the message was picked by.
pub inline fn Progress.change_each(
  edit self,
  files: [MessageFile],
  facts: Facts,
  is_dry_run: Bool,
  change: fn(MessageFile) fails Vanished | UnreadableMarks | io.Error,
) {
  for at, file in files {
    if not is_dry_run { change(file) }
    @note(facts, files[at + 1..])
  }
}

// A message can have both, if one of its files was changed before another failed.
pub data Handled { has_changed: Bool, failure: LogLine? }

// Chases the message, and gives each try the progress of those before it. A try should `pick` the
// files, and then pass them to `change_each`.
pub inline fn handle_message(
  edit view: View,
  id: Id,
  try_files: fn([MessageFile], edit Progress) fails Vanished | UnreadableMarks | io.Error,
) -> Handled {
  var progress = Progress.new()
  outcome = chase_all(edit view, id, files => try_files(files, edit progress))
  failure = if outcome is :failed(problem) { problem } else { none }
  Handled { has_changed: progress.has_changed, failure }
}
