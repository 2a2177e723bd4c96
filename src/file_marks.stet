// Questions about the marks on a message's files, taken together.
import ./conditions { Conditions }
import ./folders { MessageFile }
import ./names { Id, Mark, MarkChange, has_mark, has_readable_marks, id_of, letters_of, printable }

pub data UnreadableMarks { id: Id }

pub UnreadableMarks is Shown {
  fn text(self) -> LogLine { "can't read the marks of message {printable(@id)}" }
}

pub fn has_unreadable_marks(files: [MessageFile]) -> Bool {
  claim result == not are_all_readable(files)

  files.any(file => not has_readable_marks(file.name))
}

// A message is refused whole, so this takes all of its files, before any of them is changed.
pub fn refuse_unreadable_marks(files: [MessageFile]) {
  claim succeeds == are_all_readable(files)

  if has_unreadable_marks(files) { fail UnreadableMarks { id: id_of(files[0].name) } }
}

pub fn has_letter(files: [MessageFile], letter: u8) -> Bool {
  files.any(file => letters_of(file.name).has(letter))
}

// Two programs that mark a message at once can leave it with a file for each one's marks.
pub fn letters_on_any(files: [MessageFile]) -> List<u8> {
  Set.of(files.flat_map(file => copy letters_of(file.name))).keys().sorted()
}

// Whether the files, between them, already have the marks that the change asks for.
pub fn are_marked_as_asked(files: [MessageFile], change: MarkChange) -> Bool {
  not has_unreadable_marks(files)
    and change.set.all(letter => has_letter(files, letter))
    and not change.clear.any(letter => has_letter(files, letter))
}

// Whether each mark that an `--if` names is on every one of the files.
pub fn each_has_wanted_marks(files: [MessageFile], conditions: Conditions) -> Bool {
  files.all(file => {
    conditions.wanted.all(condition => condition is not :marked(mark) or has_mark(file.name, mark))
  })
}

// The rest are the claims' own terms, which are kept apart from the code above.

pub spec fn are_all_readable(files: [MessageFile]) -> Bool {
  every file in files { has_readable_marks(file.name) }
}

// No condition guesses at this file's marks, and it has none that's unwanted.
pub spec fn has_no_unwanted_mark(file: MessageFile, conditions: Conditions) -> Bool {
  (has_readable_marks(file.name) or not conditions.ask_about(:marks)) and every mark: Mark {
    not (conditions.unwanted.has(:marked(mark)) and has_mark(file.name, mark))
  }
}

// Each mark that an `--if` names is on at least one of the files.
pub spec fn have_wanted_marks(files: [MessageFile], conditions: Conditions) -> Bool {
  every mark: Mark {
    if conditions.wanted.has(:marked(mark)) {
      any file in files { has_mark(file.name, mark) }
    }
  }
}
