// A message's file name, as in `1800000000.M1R2.host:2,FS`. What's before the first colon is the
// message's id, which never changes. Each letter after `:2,` is a mark. Names are bytes, since
// other programs choose them too.
import printf
import system

pub table Mark | letter: u8 {
  draft        | 'D'
  flagged      | 'F'
  passed       | 'P'
  replied      | 'R'
  read         | 'S'
  trashed      | 'T'
}

pub type Id = List<u8>

// The letters to add to a name, and those to take out of it.
pub data MarkChange { set: List<u8>, clear: List<u8> } where not set.has('/'), not set.has(':')

// Maildir has readers skip the names that start with a dot.
pub fn is_file_name(name: [u8]) -> Bool {
  not name.is_empty() and not name.starts_with(".") and not name.has('/')
}

pub fn is_message(name: [u8], is_directory: Bool) -> Bool {
  not is_directory and is_file_name(name)
}

pub fn id_of(name: [u8]) -> [u8] {
  claim name.starts_with(result) and not result.has(':')
  claim result.size == name.size or name[result.size] == ':'

  name[..name.find_or_end(':')]
}

// Returns every letter, including those that only other programs know, or none if they can't be
// read.
pub fn letters_of(name: [u8]) -> [u8] {
  letters = name[id_of(name).size..].strip_prefix(":2,") else return []
  if letters.has(':') { [] } else { letters }
}

pub fn has_mark(name: [u8], mark: Mark) -> Bool { letters_of(name).has(mark.letter) }

// Programs disagree about the marks of any other name, such as `a:b:2,F`, `a:1,F` or `a:2,S:2,F`.
pub fn has_readable_marks(name: [u8]) -> Bool {
  // The id and the letters are all that there is to such a name.
  claim result == (name == id_of(name) or name == id_of(name) + ":2,".bytes + letters_of(name))

  // It has no second colon.
  claim if result {
    every at in 0..name.size { name[at] != ':' or at == id_of(name).size }
  }

  rest = name[id_of(name).size..]
  rest.is_empty() or (rest.strip_prefix(":2,") is some(letters) and not letters.has(':'))
}

// Whether any program could take the name for flagged, whichever of its colons it goes by.
pub spec fn may_look_flagged(name: [u8]) -> Bool {
  any at in 0..name.size { name[at] == 'F' and name[..at].has(':') }
}

// The other claims speak through these functions, so this ties them to Maildir's own format.
pub proof fn reads_maildir_names(name: [u8], id: [u8], letters: [u8]) {
  require not id.has(':') and not letters.has(':') and name == id + ":2,".bytes + letters
  claim id_of(name) == id and letters_of(name) == letters
  claim has_mark(name, :flagged) == letters.has('F')
}

// Returns part of a name in a form that's safe in a terminal and in a column of the output.
pub fn printable(part: [u8]) -> Text { printf.replace_control_chars(system.decode_file_name(part)) }

pub fn printable_marks(letters: [u8]) -> Text {
  if letters.is_empty() { "-" } else { printable(letters) }
}

// Maildir wants the letters in ASCII order.
fn changed_letters(letters: [u8], change: MarkChange) -> List<u8> {
  claim every letter: u8 {
    result.has(letter)
      == (change.set.has(letter) or (letters.has(letter) and not change.clear.has(letter)))
  }

  var kept = letters.filter(letter => not change.clear.has(letter))
  for letter in change.set { kept.push_unique(letter) }
  kept.sorted()
}

// Returns the name that a file has after the change.
pub fn with_marks(name: [u8], change: MarkChange) -> List<u8> {
  // The rest of any other name would be lost.
  proved require has_readable_marks(name)

  // The message keeps its identity.
  claim id_of(result) == id_of(name)

  claim if is_file_name(name) { is_file_name(result) }
  claim has_readable_marks(result)

  // The marks that were asked for change, and no others.
  claim every letter: u8 {
    letters_of(result).has(letter)
      == (change.set.has(letter) or (letters_of(name).has(letter) and not change.clear.has(letter)))
  }

  concat([id_of(name), ":2,", changed_letters(letters_of(name), change)])
}

// Whichever of two changes comes second, a mark that the first one set or cleared stays that way,
// unless the second asks for the opposite.
pub proof fn both_get_their_way(name: [u8], first: MarkChange, second: MarkChange, letter: u8) {
  require has_readable_marks(name)
  claim if second.set.has(letter) or (first.set.has(letter) and not second.clear.has(letter)) {
    letters_of(with_marks(with_marks(name, first), second)).has(letter)
  }

  claim if first.clear.has(letter) and not first.set.has(letter) and not second.set.has(letter) {
    not letters_of(with_marks(with_marks(name, first), second)).has(letter)
  }
}
