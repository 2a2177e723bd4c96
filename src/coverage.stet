// Which folders a listing covers, and what happens if its one folder is renamed.
//
// A listing of the whole mailbox just starts over, and finds the folder under its new name. For a
// listing of one folder, there are three steps:
//
// 1. It finds out, from the kernel's report or else from `shows_rename`, and calls `note_rename`.
// 2. From then on it covers nothing. So it's empty, and each message seems to have gone.
// 3. The command runs on to its end, prints and syncs what it has done, and then has to call
//    `check_not_renamed`, which fails.
import file_details
import io
import ./folders { Folder, Place }
import ./mailbox { Mailbox }
import ./unsynced { identity_of }

pub data NoSuchFolder { folder: Folder }

pub NoSuchFolder is Shown {
  fn text(self) -> LogLine { "no such folder: {@folder}" }
}

pub data FolderRenamed { folder: Folder }

pub FolderRenamed is Shown {
  fn text(self) -> LogLine {
    "the folder {@folder} was renamed midway, so some of its messages may have been skipped"
  }
}

// The folders that a command asks to have listed.
pub type Scope = whole_mailbox | only(Folder)

pub fn Scope.covers(self, folder: Folder) -> Bool {
  self is :whole_mailbox or self == :only(folder)
}

pub type Coverage {
  pub readonly scope: Scope,
  // If the scope is one folder, these are its new and cur as they were first found.
  held: Map<Place, io.Folder> = Map(),
  pub readonly renamed: Folder? = none,  // that folder, once it's known to have been renamed
}

pub fn Coverage.open(mailbox: Mailbox, scope: Scope) -> Coverage {
  var coverage = Coverage { scope }
  :only(folder) = scope else return coverage
  (cur, new) = (Place { folder, shelf: :cur }, Place { folder, shelf: :new })
  coverage.held[cur] = mailbox.open_place(cur) else fail NoSuchFolder { folder }
  if take mailbox.open_place(new) is some(directory) { coverage.held[new] = directory }
  coverage
}

// The folders to watch and read from now on, if any.
pub fn Coverage.remaining(self) -> Scope? {
  if @renamed is none { @scope } else { none }
}

// Whether `current`, which was just found at this place, shows that the directory which was first
// there has been renamed. No report says so if the kernel dropped it, or if nothing was being
// watched. A directory that has been removed was empty, so it doesn't count.
pub fn Coverage.shows_rename(self, place: Place, current: io.Folder?) -> Bool {
  first = @held.get(place) else return false
  if current is some(directory) and identity_of(directory) == identity_of(first) { return false }
  file_details.metadata_of(first).links > 0
}

pub fn Coverage.note_rename(edit self) {
  if @scope is :only(folder) { @renamed = folder }
}

pub fn Coverage.check_not_renamed(self) {
  claim fails == (@renamed is not none)

  if @renamed is some(folder) { fail FolderRenamed { folder } }
}
