// The layout of a mailbox, which is Maildir++. The top directory is the folder INBOX, and the
// folder Work is the directory .Work inside it. Each folder has the directories tmp, new and cur.
import bytes { Bytes }
import printf
import ./names { is_file_name }

// `directory` is relative to the top of the mailbox, and is empty for INBOX.
pub type Folder { pub readonly directory: Text }
  // It's the top, or a directory right inside the top.
  claim @directory.is_empty()
    or (@directory.starts_with(".")
      and not @directory.has('/')
      and @directory != "."
      and @directory != "..")

pub Folder is Bytes

pub const inbox = Folder { directory: "" }

// A name that stays inside the mailbox, and can be shown on one line.
pub type FolderName = Text
  where is_folder_name(it),
    "can't be empty, start with a dot, or have a slash or a control character"

fn is_folder_name(name: Str) -> Bool {
  if name.is_empty() or name.starts_with(".") or name.has('/') { return false }
  printf.replace_control_chars(name) == name
}

pub fn Folder.named(name: FolderName) -> Folder {
  if name.equals_no_case_ascii("INBOX") { inbox } else { Folder { directory: ".{name}" } }
}

// Returns the folder that a directory at the top of the mailbox stands for, if any.
pub fn Folder.of_directory(directory: Str) -> Folder? {
  claim if directory.starts_with(".")
      and directory.size > 1
      and directory != ".."
      and not directory.has('/') {
    result is some(folder) and folder.directory == directory
  }

  if directory is "." | ".." or directory.has('/') { return none }
  if directory.starts_with(".") { Folder { directory } } else { none }
}

pub fn Folder.name(self) -> Str {
  // Given back to a command, it selects this folder or is refused, and never selects another.
  claim if FolderName.of(result) is some(given) { Folder.named(given) == self }

  name = @directory.strip_prefix(".") else return "INBOX"
  if name.equals_no_case_ascii("INBOX") { @directory } else { name }
}

// The path of something in this folder, from the top of the mailbox.
pub fn Folder.path_to(self, name: Str) -> Text {
  if @directory.is_empty() { name } else { "{@directory}/{name}" }
}

pub Folder is Shown {
  fn text(self) -> Text { printf.replace_control_chars(@name()) }
}

// A message is delivered to new, and moves to cur when it's first marked.
pub type Shelf = new | cur

// A directory that holds messages.
pub data Place { folder: Folder, shelf: Shelf }

pub fn Folder.places(self) -> List<Place> {
  claim every place: Place { result.has(place) == (place.folder == self) }

  [Place { folder: self, shelf: :new }, Place { folder: self, shelf: :cur }]
}

pub fn Place.path(self) -> Text {
  claim result.bytes
    == (if @folder == inbox { "".bytes } else { @folder.directory.bytes + "/".bytes })
      + if @shelf is :new { "new".bytes } else { "cur".bytes }

  @folder.path_to(@shelf.name)
}

pub fn Place.other_shelf(self) -> Place {
  Place { folder: @folder, shelf: if @shelf is :new { :cur } else { :new } }
}

// Where a message was last seen. Another process may have renamed it since.
pub type MessageFile { pub readonly place: Place, pub readonly name: List<u8> }
  // So its path can't lead out of that place.
  claim not @name.is_empty() and not @name.has('/') and @name[0] != '.'

pub fn MessageFile.new(take place: Place, take name: List<u8>) -> MessageFile {
  proved require is_file_name(name)

  MessageFile { place, name }
}

expect Folder.named("Inbox") == inbox
expect inbox.path_to("cur") == "cur"
expect Folder.named("Lists.Stet").path_to("cur") == ".Lists.Stet/cur"

test "a folder's name can't leave the mailbox or break a line" {
  expect FolderName.of(each("", ".", "..", "./x", "a/b", "/a", "a\nb", "a\tb")) is none
}

test "a directory only stands for a folder if it's right inside the mailbox" {
  expect Folder.of_directory(each("", "cur", ".", "..", "../x", ".a/..")) is none
  expect Folder.of_directory("..a")?.directory == "..a"
}
