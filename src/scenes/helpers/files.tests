// Looking at the simulated machine's disk, and changing it as another program would.
import file_details
import io
import server/scenarios { main_host }
import /src/folders { Folder }
import /src/mailbox

// Does something to the disk, as another program would.
pub fn on_disk(change: fn() fails io.Error | mailbox.DirectoryInUse) {
  main_host().run_function(() => change() catch e { panic("{e}") })
}

// A path from the top of the simulated disk.
pub fn path_of(path: Str) -> Path {
  here: Path = "."
  here.inside(path) else panic("the path is relative")
}

pub fn in_mailbox(path: Str) -> Path {
  top: Path = "box"
  top.inside(path) else panic("the path is inside the mailbox")
}

// The paths of the files in the mailbox, sorted.
pub fn stored_files() -> List<Text> {
  var paths = List<Text>()
  main_host().edit_disk(disk => {
    for path, _ in disk.files {
      if path.strip_prefix("box/") is some(rest) { paths.push(rest) }
    }
  })

  paths.sorted()
}

// The names in a directory. Unlike `stored_files`, this has every name of a linked file.
pub fn names_in(directory: Str) -> List<Text> {
  main_host().run_function(() => io.list_names(in_mailbox(directory)) catch e { panic("{e}") })
}

// Makes the folder Work, with its tmp, new and cur.
pub fn make_work(top: Str = "box") {
  on_disk(() => mailbox.open(path_of(top)).make_folder(Folder.named("Work")))
}

pub fn rename_file(from: Str, to: Str) {
  on_disk(() => {
    io.make_folders(in_mailbox(to.cut_last('/').0), durable: false)
    io.rename(in_mailbox(from), in_mailbox(to), durable: false)
  })
}

// Returns false if `from` has gone.
pub fn try_renaming(from: Str, to: Str) -> Bool {
  is_there = stored_files().has(from)
  if is_there { rename_file(from, to) }
  is_there
}

// The first half of a rename by link and unlink. Returns false if `from` has gone.
pub fn try_linking(from: Str, to: Str) -> Bool {
  is_there = stored_files().has(from)
  if is_there {
    on_disk(() => file_details.make_hard_link(in_mailbox(from), in_mailbox(to)))
  }

  is_there
}
