// A listing that misses no message, however it's renamed meanwhile.
//
// Reading a directory isn't atomic. A file that's renamed can slip behind the reader, or into a
// directory that has been read already, and it can do so again on a second try. So a view watches
// all of its directories before it reads any. A message that isn't renamed is then found by the
// read, and one that is renamed is reported by the kernel.
import io
import unix { FileInfo }
import ./feed { Feed, LostTrack }
import ./folders { Folder, MessageFile, Place }
import ./index { Index }
import ./mailbox { Mailbox, Vanished }
import ./names

pub type Scope = whole_mailbox | only(Folder)

pub data NoSuchFolder { folder: Folder }

pub NoSuchFolder is Shown {
  fn text(self) -> LogLine { "no such folder: {@folder}" }
}

pub type View { mailbox: read Mailbox, scope: Scope, feed: Feed, pub readonly index: Index }

// The view has every message that stays within `scope` for the whole of this call. One that comes
// or goes meanwhile may be in it or not.
pub fn View.open(mailbox: Mailbox, scope: Scope) -> View {
  if scope is :only(folder) and not mailbox.has_folder(folder) { fail NoSuchFolder { folder } }
  var view = View { mailbox, scope, feed: Feed.open(mailbox.path), index: Index.new() }
  view.scan() catch LostTrack(_) { view.start_over() }
  view
}

fn View.start_over(edit self) {
  loop {
    @feed = Feed.open(@mailbox.path)
    @index = Index.new()
    @scan() catch LostTrack(_) { continue }
    return
  }
}

fn View.scan(edit self) {
  watched: List<Folder> = match @scope {
    :whole_mailbox => @mailbox.possible_folders()
    :only(folder) => [folder]
  }

  for folder in watched { @feed.watch(folder) }
  for place in watched.flat_map(folder => folder.places()) { @read_place(place) }
  @apply_reports()
}

fn View.read_place(edit self, place: Place) {
  directory = @mailbox.top.subfolder(place.path()) catch io.Error { reason: :missing, .. } {
    return
  }

  var is_first = true
  loop {
    entries = match FileInfo.read_names(directory.handle, is_first) {
      :ok(entries) => entries
      :failed(reason) => fail directory.error("", reason)
    }

    if entries.is_empty() { return }
    for entry in entries {
      if names.is_message(entry.name, entry.kind is :folder) {
        @index.apply(:seen(MessageFile { place, name: entry.name }))
      }
    }

    // The kernel's queue is limited, and would overflow during a long read of a busy folder.
    @apply_reports()
    is_first = false
  }
}

fn View.apply_reports(edit self) {
  for event in @feed.catch_up() { @index.apply(event) }
}

pub type Outcome<T> = done(T) | gone | failed(io.Error)

// Calls `act` with the message's file. If another process has renamed that, this learns the new
// name and calls `act` again, which so always decides from the name that it acts on. There's no
// limit on the tries, since each one that's lost means that another process got its work done.
//
// If several files have the id, `act` is called with each, and the first one's result is returned.
pub fn View.chase<T: Owned>(
  edit self,
  id: [u8],
  act: fn(MessageFile) -> T fails Vanished | io.Error,
) -> Outcome<T> {
  loop {
    var outcome: Outcome<T> = :gone, was_outrun = false
    for file in @index.files_of(id) {
      value = act(file) catch failure {
        if failure is io.Error(error) { return :failed(error) }
        @index.apply(:removed(file))
        was_outrun = true
        continue
      }

      if outcome is :gone { outcome = :done(value) }
    }

    if not was_outrun { return outcome }

    // A rename is reported before its directory is unlocked, and so before anyone can find the old
    // name missing. If these reports have no new name, the message has really gone.
    @apply_reports() catch LostTrack(_) { @start_over() }
  }
}
