// A listing that misses no message, however it's renamed meanwhile.
//
// Reading a directory isn't atomic. A file that's renamed can slip behind the reader, or into a
// directory that has been read already, and it can do so again on a second try. So a view watches
// all of its directories before it reads any. A message that isn't renamed is then found by the
// read, and one that is renamed is reported by the kernel. A folder that's made meanwhile is
// watched and then read in the same way.
import io
import unix { Entry, FileInfo }
import ./coverage { Coverage, Scope }
import ./feed { Feed, Restart }
import ./folders { Folder, MessageFile, Place, Shelf }
import ./index { Index }
import ./mailbox { Mailbox, was_found_missing }
import ./names { Id, id_of }

// Another process can spoil a listing again and again, so these limits bring it to an end.
const most_restarts = 100
const most_rounds = 1000  // of reading the folders that were made during the round before

pub data NeverSettled {}

pub NeverSettled is Shown {
  fn text(self) -> LogLine { "the mailbox is changing too fast to be listed; try again" }
}

pub type View {
  pub readonly mailbox: read Mailbox,
  pub readonly coverage: Coverage,
  feed: Feed,
  pub readonly index: Index,
  unread: Set<Folder> = Set(),  // the folders that have gained a directory since they were read
}

spec fn has_file_of(id: Id, entries: [Entry]) -> Bool {
  any entry in entries {
    names.is_message(entry.name, entry.kind is :folder) and id_of(entry.name) == id
  }
}

// Whether a directory read or a report has named a file of this message, under any name.
spec fn was_found(id: Id) -> Bool {
  (any FileInfo.read_names returned :ok(entries) { has_file_of(id, entries) })
    or any Feed.catch_up returned news { news.events.any(event => id_of(event.file().name) == id) }
}

// Whether the kernel has reported that one of its files was removed, as opposed to renamed.
spec fn removal_was_reported(id: Id) -> Bool {
  any Feed.catch_up returned news { news.events.any(event => event.removes(id)) }
}

// Each message that was known or has been found is in the index, unless a file of it was removed.
spec fn loses_nothing(before: Index, now: Index) -> Bool {
  every id: Id {
    not (before.has(id) or was_found(id)) or now.has(id) or removal_was_reported(id)
  }
}

spec fn was_announced(folder: Folder) -> Bool {
  any Feed.catch_up returned news { news.arrivals.has(folder) }
}

spec fn was_read(folder: Folder) -> Bool {
  any View.read_folders(_, wanted) returned _ { wanted.has(folder) }
}

// Each folder that was waiting to be read still is, and so is each that has been announced.
spec fn keeps_arrivals(before: Set<Folder>, now: Set<Folder>) -> Bool {
  every folder: Folder {
    now.has(folder) or not (before.has(folder) or was_announced(folder))
  }
}

// The view has every message that stays within `scope` for the whole of this call. One that comes
// or goes meanwhile may be in it or not.
pub fn View.open(mailbox: Mailbox, scope: Scope) -> View {
  // A folder that's made or renamed while the top directory is being read is reported.
  claim before Mailbox.possible_folders(_) {
    any Feed.open(watched, covered) returned _ { watched.path == mailbox.path and covered == scope }
  }

  // What's returned is the index of a scan that ran to its end.
  claim if succeeds {
    any View.scan(scanned) returned _ {
      scanned.coverage.remaining() == scope and identical(scanned.index, result.index)
    }
  }

  coverage = Coverage.open(mailbox, scope)
  var view = View { mailbox, coverage, feed: Feed.open(mailbox, scope), index: Index.new() }
  view.scan() catch Restart(cause) { view.start_over(cause) }
  view.coverage.check_not_renamed()
  view
}

// Brings the view up to date, with the same promise as `View.open`, unless its one folder has been
// renamed. See coverage.stet for that.
pub fn View.catch_up(edit self) {
  claim if succeeds {
    any View.settle(settled) returned _ { identical(settled.index, @index) }
  }

  @settle() catch Restart(cause) { @start_over(cause) }
}

fn View.start_over(edit self, first_cause: Restart) {
  // It never takes up another folder, or goes back to one that has been renamed.
  claim @coverage.remaining() == (old self).coverage.remaining() or @coverage.renamed is not none

  var cause = first_cause
  for _ in 0..most_restarts {
    if cause is :folder_renamed { @coverage.note_rename() }
    @feed = Feed.open(@mailbox, @coverage.remaining())
    @index = Index.new()
    @unread = Set()
    @scan() catch Restart(again) {
      cause = again
      continue
    }

    return
  }

  fail NeverSettled {}
}

fn View.scan(edit self) {
  claim if succeeds { loses_nothing(old @index, @index) }

  claim if succeeds {
    match (old self).coverage.remaining() {
      some(:whole_mailbox) => any Mailbox.possible_folders returned found {
        View.read_folders(_, found) returned _
      }
      some(:only(folder)) => was_read(folder)
      none => true
    }
  }

  claim if succeeds {
    after View.read_folders returned _ { Feed.catch_up returned _ }
  }

  in_scope: List<Folder> = match @coverage.remaining() {
    some(:whole_mailbox) => @mailbox.possible_folders()
    some(:only(folder)) => [folder]
    none => []
  }

  @read_folders(in_scope)
  @settle()
}

// Applies the reports, and reads the folders that they announce, until there's no such folder.
fn View.settle(edit self) {
  // No folder is left unread.
  claim if succeeds {
    every folder: Folder {
      was_read(folder) or not ((old @unread).has(folder) or was_announced(folder))
    }
  }

  claim if succeeds { loses_nothing(old @index, @index) }

  claim if succeeds { Feed.catch_up returned _ and @unread.is_empty() }
  claim if succeeds {
    after View.read_folders returned _ { Feed.catch_up returned _ }
  }

  for _ in 0..most_rounds {
    invariant every folder: Folder {
      @unread.has(folder)
        or was_read(folder)
        or not ((old @unread).has(folder) or was_announced(folder))
    }

    @apply_reports()
    if @unread.is_empty() { return }
    @read_folders(replace(edit @unread, Set()).keys())
  }

  fail NeverSettled {}
}

fn View.read_folders(edit self, wanted: [Folder]) {
  claim if succeeds { keeps_arrivals(old @unread, @unread) }
  claim if succeeds { loses_nothing(old @index, @index) }

  // Every directory is watched before any is read.
  claim before FileInfo.read_names(_, _) {
    every folder in wanted { Feed.watch(_, folder) returned _ }
  }

  claim if succeeds {
    every folder in wanted {
      every shelf: Shelf { View.read_place(_, Place { folder, shelf }) returned _ }
    }
  }

  for folder in wanted { @feed.watch(folder) }
  for at, folder in wanted {
    invariant every done in wanted[..at] {
      every shelf: Shelf { View.read_place(_, Place { folder: done, shelf }) returned _ }
    }

    @read_place(Place { folder, shelf: :new })
    @read_place(Place { folder, shelf: :cur })
  }
}

fn View.read_place(edit self, place: Place) {
  claim if succeeds { keeps_arrivals(old @unread, @unread) }
  claim if succeeds { loses_nothing(old @index, @index) }

  claim before Feed.watch_place(_, _) { io.Folder.subfolder(_, place.path()) returned _ }
  claim before FileInfo.read_names(_, _) { Feed.watch_place(_, place) returned true }

  // It reads to the end, unless the directory has gone.
  claim if succeeds {
    io.Folder.subfolder failed io.Error { reason: :missing, .. }
      or was_found_missing(place)
      or Feed.watch_place returned false
      or FileInfo.read_names returned :failed(:missing)
      or (last FileInfo.read_names returned :ok(entries) and entries.is_empty())
  }

  opened = @mailbox.open_place(place)
  if @coverage.shows_rename(place, opened) { fail Restart.folder_renamed }
  directory = take opened else return

  // The directory that's now open may have been made since its folder was watched.
  if not @feed.watch_place(place) { return }

  var is_first = true
  loop {
    entries = match FileInfo.read_names(directory.handle, is_first) {
      :ok(entries) => entries
      :failed(:missing) => return  // It has been removed, so it was empty.
      :failed(reason) => fail directory.error("", reason)
    }

    if entries.is_empty() { return }
    @note_entries(place, entries)

    // The kernel's queue is limited, and would overflow during a long read of a busy folder.
    @apply_reports()
    is_first = false
  }
}

fn View.note_entries(edit self, place: Place, entries: [Entry]) {
  claim every id: Id {
    if (old self).index.has(id) or has_file_of(id, entries) { @index.has(id) }
  }

  for entry in entries {
    if names.is_message(entry.name, entry.kind is :folder) {
      @index.apply(:seen(MessageFile(place, entry.name)))
    }
  }
}

fn View.apply_reports(edit self) {
  claim if succeeds { keeps_arrivals(old @unread, @unread) }
  claim if succeeds { loses_nothing(old @index, @index) }

  news = @feed.catch_up()
  @index.apply_all(news.events)
  @unread.extend(news.arrivals)
}

// Drops a name that has been found missing. The caller has to catch up before it concludes
// anything.
pub fn View.forget(edit self, file: MessageFile) { @index.apply(:removed(file)) }
