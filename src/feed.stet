// The kernel's reports (inotify) of what happens to the names in a mailbox.
import io
import system
import tasks
import unix { Change, Watch, Watcher }
import ./coverage { Scope }
import ./folders { Folder, MessageFile, Place, Shelf }
import ./index { Event }
import ./mailbox { Mailbox, unique_name, was_found_missing }
import ./names

// Some changes can't have been reported, so the directories have to be read again.
pub type Restart =
  | folder_renamed  // a folder that's in scope, or its new or cur
  | reports_missed  // the queue overflowed, or a directory couldn't be watched all along

pub data NoWatcher { reason: system.FsError }

pub NoWatcher is Shown {
  fn text(self) -> LogLine {
    "can't use inotify (see fs.inotify.max_user_instances): {@reason}"
  }
}

pub data MailboxMoved {}

pub MailboxMoved is Shown {
  fn text(self) -> LogLine {
    "the mailbox was moved or replaced while it was being listed"
  }
}

// What a watched directory holds. INBOX's directories include the other folders.
type Contents = directories(Folder) | messages(Place)

pub type Feed {
  mailbox: read Mailbox,
  scope: Scope?,  // the folders whose arrivals and renames matter, if any do
  watcher: Watcher,
  watched: Map<Int, Contents>,
}

// `arrivals` are the folders that have a new directory, which has yet to be watched and read.
pub data News { events: List<Event> = [], arrivals: List<Folder> = [] }

// A user may only have so many watchers, and a burst of commands can use them all for a moment.
fn open_watcher() -> Watcher {
  deadline = Clock.monotonic() + 10s
  loop {
    match Watch.open() {
      :ok(watcher) => return watcher
      :failed(reason) => {
        may_retry = reason is :too_many and Clock.monotonic() < deadline
        if not may_retry or tasks.sleep(20ms) is not :woke { fail NoWatcher { reason } }
      }
    }
  }
}

// Starts with the top directory, where folders come and go.
pub fn Feed.open(mailbox: Mailbox, scope: Scope?) -> Feed {
  from mailbox
  claim if succeeds {
    result.scope == scope and Feed.add_watch(_, mailbox.path) returned some(_)
  }

  var feed = Feed { mailbox, scope, watcher: open_watcher(), watched: Map() }
  top = mailbox.top.stat() else fail MailboxMoved {}
  id = feed.add_watch(mailbox.path, top) else fail MailboxMoved {}
  feed.watched[id] = :directories(folders.inbox)
  feed
}

// The kernel takes a path, which may have stopped leading to `directory`. Then this returns none.
fn Feed.add_watch(self, path: Path, directory: io.Stat) -> Int? {
  claim if succeeds and result is some(id) {
    last Watch.add(_, path) returned :ok(id)
      and last io.stat(path) returned some(found)
      and found.is_same_file(directory)
  }

  match Watch.add(@watcher, path) {
    :ok(id) => if (try io.stat(path)).is_same_file(directory) { id } else { none }
    :failed(:missing) => none
    :failed(reason) => fail io.error(path, reason)
  }
}

// A directory is watched before those inside it. So one that's missing can be skipped, since the
// one above will report its arrival.
pub fn Feed.watch(edit self, folder: Folder) {
  claim before Feed.watch_place(_, _) {
    folder == folders.inbox or Feed.watch_if_present(_, folder.directory) returned _
  }

  claim if succeeds {
    every shelf: Shelf { Feed.watch_place(_, Place { folder, shelf }) returned _ }
  }

  if folder != folders.inbox {
    _ = @watch_if_present(folder.directory, :directories(folder))
  }

  for place in folder.places() { _ = @watch_place(place) }
}

// Returns false if the directory is missing. Watching one a second time changes nothing.
pub fn Feed.watch_place(edit self, place: Place) -> Bool {
  // Only the open mailbox can say that it's missing, since the path may lead somewhere else by now.
  claim if succeeds and not result { was_found_missing(place) }

  claim if succeeds and result {
    any Feed.add_watch(_, path, directory) returned some(id) {
      path == @mailbox.path.inside(place.path())
        and io.Folder.stat(_, place.path()) returned some(directory)
        and @watched.get(id) == :messages(place)
    }
  }

  @watch_if_present(place.path(), :messages(place))
}

fn Feed.watch_if_present(edit self, directory: Str, take contents: Contents) -> Bool {
  path = @mailbox.path.inside(directory) else panic("a folder's directory is inside the mailbox")
  present = @stat_of(contents) else return false
  id = @add_watch(path, present) else {
    if @stat_of(contents) is none { return false }  // It has just been removed.
    fail Restart.reports_missed
  }

  @watched[id] = contents
  true
}

fn Feed.stat_of(self, contents: Contents) -> io.Stat? {
  match contents {
    :directories(folder) => @mailbox.top.stat(folder.directory)
    :messages(place) => @mailbox.stat_place(place)
  }
}

// Makes and removes an empty file, so that its name shows up among the reports.
fn Feed.drop_marker(self, path: Path, name: Str) {
  directory = io.Folder.open_to_edit(path)
  present = directory.stat() else fail Restart.reports_missed
  if @add_watch(path, present) is none { fail Restart.reports_missed }
  directory.create_new(name, replacing: none).close()
  directory.remove(name, durable: false)
}

// Returns every change that was made before this call, and that it hasn't returned yet.
//
// Waiting for the reports to go quiet wouldn't do, as a busy folder never does, and a timeout can
// pass while this process isn't running. But the kernel queues them in order, so this makes a
// change of its own, and reads until that comes by.
pub fn Feed.catch_up(self) -> News {
  // It only returns once the marker that it has just made has come by.
  claim before Watch.read(_) { Feed.drop_marker returned _ }
  claim if succeeds {
    last Feed.read_changes returned changes
      and any Feed.drop_marker(_, _, marker) returned _ {
        changes.any(change => change.name == marker.bytes)
      }
  }

  // It passes on every report about a message, and about a new folder, and never carries on after
  // an overflow or the rename of a folder.
  claim if succeeds {
    every Feed.read_changes returned changes {
      every change in changes { @is_passed_on(change, result) }
    }
  }

  // It makes none up.
  claim if succeeds {
    every event in result.events {
      any Feed.read_changes returned changes { changes.any(change => @event_for(change) == event) }
    }
  }

  marker = "{unique_name()}.marker"
  @drop_marker("{@mailbox.path}/tmp", marker) catch _ {
    @drop_marker(io.temp_folder(), marker)  // The mailbox may be read-only or full.
  }

  var news = News {}
  loop {
    changes = @read_changes()
    @add_news(changes, edit news)
    if changes.any(change => change.name == marker.bytes) { return news }
  }
}

fn Feed.add_news(self, changes: [Change], edit news: News) {
  claim if succeeds {
    every change in changes { @is_passed_on(change, news) }
  }

  claim every event in old news.events { news.events.has(event) }
  claim every folder in old news.arrivals { news.arrivals.has(folder) }

  for change in changes {
    if @restart_for(change) is some(cause) { fail cause }
    if @event_for(change) is some(event) { news.events.push(event) }
    if change.kind is :created | :moved_here and @folder_changed_by(change) is some(folder) {
      news.arrivals.push(folder)
    }
  }
}

spec fn Feed.is_passed_on(self, change: Change, news: News) -> Bool {
  change.kind is not :events_lost
    and not (change.kind is :moved_away and @folder_changed_by(change) is not none)
    and (if @event_for(change) is some(event) { news.events.has(event) })
    and (if change.kind is :created | :moved_here and @folder_changed_by(change) is some(folder) {
      news.arrivals.has(folder)
    })
}

fn Feed.read_changes(self) -> List<Change> {
  match Watch.read(@watcher) {
    :ok(changes) => changes
    :failed(reason) => fail io.error(@mailbox.path, reason)
    :canceled | :timed_out => fail io.error(@mailbox.path, :canceled)
    :malformed => fail io.error(@mailbox.path, :other)
  }
}

fn Feed.restart_for(self, change: Change) -> Restart? {
  match change.kind {
    :events_lost => :reports_missed
    // A directory that's renamed takes its messages along, with no report for each. One that's
    // removed was empty, so it doesn't matter.
    :moved_away if @folder_changed_by(change) is not none => :folder_renamed
    // The directory above reports what became of any but the top and those that hold markers.
    :watch_ended if @watched.get(change.id) is none or @is_top(change.id) => :reports_missed
    else => none
  }
}

fn Feed.is_top(self, id: Int) -> Bool { @watched.get(id) == :directories(folders.inbox) }

// If the change is to a folder that's in scope, or to its new or cur, this returns that folder.
fn Feed.folder_changed_by(self, change: Change) -> Folder? {
  if not change.is_folder { return none }
  :directories(parent) = try @watched.get(change.id) else return none
  name = system.decode_file_name(change.name)
  is_shelf = Shelf.from_name(name) is not none
  if not is_shelf and not @is_top(change.id) { return none }
  folder = if is_shelf { parent } else { try Folder.of_directory(name) }
  if (try @scope).covers(folder) { folder } else { none }
}

fn Feed.event_for(self, change: Change) -> Event? {
  // Neither half of a rename is ever taken for a removal.
  claim if result is some(event) { (event is :removed(_)) == (change.kind is :removed) }

  // Whatever happens to a message's name in a watched directory is passed on, with that name.
  claim if @watched.get(change.id) is some(:messages(place))
      and names.is_message(change.name, change.is_folder)
      and change.kind is :created | :moved_here | :moved_away | :removed {
    result is some(event) and event.file().place == place and event.file().name == change.name
  }

  :messages(place) = try @watched.get(change.id) else return none
  if not names.is_message(change.name, change.is_folder) { return none }
  file = MessageFile(place, change.name)
  match change.kind {
    :created | :moved_here => :seen(file)
    :moved_away => :moved_away(file)
    :removed => :removed(file)
    else => none
  }
}
