// The kernel's reports (inotify) of what happens to the names in a mailbox.
import io
import system
import tasks
import unix { Change, Watch, Watcher }
import ./folders { Folder, MessageFile, Place }
import ./index { Event }
import ./mailbox { unique_name }
import ./names

// Some changes can't have been reported, so the directories have to be read again.
pub data LostTrack {}

pub data NoWatcher { reason: system.FsError }

pub NoWatcher is Shown {
  fn text(self) -> LogLine {
    "can't use inotify (see fs.inotify.max_user_instances): {@reason}"
  }
}

// What a watched directory holds.
type Contents = directories | messages(Place)

pub type Feed { top: Path, watcher: Watcher, watched: Map<Int, Contents> }

// A user may only have so many watchers, and a burst of commands can use them all for a moment.
fn open_watcher() -> Watcher {
  deadline = Clock.monotonic() + 10s
  loop {
    match Watch.open() {
      :ok(watcher) => return watcher
      :failed(reason) => {
        may_retry = reason is :too_many and Clock.monotonic() < deadline
        if not may_retry or tasks.sleep(20ms) is not :woke { fail NoWatcher { reason } }
      }
    }
  }
}

// Starts with the top directory, where folders come and go.
pub fn Feed.open(top: Path) -> Feed {
  var feed = Feed { top, watcher: open_watcher(), watched: Map() }
  feed.watched[feed.add_watch(top)] = :directories
  feed
}

fn Feed.add_watch(self, path: Path) -> Int {
  match Watch.add(@watcher, path) {
    :ok(id) => id
    :failed(reason) => fail io.error(path, reason)
  }
}

// A directory is watched before those inside it. So one that's missing can be skipped, since the
// one above will report its arrival.
pub fn Feed.watch(edit self, folder: Folder) {
  if folder != folders.inbox { @watch_if_present(folder.directory, :directories) }
  for place in folder.places() { @watch_if_present(place.path(), :messages(place)) }
}

fn Feed.watch_if_present(edit self, directory: Str, take contents: Contents) {
  path = @top.inside(directory) else panic("a folder's directory is inside the mailbox")
  id = @add_watch(path) catch io.Error { reason: :missing, .. } { return }
  @watched[id] = contents
}

// Makes and removes an empty file, so that its name shows up among the reports.
fn Feed.drop_marker(self, directory: Path, name: Str) {
  _ = @add_watch(directory)
  marker: Path = "{directory}/{name}"
  io.create_new(marker, replacing: none).close()
  io.remove(marker, durable: false)
}

// Returns every change that was made before this call, and that it hasn't returned yet.
//
// Waiting for the reports to go quiet wouldn't do, as a busy folder never does, and a timeout can
// pass while this process isn't running. But the kernel queues them in order, so this makes a
// change of its own, and reads until that comes by.
pub fn Feed.catch_up(self) -> List<Event> {
  marker = "{unique_name()}.marker"
  @drop_marker("{@top}/tmp", marker) catch _ {
    @drop_marker(io.temp_folder(), marker)  // The mailbox may be read-only or full.
  }

  var events = List<Event>()
  loop {
    changes = @read_changes()
    for change in changes {
      if @event_for(change) is some(event) { events.push(event) }
    }

    if changes.any(change => change.name == marker.bytes) { return events }
  }
}

fn Feed.read_changes(self) -> List<Change> {
  match Watch.read(@watcher) {
    :ok(changes) => changes
    :failed(reason) => fail io.error(@top, reason)
    :canceled | :timed_out => fail io.error(@top, :canceled)
    :malformed => fail io.error(@top, :other)
  }
}

fn Feed.event_for(self, change: Change) -> Event? {
  if change.kind is :events_lost | :watch_ended { fail LostTrack {} }
  contents = try @watched.get(change.id)
  :messages(place) = contents else {
    if change.is_folder and change.kind is not :metadata_changed { fail LostTrack {} }
    return none
  }

  if not names.is_message(change.name, change.is_folder) { return none }
  file = MessageFile { place, name: change.name }
  match change.kind {
    :created | :moved_here => :seen(file)
    :moved_away => :moved_away(file)
    :removed => :removed(file)
    else => none
  }
}
