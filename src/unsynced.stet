// The directories that a command has changed, and has yet to make durable. They're held open, since
// their folder may have another name by the time that they're synced.
import io

// This stays well inside the usual limit of 1,024 open files.
const most_held = 500

// A directory's device and inode.
pub type Identity = (Int, Int)

pub type Unsynced {
  targets: Map<Identity, io.Folder> = Map(),  // those that have gained a name
  sources: Map<Identity, io.Folder> = Map(),  // those that have lost one, or may yet
}

pub fn Unsynced.new() -> Unsynced { Unsynced {} }

pub fn identity_of(directory: io.Folder) -> Identity {
  stat = directory.stat() else fail directory.error("", :missing)
  (stat.device, stat.inode)
}

pub spec fn was_synced(directory: io.Folder) -> Bool {
  any io.Folder.sync(synced, _) returned _ { identical(synced, directory) }
}

spec fn were_synced(directories: Map<Identity, io.Folder>) -> Bool {
  every _, directory in directories { was_synced(directory) }
}

spec fn holds(directories: Map<Identity, io.Folder>, directory: io.Folder) -> Bool {
  any _, held in directories { identical(held, directory) }
}

pub fn Unsynced.add_target(edit self, take directory: io.Folder) {
  claim if succeeds { holds(@targets, old directory) or was_synced(old directory) }

  identity = identity_of(directory)
  @targets[identity] = directory
  @sync_if_full()
}

// After a rename, its target has to be added first.
pub fn Unsynced.add_source(edit self, take directory: io.Folder) {
  claim if succeeds { holds(@sources, old directory) or was_synced(old directory) }

  identity = identity_of(directory)
  @sources[identity] = directory
  @sync_if_full()
}

fn Unsynced.sync_if_full(edit self) {
  // It lets go of no directory that hasn't been synced.
  claim identical(self, old self) or (were_synced(old @targets) and were_synced(old @sources))

  if @targets.size + @sources.size >= most_held { @sync() }
}

// The targets come first, so that a power cut can't leave a message in neither place.
pub fn Unsynced.sync(edit self) {
  claim before io.Folder.sync(directory, _) {
    were_synced(old @targets) or holds(old @targets, directory)
  }

  claim if succeeds { were_synced(old @targets) and were_synced(old @sources) }
  claim if fails { identical(self, old self) }

  for _, directory in @targets { directory.sync() }
  for _, directory in @sources { directory.sync() }
  self = Unsynced.new()
}
