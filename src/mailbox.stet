// A mailbox on disk, and the single steps that change it.
import codec
import io
import system
import unix { FileControl }
import ./folders { Folder, MessageFile, Place }
import ./names { has_mark, has_readable_marks }
import ./unsynced { Unsynced, was_synced }

const folder_directories: List<Text> = ["tmp", "new", "cur"]

// The message no longer has the name that it was last seen under.
pub data Vanished { file: MessageFile }

pub type Mailbox { pub readonly path: Path, pub readonly top: io.Folder }

pub data DirectoryInUse { path: Text }

pub DirectoryInUse is Shown {
  fn text(self) -> LogLine {
    "can't make a mailbox of {@path}: it holds other files, and no cur directory"
  }
}

fn has_directory(top: io.Folder, name: Str) -> Bool {
  top.stat(name) is some(stat) and stat.kind is :folder
}

fn is_unused(top: io.Folder) -> Bool {
  top.list_names().all(name => {
    name is "tmp" | "new" and has_directory(top, name) and top.list_names(name).is_empty()
  })
}

// Only a new top directory is private. What's inside follows the umask, so that one chmod can share
// the mailbox with a group.
pub fn create(path: Path) {
  if not io.exists(path) { io.make_private_folders(path) }
  top = io.Folder.open_to_edit(path)

  // Another run may be making the mailbox. Since cur is made first and looked for last, no mail
  // that's delivered meanwhile can be found without it.
  if not is_unused(top) and not has_directory(top, "cur") { fail DirectoryInUse { path: top.name } }
  io.sync_parent(path)  // An earlier run may have been killed before it synced.
  top.make_folders("cur")
  Mailbox { path, top: take top }.make_folder(folders.inbox)
}

pub fn open(path: Path) -> Mailbox {
  top = io.Folder.open_to_edit(path)
  for directory in folder_directories {
    if not top.exists(directory) { fail top.error(directory, :missing) }
  }

  Mailbox { path, top }
}

// Makes whatever the folder lacks. Several processes may do this at once.
pub fn Mailbox.make_folder(self, folder: Folder) {
  for directory in folder_directories { @top.make_folders(folder.path_to(directory)) }
}

// Other programs keep files in dot directories too, and one may happen to be called new or cur.
fn is_stray(place: Place, stat: io.Stat) -> Bool {
  stat.kind is :file and place.folder != folders.inbox
}

pub fn Mailbox.has_folder(self, folder: Folder) -> Bool {
  cur = Place { folder, shelf: :cur }
  @top.stat(cur.path()) is some(stat) and not is_stray(cur, stat)
}

// Whether the latest look at the place found nothing there, or a plain file that isn't INBOX's.
pub spec fn was_found_missing(place: Place) -> Bool {
  last io.Folder.stat(_, place.path()) returned found
    and (if found is some(stat) { stat.kind is :file and place.folder != folders.inbox })
}

// Returns none if the directory is missing or a stray file has its name. Anything else there, such
// as a symbolic link, may stand for mail that can't be seen, so then it fails.
pub fn Mailbox.stat_place(self, place: Place) -> io.Stat? {
  claim if succeeds and result is none { was_found_missing(place) }

  stat = try @top.stat(place.path())
  if is_stray(place, stat) { return none }
  match stat.kind {
    :folder => stat
    :link => fail @top.error(place.path(), :link)
    else => fail @top.error(place.path(), :not_folder)
  }
}

// Like `stat_place`, but opens the directory.
pub fn Mailbox.open_place(self, place: Place) -> io.Folder? {
  loop {
    return @top.subfolder(place.path()) catch failure {
      if failure.reason is :missing { return none }
      if failure.reason is not :not_folder { fail failure }
      if @stat_place(place) is none { return none }
      continue  // It has just become a directory.
    }
  }
}

// Returns INBOX, and then each directory that is a folder or may be about to become one.
pub fn Mailbox.possible_folders(self) -> List<Folder> {
  claim if succeeds {
    result.has(folders.inbox) and any io.Folder.list returned entries {
      every entry in entries {
        if entry.stat.kind is :folder and Folder.of_directory(entry.name) is some(folder) {
          result.has(folder)
        }
      }
    }
  }

  directories = @top.list().filter(entry => entry.stat.kind is :folder)
  [folders.inbox] + directories.filter_map(entry => Folder.of_directory(entry.name))
}

// A name that no other process will choose. Names sort by the time at which they were made.
pub fn unique_name() -> Text {
  now = Clock.now()
  micros = now.micros().floor_mod(1_000_000)
  "{now.seconds()}.M{micros.zero_pad(6)}R{codec.hex(Random.bytes(8))}.mailfold"
}

// Writes a file in tmp, and returns its path once its contents are durable.
fn Mailbox.write_draft(self, name: Str, fill: fn(io.File) fails io.Error) -> Text {
  claim if succeeds {
    fill_draft returned _ and after fill_draft returned _ { io.File.sync returned _ }
  }

  draft = "tmp/{name}"
  file = @top.create_new(draft, replacing: none)
  {
    fill_draft(file, fill)
    file.sync()
  } catch failure {
    @discard_draft(folders.inbox, name)
    fail failure
  }

  draft
}

// A claim can't name a closure's call, but it can name this one.
fn fill_draft(file: io.File, fill: fn(io.File) fails io.Error) { fill(file) }

pub fn Mailbox.discard_draft(self, folder: Folder, name: Str) {
  @top.remove(folder.path_to("tmp/{name}"), durable: false) catch failure {
    Log.line("mailfold: couldn't remove {failure}")
  }
}

// Stores the message that `fill` writes, and returns its id once it's durable.
pub fn Mailbox.deliver(self, folder: Folder, fill: fn(io.File) fails io.Error) -> Text {
  // The message only appears once all of it is durable.
  claim before io.Folder.rename_new(_, from, _) {
    last Mailbox.write_draft returned draft and draft == from
  }

  // It only succeeds once the directory that it went into is durable too.
  claim if succeeds {
    any io.Folder.rename_new(_, _, name, _, into) returned _ {
      name == result
        and into is some(directory)
        and has_opened(Place { folder, shelf: :new }, directory)
        and after io.Folder.rename_new returned _ { was_synced(directory) }
    }
  }

  if folder != folders.inbox { @make_folder(folder) }
  id = unique_name()
  draft = @write_draft(id, fill)
  directory = {
    new = @top.subfolder(Place { folder, shelf: :new }.path())
    @top.rename_new(draft, id, durable: false, into: new)
    new
  } catch failure {
    @discard_draft(folders.inbox, id)
    fail failure
  }

  // A reader may have moved the message on already, so this syncs the directory and not the name.
  directory.sync()
  id
}

// Saves a file at the top of the mailbox, whole or not at all. The last of several saves wins.
pub fn Mailbox.replace_file(self, name: Str, contents: [u8]) {
  draft_name = unique_name()
  draft = @write_draft(draft_name, file => file.add(contents))
  @top.rename(draft, name, durable: false) catch failure {
    @discard_draft(folders.inbox, draft_name)
    fail failure
  }

  @top.sync()
}

fn name_of(file: MessageFile) -> Text { system.decode_file_name(file.name) }

fn path_of(file: MessageFile) -> Text {
  claim result.bytes == file.place.path().bytes + "/".bytes + system.escaped_name(file.name)

  "{file.place.path()}/{name_of(file)}"
}

pub fn Mailbox.open_message(self, file: MessageFile) -> io.File {
  claim before io.Folder.open(_, path) { path == path_of(file) }

  @top.open(path_of(file)) catch io.Error { reason: :missing | :not_folder, .. } {
    fail Vanished { file }
  }
}

// As in other Maildir programs, this is the file's modification time, which a rename keeps.
pub fn Mailbox.delivery_time(self, file: MessageFile) -> Moment {
  claim if succeeds {
    last io.Folder.stat(_, path) returned some(stat)
      and path == path_of(file)
      and result == stat.modified.moment()
  }

  stat = @top.stat(path_of(file)) else fail Vanished { file }
  stat.modified.moment()
}

// Unlike io's removals, this tells a file that it removed from one that had gone already.
pub fn Mailbox.remove_message(self, file: MessageFile, edit unsynced: Unsynced) {
  proved require has_readable_marks(file.name) and not has_mark(file.name, :flagged)
  claim before FileControl.remove_in(_, name) { not has_mark(name, :flagged) and name == file.name }
  claim before FileControl.remove_in(_, name) { not names.may_look_flagged(name) }
  claim before io.Folder.subfolder(_, path) { path == file.place.path() }
  claim if succeeds { FileControl.remove_in returned :done }

  directory = @open_place(file.place) else fail Vanished { file }
  match FileControl.remove_in(directory.handle, file.name) {
    :done => unsynced.add_source(directory)
    :failed(:missing) => fail Vanished { file }
    :failed(reason) => fail @top.error(path_of(file), reason)
  }
}

// Never replaces another file. The change isn't durable until `unsynced` has been synced.
//
// A rename that was cut short can leave a message under both names, and then each is in the way of
// the other. Removing one isn't safe, since another process could be removing the other. So both
// are kept, one in new and one in cur.
pub fn Mailbox.rename(self, from: MessageFile, to: MessageFile, edit unsynced: Unsynced) {
  claim before Mailbox.rename_if_free(_, source, target, _) {
    source == from and target.name == to.name and target.place.folder == to.place.folder
  }

  claim if succeeds { Mailbox.rename_if_free returned _ }

  @rename_if_free(from, to, edit unsynced) catch io.Error { reason: :exists, .. } {
    @rename_if_free(from, MessageFile(to.place.other_shelf(), to.name), edit unsynced)
  }
}

fn Mailbox.rename_if_free(self, from: MessageFile, to: MessageFile, edit unsynced: Unsynced) {
  claim before Mailbox.try_rename(_, source, target, _) { source == from and target == to }
  claim if succeeds { Mailbox.try_rename returned _ }

  // A look at the file itself decides whether it's chased, whatever became of the destination.
  claim if fails Vanished { .. } { last io.Folder.exists(_, path_of(from)) returned false }
  claim if fails io.Error { reason: :missing, .. } {
    last io.Folder.exists(_, path_of(from)) returned true or io.Folder.exists failed _
  }

  loop {
    @try_rename(from, to, edit unsynced) catch failure {
      if failure.reason is not :missing | :not_folder { fail failure }

      // The system gives the same answer whether the file or its destination has gone, or both.
      has_destination = @top.exists(to.place.path())
      if not @top.exists(path_of(from)) { fail Vanished { file: from } }
      if failure.reason is :not_folder { fail failure }
      if not has_destination { fail @top.error(to.place.path(), :missing) }
      continue  // Whichever it was has come back.
    }

    return
  }
}

fn Mailbox.try_rename(self, from: MessageFile, to: MessageFile, edit unsynced: Unsynced) {
  claim before io.Folder.rename_new(source, old_name, new_name, _, into) {
    old_name == name_of(from)
      and new_name == name_of(to)
      and has_opened(from.place, source)
      and into is some(target)
      and has_opened(to.place, target)
  }

  claim if succeeds and from != to { io.Folder.rename_new returned _ }

  // If the folder is renamed and made again between these, the file is missing from the second. In
  // the other order, a mark would carry it into the new folder.
  target = @top.subfolder(to.place.path())
  source = @top.subfolder(from.place.path())
  if from != to {
    source.rename_new(name_of(from), name_of(to), durable: false, into: target)
  } else if not target.exists(name_of(to)) {
    fail target.error(name_of(to), :missing)
  }

  // A folder's new has to be synced after its cur, which other messages are leaving it for. A file
  // only goes the other way if cur has a copy.
  is_own_new = to.place == Place { folder: from.place.folder, shelf: :new }
  if is_own_new { unsynced.add_source(target) } else { unsynced.add_target(target) }
  unsynced.add_source(source)

  // A run that was cut short may have brought the file from the other shelf, and not synced that.
  other = @open_place(from.place.other_shelf()) else return
  unsynced.add_source(other)
}

spec fn has_opened(place: Place, directory: io.Folder) -> Bool {
  any io.Folder.subfolder(_, path) returned opened {
    path == place.path() and identical(opened, directory)
  }
}
