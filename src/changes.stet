// What has changed between two looks at a mailbox. Messages are matched by id, and not by name.
import bytes { Bytes }
import ./folders { Folder }
import ./index { Index }
import ./names { Id, letters_of }

pub data Sighting { folder: Folder, letters: List<u8> }

// What a reader saw when it last looked.
pub data Snapshot { messages: Map<Id, Sighting> }

pub Snapshot is Bytes { is_saved = true }

pub type Kind = new | moved | marked | deleted

// `sighting` is how the message is now, or how it last was if it has been deleted.
pub data Change { kind: Kind, id: Id, sighting: Sighting }

// Of several files with one id, this takes the same one each time, whatever their order.
fn sighting_of(index: Index, id: Id) -> Sighting {
  file = index.files_of(id).min_by(file => (file.place.folder.directory[..], file.name[..]))
    else panic("a message in the index has a file")
  Sighting { folder: file.place.folder, letters: letters_of(file.name).sorted() }
}

pub fn Snapshot.of(index: Index) -> Snapshot {
  claim every id: Id { result.messages.has(id) == index.has(id) }

  var messages = Map<Id, Sighting>()
  for id in index.ids() { messages[id] = sighting_of(index, id) }
  Snapshot { messages }
}

// A message that was both moved and marked counts as moved, and its sighting has the new marks.
fn change_to(id: Id, before: Snapshot, now: Snapshot) -> Change? {
  sighting = now.messages.get(id)
    else return Change { kind: :deleted, id, sighting: try before.messages.get(id) }

  earlier = before.messages.get(id) else return Change { kind: :new, id, sighting }
  if earlier.folder != sighting.folder { return Change { kind: :moved, id, sighting } }
  if earlier.letters != sighting.letters { return Change { kind: :marked, id, sighting } }
  none
}

pub fn between(before: Snapshot, now: Snapshot) -> List<Change> {
  // Only a message that's nowhere any more is called deleted, whatever it has been renamed to.
  claim every change in result { (change.kind is :deleted) == not now.messages.has(change.id) }

  // Nor is one that the reader has seen ever called new.
  claim every change in result { (change.kind is :new) == not before.messages.has(change.id) }

  // Every difference is reported, and nothing else.
  claim every id: Id {
    result.any(change => change.id == id) == (before.messages.get(id) != now.messages.get(id))
  }

  ids = now.messages.keys() + before.messages.keys().filter(id => not now.messages.has(id))
  ids.sorted().filter_map(id => change_to(id, before, now))
}
