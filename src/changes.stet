// What has changed between two looks at a mailbox. Messages are matched by id, and not by name.
import bytes { Bytes }
import ./folders { Folder, MessageFile }
import ./index { Index }
import ./names { Id, letters_of }

pub data Sighting { folder: Folder, letters: List<u8> }

// What a reader saw when it last looked. Hardly any message has more than one file, so the others
// are kept apart, in `copies`.
pub data Snapshot { messages: Map<Id, Sighting>, copies: Map<Id, List<Sighting>> = Map() }

pub Snapshot is Bytes { is_saved = true }

pub type Kind = new | moved | marked | deleted

// `sighting` is how the message is now, or how it last was if it has been deleted.
pub data Change { kind: Kind, id: Id, sighting: Sighting }

// Whether one of the message's files had this folder and these marks.
pub spec fn Snapshot.shows(self, id: Id, sighting: Sighting) -> Bool {
  @messages.get(id) is some(first)
    and (first == sighting or (@copies.get(id) is some(others) and others.has(sighting)))
}

fn Snapshot.sightings(self, id: Id) -> List<Sighting> {
  claim every sighting: Sighting { result.has(sighting) == @shows(id, sighting) }
  claim result.is_empty() == not @messages.has(id)

  first = @messages.get(id) else return []
  [first] + (@copies.get(id) else [])
}

fn Sighting.of(file: MessageFile) -> Sighting {
  claim result.folder == file.place.folder
  claim every letter: u8 {
    result.letters.has(letter) == letters_of(file.name).has(letter)
  }

  Sighting { folder: file.place.folder, letters: letters_of(file.name).sorted() }
}

// The order doesn't depend on that in which the files were found.
fn sightings_in(index: Index, id: Id) -> List<Sighting> {
  claim every sighting: Sighting {
    result.has(sighting) == index.files_of(id).any(file => Sighting.of(file) == sighting)
  }

  var sightings = index.files_of(id).map(file => Sighting.of(file))
  sightings.sort_by(sighting => (sighting.folder.directory[..], sighting.letters[..]))
  sightings
}

pub fn Snapshot.of(index: Index) -> Snapshot {
  claim every id: Id { result.messages.has(id) == index.has(id) }

  // It has the folder and marks of each of a message's files, and no others.
  claim every id: Id {
    every sighting: Sighting {
      result.shows(id, sighting) == index.files_of(id).any(file => Sighting.of(file) == sighting)
    }
  }

  var messages = Map<Id, Sighting>(), copies = Map<Id, List<Sighting>>()
  ids = index.ids()
  for at, id in ids {
    invariant every known: Id { messages.has(known) == ids[..at].has(known) }
    invariant every known, first in messages { sightings_in(index, known).first() == first }
    invariant every known: Id {
      if copies.get(known) is some(others) {
        sightings_in(index, known).size > 1 and others == sightings_in(index, known)[1..]
      } else {
        not messages.has(known) or sightings_in(index, known).size == 1
      }
    }

    var sightings = sightings_in(index, id)
    messages[id] = sightings.remove(0)
    if not sightings.is_empty() { copies[id] = sightings }
  }

  Snapshot { messages, copies }
}

fn is_in(folder: Folder, sightings: [Sighting]) -> Bool {
  sightings.any(sighting => sighting.folder == folder)
}

// A message that was both moved and marked counts as moved, and its sighting has the new marks. Of
// several files, the sighting is of one that has changed, unless the only change is that one went.
fn compare(id: Id, earlier: [Sighting], current: [Sighting]) -> Change? {
  claim (result is none) == are_alike(earlier, current)
  claim if result is some(change) {
    change.id == id
      and (change.kind is :deleted) == current.is_empty()
      and (change.kind is :new) == earlier.is_empty()
      and (if current.is_empty() { earlier } else { current }).has(change.sighting)
  }

  first = current.first() else return Change { kind: :deleted, id, sighting: try earlier.first() }
  if earlier.is_empty() { return Change { kind: :new, id, sighting: first } }
  if current.first_where(sighting => not is_in(sighting.folder, earlier)) is some(sighting) {
    return Change { kind: :moved, id, sighting }
  }

  changed = current.first_where(sighting => not earlier.has(sighting))
  if changed is none and earlier.all(sighting => current.has(sighting)) { return none }
  has_left = earlier.any(sighting => not is_in(sighting.folder, current))
  Change { kind: if has_left { :moved } else { :marked }, id, sighting: changed else first }
}

fn change_to(id: Id, before: Snapshot, now: Snapshot) -> Change? {
  claim (result is not none) == differs(id, before, now)

  // This saves copying the sightings of most of a mailbox.
  is_untouched =
    before.messages.get(id) == now.messages.get(id) and before.copies.get(id) == now.copies.get(id)
  if is_untouched { none } else { compare(id, before.sightings(id), now.sightings(id)) }
}

pub spec fn differs(id: Id, before: Snapshot, now: Snapshot) -> Bool {
  opaque
  any sighting: Sighting { before.shows(id, sighting) != now.shows(id, sighting) }
}

spec fn are_alike(these: [Sighting], those: [Sighting]) -> Bool {
  (every sighting in these { those.has(sighting) })
    and every sighting in those { these.has(sighting) }
}

pub fn between(before: Snapshot, now: Snapshot) -> List<Change> {
  // Only a message that's nowhere any more is called deleted, whatever it has been renamed to.
  claim every change in result { (change.kind is :deleted) == not now.messages.has(change.id) }

  // Nor is one that the reader has seen ever called new.
  claim every change in result { (change.kind is :new) == not before.messages.has(change.id) }

  // Every difference is reported, in any of a message's files, and nothing else.
  claim every id: Id {
    result.any(change => change.id == id) == differs(id, before, now)
  }

  // The folder and marks that are reported are those of one of its files.
  claim every change in result {
    (if change.kind is :deleted { before } else { now }).shows(change.id, change.sighting)
  }

  ids = now.messages.keys() + before.messages.keys().filter(id => not now.messages.has(id))
  var changes = List<Change>()
  for at, id in ids {
    invariant every change in changes { differs(change.id, before, now) }
    invariant every done in ids[..at] {
      if differs(done, before, now) { changes.any(change => change.id == done) }
    }

    if change_to(id, before, now) is some(change) { changes.push(change) }
  }

  prove every id: Id {
    if differs(id, before, now) { ids.has(id) }
  }

  changes.sort_by(change => change.id[..])
  changes
}
