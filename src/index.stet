// What's known about where each message is, put together from directory reads and from the
// kernel's reports of changes, applied in the order in which they were learned.
import ./folders { MessageFile }
import ./names { Id, id_of }

pub type Event =
  | seen(MessageFile)        // it was listed, created or renamed to this
  | moved_away(MessageFile)  // it was renamed from this
  | removed(MessageFile)     // there's no such file any more

pub fn Event.file(self) -> read MessageFile {
  match self {
    :seen(file) | :moved_away(file) | :removed(file) => file
  }
}

pub spec fn Event.removes(self, id: Id) -> Bool {
  self is :removed(file) and id_of(file.name) == id
}

type Whereabouts {
  // There's more than one after a copy, or while another program renames by link and unlink.
  files: List<MessageFile> = [],
  // The kernel reports a rename in two halves, and the second may not have been read yet. So a
  // message keeps the name that it left until it's seen again, or someone finds that name missing.
  left: MessageFile? = none,
}

fn Whereabouts.is_known(self) -> Bool { not @files.is_empty() or @left is not none }

pub type Index { messages: Map<Id, Whereabouts> }
  claim every id, message in @messages {
    every file in message.files { id_of(file.name) == id }
  }

pub fn Index.new() -> Index { Index { messages: Map() } }

pub fn Index.has(self, id: [u8]) -> Bool {
  @messages.get(id) is some(message) and message.is_known()
}

pub fn Index.ids(self) -> List<Id> {
  claim every id: Id { result.has(id) == @has(id) }
  claim every at, id in result { not result[..at].has(id) }

  @messages.keys().filter(id => @has(id))
}

// Whether the latest news of this very name is that it exists.
pub spec fn Index.lists(self, file: MessageFile) -> Bool {
  @messages.get(id_of(file.name)) is some(message) and message.files.has(file)
}

// The files to try for this message.
pub fn Index.files_of(self, id: [u8]) -> List<MessageFile> {
  claim result.is_empty() == not @has(id)
  claim every file: MessageFile {
    if @lists(file) and id_of(file.name) == id { result.has(file) }
  }

  // A name that it has left is only given when there's no other.
  claim if any file: MessageFile { @lists(file) and id_of(file.name) == id } {
    every file in result { @lists(file) }
  }

  message = @messages.get(id) else return []
  if message.files.is_empty() and message.left is some(file) { [file] } else { message.files }
}

// A name that the message has left, if `files_of` doesn't give it. That file may be halfway through
// a rename, and so be missing from the list.
pub fn Index.name_in_transit(self, id: [u8]) -> MessageFile? {
  message = try @messages.get(id)
  if message.files.is_empty() { none } else { message.left }
}

pub fn Index.apply(edit self, event: Event) {
  // Nothing but the removal of one of its own files makes a message disappear.
  claim every id: Id {
    if (old self).has(id) and not @has(id) { event.removes(id) }
  }

  // An event only speaks for its own name, so a link outlives the unlink of the old name.
  claim every file: MessageFile {
    @lists(file) == if file == event.file() { event is :seen(_) } else { (old self).lists(file) }
  }

  // A message that's being renamed is known from either half of the rename.
  claim if event is not :removed(_) { @has(id_of(event.file().name)) }

  file = event.file()
  edit message = @messages.get_or_insert(id_of(file.name), Whereabouts {})
  match event {
    :seen(_) => {
      message.files.push_unique(file)
      message.left = none
    }
    :moved_away(_) => {
      message.files.retain(other => other != file)
      message.left = file
    }
    :removed(_) => {
      message.files.retain(other => other != file)
      if message.left == file { message.left = none }
    }
  }
}

pub fn Index.apply_all(edit self, events: [Event]) {
  // However often a message is renamed, it stays known unless one of its files is removed.
  claim every id: Id {
    if (old self).has(id) or events.any(event => id_of(event.file().name) == id) {
      @has(id) or events.any(event => event.removes(id))
    }
  }

  for event in events { @apply(event) }
}
