import ./folders { Place }

fn file_named(name: Str) -> MessageFile {
  MessageFile(Place { folder: folders.inbox, shelf: :cur }, name.bytes)
}

fn names_after(events: [Event]) -> List<Text> {
  var index = Index.new()
  for event in events { index.apply(event) }
  index.files_of("m").map(file => file.name.utf8_lossy())
}

test "a message keeps its old name between the halves of a rename" {
  (before, after) = (file_named("m:2,"), file_named("m:2,S"))
  expect names_after([:seen(before), :moved_away(before)]) == ["m:2,"]
  expect names_after([:seen(before), :moved_away(before), :seen(after)]) == ["m:2,S"]
  expect names_after([:seen(before), :moved_away(before), :removed(before)]) == []
}

test "a rename by link and unlink is followed" {
  (before, after) = (file_named("m:2,"), file_named("m:2,S"))
  expect names_after([:seen(before), :seen(after)]) == ["m:2,", "m:2,S"]
  expect names_after([:seen(before), :seen(after), :removed(before)]) == ["m:2,S"]
}

type Name = plain | read | flagged

// A directory read may return any name that the message has just then, or miss it every time.
type Step = rename(Name) | read_directory | read_events

test "however reads and renames interleave, the index ends with the true name" (steps: List<Step>) {
  var index = Index.new(), current = file_named("m:plain"), unread = List<Event>()
  var was_noticed = false
  for step in steps + [:read_events] {
    match step {
      :rename(name) => {
        renamed = file_named("m:{name}")
        unread.append([:moved_away(current), :seen(renamed)])
        current = renamed
      }
      :read_directory => index.apply(:seen(current))
      :read_events => for event in replace(edit unread, []) { index.apply(event) }
    }

    if step is not :read_events { was_noticed = true }
  }

  expect index.files_of("m") == if was_noticed { [current] } else { [] }
}
