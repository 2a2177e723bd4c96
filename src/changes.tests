import codec
import ./folders { Place }

// Each file of the message z is written as its folder and marks, as in `Work:FS`.
fn snapshot_of(files: Str) -> Snapshot {
  var index = Index.new()
  for file in files.words() {
    (name, marks) = file.cut(':')
    place = Place { folder: Folder.named(name), shelf: :cur }
    index.apply(:seen(MessageFile(place, "z:2,{marks else ""}".bytes)))
  }

  Snapshot.of(index)
}

fn report(before: Str, now: Str) -> Text {
  between(snapshot_of(before), snapshot_of(now))
    .map(change => {
      "{change.kind} {change.sighting.folder}:{change.sighting.letters.utf8_lossy()}"
    })
    .join(", ")
}

test report {
  "", "Work:S INBOX:"               => "new INBOX:"
  "Work:S INBOX:", ""               => "deleted INBOX:"
  "INBOX:SF", "INBOX:FS"            => ""
  "INBOX: Work:", "Work: INBOX:"    => ""
  "INBOX: Work:", "INBOX: Work:F"   => "marked Work:F"
  "INBOX:F Work:", "INBOX:F Work:F" => "marked Work:F"
  "INBOX:F Work:F", "INBOX:F Work:" => "marked Work:"
  "INBOX:", "INBOX: INBOX:F"        => "marked INBOX:F"
  "INBOX: INBOX:F", "INBOX:"        => "marked INBOX:"
  "INBOX:", "INBOX: Work:"          => "moved Work:"
  "INBOX: Work:", "INBOX:"          => "moved INBOX:"
  "INBOX: Work:", "INBOX:S"         => "moved INBOX:S"
  "INBOX: Work:", "INBOX:S Play:"   => "moved Play:"
}

test "a snapshot that was saved before there were copies can still be read" {
  saved = codec.from_hex("81b64564416182b36cfecb8119244040416282b36cfecb811924452e576f726b424653")
    else panic("it's hex")
  snapshot = bytes.try_decode<Snapshot>(saved) else panic("it can't be read")
  expect snapshot.sightings("a".bytes) == [Sighting { folder: folders.inbox, letters: [] }]
  expect snapshot.sightings("b".bytes)
    == [Sighting { folder: Folder.named("Work"), letters: "FS".bytes }]
}
