import ./folders { Place }

fn files_named(names: Str) -> List<MessageFile> {
  names.words().map(name => MessageFile(Place { folder: folders.inbox, shelf: :cur }, name.bytes))
}

// The marks that count once a:2,FT has been handled and a:2,ST hasn't, if `names` are then found.
fn marks_midway(names: Str) -> Text {
  var progress = Progress.new()
  progress.note(progress.facts_with(files_named("a:2,FT a:2,ST")), files_named("a:2,ST"))
  progress.facts_with(files_named(names)).letters.sorted().utf8_lossy()
}

test "a handled file's marks count, except one that the rest have lost, or if there's a new link" {
  expect marks_midway("a:2,RST") == "FRST"
  expect marks_midway("a:2,S") == "FS"
  expect marks_midway("a:2,ST a:2,") == "ST"
}
