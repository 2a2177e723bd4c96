fn renamed(name: Str, set: Str, clear: Str) -> Text {
  with_marks(name, MarkChange { set: set.bytes, clear: clear.bytes }).utf8_lossy()
}

test "a name is an id and its marks" {
  expect id_of("1.a,S=12:2,FS") == "1.a,S=12".bytes and letters_of("1.a,S=12:2,FS") == "FS".bytes
  expect id_of("1.a") == "1.a".bytes and letters_of("1.a").is_empty()
  expect letters_of(each("1.F", "1.a:", "1.a:2", "1.a:1,F", "1.a:2,S:2,F")).is_empty()
  expect has_mark("1.a:2,FS", :flagged) and not has_mark("1.F:2,Sf", :flagged)
}

test "marks are kept in order, with those of other programs" {
  expect renamed("1.a", "S", "") == "1.a:2,S"
  expect renamed("1.a:2,Sab", "FF", "") == "1.a:2,FSab"
  expect renamed("1.a:2,SFF", "R", "F") == "1.a:2,RS"
  expect renamed("1.a:2,S", "", "S") == "1.a:2,"
}
