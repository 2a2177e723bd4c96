// Mail and rules for the scenes to work on.
import file_details
import system { FileTime }
import time
import server/scenarios { wait, write_file }
import ./files { in_mailbox, on_disk }

pub const letter = "From: Ann <ann@example.com>\nSubject: Lunch\n\nAt noon?\n"

pub fn letter_about(subject: Str, from: Str = "ann@example.com") -> Text {
  "From: {from}\nSubject: {subject}\n\nHello\n"
}

pub const lunch_rule = "Subject contains lunch -> Food\n"

// Six messages, which are an hour old.
pub fn fill_inbox() {
  shop = "Shop <shop@example.com>"
  write_file("box/new/a", letter_about("Lunch"))
  write_file("box/cur/b:2,S", letter_about("Your invoice\n\tfor March", from: shop))
  write_file("box/cur/c:2,FS", letter_about("Invoice for April", from: shop))
  write_file("box/cur/d:2,ST", letter_about("Old news"))
  write_file("box/cur/e:2,FT", letter_about("Keep this", from: "bob@example.com"))
  write_file("box/new/f", letter_about("Sale", from: shop))
  wait(1h)
}

// Writes the files in order, a second apart.
pub fn write_in_order(paths: Str) {
  for path in paths.words() {
    write_file("box/{path}", letter)
    wait(1s)
  }
}

pub fn write_dated(path: Str, date: Str) {
  write_file("box/{path}", letter)
  delivered = FileTime.of(time.parse(date) else panic("it's a time"))
  on_disk(() => file_details.set_times(in_mailbox(path), delivered, delivered))
}

pub const old_date = "2001-01-01T00:00:00Z"

// Messages of the same time, in the order of their lines. The last three ids print alike.
pub const tied_paths: List<Text> = [
  "cur/a:2,S",
  "new/a-",
  "cur/a~:2,",
  "new/a\u{2}",
  "cur/a\u{3}:2,",
  "cur/a\u{1}:2,S",
]

// What may follow the id in a file's name, and what follows it once the file is marked as read.
pub table Ending | text: Str  | once_read: Str? {
  bare           | ""         | ":2,S"
  trashed        | ":2,T"     | ":2,ST"
  flagged        | ":2,F"     | ":2,FS"
  colon          | ":"        | none
  no_comma       | ":2"       | none
  version_one    | ":1,F"     | none
  two_colons     | ":b:2,F"   | none
  two_lists      | ":2,S:2,F" | none
}
