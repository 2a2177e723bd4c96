// The rows that `list` prints for a folder, and their order.
import printf
import extra/mime
import ./chasing { chase_all }
import ./conditions { Conditions }
import ./file_marks { letters_on_any }
import ./folders { MessageFile }
import ./headers { read_header, single_spaced }
import ./mailbox { Mailbox }
import ./names { Id, id_of, printable, printable_marks }
import ./picking { pick }
import ./problems { Problems }
import ./view { View }

// Rows sort by these fields in turn. Two ids can print alike, so the last makes every run agree.
pub data Row { delivered: Moment, line: Text, id: Id }

pub Row is Ordered

fn column(header: mime.Headers, name: Str) -> Text {
  printf.replace_control_chars(single_spaced(header.get_text(name) else ""))
}

fn read_row(mailbox: Mailbox, id: [u8], files: [MessageFile]) -> Row {
  claim if succeeds { result.id == id }

  opened = mailbox.open_message(files[0])

  // A message is as young as its youngest file. Marks only count if their file is still there.
  var delivered = opened.stat().modified.moment()
  for file in files[1..] {
    delivered = max(delivered, mailbox.open_message(file).stat().modified.moment())
  }

  header = read_header(opened)
  columns: List<Text> = [
    printable(id),
    printable_marks(letters_on_any(files)),
    column(header, "from"),
    column(header, "subject"),
  ]

  Row { delivered, line: columns.join("\t"), id }
}

fn read_picked_row(
  mailbox: Mailbox,
  id: [u8],
  files: [MessageFile],
  conditions: Conditions,
  now: Moment,
) -> Row? {
  claim if succeeds and result is some(row) { row.id == id and was_picked(row, conditions, now) }

  if pick(mailbox, files, conditions, now) is none { return none }
  read_row(mailbox, id, files)
}

// Whether the row was read from files that the conditions picked.
spec fn was_picked(row: Row, conditions: Conditions, now: Moment) -> Bool {
  any read_row(_, _, files) returned found {
    found == row and pick(_, files, conditions, now) returned some(_)
  }
}

// Returns a row for each message that's picked, oldest first, and reports those that it can't read.
pub fn read_rows(
  mailbox: Mailbox,
  edit view: View,
  conditions: Conditions,
  now: Moment,
  edit problems: Problems,
) -> List<Row> {
  claim if succeeds { result.is_sorted() }

  // No message counts twice, however it's renamed.
  claim if succeeds {
    every id: Id { result.count(row => row.id == id) <= 1 }
  }

  claim if succeeds {
    every row in result { was_picked(row, conditions, now) }
  }

  var rows = List<Row>()
  ids = view.index.ids()
  for at, id in ids {
    invariant every known: Id {
      rows.count(row => row.id == known) <= if ids[..at].has(known) { 1 } else { 0 }
    }

    invariant every row in rows { was_picked(row, conditions, now) }

    match chase_all(edit view, id, files => read_picked_row(mailbox, id, files, conditions, now)) {
      :done(some(row)) => rows.push(row)
      :done(none) | :gone => {}
      :failed(failure) => problems.report(failure)
    }
  }

  rows.sort()
  rows
}

// Whether `list` would print the message before `row`, and still would as its files are removed in
// turn. Only a tie needs more than their times. If the ids print alike too, then marks and headers
// decide, and what's left of a message can sort later than the whole did.
pub fn stays_before(mailbox: Mailbox, files: [MessageFile], row: Row) -> Bool {
  claim if succeeds and result { was_found_before(files, row) }

  if files.all(file => mailbox.delivery_time(file) < row.delivered) { return true }
  for at, file in files {
    invariant at == 0 or was_found_before(files, row)

    if read_row(mailbox, id_of(file.name), files[at..]) >= row { return false }
  }

  true
}

pub spec fn was_found_before(files: [MessageFile], row: Row) -> Bool {
  (every file in files {
    any Mailbox.delivery_time(_, dated) returned delivered {
      dated == file and delivered < row.delivered
    }
  }) or any read_row(_, _, opened) returned found { opened == files and found < row }
}
