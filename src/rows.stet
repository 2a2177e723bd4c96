// The rows that `list` prints for a folder, and their order.
import printf
import extra/mime
import ./conditions { Conditions }
import ./folders { MessageFile }
import ./headers { read_header, single_spaced }
import ./mailbox { Mailbox }
import ./names { Id, id_of, letters_of, printable, printable_marks }
import ./picking { pick }
import ./problems { Problems }
import ./view { View }

// Rows sort by these fields in turn. Two ids can print alike, so the last makes every run agree.
pub data Row { delivered: Moment, line: Text, id: Id }

pub Row is Ordered

fn column(header: mime.Headers, name: Str) -> Text {
  printf.replace_control_chars(single_spaced(header.get_text(name) else ""))
}

// Two programs that mark a message at once can leave it with a file for each one's marks.
fn letters_on_any(files: [MessageFile]) -> List<u8> {
  Set.of(files.flat_map(file => copy letters_of(file.name))).keys().sorted()
}

fn read_row(mailbox: Mailbox, id: [u8], files: [MessageFile]) -> Row {
  opened = mailbox.open_message(files[0])

  // A message is as young as its youngest file. Marks only count if their file is still there.
  var delivered = opened.stat().modified.moment()
  for file in files[1..] {
    delivered = max(delivered, mailbox.open_message(file).stat().modified.moment())
  }

  header = read_header(opened)
  columns: List<Text> = [
    printable(id),
    printable_marks(letters_on_any(files)),
    column(header, "from"),
    column(header, "subject"),
  ]

  Row { delivered, line: columns.join("\t"), id }
}

// Returns a row for each message that's picked, oldest first, and reports those that it can't read.
pub fn read_rows(
  mailbox: Mailbox,
  edit view: View,
  conditions: Conditions,
  now: Moment,
  edit problems: Problems,
) -> List<Row> {
  var rows = List<Row>()
  for id in view.index.ids() {
    outcome = view.chase_all(id, files => {
      if pick(mailbox, files, conditions, now) is not none {
        rows.push(read_row(mailbox, id, files))
      }
    })

    if outcome is :failed(failure) { problems.report(failure) }
  }

  rows.sort()
  rows
}

// Whether `list` would print the message before `row`, and still would as its files are removed in
// turn. Only a tie needs more than their times. If the ids print alike too, then marks and headers
// decide, and what's left of a message can sort later than the whole did.
pub fn stays_before(mailbox: Mailbox, files: [MessageFile], row: Row) -> Bool {
  if files.all(file => mailbox.delivery_time(file) < row.delivered) { return true }
  for at, file in files {
    if read_row(mailbox, id_of(file.name), files[at..]) >= row { return false }
  }

  true
}
