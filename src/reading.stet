// The commands that only look at mail.
import io
import printf
import time
import extra/mime
import ./conditions { Conditions }
import ./folders { Folder, MessageFile }
import ./headers { read_header, single_spaced }
import ./mailbox { Mailbox }
import ./names { letters_of, printable, printable_marks }
import ./picking { pick }
import ./problems { Problems }
import ./view { View }

type Row { delivered: Moment, line: Text }

fn column(header: mime.Headers, name: Str) -> Text {
  printf.replace_control_chars(single_spaced(header.get_text(name) else ""))
}

// Two programs that mark a message at once can leave it with a file for each one's marks.
fn letters_on_any(files: [MessageFile]) -> List<u8> {
  Set.of(files.flat_map(file => copy letters_of(file.name))).keys().sorted()
}

fn read_row(mailbox: Mailbox, id: [u8], files: [MessageFile]) -> Row {
  opened = mailbox.open_message(files[0])

  // A message is as young as its youngest file. Marks only count if their file is still there.
  var delivered = opened.stat().modified.moment()
  for file in files[1..] {
    delivered = max(delivered, mailbox.open_message(file).stat().modified.moment())
  }

  header = read_header(opened)
  columns: List<Text> = [
    printable(id),
    printable_marks(letters_on_any(files)),
    column(header, "from"),
    column(header, "subject"),
  ]

  Row { delivered, line: columns.join("\t") }
}

pub fn list(
  mailbox: Mailbox,
  folder: Folder,
  conditions: Conditions,
  has_dates: Bool,
  edit problems: Problems,
) {
  now = Clock.now()
  var view = View.open(mailbox, :only(folder)), rows = List<Row>()
  for id in view.index.ids() {
    outcome = view.chase_all(id, files => {
      if pick(mailbox, files, conditions, now) is not none {
        rows.push(read_row(mailbox, id, files))
      }
    })

    if outcome is :failed(failure) { problems.report(failure) }
  }

  rows.sort_by(row => (row.delivered, row.line[..]))
  for row in rows {
    if has_dates {
      Console.print("{row.line}\t{time.Timestamp.of(row.delivered).format_fixed(0)}")
    } else {
      Console.print(row.line)
    }
  }
}

pub fn show(mailbox: Mailbox, id: [u8], edit problems: Problems) {
  var view = View.open(mailbox, :whole_mailbox)
  match view.chase(id, (file, _) => mailbox.open_message(file)) {
    // Once the file is open, it doesn't matter what happens to its name.
    :done(opened) => io.with_stdout(add => opened.read_with(chunk => add(chunk)))
    :gone => problems.report_unknown(id)
    :failed(failure) => problems.report(failure)
  }
}

pub fn list_folders(mailbox: Mailbox) {
  for folder in mailbox.possible_folders() {
    if mailbox.has_folder(folder) { Console.print("{folder}") }
  }
}
