// The commands that only look at mail.
import io
import time
import ./chasing { chase }
import ./conditions { Conditions }
import ./folders { Folder }
import ./mailbox { Mailbox }
import ./problems { Problems }
import ./rows { read_rows }
import ./view { View }

pub fn list(
  mailbox: Mailbox,
  folder: Folder,
  conditions: Conditions,
  has_dates: Bool,
  edit problems: Problems,
) {
  now = Clock.now()
  var view = View.open(mailbox, :only(folder))
  rows = read_rows(mailbox, edit view, conditions, now, edit problems)
  view.coverage.check_not_renamed()
  for row in rows {
    if has_dates {
      Console.print("{row.line}\t{time.Timestamp.of(row.delivered).format_fixed(0)}")
    } else {
      Console.print(row.line)
    }
  }
}

pub fn show(mailbox: Mailbox, id: [u8], edit problems: Problems) {
  var view = View.open(mailbox, :whole_mailbox)
  match chase(edit view, id, (file, _) => mailbox.open_message(file)) {
    // Once the file is open, it doesn't matter what happens to its name.
    :done(opened) => io.with_stdout(add => opened.read_with(chunk => add(chunk)))
    :gone => problems.report_unknown(id)
    :failed(failure) => problems.report(failure)
  }
}

pub fn list_folders(mailbox: Mailbox) {
  for folder in mailbox.possible_folders() {
    if mailbox.has_folder(folder) { Console.print("{folder}") }
  }
}
