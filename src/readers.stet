// Each reader has a file at the top of the mailbox, with what it saw when it last looked.
import bytes
import io
import ./changes { Change, Snapshot }
import ./mailbox { Mailbox }
import ./names { printable, printable_marks }
import ./view { View }

pub type ReaderName = Text
  where not it.is_empty() and not it.has('/'), "can't be empty or have a slash"

pub data DamagedSnapshot { path: Text }

pub DamagedSnapshot is Shown {
  fn text(self) -> LogLine {
    "{@path} is damaged; remove it, and every message will count as new"
  }
}

fn file_of(reader: ReaderName) -> Text { "mailfold-reader.{reader}" }

fn load(mailbox: Mailbox, reader: ReaderName) -> Snapshot {
  saved = mailbox.top.read(file_of(reader)) catch io.Error { reason: :missing, .. } {
    return Snapshot { messages: Map() }
  }

  bytes.try_decode<Snapshot>(saved)
    else fail DamagedSnapshot { path: mailbox.top.name_of(file_of(reader)) }
}

fn line_for(change: Change) -> Text {
  marks = printable_marks(change.sighting.letters)
  "{change.kind}\t{printable(change.id)}\t{change.sighting.folder}\t{marks}\n"
}

pub fn report_changes(mailbox: Mailbox, reader: ReaderName, is_peek: Bool) {
  // A report that wasn't printed is made again next time.
  claim before Mailbox.replace_file(_, _, _) { io.write_stdout returned _ and not is_peek }

  // This comes before the listing. Otherwise another run could save a later snapshot in between,
  // and the messages that had arrived by then would seem to have been deleted.
  before = load(mailbox, reader)
  now = Snapshot.of(View.open(mailbox, :whole_mailbox).index)
  io.write_stdout(changes.between(before, now).map(line_for).join(""))
  if not is_peek and now != before { mailbox.replace_file(file_of(reader), bytes.encode(now)) }
}
