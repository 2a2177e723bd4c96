// Each reader has a file at the top of the mailbox, with what it saw when it last looked.
import bytes
import io
import ./changes { Change, Snapshot }
import ./mailbox { Mailbox }
import ./names { Id, printable, printable_marks }
import ./view { View }

pub type ReaderName = Text
  where not it.is_empty() and not it.has('/'), "can't be empty or have a slash"

pub data DamagedSnapshot { path: Text }

pub DamagedSnapshot is Shown {
  fn text(self) -> LogLine {
    "{@path} is damaged; remove it, and every message will count as new"
  }
}

fn file_of(reader: ReaderName) -> Text { "mailfold-reader.{reader}" }

fn load(mailbox: Mailbox, reader: ReaderName) -> Snapshot {
  saved = mailbox.top.read(file_of(reader)) catch io.Error { reason: :missing, .. } {
    return Snapshot { messages: Map() }
  }

  bytes.try_decode<Snapshot>(saved)
    else fail DamagedSnapshot { path: mailbox.top.name_of(file_of(reader)) }
}

fn line_for(change: Change) -> Text {
  marks = printable_marks(change.sighting.letters)
  "{change.kind}\t{printable(change.id)}\t{change.sighting.folder}\t{marks}\n"
}

fn print_report(report: [Change]) { io.write_stdout(report.map(line_for).join("")) }

pub fn report_changes(mailbox: Mailbox, reader: ReaderName, is_peek: Bool) {
  // A report that wasn't printed is made again next time.
  claim before Mailbox.replace_file(_, _, _) { io.write_stdout returned _ and not is_peek }

  // It lists the whole mailbox, and only after it has loaded the snapshot. Otherwise another run
  // could save a later one in between, whose new messages would seem to have been deleted.
  claim before View.open(_, scope) { scope is :whole_mailbox and load(_, reader) returned _ }

  // A message is called deleted just when that listing has no file for it.
  claim before print_report(report) {
    any View.open returned view {
      every change in report { (change.kind is :deleted) == not view.index.has(change.id) }
    }
  }

  // What's printed is every difference between the last look and this one.
  claim if succeeds {
    any load returned before {
      any View.open returned view {
        any Snapshot.of(index) returned now {
          identical(index, view.index) and any print_report(report) returned _ {
            every id: Id {
              report.any(change => change.id == id) == changes.differs(id, before, now)
            }
          }
        }
      }
    }
  }

  before = load(mailbox, reader)
  now = Snapshot.of(View.open(mailbox, :whole_mailbox).index)
  print_report(changes.between(before, now))
  if not is_peek and now != before { mailbox.replace_file(file_of(reader), bytes.encode(now)) }
}
