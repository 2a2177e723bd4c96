// The commands that only look at mail.
import ./folders { Folder }
import ./mailbox { Mailbox }
import ./names { letters_of, printable, printable_marks }
import ./view { View }

pub fn list(mailbox: Mailbox, folder: Folder) {
  view = View.open(mailbox, :only(folder))
  for id in view.index.ids().sorted() {
    for file in view.index.files_of(id) {
      Console.print("{printable(id)}\t{printable_marks(letters_of(file.name))}")
    }
  }
}
