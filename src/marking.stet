// Setting and clearing marks.
import ./chasing { rename_all }
import ./file_marks { are_all_readable, refuse_unreadable_marks }
import ./folders { MessageFile, Place }
import ./mailbox { Mailbox }
import ./names { Id, MarkChange, with_marks }
import ./problems { Problems }
import ./unsynced { Unsynced }
import ./view { View }

// A rename only works if the old name is still there, so it's a compare-and-swap on the marks.
// Whoever loses a race works the change out again from the winner's name.
pub fn mark_file(
  mailbox: Mailbox,
  file: MessageFile,
  all_files: [MessageFile],
  change: MarkChange,
  edit unsynced: Unsynced,
) {
  proved require all_files.has(file)

  // No file is renamed if the marks of any of the message's files can't be read.
  claim before Mailbox.rename(_, _, _, _) { are_all_readable(all_files) }

  claim before Mailbox.rename(_, from, to, _) {
    from == file
      and to.name == with_marks(file.name, change)
      and to.place.folder == file.place.folder
  }

  claim if succeeds { Mailbox.rename returned _ }

  refuse_unreadable_marks(all_files)
  place = Place { folder: file.place.folder, shelf: :cur }
  mailbox.rename(file, MessageFile(place, with_marks(file.name, change)), edit unsynced)
}

pub fn mark(mailbox: Mailbox, ids: [Id], change: MarkChange, edit problems: Problems) {
  claim before mark_file(_, _, _, applied, _) { applied == change }

  // It looks for new links after its last rename, and then syncs.
  claim if succeeds {
    after Mailbox.rename returned _ { View.catch_up returned _ and Unsynced.sync returned _ }
  }

  var view = View.open(mailbox, :whole_mailbox), unsynced = Unsynced.new()
  rename_all(
    edit view,
    ids,
    edit problems,
    (file, all_files) => mark_file(mailbox, file, all_files, change, edit unsynced),
  )
  unsynced.sync()
}
