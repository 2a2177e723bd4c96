import system { Disks, FakeDisk }
import ./mailbox { Vanished }

with Fs, Disk, FileInfo, FileControl, Disks = FakeDisk.new()

test "no folder is made for a file that has been renamed since it was picked" {
  mailbox.create("box")
  (mail, work) = (mailbox.open("box"), Folder.named("Work"))
  mail.top.save("cur/a:2,F", "")
  listed = MessageFile(Place { folder: folders.inbox, shelf: :cur }, "a:2,".bytes)
  var made = Set<Folder>(), unsynced = Unsynced.new()
  expect move_file(mail, listed, work, edit made, edit unsynced) fails Vanished { .. }
  expect not mail.has_folder(work)
}
