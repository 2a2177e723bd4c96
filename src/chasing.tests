import system { Disks, FakeDisk }
import unix { Change, FakeWatch, Watch, Watcher }
import ./view { small_mailbox, work }

with Fs, Disk, FileInfo, FileControl, Disks = FakeDisk.new(), Watch = FakeWatch.new()

// A kernel whose second half of a rename only comes with the next reports that are read.
type SlowHalves { held: List<Change> = [] }

SlowHalves is Watch {
  forward open, add, add_tree, remove, close

  fn read(edit self, watcher: Watcher) -> Watch.read {
    answer = Watch.read(watcher)
    :ok(changes) = answer else return answer
    late = replace(edit @held, changes.filter(change => change.kind is :moved_here))
    :ok(late + changes.filter(change => change.kind is not :moved_here))
  }
}

test "a chase has all of a message's files, though one is halfway through a rename" {
  mail = small_mailbox()
  mail.top.save(".Work/cur/a:2,F", "")
  with Watch = SlowHalves {} {
    var view = View.open(mail, :only(work))
    mail.top.rename(".Work/cur/a:2,F", ".Work/cur/a:2,FS")
    view.catch_up()
    outcome =
      chase_all(edit view, "a", files => files.map(file => file.name.utf8_lossy()).join(" "))
    expect outcome is :done("a a:2,FS")
  }
}
