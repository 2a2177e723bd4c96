import system { Disks, FakeDisk }
import unix { Change, FakeWatch, Watch, Watcher }
import ./chasing { chase }
import ./mailbox

with Fs, Disk, FileInfo, FileControl, Disks = FakeDisk.new(), Watch = FakeWatch.new()

pub const work = Folder.named("Work")

// Its one message is a, in Work.
pub fn small_mailbox() -> Mailbox {
  mailbox.create("box")
  mail = mailbox.open("box")
  mail.make_folder(work)
  mail.top.save(".Work/new/a", "")
  mail
}

// Chases the message a, and returns the directory that it's found in.
fn View.locate(edit self, mail: Mailbox) -> Text {
  outcome = chase(edit self, "a", (file, _) => {
    _ = mail.delivery_time(file)
    file.place.path()
  })

  if outcome is :done(path) { path } else { "nowhere" }
}

test "folders that are made or removed don't start a listing over" {
  mail = small_mailbox()
  var view = View.open(mail, :whole_mailbox)
  mail.make_folder(Folder.named("Play"))
  mail.top.rename(".Work/new/a", ".Play/new/a")
  mail.top.remove_tree(".Work")
  expect view.locate(mail) == ".Play/new" and Watch.open.calls.size == 1

  // The new folder is watched from then on.
  mail.top.rename(".Play/new/a", ".Play/cur/a:2,")
  expect view.locate(mail) == ".Play/cur" and Watch.open.calls.size == 1
}

test "a folder's cur is followed when it's made again" {
  mail = small_mailbox()
  var view = View.open(mail, each(Scope.whole_mailbox, :only(work)))
  mail.top.remove(".Work/cur")
  mail.make_folder(work)
  mail.top.rename(".Work/new/a", ".Work/cur/a:2,")
  expect view.locate(mail) == ".Work/cur" and Watch.open.calls.size == 1
}

test "a listing of one folder takes no notice of the others" {
  mail = small_mailbox()
  var view = View.open(mail, :only(work))
  mail.make_folder(Folder.named("Play"))
  mail.top.rename(".Play", ".Old")
  mail.top.rename(".Work/new/a", ".Old/new/a")
  expect view.locate(mail) == "nowhere" and Watch.open.calls.size == 1
}

test "a folder that's renamed starts a listing over" {
  mail = small_mailbox()
  var view = View.open(mail, :whole_mailbox)
  mail.top.rename(".Work", ".Old")
  expect view.locate(mail) == ".Old/new" and Watch.open.calls.size == 2
}

test "a listing starts over 100 times, and then gives up" {
  mail = small_mailbox()
  overflows = each(100, 101)
  for _ in 0..overflows {
    Watch.read.answer_next(:ok([Change { id: -1, kind: :events_lost }]))
  }

  if overflows == 100 {
    expect View.open(mail, :whole_mailbox).index.has("a")
  } else {
    expect View.open(mail, :whole_mailbox) fails NeverSettled {}
  }

  expect Watch.open.calls.size == 101
}

// Makes a folder whenever the reports are read.
type FolderMaker {}

FolderMaker is Watch {
  forward open, add, add_tree, remove, close

  fn read(self, watcher: Watcher) -> Watch.read {
    {
      io.remove("box/.New")
      io.make_folders("box/.New")
    } catch e {
      panic("{e}")
    }

    Watch.read(watcher)
  }
}

test "a listing gives up if there's always another new folder" {
  mail = small_mailbox()
  with Watch = FolderMaker {} { expect View.open(mail, :whole_mailbox) fails NeverSettled {} }
}
