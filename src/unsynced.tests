import system { Disks, FakeDisk, OpenFile }
import unix { FakeWatch, FileInfo, Watch }
import ./bulk { Job }
import ./conditions { Conditions }
import ./filing
import ./folders { Folder }
import ./mailbox { Mailbox }
import ./marking
import ./names { Id, MarkChange, id_of }
import ./problems { Problems }
import ./rules

with Fs, Disk, FileInfo, FileControl, Disks = FakeDisk.new(), Watch = FakeWatch.new()

// FakeDisk keeps a renamed file whichever of its directories is synced first, so its power cuts
// can't show a wrong order. Here a power cut would leave each directory as it was last synced.
type HarshDisk {
  durable: Map<Int, List<Id>> = Map(),  // the ids in each directory, by its inode
  lost: List<Id> = [],                  // those that a power cut after some sync would have lost
}

HarshDisk is Disk {
  forward open, open_like, open_to_change, open_above, save_target, draft, draft_in_turn, draft_like
  forward create_to_replace, publish, copy_range, read_at, read_at_yielding, write_at, sync, resize
  forward reserve, truncate_and_reopen, size, stat_file, lock, is_locked, sync_parent, unlink
  forward keep_open, free_space, close, real_path

  fn sync_yielding(edit self, file: OpenFile, whole: Bool) -> Disk.sync_yielding {
    if Disk.stat_file(file) is :ok(stat) and FileInfo.read_folder(file) is :ok(entries) {
      before = copy (@durable.get(stat.inode) else [])
      files = entries.filter(entry => entry.kind is :file)
      @durable[stat.inode] = files.map(entry => copy id_of(entry.name))
      @lost.append(before.filter(id => not @durable.any((_, ids) => ids.has(id))))
    }

    Disk.sync_yielding(file, whole)
  }
}

// Makes a mailbox that has a durable message at each of these paths.
fn mailbox_with(paths: [Text], edit disk: HarshDisk) -> Mailbox {
  mailbox.create("box")
  mail = mailbox.open("box")
  for path in paths {
    directory = path.cut_last('/').0
    mail.top.make_folders(directory)
    mail.top.save(path, "Subject: hi\n\n")
    with Disk = edit disk { mail.top.subfolder(directory).sync() }
  }

  mail
}

fn HarshDisk.ids_in(self, mail: Mailbox, directory: Str) -> List<Text> {
  stat = mail.top.stat(directory) else panic("the directory is there")
  @durable[stat.inode].map(id => id.utf8_lossy()).sorted()
}

fn raw(ids: [Text]) -> List<Id> { ids.map(id => copy id.bytes) }

fn job_to(action: bulk.Action) -> Job {
  Job { action, conditions: Conditions {}, now: Clock.now(), is_dry_run: false }
}

test "no power cut during a move loses the message" {
  var disk = HarshDisk {}, problems = Problems.new()
  shelf = each("new", "cur")
  mail = mailbox_with(["{shelf}/a"], edit disk)
  with Disk = edit disk {
    command = each("move", "move --from", "file")
    if command == "move" {
      filing.move(mail, raw(["a"]), Folder.named("Work"), edit problems)
    } else if command == "move --from" {
      bulk.change_picked(mail, folders.inbox, job_to(:move(Folder.named("Work"))), edit problems)
    } else {
      to_work = rules.parse("Subject is hi -> Work")
      filing.file_by_rules(
        mail,
        Folder.named("INBOX"),
        Conditions {},
        to_work,
        false,
        edit problems,
      )
    }
  }

  expect disk.lost == [] and not problems.any_reported
  expect disk.ids_in(mail, ".Work/{shelf}") == ["a"] and disk.ids_in(mail, shelf) == []
}

test "no power cut loses a message that's moved from one of more directories than are held open" {
  set_time_limit(120s)
  var disk = HarshDisk {}, problems = Problems.new()
  ids = List.filled_by(most_held + 10, at => "f{at}")
  mail = mailbox_with(ids.map(id => ".{id}/new/{id}"), edit disk)
  with Disk = edit disk {
    filing.move(mail, raw(ids), Folder.named("Work"), edit problems)
  }

  expect disk.lost == [] and disk.ids_in(mail, ".Work/new") == ids.sorted()
}

// Flags the messages a and b, and returns those that a power cut could have lost.
fn lost_by_marking(paths: [Text]) -> List<Id> {
  var disk = HarshDisk {}, problems = Problems.new()
  mail = mailbox_with(paths, edit disk)
  with Disk = edit disk {
    change = MarkChange { set: ['F'], clear: [] }
    if each("by id", "--from") == "by id" {
      marking.mark(mail, raw(["a", "b"]), change, edit problems)
    } else {
      bulk.change_picked(mail, folders.inbox, job_to(:mark(change)), edit problems)
    }
  }

  expect not problems.any_reported
  disk.lost
}

test "a mark that sends a copy to new doesn't put the next message at risk" {
  expect lost_by_marking(["new/a", "cur/a:2,F", "new/b"]) == []
}

test "wherever their files are, no power cut during a mark loses either message" {
  var paths = List<Text>()
  for id in ["a", "b"] {
    files = each(
      "new/ID",
      "cur/ID:2,",
      "cur/ID:2,F",
      "new/ID cur/ID:2,",
      "new/ID cur/ID:2,F",
      "new/ID:2,F cur/ID:2,F",
      "cur/ID:2, cur/ID:2,F",
      "cur/ID:2,F cur/ID:2,",
    )

    for file in files.words() { paths.push(file.replace("ID", id)) }
  }

  expect lost_by_marking(paths) == []
}

test "mark --from makes a mark durable that an earlier run didn't sync" {
  var disk = HarshDisk {}, problems = Problems.new()
  mail = mailbox_with(["new/a"], edit disk)
  mail.top.rename("new/a", "cur/a:2,F", durable: false)
  with Disk = edit disk {
    bulk.change_picked(
      mail,
      folders.inbox,
      job_to(:mark(MarkChange { set: ['F'], clear: [] })),
      edit problems,
    )
  }

  expect disk.lost == [] and disk.ids_in(mail, "cur") == ["a"] and disk.ids_in(mail, "new") == []
}
