import system { Disks, FakeDisk }
import unix { FakeWatch }

with Fs, Disk, FileInfo, FileControl, Disks = FakeDisk.new(), Watch = FakeWatch.new()

test "a shortage of watchers is waited out" {
  for _ in 0..3 { Watch.open.answer_next(:failed(:too_many)) }
  _ = open_watcher()
  expect Watch.open.calls.size == 4
}

test "a shortage that lasts is reported" {
  // It tries at once, and then every 20 ms for 10 s.
  for _ in 0..=500 { Watch.open.answer_next(:failed(:too_many)) }
  expect open_watcher() fails NoWatcher { reason: :too_many }
}
