// Removing old mail.
import file_details
import ./folders { Folder, MessageFile }
import ./mailbox { Mailbox }
import ./names { has_mark, printable }
import ./problems { Problems }
import ./view { View }

// Maildir's time after which a file in tmp counts as abandoned.
const draft_lifetime = 36h

fn is_older_than(days: Size, delivered: Moment, now: Moment) -> Bool {
  // Nothing is too old before its time is up, even if it's dated in the future.
  claim if result { now.micros() - delivered.micros() > days * 86_400_000_000 }
  claim if now.micros() - delivered.micros() > days * 86_400_000_000 { result }

  now - delivered > 24h * days
}

pub data Expiry { days: Size, now: Moment, is_dry_run: Bool }

// A flag on one of a message's files protects them all, and so does one that's too young.
fn is_due(mailbox: Mailbox, files: [MessageFile], expiry: Expiry) -> Bool {
  if files.any(file => has_mark(file.name, :flagged)) { return false }
  for file in files {
    if not is_older_than(expiry.days, mailbox.delivery_time(file), expiry.now) { return false }
  }

  true
}

// Returns whether the message has expired. The flag is part of the name that's removed, so if
// someone flags that file first, however narrowly, the removal finds nothing.
fn expire_files(mailbox: Mailbox, files: [MessageFile], expiry: Expiry) -> Bool {
  claim before Mailbox.remove_message(_, removed) {
    files.has(removed) and every file in files { is_unflagged_and_old(file, expiry) }
  }

  claim if succeeds and result and not expiry.is_dry_run {
    every file in files { Mailbox.remove_message(_, file) returned _ }
  }

  if not is_due(mailbox, files, expiry) { return false }
  if not expiry.is_dry_run {
    for file in files { mailbox.remove_message(file) }
  }

  true
}

spec fn is_unflagged_and_old(file: MessageFile, expiry: Expiry) -> Bool {
  not has_mark(file.name, :flagged)
    and any Mailbox.delivery_time(_, dated) returned delivered {
      dated == file and expiry.now.micros() - delivered.micros() > expiry.days * 86_400_000_000
    }
}

pub fn expire(mailbox: Mailbox, folder: Folder, expiry: Expiry, edit problems: Problems) {
  claim if expiry.is_dry_run {
    Mailbox.remove_message never called and Mailbox.discard_draft never called
  }

  var view = View.open(mailbox, :only(folder))
  for id in view.index.ids().sorted() {
    match view.chase_all(id, files => expire_files(mailbox, files, expiry)) {
      :done(true) => Console.print(printable(id))
      :done(false) | :gone => {}
      :failed(failure) => problems.report("{failure}")
    }
  }

  if expiry.is_dry_run { return }
  mailbox.sync(folder)
  discard_abandoned_drafts(mailbox, folder, expiry.now)
  if folder != folders.inbox { discard_abandoned_drafts(mailbox, folders.inbox, expiry.now) }
}

// This goes by when a file last changed, since some programs backdate a draft's modification time.
fn discard_abandoned_drafts(mailbox: Mailbox, folder: Folder, now: Moment) {
  if not mailbox.top.exists(folder.path_to("tmp")) { return }
  for name in mailbox.top.list_names(folder.path_to("tmp")) {
    details = file_details.metadata_in(mailbox.top, folder.path_to("tmp/{name}")) else continue
    if details.kind is :file and now - details.changed.moment() > draft_lifetime {
      mailbox.discard_draft(folder, name)
    }
  }
}

test "a message is old once its days have fully passed" {
  now = Moment.from_seconds(1_800_000_000)
  expect is_older_than(2, now - 48h - 1us, now) and not is_older_than(2, now - 48h, now)
  expect not is_older_than(0, now + 1h, now) and not is_older_than(1 << 50, Moment.epoch(), now)
}
