// Removing old mail.
import file_details
import ./folders { Folder, MessageFile }
import ./mailbox { Mailbox }
import ./names { has_mark, printable }
import ./problems { Problems }
import ./view { View }

// Maildir's time after which a file in tmp counts as abandoned.
const draft_lifetime = 36h

fn is_older_than(days: Size, delivered: Moment, now: Moment) -> Bool {
  // Nothing is too old before its time is up, even if it's dated in the future.
  claim if result { now.micros() - delivered.micros() > days * 86_400_000_000 }
  claim if now.micros() - delivered.micros() > days * 86_400_000_000 { result }

  now - delivered > 24h * days
}

pub data Expiry { days: Size, now: Moment, is_dry_run: Bool }

// Returns whether the message has expired. The flag is part of the name that's removed, so if
// someone flags the message first, however narrowly, the removal finds nothing.
fn expire_file(mailbox: Mailbox, file: MessageFile, expiry: Expiry) -> Bool {
  claim before Mailbox.remove_message(_, removed) {
    removed == file
      and last Mailbox.delivery_time(_, file) returned delivered
      and expiry.now.micros() - delivered.micros() > expiry.days * 86_400_000_000
  }

  claim if succeeds and result and not expiry.is_dry_run { Mailbox.remove_message returned _ }

  if has_mark(file.name, :flagged) { return false }
  if not is_older_than(expiry.days, mailbox.delivery_time(file), expiry.now) { return false }
  if not expiry.is_dry_run { mailbox.remove_message(file) }
  true
}

pub fn expire(mailbox: Mailbox, folder: Folder, expiry: Expiry, edit problems: Problems) {
  claim if expiry.is_dry_run {
    Mailbox.remove_message never called and Mailbox.discard_draft never called
  }

  var view = View.open(mailbox, :only(folder))
  for id in view.index.ids().sorted() {
    // A flag on one of a message's files protects the others too.
    if view.index.files_of(id).any(file => has_mark(file.name, :flagged)) { continue }
    match view.chase(id, file => expire_file(mailbox, file, expiry)) {
      :done(true) => Console.print(printable(id))
      :done(false) | :gone => {}
      :failed(failure) => problems.report("{failure}")
    }
  }

  if expiry.is_dry_run { return }
  mailbox.sync(folder)
  discard_abandoned_drafts(mailbox, folder, expiry.now)
  if folder != folders.inbox { discard_abandoned_drafts(mailbox, folders.inbox, expiry.now) }
}

// This goes by when a file last changed, since some programs backdate a draft's modification time.
fn discard_abandoned_drafts(mailbox: Mailbox, folder: Folder, now: Moment) {
  if not mailbox.top.exists(folder.path_to("tmp")) { return }
  for name in mailbox.top.list_names(folder.path_to("tmp")) {
    details = file_details.metadata_in(mailbox.top, folder.path_to("tmp/{name}")) else continue
    if details.kind is :file and now - details.changed.moment() > draft_lifetime {
      mailbox.discard_draft(folder, name)
    }
  }
}

test "a message is old once its days have fully passed" {
  now = Moment.from_seconds(1_800_000_000)
  expect is_older_than(2, now - 48h - 1us, now) and not is_older_than(2, now - 48h, now)
  expect not is_older_than(0, now + 1h, now) and not is_older_than(1 << 50, Moment.epoch(), now)
}
