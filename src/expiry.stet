// Removing mail that's old, or that isn't among the newest.
import file_details
import io
import ./conditions { Conditions }
import ./file_marks {
  are_all_readable, each_has_wanted_marks, has_letter, has_no_unwanted_mark, has_unreadable_marks,
  have_wanted_marks, refuse_unreadable_marks,
}
import ./folders { Folder, MessageFile }
import ./handling { Progress, handle_message }
import ./index { Index }
import ./mailbox { Mailbox }
import ./names { Id, Mark, has_mark, printable }
import ./picking { pick }
import ./problems { Problems }
import ./rows { Row, read_rows, stays_before, was_found_before }
import ./unsynced { Unsynced }
import ./verdicts { Facts, is_older_than }
import ./view { View }

// Maildir's time after which a file in tmp counts as abandoned.
const draft_lifetime = 36h

// Expiry catches up with the kernel's reports after this many messages. Doing so for each would
// cost as much as the removal.
const batch_size = 1000

// What the user asked for, and when.
pub data Expiry {
  days: Size?,  // none if age doesn't matter
  keep: Size,
  conditions: Conditions,
  now: Moment,
  is_dry_run: Bool,
}

// A flag on one of a message's files protects them all. If a condition needs marks that can't be
// read, though, a flag settles nothing, and only the message's age or headers can rule it out.
fn is_settled_by_flag(files: [MessageFile], conditions: Conditions) -> Bool {
  claim if result { files.any(file => has_mark(file.name, :flagged)) }
  claim if not result and are_all_readable(files) {
    every file in files { not has_mark(file.name, :flagged) }
  }

  is_in_doubt = conditions.ask_about(:marks) and has_unreadable_marks(files)
  has_letter(files, Mark.flagged.letter) and not is_in_doubt
}

// A message is as young as its youngest file.
fn is_too_young(mailbox: Mailbox, files: [MessageFile], expiry: Expiry) -> Bool {
  claim if succeeds and result {
    any Mailbox.delivery_time(_, dated) returned delivered {
      files.has(dated)
        and expiry.days is some(days)
        and not is_older_than(days, delivered, expiry.now)
    }
  }

  claim if succeeds and not result {
    every file in files { was_found_old(file, expiry) }
  }

  for file in files {
    // Even if age doesn't matter, this shows that none has new marks, before any is removed.
    delivered = mailbox.delivery_time(file)
    if expiry.days is some(days) and not is_older_than(days, delivered, expiry.now) { return true }
  }

  false
}

// Like `pick`, this returns what it has read if the message is to go, and none if it's spared. It
// fails if the message is refused, because of marks that can't be read.
fn pick_due(
  mailbox: Mailbox,
  files: [MessageFile],
  expiry: Expiry,
  oldest_kept: Row?,
  progress: Progress,
) -> Facts? {
  claim if succeeds and result is not none {
    are_all_readable(files) and every file in files { is_unflagged_and_old(file, expiry) }
  }

  if is_settled_by_flag(files, expiry.conditions) { return none }
  if is_too_young(mailbox, files, expiry) { return none }
  if oldest_kept is some(kept) and not stays_before(mailbox, files, kept) { return none }
  facts = try pick(mailbox, files, expiry.conditions, expiry.now, progress)
  refuse_unreadable_marks(files)

  // A reader that restores a message by link and unlink leaves it a file without the mark.
  if each_has_wanted_marks(files, expiry.conditions) { facts } else { none }
}

// The flag is part of the name that's removed, so if someone flags that file first, however
// narrowly, the removal finds nothing.
fn expire_files(
  mailbox: Mailbox,
  files: [MessageFile],
  expiry: Expiry,
  oldest_kept: Row?,
  edit unsynced: Unsynced,
  edit progress: Progress,
) {
  claim before Mailbox.remove_message(_, removed, _) {
    files.has(removed) and every file in files { is_unflagged_and_old(file, expiry) }
  }

  // A message that has joined the newest since they were counted stays.
  claim before Mailbox.remove_message(_, _, _) {
    if oldest_kept is some(kept) { was_found_before(files, kept) }
  }

  // The very names that are removed are those that the conditions picked.
  claim before Mailbox.remove_message(_, _, _) {
    last pick(_, judged, asked, asked_at) returned some(_)
      and judged == files
      and asked == expiry.conditions
      and asked_at == expiry.now
  }

  // So a message isn't lost if it has been restored, or is halfway through that.
  claim before Mailbox.remove_message(_, removed, _) {
    has_no_unwanted_mark(removed, expiry.conditions)
      and every file in files { have_wanted_marks([file], expiry.conditions) }
  }

  // One file whose marks can't be read keeps them all, even in a dry run.
  claim if not are_all_readable(files) {
    Mailbox.remove_message never called and progress.has_changed == old progress.has_changed
  }

  claim if expiry.is_dry_run { Mailbox.remove_message never called }
  claim progress.has_changed or not (old progress.has_changed or Mailbox.remove_message returned _)

  claim if progress.has_changed and not old progress.has_changed and not expiry.is_dry_run {
    Mailbox.remove_message returned _
  }

  claim if succeeds
      and progress.has_changed
      and not old progress.has_changed
      and not expiry.is_dry_run {
    every file in files { Mailbox.remove_message(_, file) returned _ }
  }

  facts = pick_due(mailbox, files, expiry, oldest_kept, progress) else return
  progress.change_each(
    files,
    facts,
    expiry.is_dry_run,
    file => mailbox.remove_message(file, edit unsynced),
  )
}

spec fn is_unflagged_and_old(file: MessageFile, expiry: Expiry) -> Bool {
  not has_mark(file.name, :flagged) and was_found_old(file, expiry)
}

spec fn was_found_old(file: MessageFile, expiry: Expiry) -> Bool {
  any Mailbox.delivery_time(_, dated) returned delivered {
    dated == file
      and (if expiry.days is some(days) {
        expiry.now.micros() - delivered.micros() > days * 86_400_000_000
      })
  }
}

// Returns whether it removed any of the message's files, or in a dry run whether it would.
fn expire_message(
  mailbox: Mailbox,
  edit view: View,
  id: Id,
  expiry: Expiry,
  oldest_kept: Row?,
  edit unsynced: Unsynced,
  edit problems: Problems,
) -> Bool {
  // Each try is decided by all the files that the view has for the message just then.
  claim before expire_files(_, files, terms, kept) {
    terms == expiry
      and kept == oldest_kept
      and last Index.files_of(_, wanted) returned known
      and wanted == id
      and known == files
  }

  claim if succeeds and not result {
    not Mailbox.remove_message returned _ or Problems.report called
  }

  handled = handle_message(edit view, id, (files, edit progress) => {
    expire_files(mailbox, files, expiry, oldest_kept, edit unsynced, edit progress)
  })

  failure = handled.failure else return handled.has_changed
  problems.report(failure)
  false
}

// A removal doesn't show that a message has gone, since another program may have linked it to a new
// name by then. So an id is only printed once the reports agree, and otherwise it's tried again.
fn expire_batch(
  mailbox: Mailbox,
  edit view: View,
  ids: [Id],
  expiry: Expiry,
  oldest_kept: Row?,
  edit unsynced: Unsynced,
  edit problems: Problems,
) {
  claim before expire_message(_, _, id, terms, kept) {
    ids.has(id) and terms == expiry and kept == oldest_kept
  }

  claim before report_expired(id) {
    expiry.is_dry_run or (last View.catch_up(latest) returned _ and not latest.index.has(id))
  }

  claim before report_expired(id) {
    expire_message(id: id) returned true
      and after expire_message returned _ { View.catch_up returned _ }
  }

  claim if expiry.is_dry_run { Mailbox.remove_message never called }

  // Nothing goes in silence. An id is printed unless a later try has left one of its files.
  claim if succeeds {
    every id: Id { is_accounted_for(id) }
  }

  var expired = List<Id>()
  for id in ids {
    if expire_message(mailbox, edit view, id, expiry, oldest_kept, edit unsynced, edit problems) {
      expired.push(id)
    }
  }

  while not expired.is_empty() {
    invariant every id in expired { was_expired(id) and ids.has(id) }
    invariant every id: Id { is_accounted_for(id) or expired.has(id) }

    view.catch_up()
    var lingering = List<Id>()
    for at, id in expired {
      invariant every known in lingering { was_expired(known) and ids.has(known) }
      invariant every known: Id {
        is_accounted_for(known) or lingering.has(known) or expired[at..].has(known)
      }

      if expiry.is_dry_run or not view.index.has(id) {
        report_expired(id)
      } else {
        lingering.push(id)
      }
    }

    expired.clear()
    for at, id in lingering {
      invariant every known in expired { was_expired(known) and ids.has(known) }
      invariant every known: Id {
        is_accounted_for(known) or expired.has(known) or lingering[at..].has(known)
      }

      has_removed_more =
        expire_message(mailbox, edit view, id, expiry, oldest_kept, edit unsynced, edit problems)
      if has_removed_more or not view.index.has(id) { expired.push(id) }
    }
  }
}

spec fn is_accounted_for(id: Id) -> Bool {
  not was_expired(id) or report_expired(id) called or was_kept(id)
}

// Whether a try has removed a file of the message. It may still have another.
spec fn was_expired(id: Id) -> Bool { expire_message(id: id) returned true }

spec fn was_kept(id: Id) -> Bool {
  any expire_message(_, view, tried) returned false { tried == id and view.index.has(id) }
}

fn report_expired(id: Id) { Console.print(printable(id)) }

data Surplus {
  ids: List<Id>,             // the messages that may go
  oldest_kept: Row? = none,  // the first of the `keep` newest, unless none are kept or none may go
}

// No run removes one of the newest, so runs at once all find the same ones, however far the others
// have got.
fn find_surplus(
  mailbox: Mailbox,
  edit view: View,
  expiry: Expiry,
  edit problems: Problems,
) -> Surplus {
  claim if succeeds and expiry.keep > 0 {
    every id in result.ids { is_surplus(id, result.oldest_kept, expiry) }
  }

  // It leaves out no more than it has to keep.
  claim if succeeds and expiry.keep > 0 {
    last read_rows returned picked and result.ids.size == max(picked.size - expiry.keep, 0)
  }

  claim if succeeds and not result.ids.is_empty() {
    after read_rows returned _ { View.catch_up returned _ }
  }

  if expiry.keep == 0 { return Surplus { ids: view.index.ids() } }
  picked = read_rows(mailbox, edit view, expiry.conditions, expiry.now, edit problems)
  if picked.size <= expiry.keep { return Surplus { ids: [] } }

  view.catch_up()  // A file that was linked or copied during the count may protect its message.
  first_kept = picked.size - expiry.keep
  Surplus { ids: picked[..first_kept].map(row => row.id), oldest_kept: picked[first_kept] }
}

// Whether this run has picked `keep` messages that sort after this one, from `oldest_kept` on.
spec fn is_surplus(id: Id, oldest_kept: Row?, expiry: Expiry) -> Bool {
  any read_rows(_, _, asked, asked_at) returned picked {
    asked == expiry.conditions
      and asked_at == expiry.now
      and picked.size > expiry.keep
      and picked.get(picked.size - expiry.keep) == oldest_kept
      and picked[..picked.size - expiry.keep].any(row => row.id == id)
  }
}

pub fn expire(mailbox: Mailbox, folder: Folder, expiry: Expiry, edit problems: Problems) {
  claim never uses Console.print except [report_expired]
  claim never uses report_expired except [expire_batch]
  claim before View.open(_, scope) { scope == :only(folder) }
  claim if expiry.is_dry_run {
    Mailbox.remove_message never called and Mailbox.discard_draft never called
  }

  // With --keep, a message is only tried once enough newer ones have been picked.
  claim before expire_batch(_, _, tried, terms, kept) {
    terms == expiry and (expiry.keep == 0 or every id in tried { is_surplus(id, kept, expiry) })
  }

  claim never uses expire_message except [expire_batch]
  claim never uses expire_files except [expire_message]

  var view = View.open(mailbox, :only(folder)), unsynced = Unsynced.new()
  surplus = find_surplus(mailbox, edit view, expiry, edit problems)
  ids = surplus.ids.sorted()
  for batch in ids.chunks(batch_size) {
    invariant every later in _rest.remaining() {
      every id in later { ids.has(id) }
    }

    expire_batch(
      mailbox,
      edit view,
      batch,
      expiry,
      surplus.oldest_kept,
      edit unsynced,
      edit problems,
    )
  }

  unsynced.sync()
  view.coverage.check_not_renamed()
  if expiry.is_dry_run { return }
  discard_abandoned_drafts(mailbox, folder, expiry.now)
  if folder != folders.inbox { discard_abandoned_drafts(mailbox, folders.inbox, expiry.now) }
}

// This goes by when a file last changed, since some programs backdate a draft's modification time.
fn discard_abandoned_drafts(mailbox: Mailbox, folder: Folder, now: Moment) {
  drafts = mailbox.top.list_names(folder.path_to("tmp")) catch io.Error { reason: :missing, .. } {
    return
  }

  for name in drafts {
    details = file_details.metadata_in(mailbox.top, folder.path_to("tmp/{name}")) else continue
    if details.kind is :file and now - details.changed.moment() > draft_lifetime {
      mailbox.discard_draft(folder, name)
    }
  }
}
