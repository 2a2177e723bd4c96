// Marking or moving all the messages that are picked in a folder.
import ./chasing { chase_all }
import ./conditions { Conditions }
import ./file_marks {
  are_marked_as_asked, has_no_unwanted_mark, have_wanted_marks, refuse_unreadable_marks,
}
import ./filing { move_file }
import ./folders { Folder, MessageFile, Place }
import ./mailbox { Mailbox }
import ./marking { mark_file }
import ./names { Id, MarkChange, printable }
import ./picking { Progress, pick }
import ./problems { Problems }
import ./unsynced { Unsynced }
import ./view { View }

pub type Action = mark(MarkChange) | move(Folder)

pub data Job { action: Action, conditions: Conditions, now: Moment, is_dry_run: Bool }

// Whether a message with these files already has the wanted marks, or folder.
fn Action.is_done_for(self, files: [MessageFile]) -> Bool {
  match self {
    :mark(change) => are_marked_as_asked(files, change)
    :move(target) => files.all(file => file.place.folder == target)
  }
}

// Whether the folder has a file that the action on `handled` doesn't account for.
fn Action.has_missed(self, handled: [MessageFile], files: [MessageFile]) -> Bool {
  match self {
    :mark(_) => files.size > handled.size
    :move(_) => files.any(file => not handled.has(file))
  }
}

// Each rename names the marks that the message was picked by, so it fails if they've changed.
// `has_changed` is set as soon as one of the files has been renamed, or in a dry run would be.
fn change_files(
  mailbox: Mailbox,
  files: [MessageFile],
  job: Job,
  edit made: Set<Folder>,
  edit unsynced: Unsynced,
  edit progress: Progress,
  edit has_changed: Bool,
) {
  claim before Mailbox.rename(_, from, _, _) {
    files.has(from)
      and last pick(_, picked, asked, asked_at) returned some(_)
      and picked.has(from)
      and asked == job.conditions
      and asked_at == job.now
  }

  claim before Mailbox.rename(_, from, _, _) {
    has_no_unwanted_mark(from, job.conditions)
      and (old has_changed
        or (old progress).files_left > 0
        or have_wanted_marks(files, job.conditions))
  }

  // A message only counts as changed, and so is only printed, once a rename has succeeded.
  claim if has_changed and not old has_changed and not job.is_dry_run { Mailbox.rename returned _ }

  claim if job.is_dry_run {
    Mailbox.rename never called and Mailbox.make_folder never called
  }

  // Two runs at once take the files in the same order, so that the first rename settles who wins.
  var pending = files.filter(file => not job.action.is_done_for([file]))
  pending.sort_by(file => (Int(file.place.shelf), file.name[..]))

  // The marks that this run has set mustn't make it pass over the message's other files.
  judged: [MessageFile] = if has_changed { pending } else { files }
  facts = pick(mailbox, judged, job.conditions, job.now, progress) else return
  if job.action.is_done_for(judged) { return }
  if job.action is :mark(_) { refuse_unreadable_marks(files) }
  for at, file in pending {
    if not job.is_dry_run {
      match job.action {
        :mark(change) => mark_file(mailbox, file, files, change, edit unsynced)
        :move(target) => move_file(mailbox, file, target, edit made, edit unsynced)
      }
    }

    has_changed = true
    progress.note(facts, pending[at + 1..])
  }
}

// A mark that's there already may be from a run that was killed before it synced.
fn note_earlier_marks(mailbox: Mailbox, folder: Folder, edit unsynced: Unsynced) {
  if mailbox.open_place(Place { folder, shelf: :cur }) is some(cur) { unsynced.add_target(cur) }
  if mailbox.open_place(Place { folder, shelf: :new }) is some(new) { unsynced.add_source(new) }
}

// The view only covers `source`, so copies in other folders don't count and are left alone.
pub fn change_picked(mailbox: Mailbox, source: Folder, job: Job, edit problems: Problems) {
  claim before View.open(_, scope) { scope == :only(source) }
  claim if job.is_dry_run {
    Mailbox.rename never called and Mailbox.make_folder never called
  }

  // It looks for new links after its last rename, and then syncs.
  claim if succeeds and not job.is_dry_run {
    after Mailbox.rename returned _ { View.catch_up returned _ and Unsynced.sync returned _ }
  }

  var view = View.open(mailbox, :only(source)), made = Set<Folder>(), unsynced = Unsynced.new()
  if job.action is :mark(_) and not job.is_dry_run {
    note_earlier_marks(mailbox, source, edit unsynced)
  }

  // Another program may link a file to a new name just before it's renamed. So a message that has
  // gained a file gets another turn, but isn't printed again.
  var ids = view.index.ids().sorted(), is_first_turn = true
  loop {
    var handled = Map<Id, List<MessageFile>>()
    for id in ids {
      var has_changed = not is_first_turn, progress = Progress.new()
      outcome = chase_all(
        edit view,
        id,
        files => change_files(
          mailbox,
          files,
          job,
          edit made,
          edit unsynced,
          edit progress,
          edit has_changed,
        ),
      )
      if has_changed and is_first_turn { Console.print(printable(id)) }
      if outcome is :failed(failure) {
        problems.report(failure)
      } else if has_changed {
        handled[id] = view.index.files_of(id)
      }
    }

    if job.is_dry_run { break }
    view.catch_up()
    ids = handled.keys().filter(id => job.action.has_missed(handled[id], view.index.files_of(id)))
    if ids.is_empty() { break }
    is_first_turn = false
  }

  unsynced.sync()
  view.coverage.check_not_renamed()
}
