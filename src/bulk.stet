// Marking or moving all the messages that are picked in a folder.
import ./chasing { Turn, has_gained_file, take_turns }
import ./conditions { Conditions }
import ./file_marks {
  are_marked_as_asked, has_no_unwanted_mark, have_wanted_marks, refuse_unreadable_marks,
}
import ./filing { move_file }
import ./folders { Folder, MessageFile, Place }
import ./handling { Progress, handle_message }
import ./mailbox { Mailbox }
import ./marking { mark_file }
import ./names { MarkChange, printable }
import ./picking { pick }
import ./problems { Problems }
import ./unsynced { Unsynced }
import ./view { View }

pub type Action = mark(MarkChange) | move(Folder)

pub data Job { action: Action, conditions: Conditions, now: Moment, is_dry_run: Bool }

// Whether a message with these files already has the wanted marks, or folder.
fn Action.is_done_for(self, files: [MessageFile]) -> Bool {
  match self {
    :mark(change) => are_marked_as_asked(files, change)
    :move(target) => files.all(file => file.place.folder == target)
  }
}

// Whether the folder now has a file that the action on the `known` ones doesn't account for.
fn Action.has_missed(self, known: [MessageFile], now: [MessageFile]) -> Bool {
  match self {
    :mark(_) => has_gained_file(known, now)
    :move(_) => now.any(file => not known.has(file))
  }
}

// Each rename names the marks that the message was picked by, so it fails if they've changed.
fn change_files(
  mailbox: Mailbox,
  files: [MessageFile],
  job: Job,
  turn: Turn,
  edit made: Set<Folder>,
  edit unsynced: Unsynced,
  edit progress: Progress,
) {
  claim before Mailbox.rename(_, from, _, _) {
    files.has(from)
      and last pick(_, picked, asked, asked_at) returned some(_)
      and picked.has(from)
      and asked == job.conditions
      and asked_at == job.now
  }

  claim before Mailbox.rename(_, from, _, _) {
    has_no_unwanted_mark(from, job.conditions)
      and (turn is :extra
        or (old progress).has_changed
        or (old progress).files_left > 0
        or have_wanted_marks(files, job.conditions))
  }

  // A message only counts as changed, and so is only printed, once a rename has succeeded.
  claim if progress.has_changed and not old progress.has_changed and not job.is_dry_run {
    Mailbox.rename returned _
  }

  claim if job.is_dry_run {
    Mailbox.rename never called and Mailbox.make_folder never called
  }

  // Two runs at once take the files in the same order, so that the first rename settles who wins.
  var pending = files.filter(file => not job.action.is_done_for([file]))
  pending.sort_by(file => (Int(file.place.shelf), file.name[..]))

  // The marks that this run has set mustn't make it pass over the message's other files.
  is_untouched = turn is :first and not progress.has_changed
  judged: [MessageFile] = if is_untouched { files } else { pending }
  facts = pick(mailbox, judged, job.conditions, job.now, progress) else return
  if job.action.is_done_for(judged) { return }
  if job.action is :mark(_) { refuse_unreadable_marks(files) }
  progress.change_each(pending, facts, job.is_dry_run, file => match job.action {
    :mark(change) => mark_file(mailbox, file, files, change, edit unsynced)
    :move(target) => move_file(mailbox, file, target, edit made, edit unsynced)
  })
}

// A mark that's there already may be from a run that was killed before it synced.
fn note_earlier_marks(mailbox: Mailbox, folder: Folder, edit unsynced: Unsynced) {
  if mailbox.open_place(Place { folder, shelf: :cur }) is some(cur) { unsynced.add_target(cur) }
  if mailbox.open_place(Place { folder, shelf: :new }) is some(new) { unsynced.add_source(new) }
}

// The view only covers `source`, so copies in other folders don't count and are left alone.
pub fn change_picked(mailbox: Mailbox, source: Folder, job: Job, edit problems: Problems) {
  claim before View.open(_, scope) { scope == :only(source) }
  claim if job.is_dry_run {
    Mailbox.rename never called and Mailbox.make_folder never called
  }

  // It looks for new links after its last rename, and then syncs.
  claim if succeeds and not job.is_dry_run {
    after Mailbox.rename returned _ { View.catch_up returned _ and Unsynced.sync returned _ }
  }

  var view = View.open(mailbox, :only(source)), made = Set<Folder>(), unsynced = Unsynced.new()
  if job.action is :mark(_) and not job.is_dry_run {
    note_earlier_marks(mailbox, source, edit unsynced)
  }

  ids = view.index.ids().sorted()
  take_turns(
    edit view,
    ids,
    (known, now) => job.action.has_missed(known, now),
    job.is_dry_run,
    (edit current, id, turn) => {
      handled = handle_message(edit current, id, (files, edit progress) => {
        change_files(mailbox, files, job, turn, edit made, edit unsynced, edit progress)
      })

      // A message only gets an extra turn once it has been changed, and so has been printed.
      if turn is :first and handled.has_changed { Console.print(printable(id)) }
      failure = handled.failure else return turn is :extra or handled.has_changed
      problems.report(failure)
      false
    },
  )

  unsynced.sync()
  view.coverage.check_not_renamed()
}
