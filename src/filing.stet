// Moving messages between folders.
import ./chasing { rename_all }
import ./conditions { Conditions }
import ./file_marks { UnreadableMarks }
import ./folders { Folder, MessageFile, Place }
import ./handling { handle_message }
import ./mailbox { Mailbox }
import ./names { Id, printable }
import ./picking { pick, read_facts }
import ./problems { Problems }
import ./rules { Rules, target_for }
import ./unsynced { Unsynced }
import ./view { View }

// `made` has the folders that this run has made, so that each is made only once.
pub fn move_file(
  mailbox: Mailbox,
  file: MessageFile,
  target: Folder,
  edit made: Set<Folder>,
  edit unsynced: Unsynced,
) {
  // The whole name goes along, and so do the id and the marks.
  claim before Mailbox.rename(_, from, to, _) {
    from == file and to.name == file.name and to.place.folder == target
  }

  claim if succeeds { Mailbox.rename returned _ }

  if not made.has(target) {
    _ = mailbox.delivery_time(file)  // If it has been renamed, it may no longer be picked.
    mailbox.make_folder(target)
    made.add(target)
  }

  place = Place { folder: target, shelf: file.place.shelf }
  mailbox.rename(file, MessageFile(place, file.name), edit unsynced)
}

pub fn move(mailbox: Mailbox, ids: [Id], target: Folder, edit problems: Problems) {
  // It looks for new links after its last rename, and then syncs.
  claim if succeeds {
    after Mailbox.rename returned _ { View.catch_up returned _ and Unsynced.sync returned _ }
  }

  var view = View.open(mailbox, :whole_mailbox), made = Set<Folder>(), unsynced = Unsynced.new()
  rename_all(
    edit view,
    ids,
    edit problems,
    (file, _) => move_file(mailbox, file, target, edit made, edit unsynced),
  )
  unsynced.sync()
}

// The view only covers `source`, so a message that someone moves elsewhere meanwhile stays there.
pub fn file_by_rules(
  mailbox: Mailbox,
  source: Folder,
  conditions: Conditions,
  rules: Rules,
  is_dry_run: Bool,
  edit problems: Problems,
) {
  // A file only goes where the rules send what has just been read from its message's files.
  claim before move_file(_, file, target) {
    last read_facts(_, read) returned known
      and read.has(file)
      and last target_for(applied, matched, _) returned :folder(chosen)
      and identical(applied, rules)
      and identical(matched, known)
      and chosen == target
  }

  claim before move_file(_, file, _) {
    last pick(_, picked, asked) returned some(_) and picked.has(file) and asked == conditions
  }

  claim never uses Mailbox.rename except [move_file]
  claim if is_dry_run {
    Mailbox.rename never called and Mailbox.make_folder never called
  }

  now = Clock.now()
  var view = View.open(mailbox, :only(source)), made = Set<Folder>(), unsynced = Unsynced.new()
  for id in view.index.ids().sorted() {
    var first_target = source
    handled = handle_message(edit view, id, (files, edit progress) => {
      picked = pick(mailbox, files, conditions, now, progress) else return
      facts = read_facts(mailbox, files, picked, rules.matcher)
      target = match target_for(rules, facts, now) {
        :folder(folder) => folder
        :nowhere => return
        :unknown => fail UnreadableMarks { id }
      }

      if target == source { return }
      if not progress.has_changed { first_target = target }
      progress.change_each(
        files,
        facts,
        is_dry_run,
        file => move_file(mailbox, file, target, edit made, edit unsynced),
      )
    })

    if handled.failure is some(failure) {
      problems.report(failure)
    } else if handled.has_changed {
      Console.print("{printable(id)}\t{first_target}")
    }
  }

  unsynced.sync()
  view.coverage.check_not_renamed()
}
