// Moving messages between folders.
import ./chasing { chase_all, rename_all }
import ./conditions { Conditions }
import ./file_marks { UnreadableMarks }
import ./folders { Folder, MessageFile, Place }
import ./mailbox { Mailbox }
import ./names { Id, printable }
import ./picking { Progress, pick, read_facts }
import ./problems { Problems }
import ./rules { Rules, target_for }
import ./unsynced { Unsynced }
import ./view { View }

// `targets` are the folders that have been made, so that each is made only once.
pub data Moves { targets: Set<Folder> = Set(), unsynced: Unsynced = Unsynced.new() }

pub fn Moves.move(edit self, mailbox: Mailbox, file: MessageFile, target: Folder) {
  // The whole name goes along, and so do the id and the marks.
  claim before Mailbox.rename(_, from, to, _) {
    from == file and to.name == file.name and to.place.folder == target
  }

  claim if succeeds { Mailbox.rename returned _ }

  if not @targets.has(target) {
    _ = mailbox.delivery_time(file)  // If it has been renamed, it may no longer be picked.
    mailbox.make_folder(target)
    @targets.add(target)
  }

  place = Place { folder: target, shelf: file.place.shelf }
  mailbox.rename(file, MessageFile(place, file.name), edit @unsynced)
}

pub fn move(mailbox: Mailbox, ids: [Id], target: Folder, edit problems: Problems) {
  // It looks for new links after its last rename, and then syncs.
  claim if succeeds {
    after Mailbox.rename returned _ { View.catch_up returned _ and Unsynced.sync returned _ }
  }

  var view = View.open(mailbox, :whole_mailbox), moves = Moves {}
  rename_all(edit view, ids, edit problems, (file, _) => moves.move(mailbox, file, target))
  moves.unsynced.sync()
}

// The view only covers `source`, so a message that someone moves elsewhere meanwhile stays there.
pub fn file_by_rules(
  mailbox: Mailbox,
  source: Folder,
  conditions: Conditions,
  rules: Rules,
  is_dry_run: Bool,
  edit problems: Problems,
) {
  // A file only goes where the rules send what has just been read from its message's files.
  claim before Moves.move(_, _, file, target) {
    last read_facts(_, read) returned known
      and read.has(file)
      and last target_for(applied, matched, _) returned :folder(chosen)
      and identical(applied, rules)
      and identical(matched, known)
      and chosen == target
  }

  claim before Moves.move(_, _, file, _) {
    last pick(_, picked, asked) returned some(_) and picked.has(file) and asked == conditions
  }

  claim never uses Mailbox.rename except [Moves.move]
  claim if is_dry_run {
    Mailbox.rename never called and Mailbox.make_folder never called
  }

  now = Clock.now()
  var view = View.open(mailbox, :only(source)), moves = Moves {}
  for id in view.index.ids().sorted() {
    var filed_to: Folder? = none, progress = Progress.new()
    outcome = chase_all(edit view, id, files => {
      picked = pick(mailbox, files, conditions, now, progress) else return
      facts = read_facts(mailbox, files, picked, rules.matcher)
      target = match target_for(rules, facts, now) {
        :folder(folder) => folder
        :nowhere => return
        :unknown => fail UnreadableMarks { id }
      }

      if target == source { return }
      for at, file in files {
        if not is_dry_run { moves.move(mailbox, file, target) }
        if filed_to is none { filed_to = target }
        progress.note(facts, files[at + 1..])
      }
    })

    if outcome is :failed(failure) {
      problems.report(failure)
    } else if filed_to is some(target) {
      Console.print("{printable(id)}\t{target}")
    }
  }

  moves.unsynced.sync()
  view.coverage.check_not_renamed()
}
