// Acting on a message that a view has listed, and following it if another process renames it first.
import io
import ./file_marks { UnreadableMarks }
import ./folders { MessageFile }
import ./index { Index }
import ./mailbox { Vanished }
import ./names { Id }
import ./problems { Problems }
import ./view { View }

pub type Outcome<T> = done(T) | gone | failed(LogLine)

// Calls `act` with the message's files. If another process has renamed one, this learns the new
// name and calls `act` again, which so always decides from the names that it acts on. There's no
// limit on the tries, since each one that's lost means that another process got its work done.
pub fn chase_all<T: Owned>(
  edit view: View,
  id: [u8],
  act: fn([MessageFile]) -> T fails Vanished | UnreadableMarks | io.Error,
) -> Outcome<T> {
  // A name that's missing proves nothing. A message has only gone if the view has caught up with
  // the kernel since then, and still has no name for it.
  claim if succeeds and result is :gone {
    not view.index.has(id) and after View.forget returned _ { View.catch_up returned _ }
  }

  claim never uses Index.apply except [View.forget, View.catch_up]

  loop {
    files = view.index.files_of(id)
    if files.is_empty() { return :gone }
    value = {
      check_none_in_transit(view, id)
      act(files)
    } catch failure {
      match failure {
        io.Error(error) => return :failed("{error}")
        UnreadableMarks(refusal) => return :failed("{refusal}")
        Vanished(vanished) => view.forget(vanished.file)
      }

      // A rename is reported before its directory is unlocked, and so before anyone can find the
      // old name missing. If these reports have no new name, the message has really gone.
      view.catch_up()
      continue
    }

    return :done(value)
  }
}

// A message is judged by all of its files, so one that's being renamed has to be chased first.
fn check_none_in_transit(view: View, id: [u8]) {
  file = view.index.name_in_transit(id) else return
  _ = view.mailbox.delivery_time(file)  // Looking for the old name waits for the rename to end.
  fail Vanished { file }
}

// Like `chase_all`, but calls `act` for one file at a time, which it passes along with them all. It
// returns the first result, which still counts if another of the files turns out to have gone.
pub fn chase<T: Owned>(
  edit view: View,
  id: [u8],
  act: fn(MessageFile, [MessageFile]) -> T fails Vanished | UnreadableMarks | io.Error,
) -> Outcome<T> {
  claim if succeeds and result is :gone {
    not view.index.has(id) and after View.forget returned _ { View.catch_up returned _ }
  }

  var first: Outcome<T> = :gone
  outcome = chase_all(
    edit view,
    id,
    files => for file in files {
      value = act(file, files)
      if first is :gone { first = :done(value) }
    },
  )

  if outcome is :failed(problem) { :failed(problem) } else { first }
}

pub type Turn = first | extra

// Gives each message a turn. Another program may link a file to a new name just before it's
// renamed, so this then looks again, and gives an extra turn to each message that was missed.
//
// `take_turn` returns whether to look at the message again. `was_missed` is given its files as they
// were known after its turn, and as they are now. A dry run renames nothing, so it looks no
// further.
pub inline fn take_turns<E>(
  edit view: View,
  take ids: List<Id>,
  was_missed: fn([MessageFile], [MessageFile]) -> Bool,
  is_dry_run: Bool = false,
  take_turn: fn(edit View, Id, Turn) -> Bool fails E,
) {
  var pending = ids, turn = Turn.first
  loop {
    var known = Map<Id, List<MessageFile>>()
    for id in pending {
      if take_turn(edit view, id, turn) { known[id] = view.index.files_of(id) }
    }

    if is_dry_run { return }
    view.catch_up()
    pending = known.keys().filter(id => was_missed(known[id], view.index.files_of(id)))
    if pending.is_empty() { return }
    turn = :extra
  }
}

// A rename within the view leaves a message with as many files as it had.
pub fn has_gained_file(before: [MessageFile], now: [MessageFile]) -> Bool { now.size > before.size }

// Calls `rename` for each file of each message, and reports the messages that it can't handle.
pub inline fn rename_all(
  edit view: View,
  ids: [Id],
  edit problems: Problems,
  rename: fn(MessageFile, [MessageFile]) fails Vanished | UnreadableMarks | io.Error,
) {
  claim before Problems.report_unknown(_, id) { last chase<()>(_, id) returned :gone }

  take_turns(edit view, ids, has_gained_file, (edit current, id, _) => {
    match chase(edit current, id, rename) {
      :done(_) => return true
      :gone => problems.report_unknown(id)
      :failed(failure) => problems.report(failure)
    }

    false
  })
}
