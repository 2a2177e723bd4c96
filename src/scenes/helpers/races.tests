// Pausing a command, and the ways in which another program may surprise it meanwhile.
import io
import sim
import server/scenarios { CommandResult, run_command }
import ./files { in_mailbox, make_work, on_disk, try_linking, try_renaming }

const most_operations = 150

// Tries a command once for each of its file operations, pausing it there while `meanwhile` runs.
pub fn race<T: Owned>(command: Str, meanwhile: concurrent fn() -> T) -> (CommandResult, T) {
  operation = each(1..=most_operations)
  (outcome, other) = sim.pause_at_file_operation(
    operation,
    1h,
    () => run_command("box {command}"),
    _ => {
      started = Clock.monotonic()
      value = meanwhile()
      expect Clock.monotonic() - started < 1m  // It didn't wait for the paused command.
      value
    },
  )

  if operation == most_operations { expect other is none }  // So no operation was left out.
  (outcome, other else meanwhile())
}

// Like `race`, where `meanwhile` has no result.
pub fn interrupted(command: Str, meanwhile: concurrent fn()) -> CommandResult {
  race(command, () => {
    meanwhile()
    true
  }).0
}

// On any kernel but the plain one, this loses the reports that come next.
pub fn overflow() {
  on_disk(() => io.create_new("box/overflow", replacing: none).close())
  on_disk(() => io.remove("box/overflow"))
}

// Ways of renaming a file that the kernel doesn't report as a rename.
pub type HiddenRename = after_overflow | link_and_unlink

// Returns false if `from` has gone.
pub fn try_hidden_rename(method: HiddenRename, from: Str, to: Str) -> Bool {
  match method {
    :after_overflow => {
      overflow()
      try_renaming(from, to)
    }
    :link_and_unlink => {
      was_linked = try_linking(from, to)
      on_disk(() => io.remove(in_mailbox(from)))
      was_linked
    }
  }
}

// What another program may do to the folder Work. Unless its name says otherwise, each leaves the
// messages in Old. Only the returning_folder kernel brings a folder back.
pub type FolderChange =
  | renamed
  | renamed_and_made_again
  | renamed_and_back_at_once
  | renamed_and_back_later
  | cur_renamed
  | emptied_and_removed

pub fn change_work(change: FolderChange) {
  on_disk(() => match change {
    :renamed | :renamed_and_made_again => io.rename("box/.Work", "box/.Old")
    :renamed_and_back_at_once => io.rename("box/.Work", "box/.Near")
    :renamed_and_back_later => io.rename("box/.Work", "box/.Far")
    :cur_renamed => io.rename("box/.Work/cur", "box/.Work/old")
    :emptied_and_removed => {
      for shelf in ["new", "cur"] {
        io.make_folders("box/.Old/{shelf}")
        for name in io.list_names("box/.Work/{shelf}") {
          io.rename("box/.Work/{shelf}/{name}", "box/.Old/{shelf}/{name}")
        }
      }

      io.remove_tree("box/.Work")
    }
  })

  if change is :renamed_and_made_again { make_work() }
}
