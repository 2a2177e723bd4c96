// Commands whose folder is renamed, or removed, while they run.
import io
import server/scenarios { CommandResult, run_command, wait, write_file }
import ./helpers/commands { FolderCommand, ids_in, output_of, row, with_mailbox }
import ./helpers/files { make_work, on_disk, stored_files }
import ./helpers/races { FolderChange, change_work, interrupted, overflow, race }
import ./helpers/samples { letter, lunch_rule, write_in_order }

// Command lines that pick the messages a and b in Work, but not c, which is newer and read.
fn commands_on_work() -> List<Text> {
  FolderCommand.all.map(command => "{command.on("Work")} --unless read") + [
    "expire Work --keep 1",
    "expire Work --keep 1 --dry-run",
    "move Play --from Work --unless read --if 'older-than 0' --dry-run",
  ]
}

// Whether a command has begun to watch, on the returning_folder kernel.
fn has_begun() -> Bool { stored_files().has("begun") }

// The ids of the messages that have been marked, moved or removed.
fn changed_ids() -> Text {
  files =
    stored_files().filter(path => not path.starts_with(".Play") and not path.starts_with(".Food"))
  ["a", "b"].filter(id => not files.any(path => path.ends_with("/{id}:2,"))).join(" ")
}

fn expect_no_silent_skip(is_reported: Bool) {
  command = each(commands_on_work())
  change = each(FolderChange.all.filter(kind => kind is not :emptied_and_removed))
  with_mailbox(kernel: :returning_folder, () => {
    write_file("rules", lunch_rule)
    write_in_order(".Work/new/a:2, .Work/cur/b:2, .Work/cur/c:2,S")
    outcome = interrupted(command, () => {
      if not is_reported { overflow() }

      // If Work were made again before the command began, it would rightly handle the new folder.
      is_too_early = change is :renamed_and_made_again and not has_begun()
      change_work(if is_too_early { :renamed } else { change })
    })

    if outcome.exit_code == 0 {
      expect ids_in(outcome.stdout) == "a b" and outcome.stderr == ""
    } else {
      expect outcome.exit_code == 1 and outcome.stderr.contains("Work")
    }

    // Either way, it prints just what it has done.
    if command.starts_with("list") or command.ends_with("--dry-run") { return }
    expect ids_in(outcome.stdout) == changed_ids()
  })
}

test "mark chases a message whose folder is renamed meanwhile" with scenarios {
  with_mailbox(() => {
    write_file("box/.Work/cur/a:2,", letter)
    outcome = interrupted("mark a -s read", () => on_disk(() => io.rename("box/.Work", "box/.Old")))
    expect outcome == CommandResult {} and stored_files() == [".Old/cur/a:2,S"]
  })
}

test "whatever becomes of its folder, a message is shown, marked and moved" with scenarios {
  set_time_limit(120s)
  with_mailbox(() => {
    make_work()
    write_file("box/.Work/new/a", letter)
    (command, stdout, path) = each(
      ("show a", letter, ".Old/new/a"),
      ("mark a --set read", "", ".Old/cur/a:2,S"),
      ("move INBOX a", "", "new/a"),
    )

    change = each(FolderChange.renamed, :renamed_and_made_again, :emptied_and_removed)
    expect interrupted(command, () => change_work(change)) == CommandResult { stdout }
    expect stored_files() == [path]
  })
}

test "a delivery outlives a power cut though its folder is renamed meanwhile" with scenarios {
  with_mailbox(() => {
    make_work()
    outcome = interrupted("deliver --to Work", () => change_work(:renamed))
    scenarios.power_loss()
    if outcome.exit_code == 0 {
      expect run_command("box show {outcome.stdout.trim()}") == CommandResult {}
    } else {
      expect outcome.exit_code == 75 and stored_files().all(path => path.starts_with("tmp/"))
    }
  })
}

test "a mark, move or removal outlives a power cut though its folder is renamed" with scenarios {
  set_time_limit(120s)
  with_mailbox(() => {
    write_file("rules", "Subject is lunch -> Work\n")
    make_work()
    (folder, words) = each(
      ("Work", "mark ID --set flagged"),
      ("Work", "move INBOX ID"),
      ("INBOX", "move Work ID"),
      ("INBOX", "file rules"),
      ("Work", "expire Work --days 0"),
    )

    id = output_of("deliver --to {folder}", letter).trim()
    wait(1h)
    change = each(FolderChange.renamed, :renamed_and_made_again)
    outcome = interrupted(words.replace("ID", id), () => change_work(change))
    before = stored_files().filter(path => not path.starts_with("tmp/"))
    scenarios.power_loss()

    // A run whose folder is renamed may fail, but what it has printed stays done.
    if outcome.exit_code == 0 or outcome.stdout.contains(id) {
      expect stored_files().filter(path => not path.starts_with("tmp/")) == before
    } else {
      expect output_of("show {id}") == letter
    }
  })
}

test "a listing whose folder is renamed is whole, or fails and names the folder" with scenarios {
  with_mailbox(() => {
    write_in_order(".Work/cur/a:2, .Work/cur/b:2,")
    outcome = interrupted("list Work", () => change_work(:renamed))
    if outcome.exit_code == 0 {
      expect outcome == CommandResult { stdout: row("a", "-") + row("b", "-") }
    } else {
      expect outcome.exit_code == 1 and outcome.stderr.contains("Work")
    }
  })
}

test "no command skips messages in silence, however their folder is renamed" with scenarios {
  set_time_limit(240s)
  expect_no_silent_skip(is_reported: true)
}

test "no command skips messages in silence if an overflow hides its folder's rename"
    with scenarios {
  set_time_limit(240s)
  expect_no_silent_skip(is_reported: false)
}

test "it's no error if all of a folder's messages leave, and it's then removed" with scenarios {
  set_time_limit(120s)
  with_mailbox(kernel: :returning_folder, () => {
    write_in_order(".Work/new/a:2, .Work/cur/b:2,")
    (command, is_reported) = (each(FolderCommand.list, :move, :expire), each(true, false))
    (outcome, had_begun) = race("{command.on("Work")} --unless read", () => {
      if not is_reported { overflow() }
      change_work(:emptied_and_removed)
      has_begun()
    })

    if had_begun or outcome.exit_code == 0 {
      expect outcome.exit_code == 0 and outcome.stderr == ""
    } else {
      expect outcome == CommandResult { exit_code: 1, stderr: "mailfold: no such folder: Work\n" }
    }
  })
}
