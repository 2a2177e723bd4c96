// `expire --keep`.
import file_details
import io
import tasks
import server/scenarios { CommandResult, run_command, wait, write_file }
import ./helpers/commands { ids_in, output_of, row, with_mailbox }
import ./helpers/files { names_in, on_disk, rename_file, stored_files, try_renaming }
import ./helpers/races { HiddenRename, interrupted, race, try_hidden_rename }
import ./helpers/samples { letter, letter_about, old_date, tied_paths, write_dated, write_in_order }

const keep_one_lunch = "expire INBOX --keep 1 --if 'Subject is lunch'"

// Without its file in new, b isn't picked, and c is the oldest.
fn write_lunches() {
  write_file("box/cur/b:2,S", "")
  write_in_order("cur/c:2,S new/a new/b new/c")
}

test "--keep leaves the newest of the picked messages, and with --days the young" with scenarios {
  with_mailbox(() => {
    for (path, subject) in [
      ("cur/a1:2,S", "Backup done"),
      ("cur/a2:2,", "Disk full"),
      ("cur/a3:2,S", "Backup done"),
      ("cur/a4:2,S", "Disk full"),
      ("cur/a5:2,", "Backup failed"),
      ("cur/a6:2,S", "Disk full"),
      ("cur/a7:2,S", "Disk full"),
      ("new/a7", "Disk full"),
    ] {
      write_file("box/.Alerts/{path}", letter_about(subject))
      wait(1s)
    }

    write_file("box/cur/i:2,S", letter_about("Backup plan"))
    expect output_of("expire Alerts --keep 2 --dry-run") == "a1\na2\na3\na4\na5\n"
    expect output_of("expire Alerts --keep 1 --days 1") == ""
    expect output_of("expire Alerts --keep 1 --if 'Subject contains backup'") == "a1\na3\n"
    expect output_of("expire Alerts --keep 3 --days 0") == "a2\na4\n"
    expect output_of("expire Alerts --keep 0") == "a5\na6\na7\n"
    expect output_of("changes me") == "new\ti\tINBOX\tS\n"
  })
}

test "expire needs --days or --keep, which takes any whole number" with scenarios {
  with_mailbox(() => {
    write_in_order("new/a new/b")
    for number in "1.5 -1 1e3 two '' --dry-run".words() {
      expect run_command("box expire INBOX --keep {number}").exit_code == 2
    }

    expect run_command("box expire INBOX").exit_code == 2
    for number in "2 3 9223372036854775807 99999999999999999999".words() {
      expect output_of("expire INBOX --keep {number}") == ""
    }

    expect stored_files() == ["new/a", "new/b"]
  })
}

test "--keep sorts its ids, clears tmp and needs its folder, as --days does" with scenarios {
  with_mailbox(() => {
    write_in_order("tmp/abandoned new/c new/b new/a")
    wait(37h)
    expect output_of("expire INBOX --keep 1 --dry-run") == "b\nc\n" and stored_files().size == 4
    expect output_of("expire INBOX --keep 9") == "" and names_in("tmp") == []
    expect run_command("box expire Play --keep 1")
      == CommandResult { exit_code: 1, stderr: "mailfold: no such folder: Play\n" }
  })
}

test "--keep removes mail that's dated in the future" with scenarios {
  with_mailbox(() => {
    write_dated("new/a", "2200-01-01T00:00:00Z")
    write_dated("new/b", "2100-01-01T00:00:00Z")
    expect output_of("expire INBOX --keep 0 --days 0") == ""
    expect output_of("expire INBOX --keep 1") == "b\n"
      and output_of("expire INBOX --keep 0") == "a\n"
  })
}

test "--keep spares a flagged or half-restored message, and counts it if it's new" with scenarios {
  with_mailbox(() => {
    write_in_order("cur/a:2,FT cur/b:2,T new/b cur/c:2,T cur/d:2,FT cur/e:2,T new/e new/f")
    expect output_of("expire INBOX --keep 3 --if trashed") == ""
    expect output_of("expire INBOX --keep 2 --if trashed --unless flagged") == ""
    expect output_of("expire INBOX --keep 2 --if trashed") == "c\n"
    expect output_of("expire INBOX --keep 0 --if trashed") == "" and stored_files().size == 7
  })
}

test "--keep settles ties as list does" with scenarios {
  with_mailbox(() => {
    for path in tied_paths.reversed() { write_dated(path, old_date) }
    keep = each(0..=tied_paths.size)
    _ = output_of("expire INBOX --keep {keep}")
    expect stored_files() == tied_paths.last_items(keep).sorted()
  })
}

test "--keep neither counts nor removes a message that list would report" with scenarios {
  with_mailbox(() => {
    write_in_order("cur/a:1,S new/b new/c cur/d:1,S new/e")
    on_disk(() => file_details.chmod("box/new/e", 0))
    stderr = run_command("box list --unless read").stderr
    expect stderr.lines().size == 3
    expect run_command("box expire INBOX --keep 1 --unless read")
      == CommandResult { exit_code: 1, stdout: "b\n", stderr }
    expect stored_files() == ["cur/a:1,S", "cur/d:1,S", "new/c", "new/e"]
  })
}

test "--keep counts each message once, however one is renamed meanwhile" with scenarios {
  set_time_limit(120s)
  with_mailbox(kernel: :small_queue, () => {
    write_in_order("cur/a:2, cur/b:2, cur/c:2,")
    (method, id) = (each(HiddenRename.all), each("a", "c"))
    outcome = interrupted(
      "expire INBOX --keep 2",
      () => _ = try_hidden_rename(method, "cur/{id}:2,", "new/{id}:2,S"),
    )
    expect outcome == CommandResult { stdout: "a\n" } and ids_in(output_of("list")) == "b c"
  })
}

test "--keep spares a message that's flagged or unpicked first" with scenarios {
  with_mailbox(() => {
    write_in_order("new/a new/b")
    to = each("cur/a:2,F", "cur/a:2,S")
    (outcome, was_first) =
      race("expire INBOX --keep 1 --unless read", () => try_renaming("new/a", to))
    expect outcome == CommandResult { stdout: if was_first { "" } else { "a\n" } }
    expect stored_files().join(" ") == if was_first { "{to} new/b" } else { "new/b" }
  })
}

test "--keep only removes what has enough newer messages, whatever is delivered" with scenarios {
  with_mailbox(() => {
    write_in_order("new/a new/b")
    (date, newest) = each((old_date, "new/b"), ("2200-01-01T00:00:00Z", "new/c"))
    outcome = interrupted("expire INBOX --keep 1", () => {
      write_dated("tmp/c", date)
      rename_file("tmp/c", "new/c")
    })

    // One that comes too late to be counted is left for the next run.
    expect outcome.exit_code == 0 and outcome.stdout.starts_with("a\n")
    expect (outcome.stdout + output_of("expire INBOX --keep 1")).lines().size == 2
    expect stored_files() == [newest]
  })
}

test "--keep spares a message that has become the newest before its turn" with scenarios {
  with_mailbox(() => {
    write_in_order("new/a new/b new/c")
    (outcome, was_first) = race("expire INBOX --keep 1", () => {
      if not stored_files().has("new/a") { return false }
      write_file("box/cur/b:2,S", letter)
      on_disk(() => io.remove("box/new/b"))
      true
    })

    expect outcome.exit_code == 0 and outcome.stdout.contains("b") == not was_first
    expect stored_files().has("cur/b:2,S") == was_first
  })
}

test "runs at once of the same --keep leave what one would" with scenarios {
  with_mailbox(() => {
    write_lunches()
    expect interrupted(keep_one_lunch, () => _ = output_of(keep_one_lunch)).exit_code == 0
    expect stored_files() == ["cur/c:2,S", "new/c"]
  })
}

test "runs at once of --keep leave what one would, in any order of their steps" with scenarios {
  set_time_limit(120s)
  with_mailbox(() => {
    write_lunches()
    _ = simulate(only: [], () => tasks.map_index(2, _ => output_of(keep_one_lunch)))
    expect stored_files() == ["cur/c:2,S", "new/c"]
  })
}

// If one run removed the file in new, another would keep what's left and remove the other message.
test "runs at once of --keep agree if part of a message would win a tie that it loses"
    with scenarios {
  with_mailbox(() => {
    paths: List<Text> = ["cur/a\u{1}:2,T", "cur/a\u{2}:2,S", "new/a\u{1}:2,D"]
    for path in paths { write_dated(path, old_date) }
    command = "expire INBOX --keep 1"
    expect race(command, () => output_of(command)) == (CommandResult {}, "")
    expect stored_files() == paths
  })
}

test "whatever fails during --keep, the newest stay, and another run finishes the job"
    with scenarios {
  with_mailbox(() => {
    write_in_order("cur/a:2,S new/a new/b new/c")
    on_disk(() => io.sync_tree("box"))
    outcome = simulate(() => run_command("box expire INBOX --keep 2"))
    scenarios.power_loss()
    if outcome.exit_code != 0 { _ = output_of("expire INBOX --keep 2") }
    expect output_of("list") == row("b", "-") + row("c", "-")
  })
}
