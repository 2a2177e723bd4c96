// `expire`, by age and by conditions. The scenes of --keep are in keep.tests.
import file_details
import io
import system { FileTime }
import tasks
import server/scenarios { CommandResult, read_file, run_command, wait, write_file }
import ./helpers/commands { ids_in, output_of, row, with_mailbox }
import ./helpers/files { in_mailbox, names_in, on_disk, stored_files, try_linking, try_renaming }
import ./helpers/races { HiddenRename, interrupted, race, try_hidden_rename }
import ./helpers/samples { fill_inbox, letter, letter_about }

test "expiry removes what's old and not flagged, from one folder" with scenarios {
  with_mailbox(() => {
    for path in ["new/a", "cur/b:2,S", "cur/c:2,FS", "new/c", ".Work/cur/d:2,"] {
      write_file("box/{path}", letter)
    }

    wait(49h)
    write_file("box/new/e", letter)
    expect output_of("expire INBOX --days 3") == ""
    expect output_of("expire INBOX --days 2 --dry-run") == "a\nb\n" and stored_files().size == 6
    expect output_of("expire INBOX --days 2") == "a\nb\n"
    expect stored_files() == [".Work/cur/d:2,", "cur/c:2,FS", "new/c", "new/e"]
    expect run_command("box expire INBOX --days -1").exit_code == 2
  })
}

test "a message with two files only expires once both are old" with scenarios {
  with_mailbox(() => {
    (older, younger) = each(("new/y", "cur/y:2,S"), ("cur/y:2,S", "new/y"))
    write_file("box/{older}", letter)
    wait(144h)
    write_file("box/{younger}", letter)
    expect output_of("expire INBOX --days 5 --dry-run") == ""
    expect output_of("expire INBOX --days 5") == "" and stored_files().size == 2

    wait(144h)
    expect output_of("expire INBOX --days 5") == "y\n" and stored_files() == []
  })
}

test "expiry doesn't print a message that it could only partly remove" with scenarios {
  with_mailbox(() => {
    write_file("box/new/a", letter)
    write_file("box/cur/a:2,S", letter)
    wait(1h)
    on_disk(() => file_details.chmod("box/cur", 0o500))
    outcome = run_command("box expire INBOX --days 0")
    expect outcome.exit_code == 1 and outcome.stdout == "" and outcome.stderr.lines().size == 1
    expect stored_files() == ["cur/a:2,S"]
  })
}

test "expiry clears away abandoned deliveries, but not one that's under way" with scenarios {
  with_mailbox(() => {
    write_file("box/tmp/abandoned", "From")
    wait(37h)
    write_file("box/tmp/backdated", "From")
    long_ago = FileTime.from_seconds(0)
    on_disk(() => file_details.set_times("box/tmp/backdated", long_ago, long_ago))
    expect output_of("expire INBOX --days 0") == ""
    expect stored_files() == ["tmp/backdated"]
  })
}

test "conditions only narrow what expiry removes" with scenarios {
  with_mailbox(() => {
    fill_inbox()
    write_file("box/tmp/abandoned:1,", "From")
    wait(48h)
    write_file("box/cur/g:2,T", letter)
    wait(1h)
    expect run_command("box expire INBOX --if trashed").exit_code == 2
    expect run_command("box expire INBOX --days 0 --unless unread").exit_code == 2
    expect output_of("expire INBOX --days 1 --unless read --dry-run") == "a\nf\n"
    expect output_of("expire INBOX --days 1 --if flagged") == ""
    expect not stored_files().has("tmp/abandoned:1,")

    expect output_of("expire INBOX --days 1 --unless 'older-than 1'") == ""
    expect output_of("expire INBOX --days 1 --if 'older-than 0' --if trashed") == "d\n"
    expect output_of("expire INBOX --days 0 --unless 'From has-address shop@example.com'")
      == "a\ng\n"
    expect stored_files() == ["cur/b:2,S", "cur/c:2,FS", "cur/e:2,FT", "new/f"]
  })
}

test "expiry needs each mark that an --if names on all of a message's files" with scenarios {
  with_mailbox(() => {
    for name in ["a:2,S", "a:2,ST", "b:2,ST", "b:2,T", "c:2,T"] {
      write_file("box/cur/{name}", letter_about("One"))
    }

    write_file("box/.Work/cur/c:2,", letter)
    wait(1h)
    expect ids_in(output_of("list --if trashed")) == "a b c"
    expect output_of("expire INBOX --days 0 --if trashed --if read") == ""
    expect output_of("expire INBOX --days 0 --if trashed --dry-run") == "b\nc\n"
    expect output_of("expire INBOX --days 0 --if trashed") == "b\nc\n"
    expect stored_files() == [".Work/cur/c:2,", "cur/a:2,S", "cur/a:2,ST"]
  })
}

test "a message is either flagged or expired, and each process is told which" with scenarios {
  with_mailbox(() => {
    write_file("box/cur/a:2,S", letter)
    wait(1h)
    (flag, expire) = ("mark a --set flagged", "expire INBOX --days 0")
    (flagging, expiring) = if each(true, false) {
      race(flag, () => run_command("box {expire}"))
    } else {
      (first, second) = race(expire, () => run_command("box {flag}"))
      (second, first)
    }

    if flagging.exit_code == 0 {
      expect stored_files() == ["cur/a:2,FS"] and expiring == CommandResult {}
    } else {
      expect stored_files() == [] and expiring == CommandResult { stdout: "a\n" }
      expect flagging.stderr == "mailfold: no such message: a\n"
    }
  })
}

test "expiry chases a message that's only marked as read meanwhile" with scenarios {
  with_mailbox(() => {
    write_file("box/new/a", letter)
    wait(1h)
    outcome = interrupted("expire INBOX --days 0", () => _ = run_command("box mark a --set read"))
    expect outcome == CommandResult { stdout: "a\n" } and stored_files() == []
  })
}

test "whatever fails, a message whose flag was confirmed outlives expiry" with scenarios {
  with_mailbox(() => {
    id = output_of("deliver", letter).trim()
    wait(1h)
    commands: List<Text> = ["box mark {id} --set flagged", "box expire INBOX --days 0"]
    outcomes = simulate(() => tasks.map(commands, command => run_command(command)))
    scenarios.power_loss()
    _ = output_of("expire INBOX --days 0")
    if outcomes[0].exit_code == 0 { expect output_of("show {id}") == letter }
  })
}

test "a message isn't expired if either of its files is flagged meanwhile" with scenarios {
  with_mailbox(() => {
    (flagged, other) = each(("new/y", "cur/y:2,S"), ("cur/y:2,S", "new/y"))
    write_file("box/{flagged}", "flagged")
    write_file("box/{other}", "other")
    wait(1h)
    (outcome, was_flagged) = race("expire INBOX --days 0", () => try_renaming(flagged, "cur/y:2,F"))
    if was_flagged {
      expect outcome == CommandResult {} and read_file("box/cur/y:2,F") == "flagged"
    } else {
      expect outcome == CommandResult { stdout: "y\n" } and stored_files() == []
    }
  })
}

test "expiry doesn't print a message that's flagged by a link meanwhile" with scenarios {
  with_mailbox(() => {
    write_file("box/new/a", letter)
    wait(1h)
    (outcome, was_linked) = race("expire INBOX --days 0", () => try_linking("new/a", "cur/a:2,F"))
    if was_linked {
      expect outcome == CommandResult {} and names_in("cur") == ["a:2,F"]
    } else {
      expect outcome == CommandResult { stdout: "a\n" } and stored_files() == []
    }
  })
}

test "expiry follows a link to a name that isn't flagged" with scenarios {
  with_mailbox(() => {
    write_file("box/new/a", letter)
    wait(1h)
    outcome = interrupted("expire INBOX --days 0", () => _ = try_linking("new/a", "cur/a:2,S"))
    expect outcome == CommandResult { stdout: "a\n" } and stored_files() == []
  })
}

test "expiry prints a message whose second file is unlinked meanwhile" with scenarios {
  with_mailbox(() => {
    write_file("box/new/a", letter)
    expect try_linking("new/a", "cur/a:2,S")
    wait(1h)
    unlinked = each("new/a", "cur/a:2,S")
    outcome =
      interrupted("expire INBOX --days 0", () => { on_disk(() => io.remove(in_mailbox(unlinked))) })

    expect outcome == CommandResult { stdout: "a\n" } and stored_files() == []
  })
}

test "expiry prints a message whose second file is moved out meanwhile" with scenarios {
  with_mailbox(() => {
    write_file("box/new/a", letter)
    write_file("box/cur/a:2,S", letter)
    wait(1h)
    moved = each("new/a", "cur/a:2,S")
    outcome = interrupted("expire INBOX --days 0", () => _ = try_renaming(moved, ".Work/{moved}"))
    expect outcome == CommandResult { stdout: "a\n" } and output_of("list") == ""
  })
}

test "neither an overflow nor a link hides a message, or its flag, from expiry" with scenarios {
  with_mailbox(kernel: :small_queue, () => {
    write_file("box/cur/a:2,", letter)
    wait(1h)
    (method, name) = (each(HiddenRename.all), each("a:2,S", "a:2,F"))
    (outcome, was_renamed) =
      race("expire INBOX --days 0", () => try_hidden_rename(method, "cur/a:2,", "new/{name}"))
    if was_renamed and name == "a:2,F" {
      expect outcome == CommandResult {} and output_of("list") == row("a", "F")
    } else {
      expect outcome == CommandResult { stdout: "a\n" } and output_of("list") == ""
    }
  })
}

test "a message that's restored while the trash is emptied isn't lost" with scenarios {
  with_mailbox(kernel: :small_queue, () => {
    write_file("box/cur/a:2,T", letter)
    wait(1h)
    (method, name) = (each(HiddenRename.all), each("a:2,S", "a:2,ST"))
    (outcome, was_first) = race(
      "expire INBOX --days 0 --if trashed",
      () => try_hidden_rename(method, "cur/a:2,T", "cur/{name}"),
    )
    if was_first and name == "a:2,S" {
      expect outcome == CommandResult {} and names_in("cur") == [name]
    } else {
      expect outcome == CommandResult { stdout: "a\n" } and names_in("cur") == []
    }
  })
}

test "expiry spares a message that's restored by a link once it has begun" with scenarios {
  with_mailbox(() => {
    for id in ["a", "b"] { write_file("box/cur/{id}:2,T", letter) }
    wait(1h)
    (outcome, was_linked) = race("expire INBOX --days 0 --if trashed", () => {
      not names_in("cur").has("a:2,T") and try_linking("cur/b:2,T", "cur/b:2,")
    })

    if was_linked {
      expect outcome == CommandResult { stdout: "a\n" } and names_in("cur") == ["b:2,"]
    } else {
      expect outcome == CommandResult { stdout: "a\nb\n" } and names_in("cur") == []
    }
  })
}

test "expiry spares a message that's restored by a link, though the old name stays" with scenarios {
  with_mailbox(() => {
    write_file("box/cur/a:2,T", letter)
    wait(1h)
    (outcome, was_linked) =
      race("expire INBOX --days 0 --if trashed", () => try_linking("cur/a:2,T", "cur/a:2,"))
    expect outcome == CommandResult { stdout: if was_linked { "" } else { "a\n" } }
    expect names_in("cur").has("a:2,") == was_linked
  })
}
