// A picked message that has several files, one of which is renamed while a command handles it.
import server/scenarios { CommandResult, wait, write_file }
import ./helpers/commands { changing_commands, unhandled_files, with_mailbox }
import ./helpers/files { stored_files, try_renaming }
import ./helpers/races { interrupted, race }
import ./helpers/samples { letter, lunch_rule }

test "a message's files are handled together, though one is renamed midway" with scenarios {
  set_time_limit(120s)
  with_mailbox(() => {
    write_file("rules", lunch_rule)
    command = each(changing_commands)

    // Expiry needs the marks on both files. For the others, it's enough that each has one.
    (older, younger) = if command is :expire { ("ST", "ST") } else { ("S", "T") }
    write_file("box/cur/a:2,{older}", "")
    wait(48h)
    write_file("box/new/a:2,{younger}", letter)
    wait(1h)
    conditions =
      "--if trashed --if read --unless draft --unless 'older-than 1' --if 'Subject is lunch'"
    outcome = interrupted(
      "{command.on("INBOX")} {conditions}",
      () => _ = try_renaming("cur/a:2,{older}", "cur/a:2,R{older}"),
    )
    expect outcome == CommandResult { stdout: command.stdout } and unhandled_files() == []
  })
}

test "a change of marks midway through a message saves at least the file that it's on"
    with scenarios {
  set_time_limit(120s)
  with_mailbox(() => {
    write_file("rules", lunch_rule)
    for path in ["new/a:2,T", "cur/a:2,ST"] { write_file("box/{path}", letter) }
    wait(1h)
    command = each(changing_commands)
    (outcome, was_first) = race("{command.on("INBOX")} --if trashed --unless replied", () => {
      is_midway = not stored_files().has("new/a:2,T")
      try_renaming("cur/a:2,ST", if is_midway { "cur/a:2,S" } else { "cur/a:2,RST" })
    })

    expect outcome.exit_code == 0
    expect unhandled_files().count(path => path.starts_with("cur/"))
      == if was_first { 1 } else { 0 }
  })
}

test "a change to any of a message's files saves them all, until its turn comes" with scenarios {
  set_time_limit(120s)
  with_mailbox(() => {
    write_file("rules", lunch_rule)
    for path in ["new/a", "new/b", "cur/b:2,S"] { write_file("box/{path}", letter) }
    wait(1h)
    (outcome, was_first) = race("{each(changing_commands).on("INBOX")} --unless replied", () => {
      stored_files().has("new/a") and try_renaming("cur/b:2,S", "cur/b:2,RS")
    })

    expect outcome.exit_code == 0
    expect unhandled_files().join(" ") == if was_first { "cur/b:2,RS new/b" } else { "" }
  })
}
