// Folders whose new or cur isn't a directory that can be read.
import file_details
import io
import server/scenarios { CommandResult, read_file, run_command, wait, write_file }
import ./helpers/commands { output_of, with_mailbox }
import ./helpers/files { in_mailbox, on_disk, rename_file, stored_files, try_renaming }
import ./helpers/races { interrupted }
import ./helpers/samples { letter, lunch_rule }

// Makes the mailbox afresh, with the message a in INBOX. The folder Work lacks the `lacking` ones
// of new and cur, and has the message b in each other one.
fn start_with_work_lacking(lacking: [Text]) {
  on_disk(() => io.remove_tree("box"))
  _ = output_of("init")
  write_file("rules", lunch_rule)
  write_file("box/new/a", letter)
  for shelf in ["new", "cur"] {
    if not lacking.has(shelf) { write_file("box/.Work/{shelf}/b", letter) }
  }

  wait(1h)
}

type Obstacle = link_to_nowhere | link_to_loop | link_to_directory | link_to_file | unreadable

test "a plain file called new or cur in a dot directory counts as missing" with scenarios {
  with_mailbox(() => {
    for path in ["new/a", ".Work/cur/b:2,S"] { write_file("box/{path}", letter) }
    for path in [".notes/new", ".notes/cur", ".Work/new"] { write_file("box/{path}", "stray\n") }
    expect output_of("changes me") == "new\ta\tINBOX\t-\nnew\tb\tWork\tS\n"
    expect output_of("folders") == "INBOX\nWork\n"
  })
}

test "whatever reads mail does the same with a stray file as with none" with scenarios {
  with_mailbox(() => {
    shelves: List<Text> = each("new", "cur", "new cur").words().map(word => "{word}")
    command = each(
      "folders",
      "changes me",
      "list",
      "list Work",
      "show a",
      "show b",
      "mark a b -s read",
      "move Play a b",
      "file rules --from Work",
      "expire Work --days 0",
    )

    start_with_work_lacking(shelves)
    (expected, expected_files) = (run_command("box {command}"), stored_files())

    start_with_work_lacking(shelves)
    strays = shelves.map(shelf => ".Work/{shelf}")
    for stray in strays { write_file("box/{stray}", "stray") }
    outcome = run_command("box {command}")
    stderr = outcome.stderr.replace("it isn't a folder", "no such file or folder")
    expect CommandResult { ..outcome, stderr } == expected
    expect stored_files() == (expected_files + strays).sorted()
    expect strays.all(stray => read_file("box/{stray}") == "stray")
  })
}

test "no mail is put into a folder that has a stray file" with scenarios {
  with_mailbox(() => {
    shelf = each("new", "cur")
    start_with_work_lacking([shelf])
    write_file("box/.Work/{shelf}", "stray")
    write_file("rules", "Subject is lunch -> Work")
    before = stored_files()
    (command, exit_code) = each(("deliver --to Work", 75), ("move Work a", 1), ("file rules", 1))
    stderr = "mailfold: \"box/.Work/{shelf}\": it isn't a folder\n"
    expect run_command("box {command}") == CommandResult { exit_code, stderr }
    expect stored_files() == before and read_file("box/.Work/{shelf}") == "stray"
  })
}

test "a message is chased out of a directory that a stray file then replaces" with scenarios {
  set_time_limit(120s)
  with_mailbox(() => {
    write_file("box/.Work/new/a", letter)
    on_disk(() => io.make_folders("box/.Work/cur"))
    wait(1h)
    (command, stdout, files) = each(
      ("show a", letter, ".Work/cur/a"),
      ("mark a -s read", "", ".Work/cur/a:2,S"),
      ("expire Work --days 0", "a\n", ""),
    )

    outcome = interrupted(command, () => {
      _ = try_renaming(".Work/new/a", ".Work/cur/a")
      on_disk(() => {
        io.remove("box/.Work/new")
        io.save("box/.Work/new", "stray")
      })
    })

    expect outcome == CommandResult { stdout }
    expect stored_files().join(" ") == "{files} .Work/new".trim()
  })
}

test "changes follows a message into a directory that replaces a stray file" with scenarios {
  with_mailbox(() => {
    write_file("box/.Work/cur/a:2,", letter)
    _ = output_of("changes ann")
    write_file("box/.Work/new", "stray")
    outcome = interrupted("changes ann", () => {
      on_disk(() => io.remove("box/.Work/new"))
      rename_file(".Work/cur/a:2,", ".Work/new/a:2,S")
    })

    expect outcome.exit_code == 0
    expect outcome.stdout + output_of("changes ann") == "marked\ta\tWork\tS\n"
  })
}

test "a new that's a link to nowhere is named in the error" with scenarios {
  with_mailbox(() => {
    write_file("box/.Work/cur/a:2,", letter)
    on_disk(() => file_details.make_symlink("nowhere", "box/.Work/new"))
    outcome = run_command("box show a")
    expect outcome.exit_code == 1 and outcome.stderr.contains("box/.Work/new")
  })
}

test "a new or cur that's a link, or can't be read, fails the command by name" with scenarios {
  with_mailbox(() => {
    start_with_work_lacking([])
    (folder, prefix) = each(("INBOX", ""), ("Work", ".Work/"))
    top: Path = if folder == "INBOX" { "../box" } else { ".." }
    (place, obstacle) = ("{prefix}{each("new", "cur")}", each(Obstacle.all))
    on_disk(() => {
      path = in_mailbox(place)
      if obstacle is not :unreadable { io.rename(path, "box/elsewhere") }
      io.save("box/notes", "")
      file_details.make_symlink("loop", "box/loop")
      match obstacle {
        :link_to_nowhere => file_details.make_symlink("nowhere", path)
        :link_to_loop => file_details.make_symlink("{top}/loop", path)
        :link_to_directory => file_details.make_symlink("{top}/elsewhere", path)
        :link_to_file => file_details.make_symlink("{top}/notes", path)
        :unreadable => file_details.chmod(path, 0)
      }
    })

    commands: List<Text> = [
      "show a",
      "mark a -s read",
      "move Play a",
      "changes me",
      "list {folder}",
      "file rules --from {folder}",
      "expire {folder} --days 0",
    ]
    for command in commands {
      outcome = run_command("box {command}")
      expect outcome.exit_code == 1 and outcome.stdout == ""
      expect outcome.stderr.starts_with("mailfold: \"box/{place}\": ")
    }
  })
}

test "a plain file in place of INBOX's new or cur fails the command by name" with scenarios {
  with_mailbox(() => {
    shelf = each("new", "cur")
    on_disk(() => io.remove(in_mailbox(shelf)))
    write_file("box/{shelf}", "stray")
    stderr = "mailfold: \"box/{shelf}\": it isn't a folder\n"
    expect run_command("box {each("list", "changes me")}") == CommandResult { exit_code: 1, stderr }
  })
}
