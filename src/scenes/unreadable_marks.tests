// Messages with a file whose marks can't be read, such as `a:b:2,F`.
import server/scenarios { CommandResult, run_command, wait, write_file }
import ./helpers/commands { output_of, refusal, row, with_mailbox }
import ./helpers/files { names_in, stored_files, try_linking, try_renaming }
import ./helpers/races { race }
import ./helpers/samples { Ending, letter, letter_about, lunch_rule, write_in_order }

test "expire and mark refuse a message whose marks can't be read, and go on" with scenarios {
  with_mailbox(() => {
    kept: List<Text> = ["cur/a:b:2,F", "cur/b:1,F", "cur/f:2,F", "cur/g:2,", "new/g:1,"]
    for path in kept + ["cur/c:2,S", "cur/d:2,", "new/e"] { write_file("box/{path}", letter) }
    wait(1h)
    stderr = refusal("a") + refusal("b") + refusal("g")
    expired = CommandResult { exit_code: 1, stdout: "c\nd\ne\n", stderr }
    expect run_command("box expire INBOX --days 0 --dry-run") == expired
    expect run_command("box expire INBOX --days 0") == expired and stored_files() == kept

    expect run_command("box mark a f --set read")
      == CommandResult { exit_code: 1, stderr: refusal("a") }
    expect output_of("changes me")
      == "new\ta\tINBOX\t-\nnew\tb\tINBOX\t-\nnew\tf\tINBOX\tFS\nnew\tg\tINBOX\t-\n"
  })
}

test "mark refuses a name with a second colon, but list, show, file and move take it"
    with scenarios {
  with_mailbox(() => {
    write_file("rules", lunch_rule)
    write_file("box/cur/a:b:2,F", letter)
    expect run_command("box mark a --set read")
      == CommandResult { exit_code: 1, stderr: refusal("a") }

    expect output_of("list") == row("a", "-") and output_of("show a") == letter
    expect output_of("file rules") == "a\tFood\n" and output_of("move Work a") == ""
    expect stored_files() == [".Work/cur/a:b:2,F"]
  })
}

test "mark and expire refuse a message just when marks that matter can't be read" with scenarios {
  with_mailbox(() => {
    (first, second) = (each(Ending.all), each(Ending.all))
    (place, is_young) = each(("new", false), ("new", true), (".Work/cur", false))
    write_file("box/cur/a{first.text}", letter)
    if is_young { wait(48h) }
    write_file("box/{place}/a{second.text}", letter)
    if not is_young { wait(48h) }

    before = stored_files()
    refused = CommandResult { exit_code: 1, stderr: refusal("a") }
    if each("mark", "expire") == "mark" {
      outcome = run_command("box mark a --set read")
      if (first.once_read, second.once_read) is (some(one), some(other)) {
        endings = stored_files().filter_map(path => path.cut('a').1)
        expect outcome == CommandResult {} and endings.sorted() == [one, other].sorted()
      } else {
        expect outcome == refused and stored_files() == before
      }
    } else {
      outcome = run_command("box expire INBOX --days 1")
      in_folder: List<Ending> = if place == "new" { [first, second] } else { [first] }
      if is_young or in_folder.has(:flagged) {
        expect outcome == CommandResult {} and stored_files() == before
      } else if in_folder.any(ending => ending.once_read is none) {
        expect outcome == refused and stored_files() == before
      } else {
        expect outcome == CommandResult { stdout: "a\n" }
        expect stored_files() == before.filter(path => path.starts_with(".Work"))
      }
    }
  })
}

test "neither mark nor expire touches a file whose marks become unreadable meanwhile"
    with scenarios {
  with_mailbox(() => {
    write_file("box/cur/a:2,", letter)
    wait(1h)
    (command, stdout) = each(("mark a --set read", ""), ("expire INBOX --days 0", "a\n"))
    (from, to, is_link) = ("cur/a:2,", "new/a:b:2,F", each(false, true))
    (outcome, was_first) =
      race(command, () => if is_link { try_linking(from, to) } else { try_renaming(from, to) })
    if was_first {
      expect outcome == CommandResult { exit_code: 1, stderr: refusal("a") }
      expect names_in("new") == ["a:b:2,F"]
    } else {
      expect outcome == CommandResult { stdout }
    }
  })
}

test "list refuses marks that it can't read, unless the age or headers decide" with scenarios {
  with_mailbox(() => {
    for path in ["cur/a:2,S:2,F", "cur/b:2,S", "new/b:1,", "new/c"] {
      write_file("box/{path}", letter)
    }

    expect run_command("box list --unless read")
      == CommandResult { exit_code: 1, stdout: row("c", "-"), stderr: refusal("b") + refusal("a") }
    expect output_of("list --unless read --if {each("'older-than 1'", "'Subject is tea'")}") == ""
    expect output_of("list --if 'Subject is lunch'")
      == row("a", "-") + row("b", "S") + row("c", "-")
  })
}

test "expiry refuses marks that it can't read, unless the age or headers decide" with scenarios {
  with_mailbox(() => {
    for path in ["cur/a:1,T", "cur/b:2,F", "new/b:1,T"] { write_file("box/{path}", letter) }
    wait(1h)
    expect run_command("box expire INBOX --days 0 --if trashed {each("", "--dry-run")}")
      == CommandResult { exit_code: 1, stderr: refusal("a") + refusal("b") }
    expect run_command("box expire INBOX --days 0 --if 'Subject is lunch'")
      == CommandResult { exit_code: 1, stderr: refusal("a") }

    expect output_of("expire INBOX --days 1 --if trashed") == ""
    expect output_of("expire INBOX --days 0 --if trashed --if 'Subject is tea'") == ""
    expect stored_files().size == 3
  })
}

test "a flag on another file doesn't stop expiry refusing marks that it needs" with scenarios {
  with_mailbox(() => {
    write_in_order("cur/odd:2,FT new/odd:1,T cur/b:2,FT cur/c:2,T new/c:2,ST cur/d:2,S")
    expect run_command("box expire INBOX --keep 0 --if trashed")
      == CommandResult { exit_code: 1, stdout: "c\n", stderr: refusal("odd") }
    expect stored_files() == ["cur/b:2,FT", "cur/d:2,S", "cur/odd:2,FT", "new/odd:1,T"]
  })
}

test "move refuses marks that it needs and can't read, and leaves other folders alone"
    with scenarios {
  with_mailbox(() => {
    kept: List<Text> = [".Work/cur/i:2,FS", "cur/g:2,S:2,R", "cur/h:2,S", "new/h:2,F"]
    for path in kept + ["cur/i:2,S", "new/k"] { write_file("box/{path}", letter_about("Report")) }
    write_file("box/cur/j:1,F", letter)
    expect run_command("box move Old --from INBOX --unless flagged --if 'Subject contains report'")
      == CommandResult { exit_code: 1, stdout: "i\nk\n", stderr: refusal("g") }
    expect stored_files() == (kept + [".Old/cur/i:2,S", ".Old/new/k", "cur/j:1,F"]).sorted()

    // Only mark needs the marks if no condition does.
    expect run_command("box mark --from INBOX --if 'Subject is lunch' -c read {each("", "-n")}")
      == CommandResult { exit_code: 1, stderr: refusal("j") }
    expect output_of("move Old --from INBOX") == "g\nh\nj\n"
  })
}
