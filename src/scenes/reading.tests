// `list`, `show` and `folders`.
import file_details
import server/scenarios { CommandResult, run_command, wait, write_file }
import ./helpers/commands { ids_in, output_of, row, with_mailbox }
import ./helpers/files { on_disk, rename_file, try_linking }
import ./helpers/races { interrupted }
import ./helpers/samples { fill_inbox, letter, old_date, tied_paths, write_dated }

fn letters_where(is_set: fn(Int) -> Bool) -> Text {
  var letters = ""
  for at, byte in "DFPRST".bytes {
    if is_set(at) { letters.push_char(Char(byte)) }
  }

  letters
}

test "a listing has the folder's messages, and no other files" with scenarios {
  with_mailbox(() => {
    for path in ["new/a", "cur/b:2,FS", "cur/.hidden", "cur/sub/c", "tmp/d", ".Work/cur/e\t:2,"] {
      write_file("box/{path}", letter)
    }

    expect output_of("list") == row("a", "-") + row("b", "FS")
    expect output_of("list Work") == row("e\u{fffd}", "-")
    expect run_command("box list Play")
      == CommandResult { exit_code: 1, stderr: "mailfold: no such folder: Play\n" }
  })
}

test "a message that's renamed during a listing is listed once" with scenarios {
  with_mailbox(() => {
    // New is read first, so the first of these slips behind the reader.
    (from, to) = each(("cur/a:2,S", "new/a"), ("new/a", "cur/a:2,S"))
    write_file("box/{from}", letter)
    outcome = interrupted("list", () => rename_file(from, to))
    expect outcome.exit_code == 0 and [row("a", "-"), row("a", "S")].has(outcome.stdout)
  })
}

test "a mailbox that can't be written to can be listed" with scenarios {
  with_mailbox(() => {
    write_file("box/new/a", letter)
    on_disk(() => file_details.chmod("box/tmp", 0o500))
    expect output_of("list") == row("a", "-")
  })
}

test "a listing goes on past a message that it can't read" with scenarios {
  with_mailbox(() => {
    write_file("box/new/a", letter)
    write_file("box/new/b", letter)
    on_disk(() => file_details.chmod("box/new/a", 0))
    outcome = run_command("box list")
    expect outcome.exit_code == 1 and outcome.stdout == row("b", "-")
    expect outcome.stderr.contains("new/a")
  })
}

test "list shows the marks of both processes when one of them marks by a link" with scenarios {
  with_mailbox(() => {
    write_file("box/cur/a:2,", letter)
    expect try_linking("cur/a:2,", "cur/a:2,S")
    expect output_of("mark a --set flagged") == ""
    expect output_of("list") == row("a", "FS")
  })
}

test "list shows every mark on any of a message's files" (a: [Bool; 6], b: [Bool; 6])
    with scenarios {
  with_mailbox(() => {
    write_file("box/new/a:2,{letters_where(at => a[at])}", letter)
    write_file("box/cur/a:2,{letters_where(at => b[at])}", letter)
    marks = letters_where(at => a[at] or b[at])
    expect output_of("list") == row("a", if marks == "" { "-" } else { marks })
  })
}

test "list --dates adds the time that it sorts by, in whole seconds" with scenarios {
  with_mailbox(() => {
    (older, younger) = each(("new/a", "cur/a:2,"), ("cur/a:2,", "new/a"))
    write_dated(older, "2001-01-01T00:00:00Z")
    write_dated(younger, "2027-01-06T11:47:31.999Z")
    write_dated("new/b", "2027-01-06T11:47:31.001Z")
    write_dated("new/c", "1969-12-31T23:59:59.5Z")
    expect output_of("list") == row("c", "-") + row("b", "-") + row("a", "-")
    expect output_of("list --dates").lines() == [
      "{row("c", "-").trim()}\t1969-12-31T23:59:59Z",
      "{row("b", "-").trim()}\t2027-01-06T11:47:31Z",
      "{row("a", "-").trim()}\t2027-01-06T11:47:31Z",
    ]
  })
}

test "list sorts messages of the same time by the lines that it prints" with scenarios {
  with_mailbox(() => {
    for path in tied_paths.reversed() { write_dated(path, old_date) }
    alike = row("a\u{fffd}", "-") + row("a\u{fffd}", "-") + row("a\u{fffd}", "S")
    expect output_of("list") == row("a", "S") + row("a-", "-") + row("a~", "-") + alike
  })
}

test "list prints only the messages that every --if picks, and no --unless" with scenarios {
  with_mailbox(() => {
    fill_inbox()
    shop = "--if 'From has-address shop@example.com'"
    expect output_of(
      "list --unless read {shop} --unless 'older-than 1' --unless 'List-Id contains news'"
    ) == "f\t-\tShop <shop@example.com>\tSale\n"

    expect ids_in(output_of("list --if read --if flagged")) == "c"
    expect ids_in(output_of("list --unless read --unless flagged")) == "a f"
    expect ids_in(output_of("list INBOX --if 'older-than 0' {shop}")) == "b c f"
    expect output_of("list --if 'List-Id contains news'") == ""
    expect output_of("list --if read --unless read") == ""
    expect run_command("box list Play --if read").exit_code == 1
    expect run_command("box list --if unread").exit_code == 2
  })
}

test "a message has all of its files' marks in the folder, and the youngest's age" with scenarios {
  with_mailbox(() => {
    (older, younger) = each(("new/a:2,F", "cur/a:2,S"), ("cur/a:2,S", "new/a:2,F"))
    write_file("box/{older}", letter)
    wait(48h)
    write_file("box/{younger}", letter)
    wait(25h)
    write_file("box/.Work/cur/a:2,T", letter)
    expect output_of("list --if read --if flagged --unless trashed") == row("a", "FS")
    expect output_of("list --if 'older-than 1' --unless 'older-than 2'") == row("a", "FS")
    expect output_of("list --unless {each("read", "flagged")}") == ""
  })
}

test "list opens no message that its marks or age rule out" with scenarios {
  with_mailbox(() => {
    write_file("box/cur/a:2,S", letter)
    wait(48h)
    write_file("box/new/b", letter)
    on_disk(() => file_details.chmod("box/cur/a:2,S", 0))
    expect output_of("list --if 'Subject is lunch' --unless {each("read", "'older-than 1'")}")
      == row("b", "-")
  })
}

test "a listing has a message that's renamed and stays picked, with marks that fit" with scenarios {
  with_mailbox(() => {
    for id in ["a", "b"] { write_file("box/cur/{id}:2,", letter) }
    outcome = interrupted("list --unless read --if 'Subject is lunch'", () => {
      rename_file("cur/a:2,", "new/a:2,F")
      rename_file("cur/b:2,", "new/b:2,S")
    })

    rest = outcome.stdout.replace(row("b", "-"), "")
    expect outcome.exit_code == 0 and [row("a", "-"), row("a", "F")].has(rest)
  })
}

test "show finds a message that's renamed meanwhile, even into a new folder" with scenarios {
  with_mailbox(() => {
    write_file("box/.Work/new/a", letter)
    to = each("cur/a:2,S", ".Work/cur/a:2,S", ".Archive/new/a")
    outcome = interrupted("show a", () => rename_file(".Work/new/a", to))
    expect outcome == CommandResult { stdout: letter }
  })
}

test "show says when there's no such message" with scenarios {
  with_mailbox(() => {
    write_file("box/new/ab", letter)
    expect run_command("box show a")
      == CommandResult { exit_code: 1, stderr: "mailfold: no such message: a\n" }
  })
}

test "a subfolder isn't shown under a name that means INBOX" with scenarios {
  with_mailbox(() => {
    write_file("box/new/a", letter)
    write_file("box/.Inbox/cur/b:2,", letter)
    expect output_of("folders") == "INBOX\n.Inbox\n"
    expect output_of("changes ann") == "new\ta\tINBOX\t-\nnew\tb\t.Inbox\t-\n"
    expect run_command("box expire .Inbox --days 0").exit_code == 2
  })
}

test "folders, mark, changes and show each cover the whole mailbox" with scenarios {
  with_mailbox(() => {
    forwarded = "From ann@x.com Thu Jan  7 02:00:00 2027\nSubject: =?utf-8?Q?Caf=C3=A9?=\r\n\r\nNo last newline"
    for path in ["new/a", "cur/b:2,STx", ".Work/cur/c:2,S"] { write_file("box/{path}", letter) }
    write_file("box/.Lists.Stet/new/d", forwarded)
    for path in [".Lists.Stet/cur/.keep", ".notmuch/database"] { write_file("box/{path}", "") }
    expect output_of("folders") == "INBOX\nLists.Stet\nWork\n"

    expect run_command("box mark nobody b c --set flagged --clear trashed")
      == CommandResult { exit_code: 1, stderr: "mailfold: no such message: nobody\n" }
    expect output_of("changes me --peek")
      == "new\ta\tINBOX\t-\nnew\tb\tINBOX\tFSx\nnew\tc\tWork\tFS\nnew\td\tLists.Stet\t-\n"
    expect output_of("show d") == forwarded
  })
}
