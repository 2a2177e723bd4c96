// `mark --from` and `move --from`.
import tasks
import server/scenarios { CommandResult, run_command, write_file }
import ./helpers/commands { ids_in, output_of, row, with_mailbox }
import ./helpers/files { make_work, names_in, stored_files, try_linking }
import ./helpers/races { HiddenRename, race, try_hidden_rename }
import ./helpers/samples { fill_inbox, letter, write_in_order }

const claim_mail = "mark --from INBOX --unless passed --set passed"

test "mark, move and expire handle the messages that are picked, and print them" with scenarios {
  with_mailbox(() => {
    fill_inbox()
    expect output_of("mark --from INBOX --if 'From has-address shop@example.com' --set read")
      == "f\n"
    move =
      "move Archive --from INBOX --if read --if 'older-than 0' --unless flagged --unless trashed"
    expect output_of("{move} --dry-run") == "b\nf\n" and output_of("folders") == "INBOX\n"
    expect output_of(move) == "b\nf\n"
    expect output_of("expire INBOX --days 0 --if trashed") == "d\n"
    expect output_of("changes me")
      == "new\ta\tINBOX\t-\nnew\tb\tArchive\tS\nnew\tc\tINBOX\tFS\nnew\te\tINBOX\tFT\nnew\tf\tArchive\tS\n"
  })
}

test "--from leaves a message that's as wanted, and makes no folder if it picks none"
    with scenarios {
  with_mailbox(() => {
    paths: List<Text> = ["cur/a:2,TS", "cur/b:2,S", "new/b", "new/c:2,S"]
    for path in paths { write_file("box/{path}", letter) }
    expect output_of("mark --from INBOX --set read --clear flagged") == ""
    expect output_of("mark --from INBOX --set flagged --dry-run") == "a\nb\nc\n"
    expect output_of("move inbox --from INBOX") == ""
    expect output_of("move Work --from INBOX --if flagged") == ""
    expect run_command("box {each("move Work", "move Play", "mark -s read")} --from Play")
      == CommandResult { exit_code: 1, stderr: "mailfold: no such folder: Play\n" }
    expect stored_files() == paths and output_of("folders") == "INBOX\n"
  })
}

test "mark --from judges a message by all of its files in the folder, and no others"
    with scenarios {
  with_mailbox(() => {
    write_in_order("new/a cur/a:2,S new/b cur/b:2,P cur/c:2,F .Work/cur/c:2,P .Work/new/d")
    expect output_of(claim_mail) == "a\nc\n"
    expect stored_files().join(" ")
      == ".Work/cur/c:2,P .Work/new/d cur/a:2,P cur/a:2,PS cur/b:2,P cur/c:2,FP new/b"
  })
}

test "ids can't be given with --from, a condition or --dry-run" with scenarios {
  with_mailbox(() => {
    write_file("box/new/a", letter)
    words = each("a --from INBOX", "a --if read", "a --unless read", "a --dry-run", "--if read", "")
    outcome = run_command("box {each("mark --set read", "move Work")} {words}")
    expect outcome.exit_code == 2 and stored_files() == ["new/a"]
  })
}

test "--from marks or moves a message that's renamed first, unless that unpicks it" with scenarios {
  set_time_limit(120s)
  with_mailbox(kernel: :small_queue, () => {
    make_work()
    write_file("box/cur/a:2,", letter)
    (command, changed, renamed_and_changed) = each(
      ("mark --set passed", "cur/a:2,P", "cur/a:2,PS"),
      ("move Work", ".Work/cur/a:2,", ".Work/new/a:2,S"),
    )

    (method, to) = (each(HiddenRename.all), each("new/a:2,S", "new/a:2,F"))
    (outcome, was_first) = race(
      "{command} --from INBOX --unless flagged",
      () => try_hidden_rename(method, "cur/a:2,", to),
    )
    if was_first and to == "new/a:2,F" {
      expect outcome == CommandResult {} and stored_files() == [to]
    } else {
      expect outcome == CommandResult { stdout: "a\n" }
      expect stored_files() == [if was_first { renamed_and_changed } else { changed }]
    }
  })
}

test "--from marks or moves a link that another program makes meanwhile" with scenarios {
  with_mailbox(() => {
    write_file("box/cur/a:2,T", letter)
    (command, place, first, link) = each(
      ("mark --clear trashed", "cur", "a:2,", "a:2,S"),
      ("move Work", ".Work/cur", "a:2,T", "a:2,ST"),
    )

    (outcome, was_linked) =
      race("{command} --from INBOX --if trashed", () => try_linking("cur/a:2,T", "cur/a:2,ST"))
    expect outcome == CommandResult { stdout: "a\n" }
    expect names_in(place).join(" ")
      == if was_linked { [first, link].sorted().join(" ") } else { first }
  })
}

test "of two runs at once that pass mail on, just one prints each id" with scenarios {
  with_mailbox(() => {
    for path in ["new/a", "cur/b:2,S", "new/c", "cur/c:2,S"] { write_file("box/{path}", letter) }
    (outcome, other) = race(claim_mail, () => output_of(claim_mail))
    expect outcome.exit_code == 0 and ids_in(outcome.stdout + other) == "a b c"
    expect stored_files() == ["cur/a:2,P", "cur/b:2,PS", "cur/c:2,P", "cur/c:2,PS"]
  })
}

test "just one run that passes mail on prints each id, in any order of their steps" with scenarios {
  set_time_limit(120s)
  with_mailbox(() => {
    for path in ["new/a", "new/c", "cur/c:2,S"] { write_file("box/{path}", letter) }
    printed = simulate(only: [], () => tasks.map_index(2, _ => output_of(claim_mail)))
    expect ids_in(printed.join("")) == "a c"
    expect stored_files() == ["cur/a:2,P", "cur/c:2,P", "cur/c:2,PS"]
  })
}

test "whatever fails, a picked message isn't lost, and a run that succeeds is durable"
    with scenarios {
  with_mailbox(() => {
    id = output_of("deliver", letter).trim()
    (command, folder, marks) =
      each((claim_mail, "INBOX", "P"), ("move Work --from INBOX", "Work", "-"))
    outcome = simulate(() => run_command("box {command}"))
    scenarios.power_loss()
    expect output_of("show {id}") == letter
    if outcome.exit_code == 0 { expect output_of("list {folder}") == row(id, marks) }
  })
}
