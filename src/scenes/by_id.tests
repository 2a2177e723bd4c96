// `mark` and `move`, given ids.
import file_details
import io
import tasks
import server/scenarios { CommandResult, check_all_or_nothing, read_file, run_command, write_file }
import ./helpers/commands { output_of, row, with_mailbox }
import ./helpers/files { make_work, names_in, on_disk, stored_files, try_linking }
import ./helpers/races { HiddenRename, interrupted, overflow, race, try_hidden_rename }
import ./helpers/samples { letter }

test "marks go in the name, beside those of other programs" with scenarios {
  with_mailbox(() => {
    write_file("box/new/a", letter)
    write_file("box/cur/b:2,Tx", letter)
    expect output_of("mark a b a --set read --set flagged --clear trashed") == ""
    expect stored_files() == ["cur/a:2,FS", "cur/b:2,FSx"]

    expect run_command("box mark c a --clear flagged")
      == CommandResult { exit_code: 1, stderr: "mailfold: no such message: c\n" }
    expect stored_files() == ["cur/a:2,S", "cur/b:2,FSx"]
    expect read_file("box/cur/a:2,S") == letter
  })
}

test "a mark command that makes no sense is refused" with scenarios {
  with_mailbox(() => {
    arguments = each("a", "--set read", "a --set purple", "a --set read --clear read")
    expect run_command("box mark {arguments}").exit_code == 2
  })
}

test "two processes that set different marks both get their way" with scenarios {
  with_mailbox(() => {
    write_file("box/{each("new/a", "cur/a:2,")}", letter)
    outcome = interrupted("mark a --set read", () => _ = output_of("mark a --set flagged"))
    expect outcome == CommandResult {}
    expect stored_files() == ["cur/a:2,FS"]
  })
}

test "four processes that change different marks all get their way, in any order" with scenarios {
  with_mailbox(() => {
    write_file("box/cur/a:2,T", letter)
    changes: List<Text> = ["-s read", "-s flagged", "-s replied", "-c trashed"]
    _ = simulate(only: [], () => tasks.map(changes, change => output_of("mark a {change}")))
    expect stored_files() == ["cur/a:2,FRS"]
  })
}

test "every copy of a message is marked, and none is overwritten" with scenarios {
  with_mailbox(() => {
    write_file("box/cur/a:2,", "first")
    write_file("box/.Work/cur/a:2,S", "second")
    expect output_of("mark a --set flagged") == ""
    expect stored_files() == [".Work/cur/a:2,FS", "cur/a:2,F"]

    write_file("box/cur/a:2,FS", "third")
    expect output_of("mark a --set read") == ""
    expect read_file("box/new/a:2,FS") == "first" and read_file("box/cur/a:2,FS") == "third"

    write_file("box/cur/a:2,F", "fourth")
    expect run_command("box mark a --set read").exit_code == 1
    expect stored_files() == [".Work/cur/a:2,FS", "cur/a:2,F", "cur/a:2,FS", "new/a:2,FS"]
  })
}

test "a message that a power cut left under two names can still be marked" with scenarios {
  with_mailbox(() => {
    write_file("box/new/a", letter)
    on_disk(() => file_details.make_hard_link("box/new/a", "box/cur/a:2,F"))
    expect output_of("mark a --set flagged") == "" and output_of("list") == row("a", "F")
    expect output_of("mark a --clear flagged") == "" and output_of("list") == row("a", "-")
  })
}

test "whatever fails during mark, a message is marked or as it was" with scenarios {
  with_mailbox(() => {
    id = output_of("deliver", letter).trim()
    check_all_or_nothing("box mark {id} --set flagged", reads: ["box list"])
  })
}

test "marks across more directories than are held open all survive a power cut" with scenarios {
  set_time_limit(120s)
  with_mailbox(() => {
    paths = List.filled_by(300, at => ".F{at + 1}/cur/f{at + 1}:2,").sorted()
    for path in paths { write_file("box/{path}", "") }
    on_disk(() => io.sync_tree("box"))
    ids = List.filled_by(300, at => "f{at + 1}")
    expect output_of("mark {ids.join(" ")} --set flagged") == ""
    scenarios.power_loss()
    expect stored_files() == paths.map(path => "{path}F")
  })
}

test "a moved message keeps its name" with scenarios {
  with_mailbox(() => {
    write_file("box/new/a", letter)
    write_file("box/cur/b:2,S", letter)
    write_file("box/.notmuch/database", "")
    expect output_of("move Work a b") == "" and output_of("move Work a") == ""
    expect stored_files() == [".Work/cur/b:2,S", ".Work/new/a", ".notmuch/database"]

    expect output_of("move inbox b") == "" and read_file("box/cur/b:2,S") == letter
    expect run_command("box move Play c").exit_code == 1
    expect output_of("folders") == "INBOX\nWork\n"
  })
}

test "a mark and a move of the same message both take effect" with scenarios {
  with_mailbox(() => {
    write_file("box/new/a", letter)
    (first, second) = each(("mark a -s read", "move Work a"), ("move Work a", "mark a -s read"))
    expect interrupted(first, () => _ = output_of(second)) == CommandResult {}
    expect stored_files() == [".Work/cur/a:2,S"]
  })
}

test "whatever fails during a move, the message isn't lost" with scenarios {
  with_mailbox(() => {
    id = output_of("deliver", letter).trim()
    outcome = simulate(() => run_command("box move Work {id}"))
    scenarios.power_loss()
    expect output_of("show {id}") == letter
    if outcome.exit_code == 0 {
      expect output_of("list") == "" and output_of("list Work") == row(id, "-")
    }

    expect output_of("move Work {id}") == ""
    expect output_of("list") == "" and output_of("list Work") == row(id, "-")
  })
}

test "neither an overflow nor a link hides a message from mark" with scenarios {
  with_mailbox(kernel: :small_queue, () => {
    make_work()
    write_file("box/.Work/cur/a:2,", letter)
    method = each(HiddenRename.all)
    outcome = interrupted("mark a --set flagged", () => {
      was_first = try_hidden_rename(method, ".Work/cur/a:2,", "new/a:2,S")
      if not was_first {
        expect try_hidden_rename(method, ".Work/cur/a:2,F", "cur/a:2,FS")
      }
    })

    expect outcome == CommandResult {}
    expect stored_files() == ["cur/a:2,FS"]
  })
}

test "a mark between a link and its unlink isn't lost" with scenarios {
  with_mailbox(() => {
    write_file("box/new/a", letter)
    expect try_linking("new/a", "cur/a:2,S")
    (outcome, was_unlinked) = race("mark a --set flagged", () => {
      is_there = names_in("new") == ["a"]
      on_disk(() => io.remove("box/new/a"))
      is_there
    })

    expect outcome == CommandResult {} and names_in("new") == []
    expect names_in("cur") == if was_unlinked { ["a:2,FS"] } else { ["a:2,F", "a:2,FS"] }
  })
}

test "a mark reaches a link that another program makes meanwhile" with scenarios {
  with_mailbox(() => {
    write_file("box/cur/a:2,", letter)
    (outcome, was_linked) = race("mark a -s flagged", () => try_linking("cur/a:2,", "cur/a:2,S"))
    expect outcome == CommandResult {}
    expect names_in("cur") == if was_linked { ["a:2,F", "a:2,FS"] } else { ["a:2,F"] }
  })
}

test "mark and move reach a link that's made meanwhile, in any folder" with scenarios {
  set_time_limit(120s)
  with_mailbox(kernel: :small_queue, () => {
    make_work()
    write_file("box/cur/a:2,T", letter)
    (command, ending) = each(
      ("mark a --set flagged", "FT"),
      ("mark a --clear trashed", "2,"),
      ("move Play a", "Play"),
    )

    link = each("new/a:2,T", ".Work/cur/a:2,T", ".New/cur/a:2,T")
    is_reported = each(true, false)
    (outcome, was_linked) = race(command, () => {
      if not is_reported { overflow() }
      on_disk(() => io.make_folders("box/.New/cur"))
      try_linking("cur/a:2,T", link)
    })

    var files = List<Text>()
    for place in ["new", "cur", ".Work/cur", ".New/cur", ".Play/new", ".Play/cur"] {
      if ending == "Play" or not place.starts_with(".Play") {
        files.append(names_in(place).map(name => "{place}/{name}"))
      }
    }

    expect outcome == CommandResult {} and files.size == if was_linked { 2 } else { 1 }
    expect files.all(file => file.ends_with(ending) or file.starts_with(".{ending}/"))
  })
}
