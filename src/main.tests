// These tests run the real main on a simulated machine.
import file_details
import io
import sim
import tasks
import server/scenarios {
  CommandResult, main_host, read_file, run_command, start_command, write_file,
}

const letter = "From: Ann <ann@example.com>\nSubject: Lunch\n\nAt noon?\n"

// Runs a scene on a machine that has an empty mailbox named box.
fn with_mailbox(scene: fn()) {
  scenarios.run(main, autostart: false, () => {
    expect run_command("box init") == CommandResult {}
    scene()
  })
}

// Runs a command that has to succeed, and returns what it prints.
fn output_of(command: Str, input: Str = "") -> Text {
  outcome = run_command("box {command}", input: input)
  expect outcome.exit_code == 0 and outcome.stderr == ""
  outcome.stdout
}

// The paths of the files in the mailbox, sorted.
fn stored_files() -> List<Text> {
  var paths = List<Text>()
  main_host().edit_disk(disk => {
    for path, _ in disk.files {
      if path.strip_prefix("box/") is some(rest) { paths.push(rest) }
    }
  })

  paths.sorted()
}

test "a delivered message is one file in new, byte for byte" with scenarios {
  with_mailbox(() => {
    contents = each(letter, "", "no header\r\n\r\nand no last newline")
    id = output_of("deliver", contents).trim()
    expect stored_files() == ["new/{id}"]
    expect read_file("box/new/{id}") == contents
  })
}

test "delivery makes a folder, but not a mailbox" with scenarios {
  with_mailbox(() => {
    id = output_of("deliver --to Work", letter).trim()
    expect output_of("init") == ""
    expect stored_files() == [".Work/new/{id}"]
    expect run_command("typo deliver", input: letter)
      == CommandResult { exit_code: 75, stderr: "mailfold: \"typo\": no such file or folder\n" }
    expect run_command("box deliver --to ../up", input: letter).exit_code == 2
  })
}

test "a delivery to a full disk leaves nothing, and asks to be tried again" with scenarios {
  with_mailbox(() => {
    main_host().edit_disk(disk => disk.free_bytes = 10)
    expect run_command("box deliver", input: letter).exit_code == 75
    expect stored_files() == []
  })
}

test "a delivery succeeds even if nobody reads its id" with scenarios {
  with_mailbox(() => {
    process = start_command("box deliver", piped_input: letter)
    process.close_output()
    expect process.wait_for_exit(1m) == 0
    expect stored_files().size == 1
  })
}

test "whatever fails, deliveries are whole, and those that succeeded are kept" with scenarios {
  with_mailbox(() => {
    outcomes = simulate(() => {
      tasks.map_index(2, _ => run_command("box deliver --to Work", input: letter))
    })

    scenarios.power_loss()
    delivered = stored_files().filter(path => not path.starts_with("tmp/"))
    expect delivered.all(path => read_file("box/{path}") == letter)
    expect delivered.size >= outcomes.count(outcome => outcome.exit_code == 0)

    // The output may fail too, and then a delivery succeeds without printing its id.
    for outcome in outcomes {
      if outcome.stdout.strip_suffix("\n") is some(id) { expect delivered.has(".Work/new/{id}") }
    }
  })
}

// Renames a file in the mailbox, as another mail program would.
fn rename_file(from: Str, to: Str) {
  top: Path = "box"
  source = top.inside(from) else panic("a path in the mailbox")
  target = top.inside(to) else panic("a path in the mailbox")
  main_host().run_function(() => io.rename(source, target, durable: false) catch e { panic("{e}") })
}

const most_operations = 60

// Runs a command once for each of its file operations, pausing it there while `meanwhile` runs.
fn interrupted(command: Str, meanwhile: concurrent fn()) -> CommandResult {
  operation = each(1..=most_operations)
  (outcome, paused) = sim.pause_at_file_operation(
    operation,
    1h,
    () => run_command("box {command}"),
    _ => {
      meanwhile()
      true
    },
  )

  if operation == most_operations { expect paused is none }  // So no operation was left out.
  if paused is none { meanwhile() }
  outcome
}

test "a listing has each message's id and marks, and nothing else" with scenarios {
  with_mailbox(() => {
    for path in ["cur/b:2,FS", "new/a", "cur/.hidden", "cur/sub/c", "tmp/d", ".Work/cur/e\t:2,"] {
      write_file("box/{path}", letter)
    }

    expect output_of("list") == "a\t-\nb\tFS\n"
    expect output_of("list Work") == "e\u{fffd}\t-\n"
    expect run_command("box list Play")
      == CommandResult { exit_code: 1, stderr: "mailfold: no such folder: Play\n" }
  })
}

test "a message that's renamed during a listing is listed once" with scenarios {
  with_mailbox(() => {
    // New is read first, so the first of these slips behind the reader.
    (from, to) = each(("cur/a:2,S", "new/a"), ("new/a", "cur/a:2,S"))
    write_file("box/{from}", letter)
    outcome = interrupted("list", () => rename_file(from, to))
    expect outcome.exit_code == 0 and outcome.stdout is "a\t-\n" | "a\tS\n"
  })
}

test "a mailbox that can't be written to can be listed" with scenarios {
  with_mailbox(() => {
    write_file("box/new/a", letter)
    main_host().run_function(() => file_details.chmod("box/tmp", 0o500) catch e { panic("{e}") })
    expect output_of("list") == "a\t-\n"
  })
}
