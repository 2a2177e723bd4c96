// These tests run the real main on a simulated machine.
import tasks
import server/scenarios { CommandResult, main_host, read_file, run_command, start_command }

const letter = "From: Ann <ann@example.com>\nSubject: Lunch\n\nAt noon?\n"

// Runs a scene on a machine that has an empty mailbox named box.
fn with_mailbox(scene: fn()) {
  scenarios.run(main, autostart: false, () => {
    expect run_command("box init") == CommandResult {}
    scene()
  })
}

// Runs a command that has to succeed, and returns what it prints.
fn output_of(command: Str, input: Str = "") -> Text {
  outcome = run_command("box {command}", input: input)
  expect outcome.exit_code == 0 and outcome.stderr == ""
  outcome.stdout
}

// The paths of the files in the mailbox, sorted.
fn stored_files() -> List<Text> {
  var paths = List<Text>()
  main_host().edit_disk(disk => {
    for path, _ in disk.files {
      if path.strip_prefix("box/") is some(rest) { paths.push(rest) }
    }
  })

  paths.sorted()
}

test "a delivered message is one file in new, byte for byte" with scenarios {
  with_mailbox(() => {
    contents = each(letter, "", "no header\r\n\r\nand no last newline")
    id = output_of("deliver", contents).trim()
    expect stored_files() == ["new/{id}"]
    expect read_file("box/new/{id}") == contents
  })
}

test "delivery makes a folder, but not a mailbox" with scenarios {
  with_mailbox(() => {
    id = output_of("deliver --to Work", letter).trim()
    expect output_of("init") == ""
    expect stored_files() == [".Work/new/{id}"]
    expect run_command("typo deliver", input: letter)
      == CommandResult { exit_code: 75, stderr: "mailfold: \"typo\": no such file or folder\n" }
    expect run_command("box deliver --to ../up", input: letter).exit_code == 2
  })
}

test "a delivery to a full disk leaves nothing, and asks to be tried again" with scenarios {
  with_mailbox(() => {
    main_host().edit_disk(disk => disk.free_bytes = 10)
    expect run_command("box deliver", input: letter).exit_code == 75
    expect stored_files() == []
  })
}

test "a delivery succeeds even if nobody reads its id" with scenarios {
  with_mailbox(() => {
    process = start_command("box deliver", piped_input: letter)
    process.close_output()
    expect process.wait_for_exit(1m) == 0
    expect stored_files().size == 1
  })
}

test "whatever fails, deliveries are whole, and those that succeeded are kept" with scenarios {
  with_mailbox(() => {
    outcomes = simulate(() => {
      tasks.map_index(2, _ => run_command("box deliver --to Work", input: letter))
    })

    scenarios.power_loss()
    delivered = stored_files().filter(path => not path.starts_with("tmp/"))
    expect delivered.all(path => read_file("box/{path}") == letter)
    expect delivered.size >= outcomes.count(outcome => outcome.exit_code == 0)

    // The output may fail too, and then a delivery succeeds without printing its id.
    for outcome in outcomes {
      if outcome.stdout.strip_suffix("\n") is some(id) { expect delivered.has(".Work/new/{id}") }
    }
  })
}
