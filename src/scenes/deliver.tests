// `deliver`.
import tasks
import server/scenarios { CommandResult, main_host, read_file, run_command, start_command }
import ./helpers/commands { output_of, with_mailbox }
import ./helpers/files { stored_files }
import ./helpers/samples { letter }

test "a delivered message is one file in new, byte for byte" with scenarios {
  with_mailbox(() => {
    contents = each(letter, "", "no header\r\n\r\nand no last newline")
    id = output_of("deliver", contents).trim()
    expect stored_files() == ["new/{id}"]
    expect read_file("box/new/{id}") == contents
  })
}

test "delivery makes a folder, but not a mailbox" with scenarios {
  with_mailbox(() => {
    id = output_of("deliver --to Work", letter).trim()
    expect output_of("init") == ""
    expect stored_files() == [".Work/new/{id}"]
    expect run_command("typo deliver", input: letter)
      == CommandResult { exit_code: 75, stderr: "mailfold: \"typo\": no such file or folder\n" }
    expect run_command("box deliver --to ../up", input: letter).exit_code == 2
  })
}

test "a delivery to a full disk leaves nothing, and asks to be tried again" with scenarios {
  with_mailbox(() => {
    main_host().edit_disk(disk => disk.free_bytes = 10)
    expect run_command("box deliver", input: letter).exit_code == 75
    expect stored_files() == []
  })
}

test "a delivery succeeds even if nobody reads its id" with scenarios {
  with_mailbox(() => {
    process = start_command("box deliver", piped_input: letter)
    process.close_output()
    expect process.wait_for_exit(1m) == 0
    expect stored_files().size == 1
  })
}

test "whatever fails, deliveries are whole, and those that succeeded are kept" with scenarios {
  with_mailbox(() => {
    outcomes = simulate(() => {
      tasks.map_index(2, _ => run_command("box deliver --to Work", input: letter))
    })

    scenarios.power_loss()
    delivered = stored_files().filter(path => not path.starts_with("tmp/"))
    expect delivered.all(path => read_file("box/{path}") == letter)
    expect delivered.size >= outcomes.count(outcome => outcome.exit_code == 0)

    // The output may fail too, and then a delivery succeeds without printing its id.
    for outcome in outcomes {
      if outcome.stdout.strip_suffix("\n") is some(id) { expect delivered.has(".Work/new/{id}") }
    }
  })
}
