// `init`: which directories it accepts, and several runs at once.
import file_details
import io
import tasks
import server/scenarios { CommandResult, main_host, run_command, wait, write_file }
import /src/main { with_machine }
import ./helpers/commands { output_of, row }
import ./helpers/files { in_mailbox, names_in, on_disk, path_of, stored_files }
import ./helpers/races { interrupted, race }
import ./helpers/samples { letter }

// What may have a given name in the directory that init is run on.
type Occupant = nothing | empty_directory | hidden_file_inside | directory_inside | file | link

fn Occupant.put_at(self, path: Path) {
  match self {
    :nothing => {}
    :empty_directory => io.make_folders(path)
    :hidden_file_inside => {
      io.make_folders(path)
      io.save("{path}/.keep", "")
    }
    :directory_inside => io.make_folders("{path}/drafts")
    :file => io.save(path, "")
    :link => file_details.make_symlink("../elsewhere", path)
  }
}

fn all_paths() -> List<Text> {
  main_host().run_function(() => {
    io.walk("box", _ => true).map(entry => entry.name) catch e { panic("{e}") }
  })
}

fn mode_of_mailbox() -> Int {
  details = main_host().run_function(() => {
    file_details.metadata("box", follow: true) catch e { panic("{e}") }
  })

  details?.mode else panic("it exists")
}

test "init doesn't take over a directory that's in use" with scenarios {
  with_machine(() => {
    write_file("box/tmp/notes.txt", "buy milk\n")
    outcome = run_command("box init")
    wait(37h)
    expect run_command("box expire INBOX --days 30").exit_code == 1
    expect run_command("box folders").exit_code == 1 and stored_files() == ["tmp/notes.txt"]
    expect outcome.exit_code == 1 and outcome.stdout == "" and outcome.stderr.contains("no cur")
  })
}

test "init completes a mailbox that was restored without its empty directories" with scenarios {
  with_machine(() => {
    write_file("box/cur/a:2,S", letter)
    write_file("box/dovecot-uidlist", "3 V1 N2\n")
    expect output_of("init") == "" and output_of("list") == row("a", "S")
  })
}

test "init only accepts a directory that has a cur, or that nobody is using" with scenarios {
  set_time_limit(120s)
  with_machine(() => {
    (tmp, new, cur) = (each(Occupant.all), each(Occupant.all), each(Occupant.all))
    other = each(Occupant.nothing, :empty_directory, :file)
    on_disk(() => {
      io.make_folders("elsewhere")
      io.make_folders("box")
      file_details.chmod("box", 0o751)
      for (name, occupant) in [("tmp", tmp), ("new", new), ("cur", cur), (".other", other)] {
        occupant.put_at(in_mailbox(name))
      }
    })

    before = all_paths()
    outcome = run_command("box init")
    expect mode_of_mailbox() == 0o751 and outcome.stdout == ""

    has_cur = cur is :empty_directory | :hidden_file_inside | :directory_inside
    is_unused = before.all(path => path is "tmp" | "new")
    is_blocked = [tmp, new].any(occupant => occupant is :file | :link)
    if (has_cur or is_unused) and not is_blocked {
      expect outcome == CommandResult {} and output_of("folders").starts_with("INBOX\n")
    } else {
      expect outcome.exit_code == 1 and outcome.stderr.lines().size == 1
      if not has_cur { expect all_paths() == before }
    }
  })
}

test "init succeeds though another makes the mailbox, and a delivery follows" with scenarios {
  with_machine(() => {
    begun = each("", "box", "box/tmp", "box/new")
    if begun != "" { on_disk(() => io.make_folders(path_of(begun))) }
    (outcome, id) = race("init", () => output_of("init") + output_of("deliver", letter).trim())
    expect outcome == CommandResult {} and stored_files() == ["new/{id}"]
  })
}

test "several runs of init succeed, whichever order their steps come in" with scenarios {
  set_time_limit(120s)
  with_machine(() => {
    _ = simulate(only: [], () => {
      tasks.map_index(3, _ => output_of("init") + output_of("deliver", letter))
    })

    expect names_in("new").size == 3 and mode_of_mailbox() == 0o700
  })
}

test "init succeeds though another is halfway, and some other program has begun to deliver"
    with scenarios {
  with_machine(() => {
    outcome = interrupted("init", () => {
      on_disk(() => if io.exists("box/tmp") { io.save("box/tmp/draft", letter) })
      expect output_of("init") == ""
    })

    expect outcome == CommandResult {}
  })
}

test "whatever fails during init, another run finishes the job" with scenarios {
  with_machine(() => {
    _ = simulate(() => run_command("box init"))
    scenarios.power_loss()
    expect output_of("init") == "" and output_of("list") == ""
  })
}
