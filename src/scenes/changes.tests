// `changes`: what it reports, and that it never takes a rename for a deletion.
import file_details
import io
import server/scenarios { CommandResult, read_file, run_command, write_file }
import /src/mailbox
import ./helpers/commands { output_of, with_mailbox }
import ./helpers/files { make_work, on_disk, path_of, rename_file, try_linking }
import ./helpers/races { HiddenRename, interrupted, try_hidden_rename }
import ./helpers/samples { letter }

// Moves the mailbox to home/box, and leaves a symbolic link to it.
fn reach_mailbox_through_home() {
  on_disk(() => {
    io.make_folders("home")
    io.rename("box", "home/box")
    file_details.make_symlink("home/box", "box")
  })
}

test "each reader is told what has changed since it last looked" with scenarios {
  with_mailbox(() => {
    for id in ["a", "b", "c", "d"] { write_file("box/new/{id}", letter) }
    expect output_of("changes ann").lines().size == 4 and output_of("changes ann") == ""

    _ = output_of("mark a b --set read") + output_of("move Work b")
    scenarios.remove_file("box/new/c")
    rename_file("new/d", "cur/d:2,")
    write_file("box/.Work/new/e", letter)
    report = "marked\ta\tINBOX\tS\nmoved\tb\tWork\tS\ndeleted\tc\tINBOX\t-\nnew\te\tWork\t-\n"
    expect output_of("changes ann --peek") == report
    expect output_of("changes ann") == report and output_of("changes ann") == ""
    expect output_of("changes bob").count("new\t") == 4
  })
}

test "a flag on either of a message's files is reported" with scenarios {
  with_mailbox(() => {
    write_file("box/cur/z:2,", letter)
    write_file("box/.Work/cur/z:2,", letter)
    expect output_of("changes ann") == "new\tz\tINBOX\t-\n"
    rename_file(".Work/cur/z:2,", ".Work/cur/z:2,F")
    expect output_of("changes ann") == "marked\tz\tWork\tF\n"
    rename_file("cur/z:2,", "cur/z:2,F")
    expect output_of("changes ann") == "marked\tz\tINBOX\tF\n" and output_of("changes ann") == ""
  })
}

test "whatever fails, a change is reported at least once" with scenarios {
  with_mailbox(() => {
    _ = output_of("deliver", letter) + output_of("changes ann")
    change = "new\t{output_of("deliver", letter).trim()}\tINBOX\t-\n"
    outcome = simulate(() => run_command("box changes ann"))
    scenarios.power_loss()
    again = output_of("changes ann")
    expect again == change or (again == "" and outcome.stdout == change)
    if outcome.exit_code == 0 { expect again == "" }
  })
}

test "a damaged snapshot is reported and left alone" with scenarios {
  with_mailbox(() => {
    write_file("box/mailfold-reader.ann", "junk")
    outcome = run_command("box changes ann")
    expect outcome.exit_code == 1 and outcome.stderr.contains("is damaged")
    expect read_file("box/mailfold-reader.ann") == "junk"
  })
}

test "a message that's renamed during a look is never reported deleted" with scenarios {
  with_mailbox(() => {
    write_file("box/.Work/cur/a:2,", letter)
    _ = output_of("changes ann")
    (to, change) = each(
      (".Work/new/a:2,S", "marked\ta\tWork\tS\n"),
      ("cur/a:2,", "moved\ta\tINBOX\t-\n"),
      (".Archive/cur/a:2,", "moved\ta\tArchive\t-\n"),
    )

    outcome = interrupted("changes ann", () => rename_file(".Work/cur/a:2,", to))
    expect outcome.exit_code == 0 and outcome.stdout + output_of("changes ann") == change
  })
}

test "a message whose folder is renamed during a look isn't reported deleted" with scenarios {
  with_mailbox(() => {
    write_file("box/.Work/cur/a:2,", letter)
    _ = output_of("changes ann")
    outcome = interrupted("changes ann", () => on_disk(() => io.rename("box/.Work", "box/.Old")))
    expect outcome.exit_code == 0
    expect outcome.stdout + output_of("changes ann") == "moved\ta\tOld\t-\n"
  })
}

test "a message isn't reported deleted if it leaves a folder that's then removed" with scenarios {
  with_mailbox(() => {
    write_file("box/.Work/cur/a:2,", letter)
    _ = output_of("changes ann")
    is_remade = each(false, true)
    outcome = interrupted("changes ann", () => {
      rename_file(".Work/cur/a:2,", "new/a")
      on_disk(() => io.remove_tree("box/.Work"))
      if is_remade { rename_file("new/a", ".Work/cur/a:2,S") }
    })

    expect outcome.exit_code == 0
    expect outcome.stdout + output_of("changes ann")
      == if is_remade { "marked\ta\tWork\tS\n" } else { "moved\ta\tINBOX\t-\n" }
  })
}

test "a message that another run for the reader saw first isn't reported deleted" with scenarios {
  with_mailbox(() => {
    outcome = interrupted("changes ann", () => {
      write_file("box/new/a", letter)
      expect output_of("changes ann") == "new\ta\tINBOX\t-\n"
    })

    expect outcome.exit_code == 0 and outcome.stdout is "" | "new\ta\tINBOX\t-\n"
  })
}

test "a message in a folder that can't be read isn't reported deleted" with scenarios {
  with_mailbox(() => {
    write_file("box/.Work/cur/a:2,", letter)
    _ = output_of("changes ann")
    on_disk(() => file_details.chmod("box/.Work/cur", 0))
    outcome = run_command("box changes ann")
    expect outcome.exit_code == 1 and outcome.stdout == ""
  })
}

test "neither an overflow nor a link hides a message from changes" with scenarios {
  with_mailbox(kernel: :small_queue, () => {
    make_work()
    write_file("box/.Work/cur/a:2,", letter)
    _ = output_of("changes ann")
    method = each(HiddenRename.all)
    outcome =
      interrupted("changes ann", () => _ = try_hidden_rename(method, ".Work/cur/a:2,", "new/a:2,S"))
    expect outcome.exit_code == 0
    expect outcome.stdout + output_of("changes ann") == "moved\ta\tINBOX\tS\n"
  })
}

test "a link into a folder that's made meanwhile hides no message from changes" with scenarios {
  with_mailbox(() => {
    write_file("box/cur/a:2,", letter)
    _ = output_of("changes ann")
    outcome = interrupted("changes ann", () => {
      on_disk(() => io.make_folders("box/.New/cur"))
      expect try_hidden_rename(:link_and_unlink, "cur/a:2,", ".New/cur/a:2,")
    })

    expect outcome.exit_code == 0
    expect outcome.stdout + output_of("changes ann") == "moved\ta\tNew\t-\n"
  })
}

test "a look between a link and its unlink reports the move, and no deletion" with scenarios {
  with_mailbox(kernel: :small_queue, () => {
    make_work()
    write_file("box/cur/a:2,", letter)
    _ = output_of("changes ann")
    moved = "moved\ta\tWork\t-\n"
    linking = interrupted("changes ann", () => _ = try_linking("cur/a:2,", ".Work/cur/a:2,"))
    expect linking.exit_code == 0 and linking.stdout + output_of("changes ann") == moved

    on_disk(() => io.remove("box/cur/a:2,"))
    expect output_of("changes ann") == moved
  })
}

test "no message is reported deleted when the way to its mailbox is moved" with scenarios {
  with_mailbox(() => {
    write_file("box/cur/a:2,", letter)
    _ = output_of("changes ann")
    reach_mailbox_through_home()
    outcome = interrupted("changes ann", () => on_disk(() => io.rename("home", "old-home")))
    expect outcome.stdout == ""
    expect run_command("old-home/box changes ann") == CommandResult {}
  })
}

test "a renamed message isn't reported deleted, however its mailbox is moved or replaced"
    with scenarios {
  set_time_limit(120s)
  with_mailbox(() => {
    write_file("box/.Work/cur/a:2,", letter)
    _ = output_of("changes ann")
    reach_mailbox_through_home()
    (renamed, real) = each(("home", "old/box"), ("home/box", "old"), ("box", "home/box"))
    replacement = each("none", "empty", "with the same folders")
    outcome = interrupted("changes ann", () => {
      rename_file(".Work/cur/a:2,", "new/a")
      on_disk(() => io.rename(path_of(renamed), "old"))
      top = if renamed == "box" { "box" } else { "home/box" }
      if replacement != "none" { on_disk(() => mailbox.create(path_of(top))) }
      if replacement == "with the same folders" { make_work(top) }
    })

    expect outcome.exit_code == 0 or (outcome.exit_code == 1 and outcome.stdout == "")
    expect outcome.stdout + run_command("{real} changes ann").stdout == "moved\ta\tINBOX\t-\n"
  })
}
