// These tests run the real main on a simulated machine.
import file_details
import io
import system { FileTime }
import tasks
import unix { Change, Watch, Watcher }
import server/scenarios { CommandResult, run_command, wait, write_file }
import ./scenes/helpers/commands {
  FolderCommand, changing_commands, ids_in, output_of, refusal, row, with_mailbox,
}
import ./scenes/helpers/files {
  in_mailbox, make_work, names_in, on_disk, stored_files, try_linking, try_renaming,
}
import ./scenes/helpers/races { HiddenRename, interrupted, race, try_hidden_rename }
import ./scenes/helpers/samples { Ending, fill_inbox, letter, letter_about, lunch_rule }

// The last two are SmallQueue, and ReturningFolder on top of that.
pub type Kernel = plain | small_queue | returning_folder

// Runs a scene on a machine with an empty disk.
pub fn with_machine(kernel: Kernel = :plain, scene: fn()) {
  match kernel {
    :plain => scenarios.run(main, autostart: false, scene)
    :small_queue => scenarios.run(main_with_small_queue, autostart: false, scene)
    :returning_folder => scenarios.run(main_with_returning_folder, autostart: false, scene)
  }
}

// A kernel whose queue of reports overflows when a file named overflow is made.
type SmallQueue {}

SmallQueue is Watch {
  forward open, add, add_tree, remove, close

  fn read(self, watcher: Watcher) -> Watch.read {
    answer = Watch.read(watcher)
    if answer is :ok(changes)
        and changes.find_where(change => change.name == "overflow".bytes) is some(at) {
      return :ok(changes[..at] + [Change { id: -1, kind: :events_lost }])
    }

    answer
  }
}

fn main_with_small_queue() -> u8 {
  with Watch = SmallQueue {} { main() }
}

// Notes when a command begins to watch. Each time that it reads reports, a folder that's away takes
// a step back to Work.
type ReturningFolder {}

ReturningFolder is Watch {
  forward add, add_tree, remove, close

  fn open(self) -> Watch.open {
    io.Folder.open_to_edit("box").open_to_write("begun", durable: false).close() catch e {
      panic("{e}")
    }

    Watch.open()
  }

  fn read(self, watcher: Watcher) -> Watch.read {
    answer = Watch.read(watcher)
    for (from, to) in [(".Near", ".Work"), (".Far", ".Near")] {
      _ = io.rename("box/{from}", "box/{to}", durable: false) catch _ {}  // It may not be away.
    }

    answer
  }
}

fn main_with_returning_folder() -> u8 {
  with Watch = ReturningFolder {} { main_with_small_queue() }
}

test "mark, move and expire handle the messages that are picked, and print them" with scenarios {
  with_mailbox(() => {
    fill_inbox()
    expect output_of("mark --from INBOX --if 'From has-address shop@example.com' --set read")
      == "f\n"
    move =
      "move Archive --from INBOX --if read --if 'older-than 0' --unless flagged --unless trashed"
    expect output_of("{move} --dry-run") == "b\nf\n" and output_of("folders") == "INBOX\n"
    expect output_of(move) == "b\nf\n"
    expect output_of("expire INBOX --days 0 --if trashed") == "d\n"
    expect output_of("changes me")
      == "new\ta\tINBOX\t-\nnew\tb\tArchive\tS\nnew\tc\tINBOX\tFS\nnew\te\tINBOX\tFT\nnew\tf\tArchive\tS\n"
  })
}

test "--from leaves a message that's as wanted, and makes no folder if it picks none"
    with scenarios {
  with_mailbox(() => {
    paths: List<Text> = ["cur/a:2,TS", "cur/b:2,S", "new/b", "new/c:2,S"]
    for path in paths { write_file("box/{path}", letter) }
    expect output_of("mark --from INBOX --set read --clear flagged") == ""
    expect output_of("mark --from INBOX --set flagged --dry-run") == "a\nb\nc\n"
    expect output_of("move inbox --from INBOX") == ""
    expect output_of("move Work --from INBOX --if flagged") == ""
    expect run_command("box {each("move Work", "move Play", "mark -s read")} --from Play")
      == CommandResult { exit_code: 1, stderr: "mailfold: no such folder: Play\n" }
    expect stored_files() == paths and output_of("folders") == "INBOX\n"
  })
}

test "ids can't be given with --from, a condition or --dry-run" with scenarios {
  with_mailbox(() => {
    write_file("box/new/a", letter)
    words = each("a --from INBOX", "a --if read", "a --unless read", "a --dry-run", "--if read", "")
    outcome = run_command("box {each("mark --set read", "move Work")} {words}")
    expect outcome.exit_code == 2 and stored_files() == ["new/a"]
  })
}

test "--from marks or moves a message that's renamed first, unless that unpicks it" with scenarios {
  set_time_limit(120s)
  with_mailbox(kernel: :small_queue, () => {
    make_work()
    write_file("box/cur/a:2,", letter)
    (command, changed, renamed_and_changed) = each(
      ("mark --set passed", "cur/a:2,P", "cur/a:2,PS"),
      ("move Work", ".Work/cur/a:2,", ".Work/new/a:2,S"),
    )

    (method, to) = (each(HiddenRename.all), each("new/a:2,S", "new/a:2,F"))
    (outcome, was_first) = race(
      "{command} --from INBOX --unless flagged",
      () => try_hidden_rename(method, "cur/a:2,", to),
    )
    if was_first and to == "new/a:2,F" {
      expect outcome == CommandResult {} and stored_files() == [to]
    } else {
      expect outcome == CommandResult { stdout: "a\n" }
      expect stored_files() == [if was_first { renamed_and_changed } else { changed }]
    }
  })
}

test "--from marks or moves a link that another program makes meanwhile" with scenarios {
  with_mailbox(() => {
    write_file("box/cur/a:2,T", letter)
    (command, place, first, link) = each(
      ("mark --clear trashed", "cur", "a:2,", "a:2,S"),
      ("move Work", ".Work/cur", "a:2,T", "a:2,ST"),
    )

    (outcome, was_linked) =
      race("{command} --from INBOX --if trashed", () => try_linking("cur/a:2,T", "cur/a:2,ST"))
    expect outcome == CommandResult { stdout: "a\n" }
    expect names_in(place).join(" ")
      == if was_linked { [first, link].sorted().join(" ") } else { first }
  })
}

const claim_mail = "mark --from INBOX --unless passed --set passed"

test "of two runs at once that pass mail on, just one prints each id" with scenarios {
  with_mailbox(() => {
    for path in ["new/a", "cur/b:2,S", "new/c", "cur/c:2,S"] { write_file("box/{path}", letter) }
    (outcome, other) = race(claim_mail, () => output_of(claim_mail))
    expect outcome.exit_code == 0 and ids_in(outcome.stdout + other) == "a b c"
    expect stored_files() == ["cur/a:2,P", "cur/b:2,PS", "cur/c:2,P", "cur/c:2,PS"]
  })
}

test "just one run that passes mail on prints each id, in any order of their steps" with scenarios {
  set_time_limit(120s)
  with_mailbox(() => {
    for path in ["new/a", "new/c", "cur/c:2,S"] { write_file("box/{path}", letter) }
    printed = simulate(only: [], () => tasks.map_index(2, _ => output_of(claim_mail)))
    expect ids_in(printed.join("")) == "a c"
    expect stored_files() == ["cur/a:2,P", "cur/c:2,P", "cur/c:2,PS"]
  })
}

test "whatever fails, a picked message isn't lost, and a run that succeeds is durable"
    with scenarios {
  with_mailbox(() => {
    id = output_of("deliver", letter).trim()
    (command, folder, marks) =
      each((claim_mail, "INBOX", "P"), ("move Work --from INBOX", "Work", "-"))
    outcome = simulate(() => run_command("box {command}"))
    scenarios.power_loss()
    expect output_of("show {id}") == letter
    if outcome.exit_code == 0 { expect output_of("list {folder}") == row(id, marks) }
  })
}

// The files in INBOX that none of those commands has handled.
fn unhandled_files() -> List<Text> {
  stored_files().filter(path => not path.starts_with(".") and not path.contains(":2,D"))
}

test "a message's files are handled together, though one is renamed midway" with scenarios {
  set_time_limit(120s)
  with_mailbox(() => {
    write_file("rules", lunch_rule)
    command = each(changing_commands)

    // Expiry needs the marks on both files. For the others, it's enough that each has one.
    (older, younger) = if command is :expire { ("ST", "ST") } else { ("S", "T") }
    write_file("box/cur/a:2,{older}", "")
    wait(48h)
    write_file("box/new/a:2,{younger}", letter)
    wait(1h)
    conditions =
      "--if trashed --if read --unless draft --unless 'older-than 1' --if 'Subject is lunch'"
    outcome = interrupted(
      "{command.on("INBOX")} {conditions}",
      () => _ = try_renaming("cur/a:2,{older}", "cur/a:2,R{older}"),
    )
    expect outcome == CommandResult { stdout: command.stdout } and unhandled_files() == []
  })
}

test "a change of marks midway through a message saves at least the file that it's on"
    with scenarios {
  set_time_limit(120s)
  with_mailbox(() => {
    write_file("rules", lunch_rule)
    for path in ["new/a:2,T", "cur/a:2,ST"] { write_file("box/{path}", letter) }
    wait(1h)
    command = each(changing_commands)
    (outcome, was_first) = race("{command.on("INBOX")} --if trashed --unless replied", () => {
      is_midway = not stored_files().has("new/a:2,T")
      try_renaming("cur/a:2,ST", if is_midway { "cur/a:2,S" } else { "cur/a:2,RST" })
    })

    expect outcome.exit_code == 0
    expect unhandled_files().count(path => path.starts_with("cur/"))
      == if was_first { 1 } else { 0 }
  })
}

test "a change to any of a message's files saves them all, until its turn comes" with scenarios {
  set_time_limit(120s)
  with_mailbox(() => {
    write_file("rules", lunch_rule)
    for path in ["new/a", "new/b", "cur/b:2,S"] { write_file("box/{path}", letter) }
    wait(1h)
    (outcome, was_first) = race("{each(changing_commands).on("INBOX")} --unless replied", () => {
      stored_files().has("new/a") and try_renaming("cur/b:2,S", "cur/b:2,RS")
    })

    expect outcome.exit_code == 0
    expect unhandled_files().join(" ") == if was_first { "cur/b:2,RS new/b" } else { "" }
  })
}

// A plain model of picking, written from the rules and sharing no code with the program.
type Subject = lunch | tea | missing
type Days = Int where 0 <= it <= 2
data ModelFile { ending: Ending, days_old: Days }
data ModelMessage { subject: Subject, in_cur: ModelFile, in_new: ModelFile? }
type Question = flagged | trashed | older(Days) | about_lunch
data Clause { question: Question, is_wanted: Bool }
type Clauses = List<Clause> where it.size <= 3
type Answer = yes | no | refused

fn ModelMessage.files(self) -> List<ModelFile> {
  if @in_new is some(second) { [@in_cur, second] } else { [@in_cur] }
}

fn ModelMessage.is_readable(self) -> Bool {
  @files().all(file => file.ending.once_read is not none)
}

// Returns none if it would be a guess. Each file is an hour older than its whole days.
fn ModelMessage.answers(self, question: Question) -> Bool? {
  if question is :flagged | :trashed and not @is_readable() { return none }
  match question {
    :flagged => @files().any(file => file.ending is :flagged)
    :trashed => @files().any(file => file.ending is :trashed)
    :older(days) => @files().all(file => file.days_old >= days)
    :about_lunch => @subject is :lunch
  }
}

fn ModelMessage.is_picked(self, clauses: [Clause]) -> Answer {
  if clauses.any(clause => @answers(clause.question) == (not clause.is_wanted)) { return :no }
  if clauses.any(clause => @answers(clause.question) is none) { :refused } else { :yes }
}

// Whether the command prints the message.
fn ModelMessage.is_handled(
  self,
  command: FolderCommand,
  clauses: [Clause],
  rule: [Clause],
  days: Days = 1,
) -> Answer {
  picked = @is_picked(clauses)
  if picked is :no { return :no }
  if command is :expire {
    if @answers(:older(days)) == false { return :no }
    if picked is :yes and @files().any(file => file.ending is :flagged) { return :no }
    needs_trashed = clauses.has(Clause { question: :trashed, is_wanted: true })
    if picked is :yes and needs_trashed and @files().any(file => file.ending is not :trashed) {
      return :no
    }
  }

  if picked is :refused { return :refused }
  match command {
    :mark | :expire => if @is_readable() { :yes } else { :refused }
    :file => if @subject is :lunch { @is_picked(rule) } else { :no }
    :move | :list => :yes
  }
}

fn Clause.words(self) -> (Str, Text) {
  condition = match @question {
    :flagged => "flagged"
    :trashed => "trashed"
    :older(days) => "older-than {days}"
    :about_lunch => "Subject contains LUN"
  }

  (if @is_wanted { "if" } else { "unless" }, condition)
}

fn ModelMessage.store(self, id: Str) {
  for at, file in @files() {
    path = "{if at == 0 { "cur" } else { "new" }}/{id}{file.ending.text}"
    write_file("box/{path}", if @subject is :missing { "" } else { letter_about(@subject.name) })
    delivered = FileTime.of(Clock.now() - 24h * file.days_old - 1h)
    on_disk(() => file_details.set_times(in_mailbox(path), delivered, delivered))
  }
}

test "each command picks the messages that the model does" (
  messages: [ModelMessage; 6],
  clauses: Clauses,
  rule: Clauses,
) with scenarios {
  set_time_limit(120s)
  with_mailbox(() => {
    lines = rule.map(clause => "{clause.words().0} {clause.words().1}\n")
    write_file("rules", lunch_rule + lines.join(""))
    options = clauses.map(clause => "--{clause.words().0} '{clause.words().1}'").join(" ")
    command = each(FolderCommand.all)
    line = "box {command.on("INBOX").replace("--days 0", "--days 1")} {options}"

    var handled = List<Text>(), refusals = List<Text>()
    for id, message in messages {
      message.store("{id}")
      answer = message.is_handled(command, clauses, rule)
      if answer is :yes { handled.push("{id}") }
      if answer is :refused { refusals.push(refusal("{id}").trim()) }
    }

    before = stored_files()
    dry_run = run_command(if command is :list { line } else { "{line} --dry-run" })
    expect stored_files() == before and ids_in(dry_run.stdout) == handled.join(" ")
    expect dry_run.stderr.lines().sorted().join("\n") == refusals.join("\n")
    expect dry_run.exit_code == if refusals.is_empty() { 0 } else { 1 }

    expect run_command(line) == dry_run
    if command is :list { return }
    expect unhandled_files() == before.filter(path => not handled.has(path[4..5]))
  })
}

fn ModelMessage.days_old(self) -> Int { min(@in_cur.days_old, (@in_new else @in_cur).days_old) }

test "--keep removes the messages that the model does" (
  messages: [ModelMessage; 8],
  clauses: Clauses,
  days: Days?,
) with scenarios {
  set_time_limit(120s)
  with_mailbox(() => {
    for id, message in messages { message.store("{id}") }
    keep = each(1, 3)
    var removed = List<Text>(), refusals = List<Text>()
    for id, message in messages {
      var newer = 0
      for other_id, other in messages {
        is_newer = (-other.days_old(), other_id) > (-message.days_old(), id)
        if is_newer and other.is_picked(clauses) is :yes { newer += 1 }
      }

      answer: Answer = if message.is_picked(clauses) is :refused {
        :refused
      } else if newer < keep {
        :no
      } else {
        message.is_handled(:expire, clauses, [], days else 0)
      }

      if answer is :yes { removed.push("{id}") }
      if answer is :refused { refusals.push(refusal("{id}").trim()) }
    }

    var command = "box expire INBOX --keep {keep}"
    if days is some(limit) { command.add(" --days {limit}") }
    for clause in clauses { command.add(" --{clause.words().0} '{clause.words().1}'") }

    before = stored_files()
    dry_run = run_command("{command} --dry-run")
    expect stored_files() == before and dry_run.stdout.lines().join(" ") == removed.join(" ")
    expect dry_run.stderr.lines().sorted().join("\n") == refusals.join("\n")
    expect dry_run.exit_code == if refusals.is_empty() { 0 } else { 1 }
    expect run_command(command) == dry_run
    expect stored_files() == before.filter(path => not removed.has(path[4..5]))
  })
}
