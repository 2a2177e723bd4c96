// What each command picks, compared with a plain model on generated mail.
import file_details
import system { FileTime }
import server/scenarios { run_command, write_file }
import ./helpers/commands { FolderCommand, ids_in, refusal, unhandled_files, with_mailbox }
import ./helpers/files { in_mailbox, on_disk, stored_files }
import ./helpers/samples { Ending, letter_about, lunch_rule }

// A plain model of picking, written from the rules and sharing no code with the program.
type Subject = lunch | tea | missing
type Days = Int where 0 <= it <= 2
data ModelFile { ending: Ending, days_old: Days }
data ModelMessage { subject: Subject, in_cur: ModelFile, in_new: ModelFile? }
type Question = flagged | trashed | older(Days) | about_lunch
data Clause { question: Question, is_wanted: Bool }
type Clauses = List<Clause> where it.size <= 3
type Answer = yes | no | refused

fn Clause.words(self) -> (Str, Text) {
  condition = match @question {
    :flagged => "flagged"
    :trashed => "trashed"
    :older(days) => "older-than {days}"
    :about_lunch => "Subject contains LUN"
  }

  (if @is_wanted { "if" } else { "unless" }, condition)
}

fn ModelMessage.files(self) -> List<ModelFile> {
  if @in_new is some(second) { [@in_cur, second] } else { [@in_cur] }
}

fn ModelMessage.is_readable(self) -> Bool {
  @files().all(file => file.ending.once_read is not none)
}

// Returns none if it would be a guess. Each file is an hour older than its whole days.
fn ModelMessage.answers(self, question: Question) -> Bool? {
  if question is :flagged | :trashed and not @is_readable() { return none }
  match question {
    :flagged => @files().any(file => file.ending is :flagged)
    :trashed => @files().any(file => file.ending is :trashed)
    :older(days) => @files().all(file => file.days_old >= days)
    :about_lunch => @subject is :lunch
  }
}

fn ModelMessage.is_picked(self, clauses: [Clause]) -> Answer {
  if clauses.any(clause => @answers(clause.question) == (not clause.is_wanted)) { return :no }
  if clauses.any(clause => @answers(clause.question) is none) { :refused } else { :yes }
}

// Whether the command prints the message.
fn ModelMessage.is_handled(
  self,
  command: FolderCommand,
  clauses: [Clause],
  rule: [Clause],
  days: Days = 1,
) -> Answer {
  picked = @is_picked(clauses)
  if picked is :no { return :no }
  if command is :expire {
    if @answers(:older(days)) == false { return :no }
    if picked is :yes and @files().any(file => file.ending is :flagged) { return :no }
    needs_trashed = clauses.has(Clause { question: :trashed, is_wanted: true })
    if picked is :yes and needs_trashed and @files().any(file => file.ending is not :trashed) {
      return :no
    }
  }

  if picked is :refused { return :refused }
  match command {
    :mark | :expire => if @is_readable() { :yes } else { :refused }
    :file => if @subject is :lunch { @is_picked(rule) } else { :no }
    :move | :list => :yes
  }
}

fn ModelMessage.store(self, id: Str) {
  for at, file in @files() {
    path = "{if at == 0 { "cur" } else { "new" }}/{id}{file.ending.text}"
    write_file("box/{path}", if @subject is :missing { "" } else { letter_about(@subject.name) })
    delivered = FileTime.of(Clock.now() - 24h * file.days_old - 1h)
    on_disk(() => file_details.set_times(in_mailbox(path), delivered, delivered))
  }
}

fn ModelMessage.days_old(self) -> Int { min(@in_cur.days_old, (@in_new else @in_cur).days_old) }

test "each command picks the messages that the model does" (
  messages: [ModelMessage; 6],
  clauses: Clauses,
  rule: Clauses,
) with scenarios {
  set_time_limit(120s)
  with_mailbox(() => {
    lines = rule.map(clause => "{clause.words().0} {clause.words().1}\n")
    write_file("rules", lunch_rule + lines.join(""))
    options = clauses.map(clause => "--{clause.words().0} '{clause.words().1}'").join(" ")
    command = each(FolderCommand.all)
    line = "box {command.on("INBOX").replace("--days 0", "--days 1")} {options}"

    var handled = List<Text>(), refusals = List<Text>()
    for id, message in messages {
      message.store("{id}")
      answer = message.is_handled(command, clauses, rule)
      if answer is :yes { handled.push("{id}") }
      if answer is :refused { refusals.push(refusal("{id}").trim()) }
    }

    before = stored_files()
    dry_run = run_command(if command is :list { line } else { "{line} --dry-run" })
    expect stored_files() == before and ids_in(dry_run.stdout) == handled.join(" ")
    expect dry_run.stderr.lines().sorted().join("\n") == refusals.join("\n")
    expect dry_run.exit_code == if refusals.is_empty() { 0 } else { 1 }

    expect run_command(line) == dry_run
    if command is :list { return }
    expect unhandled_files() == before.filter(path => not handled.has(path[4..5]))
  })
}

test "--keep removes the messages that the model does" (
  messages: [ModelMessage; 8],
  clauses: Clauses,
  days: Days?,
) with scenarios {
  set_time_limit(120s)
  with_mailbox(() => {
    for id, message in messages { message.store("{id}") }
    keep = each(1, 3)
    var removed = List<Text>(), refusals = List<Text>()
    for id, message in messages {
      var newer = 0
      for other_id, other in messages {
        is_newer = (-other.days_old(), other_id) > (-message.days_old(), id)
        if is_newer and other.is_picked(clauses) is :yes { newer += 1 }
      }

      answer: Answer = if message.is_picked(clauses) is :refused {
        :refused
      } else if newer < keep {
        :no
      } else {
        message.is_handled(:expire, clauses, [], days else 0)
      }

      if answer is :yes { removed.push("{id}") }
      if answer is :refused { refusals.push(refusal("{id}").trim()) }
    }

    var command = "box expire INBOX --keep {keep}"
    if days is some(limit) { command.add(" --days {limit}") }
    for clause in clauses { command.add(" --{clause.words().0} '{clause.words().1}'") }

    before = stored_files()
    dry_run = run_command("{command} --dry-run")
    expect stored_files() == before and dry_run.stdout.lines().join(" ") == removed.join(" ")
    expect dry_run.stderr.lines().sorted().join("\n") == refusals.join("\n")
    expect dry_run.exit_code == if refusals.is_empty() { 0 } else { 1 }
    expect run_command(command) == dry_run
    expect stored_files() == before.filter(path => not removed.has(path[4..5]))
  })
}
