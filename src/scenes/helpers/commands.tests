// Running commands, and what they print.
import server/scenarios { CommandResult, run_command }
import /src/main { Kernel, with_machine }
import ./files { stored_files }

// Runs a scene on a machine that has an empty mailbox named box.
pub fn with_mailbox(kernel: Kernel = :plain, scene: fn()) {
  with_machine(kernel, () => {
    expect run_command("box init") == CommandResult {}
    scene()
  })
}

// Runs a command that has to succeed, and returns what it prints.
pub fn output_of(command: Str, input: Str = "") -> Text {
  outcome = run_command("box {command}", input: input)
  expect outcome.exit_code == 0 and outcome.stderr == ""
  outcome.stdout
}

// The commands that pick messages in one folder, and what each prints if it changes the message a.
pub table FolderCommand | words: Str                       | stdout: Str {
  list                  | "list FOLDER"                    | ""
  mark                  | "mark --from FOLDER --set draft" | "a\n"
  move                  | "move Play --from FOLDER"        | "a\n"
  file                  | "file rules --from FOLDER"       | "a\tFood\n"
  expire                | "expire FOLDER --days 0"         | "a\n"
}

pub fn FolderCommand.on(self, folder: Str) -> Text { @words.replace("FOLDER", folder) }

pub const changing_commands: List<FolderCommand> = [:mark, :move, :file, :expire]

// The files in INBOX that none of those commands has handled.
pub fn unhandled_files() -> List<Text> {
  stored_files().filter(path => not path.starts_with(".") and not path.contains(":2,D"))
}

// The line that `list` prints for the sample `letter`.
pub fn row(id: Str, marks: Str) -> Text { "{id}\t{marks}\tAnn <ann@example.com>\tLunch\n" }

// What a command says of a message whose marks it can't read.
pub fn refusal(id: Str) -> Text { "mailfold: can't read the marks of message {id}\n" }

// The first column of each line, sorted.
pub fn ids_in(output: Str) -> Text {
  output.lines().map(line => line.cut('\t').0).sorted().join(" ")
}
