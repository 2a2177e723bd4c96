// mailfold MAILBOX COMMAND
//
// Reads the command line, runs the command, and turns its outcome into an exit code.
import cli
import io
import system { Disk, Fs }
import unix { FileControl }
import ./bulk { Action, Job }
import ./chasing
import ./conditions { Condition, Conditions }
import ./coverage { Coverage }
import ./expiry { Expiry }
import ./feed { Feed }
import ./filing
import ./folders { Folder, FolderName }
import ./mailbox { Mailbox }
import ./marking
import ./names { Id, Mark, MarkChange }
import ./problems { Problems }
import ./readers { ReaderName }
import ./reading
import ./rules
import ./view { View }

// No command takes a lock.
claim never uses FileControl.flock
claim never uses Disk.lock

// A message is only ever removed by `remove_message`, which refuses one that may be flagged. The
// other two remove drafts and markers, which are never in new or cur.
claim never uses Fs.remove except [Mailbox.remove_message, Mailbox.discard_draft, Feed.drop_marker]
claim never uses Mailbox.remove_message except [expiry.expire_files]

// Nobody is told that there's no such message unless the whole mailbox has been listed.
claim before Problems.report_unknown(_, _) {
  last View.open(_, scope) returned _ and scope is :whole_mailbox
}

// Only a chase drops a name from a listing without the kernel's word, and it then catches up.
claim never uses View.forget except [chasing.chase_all]

// Nothing is renamed over another file, except for a reader's snapshot.
claim never uses io.Folder.rename except [Mailbox.replace_file]
claim never uses io.rename

// A directory is only synced while it's held open. Its path may lead to another by then, or to
// none, and then a sync does nothing and succeeds.
claim before io.Folder.sync(_, path) { path == "" }

// Delivers, lists, marks, files and expires mail in a Maildir that others are using too.
data Options { mailbox: cli.File, command: Command }

type Command =
  | init              // make a mailbox
  | deliver(Deliver)  // store the message on standard input, and print its id
  // print a line for each message in a folder, or in INBOX
  | list(folder: FolderName?, Picking, Listing)
  | show(id: Text)                               // print a message
  | mark(Messages, Marks, Picking)               // set and clear marks
  | move(folder: FolderName, Messages, Picking)  // move messages to a folder
  // move messages by header rules, and print where each went
  | file(rules: cli.File, Filing, Picking)
  // remove old messages, or all but the newest, unless they're flagged, and print their ids
  | expire(folder: FolderName, Expire, Picking)
  | changes(reader: ReaderName, Changes)  // print what has changed since this reader last asked
  | folders                               // print the names of the folders

data Deliver {
  to: FolderName = "INBOX",  // the folder to put it in
}

data Picking {
  wanted: List<Condition>,  // only pick it if this holds: a mark, older-than N, or HEADER TEST TEXT
  unwanted: List<Condition>,  // don't pick it if this holds
}

data Listing {
  dates: Bool,  // add a column with the time of delivery
}

data Messages {
  ids: List<Text>,
  from: FolderName?,  // in place of ids, take the messages that are picked in this folder
  dry_run: Bool,      // only print what would be changed
}
  where ids.is_empty() == (from is not none), "give either ids or --from",
    ids.is_empty() or not dry_run, "--dry-run can't be used with ids"

data Marks {
  set: List<Mark>,    // a mark to set
  clear: List<Mark>,  // a mark to clear
}
  where set.size + clear.size > 0, "--set or --clear is needed",
    not set.any(mark => clear.has(mark)), "a mark can't be both set and cleared"

data Filing {
  from: FolderName = "INBOX",  // the folder to file
  dry_run: Bool,               // only print what would be moved
}

data Expire {
  days: Size?,          // only remove what was delivered more than this many days ago
  keep: MessageCount?,  // keep this many of the newest messages that are picked
  dry_run: Bool,        // only print what would be removed
} where days is not none or keep is not none, "--days or --keep is needed"

type MessageCount { value: Size }

MessageCount is Shown {
  fn text(self) -> Text { "{@value}" }
}

MessageCount is FromText {
  misfit = "has to be a whole number"

  // No folder has more messages than a Size can count, so all larger numbers mean the same.
  fn read(text: Str) -> MessageCount? {
    if text.is_empty() or not text.bytes.all(byte => byte.is_digit()) { return none }
    value = if text.to_int() is some(number) { Size.of(number) } else { none }
    MessageCount { value: value else Size.largest() }
  }
}

data Changes {
  peek: Bool,  // don't count this as a look
}

Options is cli.Cli { mailbox as "MAILBOX", command as "COMMAND" }
Deliver is cli.Cli { to as "--to FOLDER" }
Picking is cli.Cli { wanted as "--if CONDITION", unwanted as "--unless CONDITION" }

Messages is cli.Cli {
  ids as "ID", from as "--from FOLDER", dry_run as "-n --dry-run"
}

Marks is cli.Cli { set as "-s --set", clear as "-c --clear" }
Filing is cli.Cli { from as "--from FOLDER", dry_run as "-n --dry-run" }
Expire is cli.Cli { keep as "--keep N", dry_run as "-n --dry-run" }

// EX_TEMPFAIL, which tells a mail server to keep the message and try again.
const try_again_later: u8 = 75

fn deliver(mail: Mailbox, folder: Folder) {
  id = mail.deliver(folder, file => {
    while io.read_stdin_chunk() is some(chunk) { file.add(chunk) }
  })

  // The message is safe, and a failure now would make the sender deliver it twice.
  io.write_stdout("{id}\n") catch failure {
    system.ignore_failure(failure, "mailfold: delivered {id}, but couldn't print its id")
  }
}

fn raw_ids(ids: [Text]) -> List<Id> { ids.map(id => system.raw_name_bytes(id)) }

fn Marks.change(self) -> MarkChange {
  MarkChange { set: @set.map(mark => mark.letter), clear: @clear.map(mark => mark.letter) }
}

fn Picking.conditions(self) -> Conditions { Conditions { wanted: @wanted, unwanted: @unwanted } }

fn Command.has_ids_and_conditions(self) -> Bool {
  match self {
    :mark(messages, _, picking) | :move(_, messages, picking) => {
      not messages.ids.is_empty() and picking.wanted.size + picking.unwanted.size > 0
    }
    else => false
  }
}

fn mark_or_move(
  mail: Mailbox,
  action: Action,
  messages: Messages,
  picking: Picking,
  edit problems: Problems,
) {
  if messages.from is some(source) {
    job = Job {
      action,
      conditions: picking.conditions(),
      now: Clock.now(),
      is_dry_run: messages.dry_run,
    }

    return bulk.change_picked(mail, Folder.named(source), job, edit problems)
  }

  match action {
    :mark(change) => marking.mark(mail, raw_ids(messages.ids), change, edit problems)
    :move(target) => filing.move(mail, raw_ids(messages.ids), target, edit problems)
  }
}

fn run(path: Path, command: Command, edit problems: Problems) {
  // No command on one folder succeeds unless, after its last look, it has checked for a rename.
  claim if succeeds {
    (every View.open(_, scope) returned _ { scope is :whole_mailbox })
      or after View.catch_up returned _ { Coverage.check_not_renamed returned _ }
  }

  if command is :init { mailbox.create(path) }
  mail = mailbox.open(path)
  match command {
    :init => {}
    :deliver(options) => deliver(mail, Folder.named(options.to))
    :list(name, picking, options) => {
      folder = Folder.named(name else "INBOX")
      reading.list(mail, folder, picking.conditions(), options.dates, edit problems)
    }
    :show(id) => reading.show(mail, system.raw_name_bytes(id), edit problems)
    :mark(messages, marks, picking) => {
      mark_or_move(mail, :mark(marks.change()), messages, picking, edit problems)
    }
    :move(folder, messages, picking) => {
      mark_or_move(mail, :move(Folder.named(folder)), messages, picking, edit problems)
    }
    :file(file, options, picking) => {
      parsed = rules.parse(io.read_text(file.path()))
      (source, conditions) = (Folder.named(options.from), picking.conditions())
      filing.file_by_rules(mail, source, conditions, parsed, options.dry_run, edit problems)
    }
    :expire(folder, options, picking) => {
      limit = Expiry {
        days: options.days,
        keep: options.keep?.value else 0,
        conditions: picking.conditions(),
        now: Clock.now(),
        is_dry_run: options.dry_run,
      }

      expiry.expire(mail, Folder.named(folder), limit, edit problems)
    }
    :changes(reader, options) => readers.report_changes(mail, reader, options.peek)
    :folders => reading.list_folders(mail)
  }
}

fn main() -> u8 {
  options = cli.read<Options>("mailfold") catch e { return cli.report(e) }
  if options.command.has_ids_and_conditions() {
    return cli.report(cli.invalid("mailfold", "--if and --unless can't be used with ids"))
  }

  var problems = Problems.new()
  run(options.mailbox.path(), options.command, edit problems) catch failure {
    code: u8 = if options.command is :deliver(_) { try_again_later } else { 1 }
    return io.report(code, "mailfold: {failure}")
  }

  if problems.any_reported { 1 } else { 0 }
}
