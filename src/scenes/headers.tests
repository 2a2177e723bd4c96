// How headers are read and printed, and how addresses are matched.
import server/scenarios { run_command, wait, write_file }
import ./helpers/commands { output_of, row, with_mailbox }
import ./helpers/files { stored_files }
import ./helpers/samples { letter, letter_about, lunch_rule }

const mbox_line = "From ann@x.com Thu Jan  7 02:00:00 2027"

table MboxLine | text: Str {
  plain        | "From ann@x.com Thu Jan  7 02:00:00 2027"
  quoted       | ">From ann@x.com Thu Jan  7 02:00:00 2027"
  no_sender    | "From "
  quoted_short | ">From -"
}

// How a message may go on, and the sender and subject that it then has.
table Opening  | text: Str                            | columns: Str {
  usual        | "From: ann@x.com\nSubject: One\n\n"  | "ann@x.com\tOne"
  spaced_colon | "From : ann@x.com\nSubject: One\n\n" | "ann@x.com\tOne"
  unfinished   | "Subject: One\nFrom: ann@x.com"      | "ann@x.com\tOne"
  only_a_body  | "\nFrom: ann@x.com\nSubject: One\n"  | "\t"
  nothing      | ""                                   | "\t"
}

test "a listing decodes headers, and keeps each message to one line" with scenarios {
  with_mailbox(() => {
    padding = "X-Padding: {"x".repeat(each(0, 8177, 8178, 8179, 8180, 20_000))}\r\n"
    write_file(
      "box/new/a",
      "{padding}subject: =?utf-8?Q?caf=C3=A9=0A?=\r\n\tnow\r\n\r\nFrom: no\r\n",
    )
    write_file("box/new/b", "From ann@example.com Wed Jan  6 09:00:00 2027\n{letter}")
    write_file("box/new/c", "")
    expect output_of("list") == "a\t-\t\tcafé\u{fffd} now\n{row("b", "-")}c\t-\t\t\n"
  })
}

test "list prints a run of blanks as one space, and accents as they come" with scenarios {
  with_mailbox(() => {
    from = "From: Ann\n\t Lee <ann@example.com>\n"
    write_file("box/new/a", "{from}Subject: Cafe\u{301}  bill for\n        March\n\nHello\n")
    expect output_of("list") == "a\t-\tAnn Lee <ann@example.com>\tCafe\u{301} bill for March\n"
  })
}

test "a forwarded message has a sender, behind its mbox lines" with scenarios {
  with_mailbox(() => {
    forwarded = "{mbox_line}\n>{mbox_line}\nFrom: ann@x.com\nSubject: One\n\nHello\n"
    write_file("box/new/a", forwarded)
    expect output_of("expire INBOX --keep 0 --unless 'From has-address ann@x.com'") == ""
    expect output_of("list") == "a\t-\tann@x.com\tOne\n" and output_of("show a") == forwarded
  })
}

test "no run of mbox lines changes what a command makes of a message" (lines: List<MboxLine>)
    with scenarios {
  with_mailbox(() => {
    (opening, line_end) = (each(Opening.all), each("\n", "\r\n"))
    envelope = lines.map(line => "{line.text}\n").join("").repeat(each(1, 300))
    message = "{envelope}{opening.text}".replace("\n", line_end)
    write_file("box/new/a", message)
    write_file("rules", "From has-address ann@x.com -> Ann")
    is_from_ann = opening.columns.starts_with("ann")
    expect output_of("list") == "a\t-\t{opening.columns}\n" and output_of("show a") == message
    expect output_of("file rules --dry-run") == if is_from_ann { "a\tAnn\n" } else { "" }
    expect output_of("expire INBOX --keep 0 --unless 'From has-address ann@x.com'")
      == if is_from_ann { "" } else { "a\n" }
  })
}

test "a malformed header is read as far as it can be" with scenarios {
  with_mailbox(() => {
    (header, columns, is_from_ann) = each(
      (">>{mbox_line}\nFrom: ann@x.com\nSubject: One", "\t", false),
      (" indented\nFrom: ann@x.com\nSubject: One", "\t", false),
      ("Subject: One\nstray\nFrom: ann@x.com", "ann@x.com\tOne stray", true),
      ("Subject: One\nstray\nFrom: ann@x.com\nstray", "\tOne", false),
      ("From: bob@x.com\nFrom: ann@x.com", "bob@x.com\t", true),
      ("From: Ann <ann@x.com", "Ann <ann@x.com\t", false),
    )

    write_file("box/new/a", "{header}\n\nHello\n")
    expect output_of("list") == "a\t-\t{columns}\n"
    expect (output_of("list --if 'From has-address ann@x.com'") != "") == is_from_ann
  })
}

test "a sender that's copied from list is refused, and not taken for an address" with scenarios {
  with_mailbox(() => {
    write_file("box/cur/a:2,S", letter_about("tax", from: "Ann <ann@x.com>"))
    wait(1h)
    text = each("Ann <ann@x.com>", "<ann@x.com>", `"ann@x.com"`, "@x.com", "ann@x.com, bob@x.com")
    outcome = run_command("box expire INBOX --days 0 --unless 'From has-address {text}'")
    expect stored_files() == ["cur/a:2,S"] and outcome.exit_code == 2 and outcome.stdout == ""
    expect outcome.stderr.contains("one bare address")
  })
}

test "a rule that's taken for a condition with a bad address moves nothing" with scenarios {
  with_mailbox(() => {
    write_file("box/new/a", letter)
    write_file(
      "rules",
      "{lunch_rule}Subject contains tax -> Tax\nif From has-address ann@x.com -> Ann\n",
    )
    outcome = run_command("box file rules")
    expect stored_files() == ["new/a"] and outcome.exit_code == 1 and outcome.stdout == ""
    expect outcome.stderr.contains("line 3") and outcome.stderr.contains("one bare address")
  })
}

test "a local or a quoted address protects its mail" with scenarios {
  with_mailbox(() => {
    write_file("box/new/b", "From: Bob <bob@x.com>\n\n")
    write_file("box/new/c", "From: root (Cron Daemon)\n\n")
    write_file("box/new/d", "From: \"ann lee\"@x.com\n\n")
    spared = `--unless 'From has-address root' --unless 'From has-address "ann lee"@x.com'`
    expect output_of("expire INBOX --keep 0 {spared}") == "b\n"
  })
}

test "an address matches without its needless quotes, and a text that's nobody's matches nothing"
    with scenarios {
  with_mailbox(() => {
    write_file("box/new/a", letter_about("One", from: `"ann"@x.com`))
    expect output_of("list --if 'From has-address ann@x.com'") == "a\t-\t\"ann\"@x.com\tOne\n"
    expect output_of("list --if 'From has-address {each(`"ann"@x.com`, "ann@x.com;")}'") == ""
  })
}
