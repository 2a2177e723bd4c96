// `file`, which moves messages by rules.
import io
import tasks
import server/scenarios { CommandResult, run_command, write_file }
import ./helpers/commands { ids_in, output_of, refusal, with_mailbox }
import ./helpers/files { in_mailbox, on_disk, stored_files, try_renaming }
import ./helpers/races { interrupted, race }
import ./helpers/samples { fill_inbox, letter, letter_about, lunch_rule }

test "filing moves the messages that match, after a dry run that moves none" with scenarios {
  with_mailbox(() => {
    write_file("rules", "From is boss -> INBOX\n{lunch_rule}")
    write_file("box/cur/a:2,S", letter)
    write_file("box/new/b", "From: boss\nSubject: Lunch\n\n")
    write_file("box/new/c", "Subject: Dinner\n\nLunch\n")
    expect output_of("file rules --dry-run") == "a\tFood\n" and output_of("folders") == "INBOX\n"

    expect output_of("file rules") == "a\tFood\n"
    expect output_of("file rules --from Food") == ""
    expect stored_files() == [".Food/cur/a:2,S", "new/b", "new/c"]
  })
}

test "rules with a mistake move nothing" with scenarios {
  with_mailbox(() => {
    write_file("rules", "{lunch_rule}oops\n")
    write_file("box/new/a", letter)
    stderr = "mailfold: line 2 of the rules: expected HEADER TEST TEXT -> FOLDER\n"
    expect run_command("box file rules") == CommandResult { exit_code: 1, stderr }
    expect stored_files() == ["new/a"]
  })
}

test "a rule finds a subject however it's folded, and however its accents are spelled"
    with scenarios {
  with_mailbox(() => {
    write_file("box/new/a", letter_about("Your invoice for\n\tMarch is ready"))
    write_file("box/new/b", letter_about("Your invoice for\n        March is ready"))
    write_file("box/new/c", letter_about("Your invoice forMarch is ready"))
    write_file("box/new/d", letter_about("Cafe\u{301} at noon"))
    write_file("box/new/e", letter_about("Caf\u{e9} at noon"))
    write_file("box/new/f", letter_about("Cafe at noon"))
    write_file("box/new/g", letter_about("=?utf-8?Q?Weekly=09_report?="))
    write_file(
      "rules",
      """
        Subject contains invoice for March -> Bills
        Subject contains cafe -> Plain
        Subject contains caf\u{e9} -> Food
        Subject is weekly   report -> Reports
        """,
    )

    expect output_of("file rules") == "a\tBills\nb\tBills\nd\tFood\ne\tFood\nf\tPlain\ng\tReports\n"
  })
}

test "file applies its rules and their conditions to the picked messages" with scenarios {
  with_mailbox(() => {
    fill_inbox()
    write_file(
      "rules",
      """
        From has-address shop@example.com -> Bills
          if Subject contains invoice for
          unless flagged
        From has-address shop@example.com -> Offers
        unless read
        From has-address ann@example.com -> Friends
        """,
    )

    expect output_of("file rules --unless trashed") == "a\tFriends\nb\tBills\nf\tOffers\n"
    expect ids_in(output_of("list")) == "c d e"
  })
}

test "file --from lets one of a message's files meet a condition, and another a rule"
    with scenarios {
  with_mailbox(() => {
    write_file("rules", "From has-address boss@x.com -> Work\n{lunch_rule}")
    for (path, from, to, subject) in [
      (".Work/cur/a:2,S", "boss", "me", "Lunch"),
      (".Work/new/b", "ann", "me", "Lunch"),
      (".Work/cur/c:2,S", "ann", "bob", "Lunch"),
      (".Work/new/c", "ann", "me", "Dinner"),
      ("new/d", "ann", "me", "Lunch"),
      (".Work/cur/e:2,T", "ann", "me", "Lunch"),
      (".Work/new/f", "ann", "bob", "Lunch"),
    ] {
      write_file("box/{path}", "To: {to}@x.com\n{letter_about(subject, "{from}@x.com")}")
    }

    conditions = "--unless trashed --if 'To has-address me@x.com'"
    expect output_of("file rules --from Work {conditions} --dry-run") == "b\tFood\nc\tFood\n"
  })
}

test "file handles a message's files together, and refuses marks that it needs and can't read"
    with scenarios {
  with_mailbox(() => {
    write_file("rules", "{lunch_rule}unless flagged\nSubject is tea -> Drink\n")
    for path in ["new/a", "cur/a:2,F", "cur/b:1,", "new/c"] { write_file("box/{path}", letter) }
    write_file("box/cur/c:2,S", "")
    write_file("box/cur/d:1,", letter_about("Tea"))
    expect run_command("box file rules --dry-run --unless read")
      == CommandResult { exit_code: 1, stderr: refusal("b") + refusal("d") }
    expect run_command("box file rules")
      == CommandResult { exit_code: 1, stdout: "c\tFood\nd\tDrink\n", stderr: refusal("b") }
    expect stored_files()
      == [".Drink/cur/d:1,", ".Food/cur/c:2,S", ".Food/new/c", "cur/a:2,F", "cur/b:1,", "new/a"]
  })
}

test "the first rule that matches decides, in a long list of senders" with scenarios {
  with_mailbox(() => {
    junk = List.filled_by(150, at => "From has-address u{at}@spam.example -> Junk\n")
    later = List.filled_by(200, at => "From has-address u{at + 100}@spam.example -> Later\n")
    middle =
      "Subject contains invoice -> Bills\nFrom has-address shop@x.com -> Starred\nif flagged\n"
    end = "From has-address SHOP@x.com -> Shop\nSubject is caf\u{e9} -> Food\n"
    write_file("rules", junk.join("") + middle + later.join("") + end)
    for (path, from, subject) in [
      ("new/a", "U120@spam.example", "Your invoice"),
      ("new/b", "u200@spam.example", "Your invoice"),
      ("new/c", "Ann <ann@x.com>, u299@spam.example", "Offer"),
      ("cur/d:2,F", "shop@x.com", "Offer"),
      ("cur/e:2,S", "shop@x.com", "Offer"),
      ("new/f", `"u1@spam.example" <ann@x.com>`, "Cafe\u{301}"),
      ("new/g", "u300@spam.example", "Offer"),
      ("new/h", "u200@spam.example, u7@spam.example", "Offer"),
    ] {
      write_file("box/{path}", letter_about(subject, from))
    }

    expect output_of("file rules")
      == "a\tJunk\nb\tBills\nc\tLater\nd\tStarred\ne\tShop\nf\tFood\nh\tJunk\n"
  })
}

test "filing keeps a mark that's set meanwhile" with scenarios {
  with_mailbox(() => {
    write_file("rules", lunch_rule)
    write_file("box/new/a", letter)
    outcome = interrupted("file rules", () => _ = output_of("mark a --set flagged"))
    expect outcome == CommandResult { stdout: "a\tFood\n" }
    expect stored_files() == [".Food/cur/a:2,F"]
  })
}

test "filing doesn't take back a message that someone moves meanwhile" with scenarios {
  with_mailbox(() => {
    write_file("rules", lunch_rule)
    write_file("box/new/a", letter)
    expect interrupted("file rules", () => _ = output_of("move Keep a")).exit_code == 0
    expect stored_files() == [".Keep/new/a"]
  })
}

test "filing reports a message whose second file is unlinked meanwhile" with scenarios {
  with_mailbox(() => {
    write_file("rules", lunch_rule)
    write_file("box/new/a", letter)
    write_file("box/cur/a:2,S", letter)
    unlinked = each("new/a", "cur/a:2,S")
    outcome = interrupted("file rules", () => on_disk(() => io.remove(in_mailbox(unlinked))))
    expect outcome == CommandResult { stdout: "a\tFood\n" }
    expect output_of("list") == "" and output_of("show a") == letter
  })
}

test "when two processes file at once, one of them moves each message" with scenarios {
  with_mailbox(() => {
    write_file("rules", lunch_rule)
    for id in ["a", "b"] { write_file("box/new/{id}", letter) }
    printed = simulate(only: [], () => tasks.map_index(2, _ => output_of("file rules")))
    expect printed.join("").lines().sorted() == ["a\tFood", "b\tFood"]
    expect stored_files() == [".Food/new/a", ".Food/new/b"]
  })
}

test "file leaves a message that's flagged first, if it's to be left when flagged" with scenarios {
  with_mailbox(() => {
    (line, option) = each(("unless flagged", ""), ("", "--unless flagged"))
    write_file("rules", lunch_rule + line)
    write_file("box/new/a", letter)
    to = each("cur/a:2,F", "cur/a:2,S")
    (outcome, was_first) = race("file rules {option}", () => try_renaming("new/a", to))
    if was_first and to == "cur/a:2,F" {
      expect outcome == CommandResult {} and stored_files() == [to]
    } else {
      expect outcome == CommandResult { stdout: "a\tFood\n" }
      expect stored_files() == [".Food/{if was_first { to } else { "new/a" }}"]
    }
  })
}
