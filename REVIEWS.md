# Reviews

## 2027-01-07, at 7365b5c
**No bug found.** All of this was run through the built program, on ext4.

- `expire --keep` and `list` agreed with a separate model on 2,500 generated folders, with ties,
  future dates, up to four files to a message, conditions, `--days`, dry runs, and one run or four at
  once.
- In 60 races, up to three runs of `--keep` met a reader that renamed and flagged mail, by rename or
  by link and unlink. In some, a run was stopped and resumed. Just the newest and the flagged were
  left, and just the rest were printed.
- Trimming 200,000 messages took 10 s or less, alone, four at once, or beside `mark`, `list` and
  `changes`.
- Odd input: huge and malformed numbers, names that aren't UTF-8, 11 charsets, malformed headers and
  addresses, header text in a body, a 500 MB message with no header, pipes and symbolic links, rules
  from a pipe, full or closed output, and the program piped into itself.

Not tried: power cuts, a full mailbox disk, and files that the user may not read.

### For the owner to decide
Each of these was seen. None counts as a bug, since an owner could fairly want it.

1. **Mail dated in the future holds its place among the newest.** With two files dated 2037 in the
   folder, `expire INBOX --keep 2` removed a message that had just been delivered. It would do so
   until 2037, without warning. Should such files be left out of the count?
2. **`--keep N` can leave fewer than N.** During `--keep 2` on 20,000 messages, the two newest were
   moved to another folder. The other 19,998 were still removed, which left none. The ticket and
   NOTES.md allow this, but README.md only warns that more than N may stay.
3. **A `>From ` line after the mbox line hides the whole header.** For a message that begins
   `From ann@x.com …`, `>From ann@x.com …`, `From: ann@x.com`, `list` shows no sender or subject, and
   `expire INBOX --keep 0 --unless 'From has-address ann@x.com'` removes it. One mbox line is skipped,
   but no document says what a malformed header means. Should `expire` spare such mail?
4. **A killed `expire` has removed mail that it hasn't printed.** After a SIGTERM, 2,507 messages
   had gone and 2,000 ids were printed. README.md's Limits give that warning only for `mark` and `move`.
5. **A message with three files may be impossible to move or mark.** With `a:2,S` in the cur of INBOX,
   A and B, `move Trash a` moves two files, says "it already exists" and exits with 1, and so does
   each retry. `mark a --set read` fails likewise on `new/a`, `cur/a:2,` and `cur/a:2,S`. Nothing is
   lost, and a test expects the refusal, but NOTES.md says that all the files are marked or moved.
6. **Trashing by `--from` doesn't settle a half-trashed message.** With `a:2,S` and `a:2,ST`, `list`
   shows it as trashed, `mark --from INBOX --set trashed` leaves it alone, and `expire --if trashed`
   spares it, all in silence. `mark a --set trashed` does settle it.
7. **`changes me | head -1` can use up the whole report.** A report of 5,000 lines fitted in the pipe,
   so it counted as a look, and the other 4,999 weren't reported again. One of 100,000 lines failed,
   and was repeated. `--peek` avoids this.
8. **An id with a tab can't be given back as `list` prints it.** `show` says there's no such message,
   as README.md warns.

## 2027-01-07, second review, at 9fe6d38
**One bug, which is slowness.** All of this was run through the built program, on ext4 or tmpfs.

- Faults: about 10,800 runs of 12 command lines, each with a full disk, a disk error, a refusal or a
  kill injected at a system call. No mail was lost or half stored, and no wrong answer exited with 0.
  Also unreadable and unwritable files and directories, a damaged reader's file, and `deliver` with
  signals, a size limit, and closed, reset or non-blocking input.
- Races: 9,000 runs were stopped at a system call while another process flagged or moved the message,
  by rename or by link and unlink, or overflowed the kernel's queue. A quarter had to link and unlink
  themselves, as on NFS. No rule broke. Nor did one when two or three commands raced on 3,000 messages.
- Power cuts: the traced calls of `file`, `mark`, `move`, `expire` and `deliver`, on 600 folders, were
  replayed with a cut after each sync. None lost a message, and nothing was left unsynced at the end.
- Header tests agreed with known answers on 12,000 folded and encoded headers. Also tried: hostile
  1 MB headers, 1,147 odd ids and folder names, extreme dates, odd rules files, a mailbox reached by a
  link, and clearing tmp, with the files' ages faked.

Not tried: a real power cut, a disk that's really full, and real NFS.

### Bug: `file` takes minutes with a long list of senders
- **Input:** 200,000 messages in INBOX, each with a header such as `From: "Ann Example"
  <ann7@example.com>`, and 1,000 rules from `From has-address u0@spam.example -> Junk` to `u999`. None
  matches. Run `file rules`.
- **Right answer:** nothing moves, in seconds. With one rule it takes 4 s, and the others only ask
  about the same address. A blocklist that long is ordinary, and the tickets use folders that large.
- **What it did:** nothing moved, in 176 s. Mail that stays in INBOX costs that again on each run.
  Other tests grow alike. On 20,000 messages, going from 1 rule to 200 took `To has-address` from 0.4 s
  to 11 s, and `Received contains` from 0.3 s to 17 s.

### For the owner to decide
Each of these was seen. None counts as a bug, since an owner could fairly want it. The first two can
lose data.

1. **A condition with brackets or quotes protects nothing.** `expire INBOX --days 1 --unless 'From
   has-address Ann <ann@x.com>'`, with the sender as `list` prints it, removed Ann's message. So did
   `<ann@x.com>`, and `Subject contains "tax"` for the subject `tax`. Should a `has-address` text that
   can't be an address exit with 2?
2. **`init` adopts a directory that's in use.** Given one that held `tmp/notes.txt`, it succeeded, and
   `expire INBOX --days 30` removed that file once it seemed 37 hours old. Neither that run nor
   `--dry-run` named it. The directory also kept its mode of 0755, so anyone could read delivered mail.
3. **Renaming a folder cuts a command short, with exit 0 and no warning.** When Work was renamed during
   `list Work`, it printed 17,549 of 50,000 messages, and 10,644 when Work was back after 50 ms.
   `move --from` and `expire` also stopped partway. NOTES.md lets a listing omit mail that leaves, but
   also says that it starts over. Should these fail?
4. **`expire` can't make room if no file can be made.** With "disk full" for its empty file in both the
   mailbox's tmp and /tmp, as when a flood of alerts has used up the inodes, it removed nothing and
   exited with 1. Running out of inotify watches is also reported as "the disk is full".
5. **Two slips in a rules file pass in silence.** `Subject contains tax -> Tax # yearly` makes the
   folder `Tax # yearly`. `if From has-address ann@x.com -> Ann` is taken for a condition that never
   holds, and so turns off the rule above it.
6. **`deliver` can exit with 75 after it has delivered.** If its last sync fails, the message stays in
   new, so the sender's retry makes a second one.
