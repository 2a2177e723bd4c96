# Notes

## Rules that must always hold
1. When two processes set different marks on one message, both get their way.
2. A message is never reported deleted, or left out of a listing, just because it was renamed.
3. Expiry never removes a message that was flagged before the removal, nor one that's too young for
   its `--days`, whatever its conditions or its `--keep`.
4. A message appears whole or not at all, and once its delivery has succeeded, no crash loses it.
5. Marking and filing keep a message's id and contents, and never overwrite another message.
6. Nothing takes a lock, so a process that's stopped or killed never holds up another.
7. How a header is folded at its spaces never changes where it's filed.
8. Neither `expire` nor `mark` touches a file whose marks it can't read.
9. No power cut during a move loses the message.
10. A mark that succeeded survives a power cut.
11. If another process changes a message's marks first, so that it's no longer picked, it isn't marked,
    moved or removed. If it has several files, a change midway need only save the file that it's on.
12. A message that stays in the folder, and stays picked, is never missed because it was renamed.
13. No condition guesses at marks that can't be read.
14. `--keep N` only removes a message if that run has picked N newer ones in the folder, whatever is
    renamed or delivered meanwhile.
15. Several runs at once of the same `--keep N`, with nothing else going on, leave just what one run
    would.
16. `expire` spares a message unless each mark that an `--if` names is on all of its files in the
    folder. That's no error, and the message still counts towards N.
17. A `has-address` text that isn't one bare address, as README.md defines that, never lets a command
    change anything.
18. `init` never makes a mailbox of a directory that holds other files and no `cur`.
19. Several runs of `init` at once on a new path all succeed, even as deliveries begin.
20. No command skips messages because their folder was renamed, and then exits with 0.

## Other rules
- The layout is Maildir, with Maildir++ subfolders, so that other mail programs can share the folders.
- An id holds across the whole mailbox, so a message that's filed is reported as moved, not deleted.
- A message that enters or leaves the folders during a listing may be in it or not. If `changes`
  misses that, its next run reports it.
- A message's age is its file's modification time, and not its Date header. A day is 24 hours.
- Old unread mail expires. A message with an old file and a young one is spared until both are old.
- `expire` prints an id once it has removed one of its files and the folder has none left. A copy in
  another folder is left alone.
- `expire` also removes files that have lain unchanged for 36 hours in its folder's tmp or INBOX's,
  whatever their names or its conditions.
- `deliver`, `move` and `file` make a folder that's missing, but may fail if it's then renamed or
  removed. Only `init` makes a mailbox.
- A new mailbox's top directory has mode 0700, and what's inside follows the umask.
- For `init`, a symbolic link isn't a directory, and a hidden file or an empty `lost+found` counts as
  another file.
- `deliver` stores any bytes, even none. It succeeds once they're durable, even if it can't print the id.
- `mark` moves a message from new to cur, and keeps letters that it doesn't know. A move keeps it in
  new or cur. `changes` doesn't report a step from new to cur by itself.
- `changes` reports a message that was both moved and marked once, as moved. A reader's first look
  reports everything as new.
- `changes` keeps no journal. After a crash, or two runs at once for one reader, a change may be
  repeated, and one that undoes it before the next look may go unreported.
- `changes` prints one line for a message with several files, with the folder and marks of one that
  changed, or else of one that's left. If it has gained or lost a folder, it counts as moved.
- A reader's last look is in the file `mailfold-reader.NAME`, at the top of the mailbox.
- Files with the same id are one message, as after a copy or a rename that was cut short. It's listed
  once, and all of them are marked or moved. If a copy already has the name that's wanted in cur,
  the other takes that name in new, and vice versa.
- `mark` and `move` look again after their renames, and also handle a link or a copy that has appeared.
  One that appears after that look is left as it is. `file` leaves such a link for its next run.
  If a folder has several files for a message, `list` shows every mark that's on any of them.
- One file that's flagged, too young, among the newest or without a mark that an `--if` names protects
  all of the message's files in its folder. They're removed one by one, so a change, a link or a copy
  that's made during `expire` may only save the file that it's on.
- `--keep` reports a message that `list` would report and not print, even if `--days` would spare it,
  and neither counts nor removes it. `--keep 0` counts nothing, so it reports only what `--days` would.
- If two messages have the same time and ids that print alike, `--keep` spares one that removing its
  files one by one could lift among the newest.
- `--keep` counts once, before it removes anything. A message that arrives or becomes picked after
  that is left for the next run, and one that was counted still counts if it then leaves.
- If a link or a copy whose marks can't be read appears during `mark` or `expire`, the message's other
  files may have been changed by the time that it's refused.
- Names in new and cur that start with a dot aren't messages. A symbolic link isn't a folder, and one
  that stands for a message isn't followed.
- If a folder can't be read, a command that covers the whole mailbox fails, and doesn't guess.
- A new or cur that's a symbolic link, a pipe or an unreadable directory fails each command that lists
  its messages, and the error names it. `folders` reads no mail, and still prints that folder.
- In a dot directory, a plain file called new or cur counts as missing when mail or folders are read,
  and is left alone. Putting mail into that folder fails, as does `mark` if its cur is the file.
- If the mailbox's path stops leading to it, a command either goes on with the mailbox that it opened,
  or fails.
- A listing starts over if the kernel drops reports, and one of the whole mailbox does if a folder is
  renamed. After 100 restarts in a row, or 1,000 rounds of finding yet another new folder, the command
  fails.
- Renaming a folder's new or cur counts as renaming the folder. Emptying and removing it doesn't.
- A command on one folder may fail for a rename that came too late to make it skip anything. To
  `expire`, the renamed folder has no files left, so it prints a message that it had partly removed.
- A listing briefly makes empty files in the mailbox's tmp, or else in $TMPDIR or /tmp. If the user
  has no inotify instance free, it waits for up to 10 seconds and then fails.
- A rules file with a mistake moves nothing. A rule that names the folder being filed keeps the message there.
- In a `has-address` text, a line break counts as a blank. A double quote that's never closed quotes
  nothing, and inside quotes a backslash escapes the next character.
- In a rule, ß matches ss, except in an address. `contains` doesn't match a bare letter to an accented
  one, unless Unicode has no single character for the two, as with q and an acute accent.
- INBOX may be written in any case. So a subfolder such as `.Inbox` is shown with its dot, and can't
  be named in a command.
- Control characters in ids and headers are printed as U+FFFD, as are an id's bytes that aren't UTF-8.
  Ids have no escapes.
- `list` prints each run of spaces and tabs in From and Subject as one space, and accents as they come.
- A name with a second colon has marks that can't be read. If a reader was once told of letters in
  such a name, `changes` reports it once more, as marked, with none.
- Ages are measured from when the command started.
- `mark --from` leaves a message alone if its files have the wanted marks between them, even in new.
- `mark --from` and `move --from` print an id if they changed any of its files, even if another failed.
- If a file is renamed midway through a message, the files that were already handled still count, as
  they were. But a mark that the renamed file has lost is gone, and a new link is judged without them.
- For `expire`, `--days` is one of the ages that can rule out a message whose marks can't be read,
  unless `--keep` needs those marks for its count. If a condition names a mark, a flag on another of
  its files doesn't stop the refusal.
- A line of a rules file that's a whole rule is one, even if its header is called `if` or `unless`.
- A header test holds if it holds for any of a message's files.
- `file` picks before it tries rules, so it may refuse a message that no rule would match.
- `list` sorts a message by its youngest file, and those of the same time by the lines that it prints.
