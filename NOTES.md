# Notes

## Rules that must always hold
1. When two processes set different marks on one message, both get their way.
2. A message is never reported deleted, or left out of a listing, just because it was renamed, and one
   that stays in the folder and stays picked is never missed. No command skips messages because their
   folder was renamed, and then exits with 0.
3. Whatever its conditions or its `--keep`, `expire` never removes a message that was flagged before
   the removal, or that's too young for its `--days`. It also spares a message unless each mark that an
   `--if` names is on all of its files in the folder. That's no error, and it still counts towards N.
4. `--keep N` only removes a message if that run has picked N newer ones in the folder, whatever is
   renamed or delivered meanwhile. Several runs at once of the same `--keep N`, with nothing else
   going on, leave just what one run would.
5. If another process changes a message's marks first, so that it's no longer picked, it isn't marked,
   moved or removed. If it has several files, a change midway need only save the file that it's on.
6. Neither `expire` nor `mark` touches a file whose marks it can't read, and no condition guesses at
   them.
7. A message appears whole or not at all. No crash or power cut undoes a delivery or a mark that has
   succeeded, or loses a message that's being moved.
8. Marking and filing keep a message's id and contents, and never overwrite another message.
9. Nothing takes a lock, so a process that's stopped or killed never holds up another.
10. How a header is folded at its spaces never changes where it's filed.
11. A `has-address` text that isn't one bare address, as README.md defines that, never lets a command
    change anything.
12. `init` never makes a mailbox of a directory that holds other files and no `cur`. Several runs of it
    at once on a new path all succeed, even as deliveries begin.

## Other rules
These are the ones that neither SPEC.md nor README.md gives.

### Mailboxes and folders
- Only `init` makes a mailbox. A new one's top directory has mode 0700, and what's inside follows the
  umask. For `init`, a symbolic link isn't a directory, and a hidden file or an empty `lost+found`
  counts as another file.
- `deliver`, `move` and `file` make a folder that's missing, but may fail if it's then renamed or
  removed.
- INBOX may be written in any case. So a subfolder such as `.Inbox` is shown with its dot, and can't
  be named in a command.
- Names in new and cur that start with a dot aren't messages. A symbolic link isn't a folder, and one
  that stands for a message isn't followed.
- A new or cur that's a symbolic link, a pipe or an unreadable directory fails each command that lists
  its messages, and the error names it. Any folder that can't be read fails a command that covers the
  whole mailbox. `folders` reads no mail, and still prints a folder with such a new or cur.
- In a dot directory, a plain file called new or cur counts as missing when mail or folders are read,
  and is left alone. Putting mail into that folder fails, as does `mark` if its cur is the file.

### Listings
- A message that enters or leaves the folders during a listing may be in it or not. If `changes`
  misses that, its next run reports it.
- A listing starts over if the kernel drops reports, and one of the whole mailbox does if a folder is
  renamed. After 100 restarts in a row, or 1,000 rounds of finding yet another new folder, the command
  fails. If the user has no inotify instance free, it waits for up to 10 seconds and then fails.
- Renaming a folder's new or cur counts as renaming the folder. Emptying and removing it doesn't. A
  command on one folder may fail for a rename that came too late to make it skip anything.
- If the mailbox's path stops leading to it, a command either goes on with the mailbox that it opened,
  or fails.

### `deliver`, `list` and `changes`
- `deliver` stores any bytes, even none. It succeeds once they're durable, even if it can't print the id.
- `list` prints a message with several files once, with every mark that's on any of them in the folder.
  It sorts a message by its youngest file, and those of the same time by the lines that it prints.
- In From and Subject, `list` prints each run of spaces and tabs as one space, and a control character
  as U+FFFD.
- A reader's last look is in the file `mailfold-reader.NAME`, at the top of the mailbox. Its first look
  reports everything as new.
- `changes` prints one line for a message. It says moved if the message has gained or lost a folder,
  even if it was marked too. Of several files, it gives the folder and marks of one that changed, or
  else of one that's left. It doesn't report a step from new to cur by itself.
- If a reader's last look has letters for a name whose marks can't be read, `changes` reports that
  message once as marked, with none.

### `mark` and `move`
- `mark` moves a message from new to cur, and keeps letters that it doesn't know. A move keeps it in
  new or cur. If a copy already has the name that's wanted in cur, the file takes that name in new,
  and vice versa.
- Given an id, they change all of the message's files, in every folder.
- They look again after their renames, and also handle a link or a copy that has appeared. One that
  appears after that look is left as it is. `file` leaves such a link for its next run.
- `mark --from` leaves a message alone if its files have the wanted marks between them, even in new.
- With `--from`, they print an id if they changed any of its files, even if another failed.

### Conditions and rules
- A message's age is its file's modification time, and not its Date header. A day is 24 hours, and
  ages are measured from when the command started.
- A header test holds if it holds for any of a message's files.
- If a file is renamed midway through a message, the files that were already handled still count, as
  they were. But a mark that the renamed file has lost is gone, and a new link is judged without them.
- A rules file with a mistake moves nothing. A rule that names the folder being filed keeps the message
  there.
- In a `has-address` text, a line break counts as a blank. A double quote that's never closed quotes
  nothing, and inside quotes a backslash escapes the next character.
- In a test, ß matches ss, except in an address. `contains` doesn't match a bare letter to an accented
  one, unless Unicode has no single character for the two, as with q and an acute accent.

### `expire`
- Old mail expires whether or not it has been read. A copy in another folder is left alone.
- One file that's flagged, too young or among the newest protects all of the message's files in its
  folder. They're removed one by one, so a change, a link or a copy that's made during `expire` may
  only save the file that it's on.
- It prints an id once it has removed one of its files and the folder has none left. A folder that has
  been renamed counts as having none, so a message that was partly removed is then printed.
- It also removes files that have lain unchanged for 36 hours in its folder's tmp or INBOX's, whatever
  their names or its conditions.
- `--keep` counts once, before it removes anything. A message that arrives or becomes picked after
  that is left for the next run.
- `--keep` reports a message that `list` would report and not print, even if `--days` would spare it,
  and neither counts nor removes it. `--keep 0` counts nothing, so it reports only what `--days` would.
- If two messages have the same time and ids that print alike, `--keep` spares one that removing its
  files one by one could lift among the newest.

### Marks that can't be read
- If a link or a copy with such marks appears during `mark` or `expire`, the message's other files may
  have been changed by the time that it's refused.
- For `expire`, `--days` is one of the ages that can rule out such a message, unless `--keep` needs its
  marks for the count. If a condition names a mark, a flag on another of its files doesn't stop the
  refusal.
- `file` picks before it tries rules, so it may refuse a message that no rule would match.
