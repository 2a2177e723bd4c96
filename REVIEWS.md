# Reviews

## 2027-01-07, at 7365b5c
**No bug found.** All of this was run through the built program, on ext4.

- `expire --keep` and `list` agreed with a separate model on 2,500 generated folders, with ties,
  future dates, up to four files to a message, conditions, `--days`, dry runs, and one run or four at
  once.
- In 60 races, up to three runs of `--keep` met a reader that renamed and flagged mail, by rename or
  by link and unlink. In some, a run was stopped and resumed. Just the newest and the flagged were
  left, and just the rest were printed.
- Trimming 200,000 messages took 10 s or less, alone, four at once, or beside `mark`, `list` and
  `changes`.
- Odd input: huge and malformed numbers, names that aren't UTF-8, 11 charsets, malformed headers and
  addresses, header text in a body, a 500 MB message with no header, pipes and symbolic links, rules
  from a pipe, full or closed output, and the program piped into itself.

Not tried: power cuts, a full mailbox disk, and files that the user may not read.

### For the owner to decide
Each of these was seen. None counts as a bug, since an owner could fairly want it.

1. **Mail dated in the future holds its place among the newest.** With two files dated 2037 in the
   folder, `expire INBOX --keep 2` removed a message that had just been delivered. It would do so
   until 2037, without warning. Should such files be left out of the count?
2. **`--keep N` can leave fewer than N.** During `--keep 2` on 20,000 messages, the two newest were
   moved to another folder. The other 19,998 were still removed, which left none. The ticket and
   NOTES.md allow this, but README.md only warns that more than N may stay.
3. **A `>From ` line after the mbox line hides the whole header.** For a message that begins
   `From ann@x.com …`, `>From ann@x.com …`, `From: ann@x.com`, `list` shows no sender or subject, and
   `expire INBOX --keep 0 --unless 'From has-address ann@x.com'` removes it. One mbox line is skipped,
   but no document says what a malformed header means. Should `expire` spare such mail?
4. **A killed `expire` has removed mail that it hasn't printed.** After a SIGTERM, 2,507 messages
   had gone and 2,000 ids were printed. README.md's Limits give that warning only for `mark` and `move`.
5. **A message with three files may be impossible to move or mark.** With `a:2,S` in the cur of INBOX,
   A and B, `move Trash a` moves two files, says "it already exists" and exits with 1, and so does
   each retry. `mark a --set read` fails likewise on `new/a`, `cur/a:2,` and `cur/a:2,S`. Nothing is
   lost, and a test expects the refusal, but NOTES.md says that all the files are marked or moved.
6. **Trashing by `--from` doesn't settle a half-trashed message.** With `a:2,S` and `a:2,ST`, `list`
   shows it as trashed, `mark --from INBOX --set trashed` leaves it alone, and `expire --if trashed`
   spares it, all in silence. `mark a --set trashed` does settle it.
7. **`changes me | head -1` can use up the whole report.** A report of 5,000 lines fitted in the pipe,
   so it counted as a look, and the other 4,999 weren't reported again. One of 100,000 lines failed,
   and was repeated. `--peek` avoids this.
8. **An id with a tab can't be given back as `list` prints it.** `show` says there's no such message,
   as README.md warns.
