# Notes

## Open questions
- The spec gives no layout. This uses Maildir, with Maildir++ subfolders, so that other mail
  programs can share the folders.
- Is a message that was filed into another folder "deleted" from the first? Here it isn't: an id
  holds across the whole mailbox, and the message is reported as moved.
- Should expiry spare unread mail? The spec only protects flagged mail, so old unread mail goes.

## Rules that must always hold
1. When two processes set different marks on one message, both get their way.
2. A message is never reported deleted, or left out of a listing, just because it was renamed.
3. Expiry never removes a message that was flagged before the removal, nor one that's too young.
4. A message appears whole or not at all, and once its delivery has succeeded, no crash loses it.
5. Marking and filing keep a message's id and contents, and never overwrite another message.
6. Nothing takes a lock, so a process that's stopped or killed never holds up another.
