# Notes

## Open questions
- Does rule 17 cover files that are moved or copied into a run's own folder at the very moment that
  it writes, or a copy of its store that's made of hard links? Neither heeds the lock. A run checks
  its files before it writes, which leaves that moment open, and it treats hard links as one store.
- If one transaction renames a row from `@a` to `@b` and then to `@c`, is `@b` a former key too? The
  ticket doesn't say. Nobody else ever saw it on that row, so only what was read under `@a` follows.

## Rules that must always hold
1. I can always roll back, to my start or to any savepoint, and every row returns to its original
   page and row number, whatever the others have done meanwhile.
2. After a kill or a power cut, all that was reported as committed is there, and nothing is left of
   a transaction that hadn't asked to commit. A commit is never kept in part.
3. A page refuses me only when the room is occupied or reserved for someone else's undo, and I'm
   told why. I can reuse what I freed myself.
4. A page's used, reserved and free bytes add up to its size, and none of them is negative.
5. Nobody sees or overwrites my changes before I commit them.
6. A statement that is refused changes nothing.
7. A page or a log record that's damaged, or a page from another time than the log, is reported, and
   is never shown as rows.
8. A row that has moved is found by its own number, and its text is never left behind without it.
9. If I read a row and then update or delete it, I never overwrite a committed text other than the
   one that I last read.
10. I'm refused for a changed row only when its committed text really differs from a read of mine
    that counts for it. Reading the row again replaces them all.
11. My reading a row never stops anyone else from changing it, committing or rolling back.
12. No two rows that I see, and no two committed rows, ever share a key, whatever commits, rolls
    back or is killed.
13. My rollbacks always bring every row back with its key.
14. I'm refused a key only when I see a row with it, or another open transaction has it or could
    need it back.
15. A rename never changes a row's number or its text, or any other row.
16. Once my rename is committed, the row has just its new key, in this run and in later ones.
17. A run never changes any store but the one that it opened.
18. Another's rename never lets through an update or a delete that would have been refused as
    changed under the row's former key.
19. My rename by number never takes a committed text other than the one that I last read there.

## Other rules
- Interleaved scripts are one script whose lines name their transactions, so the author chooses the
  order and a run can be repeated exactly.
- Room is held back only for a transaction's start and the savepoints that it still has. A size that
  a row passed through between those points is not held back.
- A row that outgrows its page is kept elsewhere under the same number, by a forward in its slot.
- A row that another open transaction has changed is refused at once. Nothing waits, so there are no
  deadlocks.
- Only a `read` or a `list` that gives the committed row counts as reading it, even while another
  transaction holds that row. A read of the transaction's own change, a refused read, `rows` and
  `pages` neither count nor cancel an earlier read.
- A row that a transaction has renamed, and hasn't inserted or updated, still has its committed
  text. Reading it counts as reading the committed row. An update or a delete by its new key is
  checked under the name that the first of those renames gave. A rename doesn't count as a read.
  An update that has been rolled back is left out of this.
- A read of a keyed row counts under both its number and its key. An update or a delete is checked
  only under the one that it gives, even if the key is now on another number.
- A row's former key is the one that it had before the first of a transaction's renames that stand
  at its commit. That may be the key that the same transaction inserted it with. If the renamer
  deletes the row and inserts another under the new key, that one is taken for it.
- A rename replaces no read under its new key if nothing counted as read under the former one.
- What a transaction has read lasts until it ends, whatever savepoints it rolls back to or releases.
  A later transaction of the same name starts with nothing read.
- A row that the transaction hasn't read, or that it holds because it has inserted or updated it, is
  never refused as changed. That's so whether it was changed by its number or by its key.
- An update or a delete gets the first of these refusals that applies: there is no row, it's held,
  it has changed since it was read, the text is too large.
- An insert gets the first of these: there is no such page, its transaction sees a row with that
  key, another open transaction has that key or would after a rollback, the row is too large.
- A rename gets the first of these: there is no row, it's held, it's named by number and has changed
  since it was read, its transaction sees a row with the new key, another has that key or would
  after a rollback, the row is too large, its own page lacks room for the key.
- A deleted row's key, or a renamed row's old one, can be used again: at once by the transaction
  that gave it up, and by others once no rollback could bring it back.
- A word is taken for a key if it starts with `@`. A listing's prefix is `@` alone or a whole key,
  and anything else there is a mistake in the script.
- A refused statement leaves its transaction open, and the script goes on. A line that can't be read
  stops the script, and only what was committed before it stays.
- Transactions that are open when a script ends are rolled back.
- An insert that names no page goes to one where its transaction has a reserve, if it fits there,
  and otherwise asks the last page. If the page that's asked refuses, the row goes to the page with
  the least room that will take it, starting with those where the transaction has a reserve. A page
  is added only if none will, and pages are never removed. Only the page that was asked explains.
- An update or a rename asks the row's own page first, and then the page that it's kept on, if
  that's another. A text is never kept as a guest on its row's own page.
- A text that has half of a surrogate pair, such as `"\ud83d"`, is a mistake in the script.
- A row has to fit on one page, so its key and its text together are at most 16 bytes less than the
  page size. A key takes its bytes, `@` included, on the row's own page, even when the text moves.
- A page has (size - 8) / 8 slots, and a new row takes the lowest that's open to it. A deleted row's
  number can be used again: at once by the transaction that deleted it, and by others once no
  rollback could need it.
- Names of transactions and savepoints have ASCII letters, digits, `-` and `_`. A savepoint hides an
  earlier one of the same name until it's released or rolled back past.
- `run` has the store to itself. Another command waits up to 10 seconds for it, and then gives up.
- If a store's folder is moved during a run, or a link to it is switched, the run finishes on that
  store. If its files are removed, replaced or copied over, the run stops before its next write,
  with exit code 3.
- `rows` and `pages` recover in memory, and change no file. The next `run` saves the recovery.
- A `checkpoint` cuts the log down only if that has doubled since it was last cut. The start and the
  normal end of a run always do.
- Recovery names only the transactions whose uncommitted changes had reached the files.
- If a write fails, the run ends. A commit that was being saved may or may not be kept, and the
  message says so. What `rows` shows afterward will last, unless the disk both failed a sync and
  kept the run from cutting that record off. What `run` shows always will.
- A script goes on if its output can't be written, as on a full disk, and says so at the end. It
  stops at once if the output's reader has gone.
- A commit has one sync, so damage to the log's end may be taken for a crash. A damaged last record
  is dropped as an unfinished write, with a message. So is an end of the log that's cut off, or that
  starts with a spoiled record length and has no whole record left. Any other damage to the log is
  reported.
- A power cut is assumed not to spoil bytes that weren't being written, though pages and log records
  share the disk's sectors.
- A store is reported as damaged if a forward lacks a guest of its own, a guest lacks a forward,
  or two committed rows share a key.
- A store is refused if its page file has a page from another time than its log, or more pages. An
  older log that has its own copy of every page that has changed since is taken as the whole store.
