# Notes

## Rules that must always hold
1. I can always roll back, to my start or to any savepoint, whatever the others have done meanwhile.
   Every row returns to its original page and row number, with its key.
2. After a kill or a power cut, all that was reported as committed is there, and nothing is left of
   a transaction that hadn't asked to commit. A commit is never kept in part.
3. A page refuses me only when the room is occupied or reserved for someone else's undo, and I'm
   told why. I can reuse what I freed myself.
4. A page's used, reserved and free bytes add up to its size, and none of them is negative.
5. Nobody sees or overwrites my changes before I commit them.
6. A statement that is refused changes nothing.
7. A page or a log record that's damaged, or a page from another time than the log, is reported, and
   is never shown as rows.
8. A row that has moved is found by its own number, and its text is never left behind without it.
9. If I read a row and then update it, delete it or rename it by number, I never overwrite or take a
   committed text other than the one that I last read. Another's rename never lets through an update
   or a delete that would have been refused as changed under the row's former key.
10. I'm refused for a changed row only when its committed text really differs from a read of mine
    that counts for it. Reading the row again replaces them all.
11. My reading a row never stops anyone else from changing it, committing or rolling back.
12. No two rows that I see, and no two committed rows, ever share a key, whatever commits, rolls
    back or is killed.
13. I'm refused a key only when I see a row with it, or another open transaction has it or could
    need it back.
14. A rename never changes a row's number or its text, or any other row. Once it's committed, the
    row has just its new key, in this run and in later ones.
15. A run never changes any store but the one that it opened. This doesn't cover files that are put
    in its own folder during a write, or a copy that's made of hard links.

## Other rules
These are the ones that neither SPEC.md nor README.md gives.

### Scripts
- Names of transactions and savepoints have ASCII letters, digits, `-` and `_`. A savepoint hides an
  earlier one of the same name until it's released or rolled back past, though a page's account
  still gives that name for the hidden one's reserve.
- A word is taken for a key if it starts with `@`. A listing's prefix is `@` alone or a whole key,
  and anything else there is a mistake in the script.
- A text that has half of a surrogate pair, such as `"\ud83d"`, is a mistake in the script.
- A line that can't be read stops the script, and only what was committed before it stays.
- Transactions that are open when a script ends are rolled back.
- A script goes on if its output can't be written, as on a full disk, and says so at the end. It
  stops at once if the output's reader has gone.

### Refusals
- A row that another open transaction has changed is refused at once. Nothing waits, so there are no
  deadlocks.
- A statement gets the first refusal that applies to it, in this order:
  1. There is no such row, or no such page.
  2. Another transaction holds the row.
  3. The row has changed since it was read.
  4. The transaction sees a row with the new key.
  5. Another open transaction has that key, or would after a rollback.
  6. The row is too large.
  7. The row's own page lacks room for the new key.

### Reads
- A `read` or a `list` counts as reading a row just when it gives the committed text of a row that
  the reader hasn't inserted or updated, leaving out what it has rolled back. So it counts while
  another transaction holds the row, and if the reader has only renamed it, when it counts under the
  row's number and its committed key. Any other read, a refused one, a rename, `rows` and `pages`
  neither count nor cancel an earlier read. What counts lasts until the transaction ends, whatever
  savepoints it rolls back to or releases.
- A row's former key may be the one that the renaming transaction itself inserted it with. If the
  renamer deletes the row and inserts another under the new key, that one is taken for it. If
  nothing counted as read under the former key, the rename replaces no read under the new one.

### Where a row goes
- An insert that names no page goes to one where its transaction has a reserve, if it fits there,
  and otherwise asks the last page. If the page that's asked refuses, the row goes to the page with
  the least room that will take it, starting with those where the transaction has a reserve. Only
  the page that was asked explains. Pages are never removed.
- An update or a rename asks the row's own page first, and then the page that it's kept on, if
  that's another. A text is never kept as a guest on its row's own page.
- A row has to fit on one page, so its key and its text together are at most 16 bytes less than the
  page size. A page has (size - 8) / 8 slots.

### The files
- `run` has the store to itself. Another command waits up to 10 seconds for it, and then gives up.
- `rows` and `pages` recover in memory, and change no file. The next `run` saves the recovery.
- The start and the normal end of a run always cut the log down.
- Recovery names only the transactions whose uncommitted changes had reached the files.
- If a write fails, the run ends. A commit that was being saved may or may not be kept, and the
  message says so. What `rows` shows afterward will last, unless the disk both failed a sync and
  kept the run from cutting that record off. What `run` shows always will.
- A commit has one sync, so damage to the log's end may be taken for a crash. A damaged last record
  is dropped as an unfinished write, with a message. So is an end of the log that's cut off, or that
  starts with a spoiled record length and has no whole record left. Any other damage to the log is
  reported.
- A power cut is assumed not to spoil bytes that weren't being written, though pages and log records
  share the disk's sectors.
- A store is reported as damaged if a forward lacks a guest of its own, a guest lacks a forward,
  or two committed rows share a key.
- A store is refused if its page file has a page from another time than its log, or more pages. An
  older log that has its own copy of every page that has changed since is taken as the whole store.
