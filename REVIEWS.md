# Reviews

## 2027-01-09, at 1ebf6f4 (after renames)

### Bug: a run overwrites another store that has taken its store's path
A run is open on `db`, and `db` comes to mean another store. The run then destroys that store's
committed rows, without a warning. With tmp/main on the PATH as `pagestore`:

    put() { printf 'a: begin\na: insert %s "%s"\na: commit\n' "$1" "$2"; }
    pagestore create old; pagestore create new; ln -s old db
    put @new figs | pagestore run new
    (put @a tea; sleep 2) | pagestore run db &
    sleep 1; ln -sfn new db; wait
    pagestore rows new

- **Right answer:** `0:0 @new "figs"`. That was reported as committed (rule 2), and no script
  changed it. The run could finish on `old`, or stop with exit code 3, but it must leave `new` alone.
- **What it did:** the run exits with 0, and `rows new` prints just `0:0 @a "tea"`, also with 0. When
  `new` had 10,000 rows, all were lost, and its page file was cut from 180,224 bytes to 4,096.

It doesn't take a link. Each of these was done while a run on `db` was waiting for input:
- `rm -r db` or `mv db db.old`, then `create db`, and a second run that commits a row. The second
  run doesn't wait, and `rows` shows its row. When the first run ends, with 0, that row is gone and
  the first run's rows are there instead.
- The same, where the old store has several pages of 64 bytes. The first run exits with 0, and the
  new store no longer opens: `page 0 of the store is damaged`.
- `mv db db.old; cp -r db.old db`, and then the run commits a row and is killed. It printed
  `committed`, but only `db.old` has the row. Had the script ended normally, both would have it.

### For the owner to decide
Each is allowed by README.md or NOTES.md, and each was seen.
1. **Most sign-ins can be refused when carts are tiny** (the first open question in NOTES.md). Insert
   3,523 rows `@guest-N "tea"` on pages of the default size, and rename each, in its own transaction,
   to `@customer-` and five digits. 3,321 are refused for lack of room for the key, and 3,496 if the
   carts are empty. With `"tea, jam"` or a text of 40 bytes, none is. The way out is the delete and
   insert that the ticket set out to end.
2. **Another's rename can let a stale update through, if the cart was replaced first.** Bob reads
   `0:1 @guest-41 "tea"`. Ann deletes it, inserts `@guest-41 "tea, jam"` at 0:0, and commits. Bob's
   `update @guest-41 "tea, figs"` is refused as changed. Ann renames it to `@cart-9` and commits.
   Bob's `update @cart-9 "tea, figs"` is accepted, and the jam is lost, though he only ever used
   keys, as README.md advises. If Bob makes that rename himself, by key, the update is refused.
3. **A stale update also gets through if the new key was read on another row with the same text.**
   Bob lists `0:0 @guest-41 "tea"` and `0:1 @cart-9 ""`. Ann deletes `@cart-9`, empties `@guest-41`,
   renames it to `@cart-9`, and commits. Bob's `update 0:0` is refused, but his `update @cart-9` of
   the same row is accepted. Rule 9 has no such exception.
4. **A log that's cut short or older can lose commits with no message.** After three commits and a
   `kill`, cut the log at the end of any earlier record. `rows` shows fewer rows, says nothing, and
   exits with 0. So it does if that log, from before a later run on the same page, is copied back.
5. **A store can't be piped into itself.** In `rows db | awk … | run db`, `run` got the store first,
   and `rows` gave up after 10 seconds. The script ran on no rows, committed, and exited with 0.
6. **A store whose log is a link to another folder can't be opened.** It says `access is denied`,
   after advice about package.stet that a user can't follow. A link to the whole folder works.

### Tried, with nothing wrong
- 3,000 drawn stores of three runs each, 2.25 million steps in all, against a separate model that
  follows each row through its renames: reads, listings, keys, savepoints, refusals, accounts, and
  rows after a SIGKILL. With every text distinct, no update of a row that had been read was lost.
- Odd texts, the largest rows, CRLF, a 30 MB line, and malformed keys, numbers and renames.
- Closed standard streams, odd paths, a store inside a store, a hard-linked copy, a limit on file
  size, a page file that's cut short, a log that's removed or renamed over during a run, and eight
  runs at once.
- 200,000 renames, with savepoints, releases, rollbacks and a reader of every row, each in 3 seconds
  or less. The slowest case was 20,000 open transactions that each rename a row and commit: 13
  seconds, or 8 if none has read anything, against 2 for updates.

### What's called proved
README.md is corrected in the next commit.
- It left out that a read follows a rename only if the row's number was read too (item 2).
- No claim says on which row a key was last read, though that decides whether a read follows. In a
  scratch copy that remembered every key as read on 0:0, all 432 claims were still proved.
- No claim says which file a record is written to, or where in it.
- Its list of what isn't proved not to crash left out reads, savepoints, releases and saving.

## 2027-01-09, at a939cab (a second look, where the first didn't)
The code is the same, and the bug above still happens. No new way to lose data or get a wrong answer
turned up, beyond what README.md and NOTES.md allow.

### Bug: checkpoints during a large transaction take minutes
This is README.md's load of a million rows, with a `checkpoint` after every thousand:

    pagestore create db
    awk 'BEGIN { print "a: begin"
      for (i = 1; i <= 1000000; i++) {
        printf "a: insert \"%0100d\"\n", i
        if (i % 1000 == 0) print "checkpoint"
      }
      print "a: commit" }' | pagestore run db > /dev/null

- **Right answer:** a few seconds. README.md says that a checkpoint writes the changed pages, and
  about 28 change between these. Its list of what's slow has nothing on checkpoints. The load takes
  1.1 seconds without them, and 1.5 if another transaction's commit saves those pages instead.
- **What it did:** it took 160 seconds, and wrote over 100 GB for a store of 111 MB. The rows were
  right. Half as many rows took 34 seconds, and a quarter took 8.5. With the million rows
  uncommitted, even a checkpoint straight after another took a quarter of a second.

### For the owner to decide
Each is allowed by README.md or NOTES.md, and each was seen.
1. **A rename by number can take another customer's cart** (the second open question in NOTES.md).
   Bob reads `0:0 @guest-41 "tea"`. Ann deletes it, inserts `@cart-7 "caviar"`, which gets 0:0, and
   commits. Bob's `update 0:0` is refused as changed, but his `rename 0:0 @cart-9` is accepted. Once
   he commits, `@cart-9` has the caviar and there is no `@cart-7`.
2. **README.md's way round a refused rename can lose the cart.** It says to delete the row and
   insert it again. Say that Bob has inserted `@customer-9` and is still open. Ann's `delete @g` is
   accepted, her `insert @customer-9 "tea"` is refused as held, and her `commit` keeps the delete.
   The exit code is 1, but a script in a file has no way to stop at the refusal.
3. **Copying a store while it's in use can give a backup that won't open.** README.md only says to
   copy the two files together. With a million rows and a run making small commits, 6 of 40 copies
   by `cp -r` gave `the store's pages don't match its log`. That shows only when the copy is opened.
4. **Releasing nested savepoints is slower than "thousands take seconds" suggests.** Set a savepoint
   before each insert of a keyed row of 100 bytes, and release them from the last to the first.
   10,000 took 6.5 seconds, and 20,000 took 49. Releasing each after its insert, 100,000 took 0.2.

### Tried, with nothing wrong
- 1,998 runs of the built program, each with one system call killed or failed by strace (EIO, ENOSPC
  or EINTR), in recovery, commits, checkpoints and output. Each store then opened, with whole
  commits only, and with every one that was reported.
- 900 drawn stores written by three earlier builds (the first, and those before keys and before
  renames), many left by a `kill`. This build gave the same answers to further drawn scripts.
- 3,148 drawn scripts, on pages of 64 to 255 bytes, odd sizes too. Each of 6,405 printed reserves,
  and the savepoint that it named, was checked by making the rollbacks. The sums in 93,298 page
  refusals were right. If a savepoint is hidden by a later one, its reserve still gives that name.
- 6,000 drawn texts with escapes, surrogates and control characters, against Python's JSON reader.
- A single commit of 2.2 GB, a store of 4.4 GB, 50,000 open transactions, and a million empty rows.
- A line at a time through a pipe, a FIFO and /dev/stdin, with SIGINT, SIGTERM and SIGHUP.
- Scripts reached through links, kept in the store, or given their own output. Folders that have
  other files named `log` or `pages`, private file modes, and a run among six readers.
- A flipped bit in the log's last record drops that commit with a message, as the owner has settled.
