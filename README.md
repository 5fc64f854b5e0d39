# pagestore

pagestore is a storage engine, with a command that runs scripts against it. It keeps rows of text,
such as shopping carts, on pages of a fixed size, and lets many transactions change one page at
once.

Sharing a page has a danger. If one transaction shrinks a row and another takes the freed bytes, the
first can no longer roll back. So each page sets aside the room that its open transactions would
need to undo their changes. A transaction can reuse the room that it freed, while the others are
sent to another page and told why. A rollback always fits, even after a kill.

## The words it uses
- A page keeps each row in a numbered **slot**. A row's number is `PAGE:SLOT`, such as `0:1`.
- A transaction **holds** a row, a slot or a key that it has changed, for as long as it could undo
  that. Nobody else can change or take it meanwhile, though they can still read what's committed.
- A transaction's **reserve** on a page is the bytes that it would need back there to roll back.
  It's the most that it had there at its start or at a savepoint that it still has, less what it has
  now.
- When a row outgrows its page, its text moves to a slot of another page, where it's a **guest**.
- A **forward** stays in the row's own slot and leads to the guest, so the row keeps its number.

## Try it
Run `stet build`, which writes the program to tmp/main. The script
[examples/carts.txt](examples/carts.txt) has two checkouts share a page, and then dies with one of
them open.

    $ cat examples/carts.txt
    # Two carts share a page of 128 bytes.
    shop: begin
    shop: insert "ann: 12 eggs, 2 loaves, 1 kg of coffee, 6 lemons"
    shop: insert "bob: 1 teapot, 4 cups, 4 saucers"
    shop: commit

    # Ann shrinks her row. The bytes that she frees are kept from Bob, but not from her.
    ann: begin
    ann: update 0:0 "ann: 12 eggs"
    bob: begin
    bob: insert "bob: gift wrap, 1 card"
    ann: insert "ann: coupon SPRING"
    bob: update 0:0 "bob was here"
    bob: commit
    pages

    # The process dies with Ann's changes in the page file.
    checkpoint
    kill

Create a store in the folder `data`, and run the script on it.

    $ tmp/main create data --page-size 128
    $ tmp/main run data examples/carts.txt
    shop: began
    shop: inserted 0:0
    shop: inserted 0:1
    shop: committed
    ann: began
    ann: updated 0:0
    bob: began
    bob: inserted 1:0
      page 0 refused: 30 bytes needed, 24 available
        68 used + 36 reserved + 24 free = 128
        36 reserved for ann's rollback
    ann: inserted 0:2
    bob: refused: row 0:0 is held by ann, who has changed it
    bob: committed
    page 0: 94 used + 10 reserved + 24 free = 128
      10 reserved for ann's rollback
      0:0 "ann: 12 eggs", held by ann
      0:1 "bob: 1 teapot, 4 cups, 4 saucers"
      0:2 "ann: coupon SPRING", held by ann
    page 1: 38 used + 0 reserved + 90 free = 128
      1:0 "bob: gift wrap, 1 card"
    checkpointed

Bob's row went to page 1, since 36 bytes of page 0 were reserved for Ann. She never committed, so
the next command rolls her back, and her cart is whole again.

    $ tmp/main rows data
    pagestore: recovery rolled back ann
    0:0 "ann: 12 eggs, 2 loaves, 1 kg of coffee, 6 lemons"
    0:1 "bob: 1 teapot, 4 cups, 4 saucers"
    1:0 "bob: gift wrap, 1 card"

## Commands
| Command | What it does |
|-|-|
| `create STORE [--page-size BYTES]` | Makes an empty store in a folder. A page has 64 to 32768 bytes, and 4096 by default |
| `run STORE [SCRIPT]` | Runs a script, or standard input, and answers each line as it comes |
| `rows STORE` | Prints the committed rows |
| `pages STORE` | Prints each page's account and slots |

The exit code is 0 if all went well, 1 if a statement was refused, 2 for a mistake in the command or
the script, 3 if the store can't be used, 101 if output was lost, 137 after `kill`, and 141 if the
output's reader has gone.

## Scripts
Each statement begins with its transaction's name, so the order of the lines is the order in which
the transactions take turns. A row's text is written as in JSON. A row may also have a key, such as
`@cart-9`. A line that starts with `#` is a comment. A statement that's refused changes nothing, its
transaction stays open, and the script goes on.

| Line | What it does |
|-|-|
| `ann: begin`, `ann: commit`, `ann: rollback` | Starts or ends a transaction |
| `ann: insert "tea"` | Adds a row, and prints its number |
| `ann: insert on 0 "tea"` | The same, but asks page 0 first |
| `ann: insert @cart-9 "tea"`, `ann: insert on 0 @cart-9 "tea"` | Adds a row with a key |
| `ann: read 0:1` | Prints a row as Ann has changed it, or else as it's committed |
| `ann: update 0:1 "jam"` | Changes a row. If it no longer fits, it's kept on another page under the same number |
| `ann: rename 0:1 @cart-9` | Gives a row a new key, or its first. It keeps its number and its text |
| `ann: delete 0:1` | Deletes a row |
| `ann: list @cart-` | Prints the rows that Ann sees whose keys begin with that, in byte order of their keys. `list @` gives every keyed row |
| `ann: savepoint s` | Sets a savepoint |
| `ann: rollback to s` | Undoes what followed it, and keeps the savepoint |
| `ann: release s` | Gives up that savepoint and the later ones, and the room that only they needed |
| `rows` | Prints the committed rows |
| `pages` | Prints each page's account and slots, with the open transactions' changes |
| `checkpoint` | Writes every changed page to the page file, committed or not |
| `kill` | Stops at once, with no rollback and no more writes |

### Keys
A key is `@` and then 1 to 40 ASCII letters, digits, `-` or `_`, and case matters. A row keeps its
key until it's renamed or deleted. `read`, `update`, `rename` and `delete` take a key in place of a
number, and it means the row with that key that the transaction sees. Here is a script for a new
store, with each answer to the right of its line.

    ann: begin                          ann: began
    bob: begin                          bob: began
    ann: insert @cart-9 "tea"           ann: inserted 0:0 @cart-9
    bob: insert @cart-9 "jam"           bob: refused: key @cart-9 is held by ann
    ann: commit                         ann: committed
    bob: insert @cart-9 "jam"           bob: refused: row @cart-9 already exists
    bob: read @cart-9                   bob: read 0:0 @cart-9 "tea"

A transaction can at once reuse a key that it has deleted or renamed away. Others can as soon as no
rollback could bring it back. A listing counts as a read of each row in it, and holds nothing, so
others can still add a row that it would have had.

A rename holds its row and places its text as an update does, so a longer key may send the text to
another page. The new key is refused as an insert's is. The key itself can't leave the row's own
page, so **a rename to a longer key is refused if that page is too full.** Keys of equal length
avoid that. You can also delete the row and insert it again, which may change its number. **If that
insert is refused, roll back,** or a commit will keep the delete and lose the cart.

### When a row has changed since you read it
An update, a delete or a rename by number is refused if its transaction has read that row number,
and the text that's now committed there isn't the committed text that it last read. Only the text
counts, so a row that has moved, or was changed and changed back, is accepted. So is one that the
transaction has itself inserted or updated. This script carries on from the one above.

    ann: begin                          ann: began
    ann: update 0:0 "tea, jam"          ann: updated 0:0 @cart-9
    ann: commit                         ann: committed
    bob: update 0:0 "tea, figs"         bob: refused: row 0:0 has changed since bob read it
    bob: read 0:0                       bob: read 0:0 @cart-9 "tea, jam"
    bob: update 0:0 "tea, jam, figs"    bob: updated 0:0 @cart-9
    bob: commit                         bob: committed

**To retry,** read the row again, work out your change afresh from that text, and make it. Look at
the text before you retry a delete, as the number may now be another row's. A script can't stop at a
refusal, so a `commit` that follows keeps the transaction's other changes.

A read holds nothing, and a commit is never refused over one. So **a row that you only read can
still change before you commit.** If you depend on it, update it to the text that you read, which
holds it. A row that you change without reading it isn't checked at all.

A read of a keyed row counts under both its number and its key. A change is checked under the one
that it gives, and a change by key is checked even if the key is now on another number. So **change
a cart by its key:** if it was deleted and inserted again, you may have read nothing under its new
number.

**Rename a cart by its key** too. Since only the text counts, a rename by number can take another
customer's cart that now has that number and the same text. A rename by key is never refused as
changed, since it keeps the committed text, but an update or a delete under the new key is.

What you've read of a row follows it through a rename, whether that's yours or another's. When
another's is committed, whatever counted as read under the row's former key, or its number if it had
none, counts under the new key too. That replaces what you read under the new key on this row's
number, but what you read under it on another number still counts. An update or a delete is refused
unless the committed text matches every read that counts, and reading the row again replaces them
all. If one transaction renames `@a` to `@b` and then to `@c`, only `@a` is the former key.

## How it works
A page's header takes 8 bytes, and each row takes 8 more than its key and its text. The key, with
its `@`, stays on the row's own page when the text moves. An index of the keys is built from the
pages when a store is loaded.

A store is two files. `pages` has the pages, and `log` has those that changed since it was last cut
down, with the undo for their uncommitted changes. The log also has each page's checksum. A commit
adds one record to the log and syncs it. A checkpoint writes just the pages that have changed since
the one before, and cuts the log down only if that has doubled.

A run keeps to the store that it opened, even if that's moved or a link to it is switched. If the
store's files are removed, replaced or copied over, it exits with 3 before its next write.

[NOTES.md](NOTES.md) has the rules that must always hold, and the finer ones that this page leaves
out.

## Limits and timings
**Looking after a store**
- Copy or restore a store only while no run has it, and always take its two files together. A copy
  of a busy store may not open, and a run can miss files that are put in its folder during a write.
- A copy that's made of hard links shares its files, and so isn't a separate store.
- A store's files can't be links to another folder, though the folder itself can be a link.
- If a log is cut short at the end of a record, or an older one is put in its place, the later
  commits can be lost with no message.
- Don't pipe `rows` into `run` on the same store. `rows` may give up after 10 seconds, and the
  script then runs on no rows.
- Stores from before keys open as they are. Once a store has had a keyed row, an earlier build may
  report it as damaged.

**Renaming**
- Renames to longer keys are often refused when the carts are tiny, since their texts free little by
  moving. Of 3,523 rows like `@guest-1 "tea"`, 3,321 were refused a key like `@customer-00001`. With
  the text `"tea, jam"`, none was.
- A key that has passed between rows can cost you a refusal and a second read, even if the row that
  has it now hasn't changed.
- A cart that's deleted and inserted under a new key is a new row, so a change under that key isn't
  checked against what you read under the old one.

**Time and memory**

A command keeps the whole store in memory, and a transaction keeps a copy of each row that it has
read. These figures are for a million rows of 100 bytes, and will vary with the machine.

| In one transaction | Time | Memory |
|-|-|-|
| Inserting them | Under 2 seconds | 640 MB |
| The same, with a checkpoint after every thousand | 5 seconds | 850 MB |
| Reading each by number | Under 2 seconds | 270 MB for the copies |
| Inserting them with keys, in no order | 5 seconds | 950 MB |
| Reading each by key | 3 seconds | 810 MB |
| Renaming each | 11 seconds | 1.3 GB |

Some work grows faster than the script does:
- A write takes a step for each open transaction that has written to its page, and a search for room
  takes one for each page whose empty slots are all held. Thousands of either take seconds.
- A release visits every page that has changed since its savepoint, and every key that was added or
  deleted since then. Releasing 20,000 nested savepoints from last to first, each with a keyed
  insert, takes half a minute or more. It's quick if you release each one straight after its insert.
- A listing passes over the keys with its prefix that its transaction has deleted, or that others
  have added and not committed. Here and in a release, a rename counts as a delete and an add.
- A commit takes a step for each of its renames and each other open transaction that has read
  anything. With a thousand of those, the million renames took 30 seconds. It took 13 for 20,000
  open transactions to rename a row each and commit, and 8 if none of them had read anything.
- Reads pile up under a key that's renamed from row to row in separate commits, and each later
  rename from it copies them. With one transaction open that had listed 10,000 rows, passing one key
  through them all took 450 MB, and twice the rows would take four times that. Ending the reader
  frees it.

## What's proved, and what's tested
`stet prove` checks the proofs, and `stet test --scripts` runs the tests. The statements under the
next five headings are proved, for any number of pages, transactions and savepoints.

**Room on a page**
- Used, reserved and free bytes add up to the page size, and none of them is negative.
- A transaction's reserve is exactly the most that one of its rollbacks would need.
- A change is refused for lack of bytes exactly when it wouldn't fit beside the rows and the other
  transactions' reserves.
- A slot is refused exactly when it's occupied, or another transaction's rollback would fill it. A
  new row gets the lowest slot of its page that isn't. A page has as many slots as rows could fit.
- A page refuses an insert only if it lacks the bytes or a slot, and an update or a rename keeps
  its row at home whenever it fits there, or else where it's a guest. A page is added only if no
  other has both the bytes and a slot, leaving out a renamed row's own. A change that frees bytes,
  or for which room was just found, always fits.

**Statements, on the pages in memory**
- A rollback, to the start or to a savepoint, fits and can't crash. It reaches every page, and gives
  each slot what the transaction saw there at that point, key included, apart from what others have
  committed since. The one panic that the proof leaves out is that of an index with 2^48 entries.
- A commit commits everything that its transaction saw, on every page, and no other statement
  changes what's committed. A transaction that has ended holds no bytes or slots.
- No statement touches another transaction's changes or savepoints. This rests on a check that every
  write makes as it runs, that nobody else holds the slot or the key.
- A read gives the reader's own change, or else the committed row.
- An insert, an update or a delete sets its own row and no other. A rename sets its row's key, and
  changes no number, no text and no other row's key.
- Every forward leads to a guest, and every guest has exactly one forward. That's so in what each
  transaction sees, and would be after any of its rollbacks. It's checked when a store is loaded.
- A statement is refused exactly when its transaction, savepoint, page or row isn't there, it begins
  a transaction that's open, its row is held by another, it would overwrite, or rename by number,
  a row that has changed since it was read, its key is taken, its key and text are too large for a
  page, or a new key doesn't fit on its row's own page. It has then changed nothing.

**Changing a row that you've read**

These rules leave out a row that you've inserted or updated yourself, which is never refused as
changed. They do cover one that you've only renamed.
- Your transaction starts with nothing read. Until it ends, a read or a listing of a row replaces
  all that counted under the row's number and its key, with that text and number.
- An update, a delete or a rename by number is accepted only if the committed text matches every
  read that counts under the number or key that you give. It's refused as changed only if one
  differs. Under a number, that's just your last read there.
- If you've renamed the row and give its new key, it's checked under the number or key that your
  first rename gave.
- When someone else commits a rename, all that counted under the row's former key, or its number if
  it had none, counts under its new key too. That replaces only what you read under the new key on
  the row's own number. The former key is the one before the first of that transaction's renames of
  the row, leaving out those that it rolled back. Nothing else that others do affects your reads.
- A read or a listing changes no page, and makes no difference to which statements the others may
  run.

**Keys, on the pages in memory**
- No two committed rows share a key, and nor do two that a transaction sees, or would see after any
  of its rollbacks. It's checked when a store is loaded.
- A row has just the key that its insert or its latest rename gave it, wherever its text moves. A
  key finds the row with that key that the transaction sees.
- A key is taken exactly when the transaction sees a row with it, or another transaction has such a
  row, or would after one of its rollbacks.
- A listing has just the rows that the transaction sees whose keys have the prefix, each once, in
  byte order of their keys.

**Saving and recovery**
- Before a commit is reported, every page that has changed since the last save is put in one log
  record, with its undo, and that's written and then synced.
- Recovering a page that was saved like that always fits, and gives every slot just what was
  committed there, key included. This covers the page's bytes as well as its undo.
- Once a script has begun, files are reached only through a folder or a file that's already open,
  and never by the store's path.

**Where the proofs stop.** A rollback is the only statement that's proved not to crash. For the
others, and for saving and recovery, the proofs say what's true if they finish.

**The rest is only tested.** Many of the tests draw scripts at random, and compare the answers with
those of a slow, plain model that tries every combination of rollbacks.
- The model checks which page is chosen when several have room, that a row is held when only its
  guest has changed, and the reasons, names and numbers in an answer. Some of its scripts run short
  of bytes, some of slots, some share two rows, some share three keys, and some rename rows.
- It isn't proved that a changed row's committed text stays the same while it's held. So it's only
  tested that the text which a commit replaces is still the one that was last read.
- It's only tested that the rules on reads add up to no lost update through a series of renames.
  That includes which rows count as only renamed after a rollback to a savepoint. Drawn renames are
  committed with and without the rename, and whoever is refused without it has to be refused with
  it.
- Timing a million keys shows that they are found and listed without a search.
- The way from a saved record to the next run is only tested. That covers which file it goes to and
  where, the log's framing, checkpoints, and finding each page's latest copy. Drawn scripts with
  savepoints and checkpoints run one after another on the same files, ending in kills, mistakes and
  power cuts, and all that they print is compared with the model. Drawn and fixed scripts also run
  under simulated disk faults, and a fixed one under real SIGKILLs. Some of the drawn ones have keys
  and renames, which tests that a kill never loses or doubles a key, and that a later run finds a
  row under just its new one.
- Simulated faults test that what `rows` shows after a failed run is committed, and outlasts a power
  cut.
- To see that damage is reported, tests flip bits in the files of drawn stores, spoil stretches of
  drawn logs, and mix files from different times.
- Two commands are run at once, to see that they take turns with a store.
- Another store takes a run's path before each of its file operations, or takes its files' place
  between two lines of its script, and the run has to leave that store alone.
- Counting the bytes in drawn runs, and timing a million rows, shows that a checkpoint writes every
  changed page and little else.
- Fixed cases test the reading of scripts, the wording of the answers, and the exit codes.

## Finding your way in the code
The program is in src/, and is best read in this order:
1. page.stet keeps one page's account, and pages.stet finds room among them all.
2. engine.stet runs statements on the pages. The claims on `Engine.run` say what each one does, in
   the terms of engine_rules.stet, and the other engine_*.stet files carry that out.
3. transaction.stet keeps a transaction's savepoints, reads.stet what it has read, and renames.stet
   what its renames come to. keys.stet indexes the keys.
4. storage.stet saves commits and makes checkpoints, loading.stet recovers a store, log_file.stet
   writes its log, and store_folder.stet locks it.
5. session.stet joins the engine to the files, and main.stet is the command.

The files that end in _lemmas have only proofs. The tests in x.tests are for x.stet, and those in
main.tests and main_*.tests run the whole command on a simulated machine. model.tests has the slow
model, and workload.tests draws its statements. The scripts in test/ run the built program.
