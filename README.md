# pagestore

A slotted page store whose transactions share pages. If one shrinks or deletes a row, the page holds
back the bytes and the slot that it would need to undo that, at its start or at any savepoint. It
can reuse that room itself. Others are sent to another page, and told why.

## Try it
Build it with `stet build`, which writes tmp/main. [examples/carts.txt](examples/carts.txt) has two
checkouts share a page, and then dies with one of them open.

    $ tmp/main create data --page-size 128
    $ tmp/main run data examples/carts.txt
    …
    ann: updated 0:0
    bob: began
    bob: inserted 1:0
      page 0 refused: 30 bytes needed, 24 available
        68 used + 36 reserved + 24 free = 128
        36 reserved for ann's rollback
    ann: inserted 0:2
    …
    $ tmp/main rows data
    pagestore: recovery rolled back ann
    0:0 "ann: 12 eggs, 2 loaves, 1 kg of coffee, 6 lemons"
    0:1 "bob: 1 teapot, 4 cups, 4 saucers"
    1:0 "bob: gift wrap, 1 card"

| Command | What it does |
|-|-|
| `create STORE [--page-size BYTES]` | Makes an empty store in a folder. A page has 64 to 32768 bytes, and 4096 by default |
| `run STORE [SCRIPT]` | Runs a script, or standard input, and answers each line as it comes |
| `rows STORE` | Prints the committed rows |
| `pages STORE` | Prints each page's account and slots |

The exit code is 0 if all went well, 1 if a statement was refused, 2 for a mistake in the command or
the script, 3 if the store can't be used, and 137 after `kill`.

## Scripts
Each statement begins with its transaction's name, so the order of the lines is the interleaving.
A row is a text, written as in JSON, and its number is `PAGE:SLOT`. A line that starts with `#` is a
comment.

| Line | What it does |
|-|-|
| `ann: begin`, `ann: commit`, `ann: rollback` | Starts or ends a transaction |
| `ann: insert "tea"` | Adds a row, and prints its number |
| `ann: insert on 0 "tea"` | The same, but asks page 0 first |
| `ann: read 0:1` | Prints a row as Ann has changed it, or else as it's committed |
| `ann: update 0:1 "jam"` | Changes a row. If it no longer fits, it's kept on another page under the same number |
| `ann: delete 0:1` | Deletes a row |
| `ann: savepoint s` | Sets a savepoint |
| `ann: rollback to s` | Undoes what followed it, and keeps the savepoint |
| `ann: release s` | Gives up that savepoint and the later ones, and the room that only they needed |
| `rows` | Prints the committed rows |
| `pages` | Prints each page's account and slots, with the open transactions' changes |
| `checkpoint` | Writes every changed page to the page file, committed or not |
| `kill` | Stops at once, with no rollback and no more writes |

## How it works
A page's header takes 8 bytes, and each row takes 8 more than its text. A transaction's reserve on
a page is the most that it had there at its start or at a savepoint, less what it has there now.

A store is two files. `pages` has the pages, and `log` has those that changed since the last
checkpoint, with the undo for their uncommitted changes. A commit adds one record to the log and
syncs it. A command holds the whole store in memory. Loading a million rows of 100 bytes in one
transaction took about a second and 640 MB.

In src/, start with page.stet, which keeps the accounts. engine.stet runs transactions on the pages,
storage.stet keeps the files, and session.stet joins the two.

## What's proved, and what's tested
These are proved of one page in memory, for any number of transactions and savepoints:
- A rollback, to the start or to a savepoint, fits and can't crash. It gives each of the
  transaction's slots what it had then, and leaves the other slots alone.
- The committed rows fit on the page too, so there's room to undo all open transactions at once.
- A change is refused for lack of bytes exactly when it wouldn't fit beside the rows and the other
  transactions' reserves. The page is then unchanged.
- A transaction's reserve is exactly the most that one of its rollbacks would need, and it holds no
  bytes or slots once it has ended.
- Used, reserved and free bytes add up to the page size, and none of them is negative.

It's also proved that a commit is reported only after its save has returned, and that a save of any
pages syncs a file before it returns.

That nobody writes to a slot that another transaction holds is checked on every write.

The rest is only tested:
- Choosing pages and slots, refusals for lack of a slot, rows that move, what a transaction sees,
  and passing the right savepoint to the right pages. Random interleavings are compared with a plain
  model that tries every combination of rollbacks.
- That a page's bytes on disk match its account, and that damage is reported.
- Saving and recovery, under simulated kills, power cuts and disk faults, and under real SIGKILLs.
- Reading scripts, and the wording of the answers.
