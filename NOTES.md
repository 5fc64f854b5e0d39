# Notes

## Open questions
The spec is a short brief. These are the places where it could be read another way.
- **What are "interleaved scripts"?** Here they are one script, each line of which names its
  transaction, so the author chooses the order and a run can be repeated exactly.
- **How much could a transaction "need"?** Only what it would need at its start or at a savepoint
  that it still has. A size that a row passed through between those points is not held back.
- **Is a row that outgrows its page refused, or sent elsewhere?** It is sent elsewhere, and keeps
  its row number by a pointer in its old slot.
- **What do transactions see of each other?** Only what is committed. Reading locks nothing, so a
  row can change between a transaction's read and its update.

## Rules that must always hold
1. I can always roll back, to my start or to any savepoint, and every row returns to its original
   page and row number, whatever the others have done meanwhile.
2. After a kill or a power cut, all that was reported as committed is there, and nothing is left of
   a transaction that hadn't asked to commit. A commit is never kept in part.
3. A page refuses me only when the room is occupied or reserved for someone else's undo, and I'm
   told why. I can reuse what I freed myself.
4. A page's used, reserved and free bytes add up to its size, and none of them is negative.
5. Nobody sees or overwrites my changes before I commit them.
6. A statement that is refused changes nothing.
7. Damage to the files is reported, and is never shown as rows.
