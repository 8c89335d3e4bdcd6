# Notes

## Open questions
SPEC.md leaves these open. Each has the answer that the program gives today.

- **Does a reply count if its parent was rejected?** Yes. It's judged on its own, after its parent
  has had its turn, since a reply is how an engineer corrects a bad notice. It doesn't bring back
  the parent's other reroutes, so a correction has to repeat them.
- **What if a reply's parent isn't in the archive?** Nobody can tell whether the parent was ever
  applied, so the reply is rejected, and so is the rest of the thread below it.
- **What if the board is out of tolerance before any notice?** The run stops, names the wires and
  writes nothing, even if a notice would have mended them.

## Rules that must always hold
1. Every wire on the board that comes out is within its cut tolerance, where its length is the sum
   of the straight segments between consecutive pegs on its path.
2. A rejected notice leaves the board exactly as it was, including the other wires that it touched.
3. A reply is never applied before the notice that it answers.
4. Otherwise, notices are replayed by date, and none is replayed twice.
5. A good notice is applied in full, and changes nothing but the paths of the wires that it names.
6. No notice goes missing: each one that's rejected is listed, with the wire and length at fault.
7. The board, the cut sheet and the list of rejections come from one run. They appear together or
   not at all, and never overwrite anything.
