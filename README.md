# replay-notices

Replays an archive of emailed change notices onto a routed harness board, by date, with each reply
after the notice that it answers. A notice that would put any wire outside its cut tolerance is
rejected whole.

    stet release -o out/replay-notices
    out/replay-notices example/board.json example/notices.mbox --out results

```
applied      #2 ECN 101: clear the bracket
applied      #1 Re: ECN 101: clear the bracket
REJECTED     #3 ECN 102: bundle through P3
               wire POWER is 503.592 mm, under its minimum of 695.000
no reroutes  #4 Re: ECN 102: bundle through P3
2 applied, 1 rejected, 1 with no reroutes
```

`#2` is a message's place in the archive. The `--out` folder has to be new or empty, and gets:

- `board.json`, the updated board
- `cut-sheet.csv`, with each wire's cut length, tolerance, routed length and path
- `rejected.csv`, with each rejected notice, the wires and lengths at fault, and the reason

The exit code is 0 if nothing was rejected, 1 if something was (the results are still written), 2 if
the arguments, the board or the archive can't be used, and 3 if output couldn't be written.

## The board
All numbers are millimetres, with up to three decimal places. This wire may be 495 to 505 mm long.

```json
{
  "pegs": {"J1": {"x": 0, "y": 0}, "J2": {"x": 400, "y": 300}},
  "wires": {"SENSE": {"cut": 500, "tolerance": 5, "path": ["J1", "J2"]}}
}
```

## A notice
The archive is an mbox file. A notice's plain text has a line for each wire, with its whole new path:

```
The new bracket sits close to P1.

Reroute POWER: J1 P2 J2
Reroute GROUND: J1, P2, J2

Thanks, Ann
```

A path may wrap over several lines, so leave a blank line before any more prose. Quoted text is
skipped, so a reply changes only the wires that it names itself.

A line that looks like a reroute but isn't in that form, such as `*Reroute POWER:* J1 P2 J2` or
`Re-route POWER: J1 P2 J2`, gets the whole notice rejected. So does a reroute below what looks like
an earlier message, unless the notice is a reply. An earlier message starts at one of these:

- `-----Original Message-----`
- a line of exactly 32 underscores
- a `From:` line that's followed by a `Sent:`, `Date:` or `Subject:` line

NOTES.md has the finer rules.

### Limits
- Any other misspelling, such as `Rerout POWER: J1 P2 J2`, is read as prose.
- A reply's own reroutes are skipped if they're below an earlier message, so write them above it.
- Earlier text with no ">" is read as the reply's own, unless it follows one of those dividers or
  headings.

## What's proved
- Every wire on a board is within its cut tolerance, where its length is the sum of its straight
  segments. That sum is in floating point, in micrometres, and is compared with no allowance.
- When a readable notice has its turn, it's accepted exactly if all its wires and pegs exist and
  every length fits. Then all its reroutes are made, and nothing else changes. Otherwise the board
  is exactly as it was, and every wire at fault is named.
- A notice that's rejected for any other reason leaves the board exactly as it was too.
- If a notice's text is accepted, each line that was found to look like a reroute has its wire among
  the reroutes. The only exceptions are lines that start with ">", and a reply's earlier message.
- A reply is never applied before its parent has been judged.
- Each turn goes to the earliest notice whose parents have had theirs. No notice has two turns, and
  every notice gets a verdict.
- The JSON that's made for a board holds exactly its pegs and wires.

Reading the mail is only tested: its dates, ids and text, whether it's a reply, which lines look like
a reroute or start an earlier message, and the names in a line. So are dropping duplicate messages,
the order of notices with the same date, the lengths and rows in the CSV files, and that the three
files appear together or not at all after a crash. Whole runs are compared with a simple model. A run
of 200,000 notices on 20,000 wires is tested too, and takes about a second and 150 MB.
