# replay-notices

This tool is for a wiring shop that builds cable harnesses on a routed board. Each wire runs through
fixed pegs, and is cut to a length with a tolerance. Engineers email change notices that reroute
wires through other pegs or recut them, and replies often amend earlier notices.

A production engineer runs the tool before new cut sheets go out. It replays the archived notices
onto the current board by date, with each reply after the notice that it answers. A notice that
would leave any wire outside its cut tolerance is rejected whole. The tool then writes the updated
board, a cut sheet and a list of the rejected notices.

Some mail can be misread without a warning, so read [Limits](#limits) before you rely on a sheet.

## Running it
From the top of this project, build the tool, and then run it on the example's board and archive:

    stet release -o out/replay-notices
    out/replay-notices example/board.json example/notices.mbox --out results

It prints what became of each message, and exits with 1 because it rejected a notice:

```
applied      #2 ECN 101: clear the bracket
applied      #1 Re: ECN 101: clear the bracket
REJECTED     #3 ECN 102: bundle through P3
               wire POWER is 503.592 mm, under its minimum of 695.000
no reroutes  #4 Re: ECN 102: bundle through P3
2 applied, 1 rejected, 1 with no reroutes
```

`#2` is a message's place in the archive. A message that asks for no change, whether a reroute or a
recut, is shown as `no reroutes`. The `--out` folder has to be new or empty, and gets three files:

- `board.json` is the updated board.
- `cut-sheet.csv` has each wire's cut length, tolerance, routed length and path.
- `rejected.csv` has each rejected notice, the wires and lengths at fault, and the reason.

The cut sheet's last three columns are blank for a wire that ends exactly as it began. For any
other:

- `change` is `recut` if its cut or tolerance differs, `rerouted` if its path does, or `both`.
- `old_cut_mm` is its cut on the board that you gave.
- `notice` is the last applied notice that really altered it, as in `#2 Re: ECN 102`.

**After a recut, replaying the same archive onto the new board can give different verdicts,** since
the earlier notices are then judged by the new cuts and paths. Even a recut that was rejected may
fit the second time. Keep the board that the archive began with, and replay onto that.

The exit code is 0 if nothing was rejected, 1 if something was (the results are still written), 2 if
the arguments, the board or the archive can't be used, and 3 if output couldn't be written.

## Stopping at a cut-off
`--until` holds back the messages that belong to a later release:

    out/replay-notices example/board.json example/notices.mbox --out early-results --until 2027-01-05T17:00:00+01:00

```
applied      #2 ECN 101: clear the bracket
applied      #1 Re: ECN 101: clear the bracket
held         #3 ECN 102: bundle through P3
held         #4 Re: ECN 102: bundle through P3
2 applied, 0 rejected, 0 with no reroutes, 2 held
```

It takes a date, a time with seconds, and a zone that's an offset or `Z`. A time with no zone, or a
date that doesn't exist, stops the run with exit code 2, and nothing is written.

A message that's dated after that moment is held, whatever it says and whatever is wrong with it.
Time zones count. The others, including those with no usable date, are replayed as usual, with one
exception. **A reply's changes are held, even if it's dated by the cut-off, when a message above it
in its thread is dated after it,** since a reply is never applied before the notice that it answers.
A message there keeps its usual verdict if it has no readable changes or can't be used, or if its
thread lacks an earlier notice or runs in a circle.

Held messages come last in the summary, in the archive's order, and the last line counts them even
if there are none. They change nothing on the board or the cut sheet, aren't in `rejected.csv`, and
don't affect the exit code. Numbers, copies and reused ids are settled over the whole archive.

## The board
All numbers are millimetres, with up to three decimal places. This wire may be 495 to 505 mm long.

```json
{
  "pegs": {"J1": {"x": 0, "y": 0}, "J2": {"x": 400, "y": 300}},
  "wires": {"SENSE": {"cut": 500, "tolerance": 5, "path": ["J1", "J2"]}}
}
```

## A notice
The archive is an mbox file. A notice's plain text has a line for each wire, with its whole new
path:

```
The new bracket sits close to P1.

Reroute POWER: J1 P2 J2
Reroute GROUND: J1, P2, J2

Thanks, Ann
```

A path may wrap over several lines, so leave a blank line before any more prose. Quoted text is
skipped, so a reply changes only the wires that it names itself, unless it resubmits.

A line that looks like a reroute but isn't in that form, such as `*Reroute POWER:* J1 P2 J2` or
`Re-route POWER: J1 P2 J2`, gets the whole notice rejected. So does a reroute below what looks like
an earlier message, unless the notice is a reply, which a forward isn't. An earlier message starts
at one of these:

- `-----Original Message-----`
- a line of exactly 32 underscores
- a `From:` line that's followed by a `Sent:`, `Date:` or `Subject:` line

Nothing is applied from a line that starts with ">" or from an attachment, though text that has a
file name can count as the message's own (see [Limits](#limits)). So that a notice there isn't lost,
a message that isn't a reply is rejected whole if a line looks like a reroute in either of these
places:

- after a ">", if the message is a forward or has no changes of its own
- quoted or not, in an attached plain-text file, or in the plain text of an attached email or its
  own attachments

A reply may quote or attach what it likes. But if its thread lacks an earlier notice, any line that
looks like a reroute gets it rejected, since that may be the only sign of the loss.

### Recuts
A recut gives a wire a new cut, and may give it a new tolerance. It's one line, and ends any path
above it.

```
Recut POWER: 504
Recut GROUND: 503.5 mm +/- 2 mm
```

"±" means "+/-", and "mm" and the spaces around both are optional. A number has up to three decimal
places, and is at most 1,000,000,000. A notice's recuts and reroutes are judged together, on the
board as earlier notices left it.

All that this page says of a line that looks like a reroute goes for "recut" and "re-cut" too.

### Resubmitting
To put a rejected notice right, reply with a line that's just `Resubmit:`, and the correction:

```
Resubmit:
Recut POWER: 504
```

The reply takes over the reroutes and recuts of the nearest message above it in its thread that
isn't shown as `no reroutes`, including any that this one took over. Its own reroute of a wire
replaces that wire's reroute, and its own recut replaces that wire's recut, tolerance included. It's
judged at its own turn, and the earlier notice keeps its verdict.

```
REJECTED     #1 ECN 102
               wire POWER is 500.000 mm, under its minimum of 695.000
applied      #2 Re: ECN 102
               resubmits #1
               wire POWER is now cut to 504.000 +/- 5.000
```

It's rejected with `it has no usable notice to resubmit` if:

- it isn't a reply, or there's no such earlier message
- it, or a message that's passed over, answers several
- the earlier one was rejected for anything but unknown names and bad lengths

### Forwards and automatic replies
A message that's marked as a forward or an automatic reply never changes the board, since it may
repeat an old notice. If it has a reroute, recut or `Resubmit:` line that would count as its own,
it's rejected, even if the sender typed that line, and it can't be resubmitted. Send the change as a
new message or a reply.

- A forward's subject starts with `Fwd:` or `FW:`, after any `[tags]`, or it has an
  `X-Forwarded-Message-Id` header. The reason is `a forward can't change the board`.
- An automatic reply, such as a bounce, has the header `Auto-Submitted: auto-replied`, in any case,
  whatever parameters or comments follow. Other values change nothing, so a program may send
  notices. The reason is `an automatic reply can't change the board`.

NOTES.md has the finer rules.

## Limits
Most of these can put a wrong path or cut on the sheet without a warning. None of them can leave a
wire outside the tolerance that the sheet gives it.

A change can be lost, or only part of a notice applied:

- A misspelling other than those above, such as `Rerout POWER: J1 P2 J2`, is read as prose. So is a
  line that has other words between its parts, such as `- Reroute wire POWER: J1 P2 J2`. So is any
  other spelling of `Resubmit:`, and the reply is then judged alone.
- A line that only ends a sentence, as `Please reroute POWER:` does, is prose, even if a path comes
  on the next line.
- A reroute isn't noticed if a line break splits its three parts, or if it's only in the subject, an
  HTML version or an attachment of another kind.
- A tolerance on the line below its recut is ignored, so the wire keeps the one that it had.
- A second reroute on one line is read as more pegs of the first. That gets the notice rejected, but
  a resubmit that corrects the first reroute loses the second.
- A reply's own changes are skipped if they're below an earlier message, so write them above it.
  They're skipped too if its mail program sends the rest of its text as a file, such as
  ATT00001.txt.
- An archive that's cut short may apply half a notice.
- An archive's separators and Content-Length are trusted, so a wrong one can merge two messages or
  split one.
- A message that's marked as deleted or a draft is left out without a word. So is any message that
  has an X-IMAP header, which is taken for a mail server's own.

A change can be applied that shouldn't be:

- A forward or an automatic reply that bears neither mark isn't recognised, so it can apply an old
  notice again.
- Earlier text with no ">" is read as the reply's own, unless it follows one of the dividers or
  headings that [A notice](#a-notice) lists.
- A resubmit that answers a reused Message-ID takes over the first message with that id, even if the
  sender meant the later one.
- A notice that's dated years ahead overrides every later one, unless `--until` holds it.
- Gmail labels such as "Bin" and "Spam" hide nothing, since only "Drafts" and "Trash" do.
- Text that has a file name is applied if it's the message's only text, unless it's sent as
  `Content-Disposition: attachment`.

A good notice can be rejected, or a bad one listed twice:

- An inline text file beside the HTML version can get a good notice rejected, with the reason that
  the message isn't in plain text.
- Two copies of a damaged message can be told apart by how their ids are encoded. The second is then
  listed as reusing the id.
- Rounding may refuse a wire that's exactly on its limit, if a segment is over 94 metres.

The results have two limits of their own:

- `--out .` fails, so name the folder from outside it. An empty folder is replaced by a new one, and
  loses its permissions and its group.
- A name such as DEC1 gets no ' before it in the sheets, so a spreadsheet may turn it into a date.

## What's proved and what's only tested
A proof holds for every board and archive, while a test only tries some. It's proved that every wire
on the new board is within its cut tolerance, that a rejected notice leaves the board exactly as it
was, and that a reply is never applied before the notice that it answers.

Those proofs start from the mail as the tool has read it, and that reading is only tested. So a
misread message can still put a wrong path or cut on the board, though never one that's out of
tolerance. What's printed in the summary and the sheets is only tested too, and so is saving them.

### Proved
The proofs take as given each message's date, ids and text, whether it's a reply, a forward or an
automatic reply, and which of its lines look like a change, meaning a reroute or a recut.

The board
- Every wire on a board is within its cut tolerance, where its length is the sum of its straight
  segments. That sum is in floating point, in micrometres, and is compared with no allowance.
- A readable notice that has its turn and isn't held is applied exactly if all its wires and pegs
  exist and every length fits. It's judged with all its changes made, on the board as earlier turns
  left it. If it's applied, nothing else changes. If not, the board stays exactly as it was.
- The final board is the first one with the applied notices made in turn, and no peg changes. A cut
  or tolerance only changes by an applied notice's recut of that wire, its own or taken over.
- A notice whose changes don't fit is rejected with each bad wire named once, and no good one. Each
  reason is true: the wire or peg is missing, or the length is the one that the wire would have had,
  and is beyond the limit that would have applied. A board that starts out wrong has just its bad
  wires named too.
- A resubmit that has its turn and isn't held takes over just the notice that "Resubmitting" says.
  It's judged on that one's changes, with its own in their place. If there's no such notice, it's
  rejected. No other message takes over anything at its turn.
- No message that's read as a forward or an automatic reply is ever applied, or has its changes
  taken over.

Order
- A reply is never applied before its parents have been judged, or while one of them is held.
- Each turn goes to the earliest message whose parents have had theirs. Undated messages go first,
  and the archive's order settles a tie. No message has two turns, and none that's ready is left
  out.
- Every message in a replay gets exactly one verdict. One that gets no turn is rejected, unless it's
  held, or is readable and has no changes, even in a quote or an attachment. A parent is only
  reported missing if no message has its id.

The cut-off
- A message that's dated after the cut-off is held.
- So is a dated, readable notice that has changes or resubmits, if it's below such a message in its
  thread and gets a turn. A garbled or undated reply there is still rejected, and so is a notice
  whose thread lacks an earlier one or runs in a circle.
- Nothing else is held, and nothing is without `--until`.
- A held message changes no path, cut or tolerance.

A message's text
- If a text is accepted, its reroutes and recuts are exactly those written above any earlier
  message. Each path has all its pegs in order, even if it wraps. None of that comes from a line
  that starts with ">". It resubmits exactly if it has a `Resubmit:` line above any earlier message.
- No line of an accepted text that looks like a change is left out, unless it starts with ">" or is
  in a reply's earlier message. That only covers the first wire that a line names: a second reroute
  on the same line is read as more pegs.
- A text is only refused for one of these mistakes: a garbled change, too few pegs, a wire that's
  rerouted or recut twice, a change below an earlier message when it isn't a reply, or a quoted
  change. A quoted change only counts in a forward, or in a new message that has no changes or
  `Resubmit:` of its own, and the first one is reported.
- A forward is never accepted if a quoted line of its text looks like a change.
- A dated, undamaged message whose text is accepted has just the changes in that text. But if it
  isn't a reply, and a change was found in an attachment, it's unusable and has none. So is a
  forward or an automatic reply whose text has a change or resubmits. No other message has any of
  its own.
- If a line of a message's text looks like a change, or one was found in an attachment, it only
  passes as "no reroutes" if it's a reply that gets its turn.

From the archive to the files
- The archive is read to its end. Each message that's found in it is read as a notice, unless it was
  taken for deleted, a draft or a mail server's own.
- Each of those goes to the replay unchanged, with three exceptions. It's marked for rejection if an
  earlier, different notice has its id. It may be dropped if it's a copy of an earlier one that gets
  a verdict. And one with no changes counts as quoting or attaching some if any of its copies does.
  No two notices in a replay have the same id.
- The three files are made from one replay of the notices that were read onto the board that was
  read. A replay only ends with exit code 0 if it rejected nothing. The JSON that's made for a board
  holds exactly its pegs and wires.
- The cut sheet is made from the board that you gave and the one that's saved. A wire's `change`
  says just which of its path and its cut or tolerance differ. Writing that in the wire's row is
  only tested.

### Only tested
These are tested on examples and on generated input, and only hold within the [limits](#limits).

- Reading the mail: where a message starts and ends, whether it's deleted, its date, ids and text,
  and whether it's a reply, a forward, an automatic reply, damaged or not in plain text. So it's
  only tested that encoding its ids or labels makes no difference, and that no deleted message or
  draft is applied.
- Telling a message's own text from its attachments, and searching those. So it's only tested that
  a change in an attachment is noticed, and that no path, cut or tolerance comes from one. The same
  goes for telling prose from a uuencoded file, and for comparing a text's plain versions.
- Joining the lines that a mail program wrapped, splitting a text into lines and words, and telling
  which lines start a change, look like one, say `Resubmit:` or start an earlier message. So are
  which wire a line names, and a recut's numbers.
- Reading the time that's given to `--until`.
- That every copy is dropped, and that two messages that can't be used are told apart.
- The reason that's given for a message that can't be used.
- The rows of the CSV files and the summary, and how their lengths are rounded. That includes the
  order of a notice's wires, the new cuts in the summary, and the notice that the cut sheet names.
  So it's only tested that the summary shows each message once, with the held ones last.
- Saving: that the files appear together or not at all after a crash, and never overwrite a file.
- That the tool never crashes or hangs.

Whole runs are compared with a simple model, on the summary and every cell of both sheets. It has
lengths within a micrometre of a limit, recuts, threads of resubmits, time zones, cut-offs, replies
to two notices, forwards, automatic replies, quotes, nested attachments, copies, reused and encoded
ids, and undated, deleted and damaged mail. Runs with `--until` are compared with runs without it
too. A run of 200,000 notices on 20,000 wires is tested, and takes a second or two and 160 MB. So is
a thread of 200,000 remarks and resubmits. Each resubmit is judged on all that it takes over, so a
chain of 3,000 that each add a wire takes 1.5 s, and one of 20,000 takes a minute and a half.

## Working on it
`stet prove` checks the proofs, and `stet test --scripts` runs the tests. Each module in src/ opens
by saying what it does, and src/main.stet is the place to start.

- src/runs/ has the tests of whole runs, with a file for each rule.
- src/generators/ makes the generated mail, and src/model.tests is the simple model.
- test/ has the scripts that run the built tool, mostly on very large archives.
