# Reviews

## 7 January 2027, at 3d63736
Tried on the built program: the edges of `--until`, dates and zones, threads that cross the cut-off,
resubmits, garbled and wrapped lines, about 50 shapes of MIME and attachment, mail programs' marks,
archives that are cut short, odd boards, and links and pipes for each path. 1,500 randomly damaged
archives, each with and without `--until`, gave no panic, no wire out of tolerance and the same
message numbers both ways. Nothing took over 2 s, even 200,000 notices or a notice of 100,000 wires.

### Bugs
The first three use example/board.json, and messages with a good Date and Message-ID.

1. **A forward loses a reroute, with exit code 0, if a tag in its subject has a colon.** Send this
   with the subject `[ecn:123] Fwd: ECN 104`, or `[EXTERNAL: use caution] FW: ECN 104`:

       Reroute POWER: J1 P2 J2

       > Reroute GROUND: J1 P2 J2

   It should be rejected with `line 3 has a quoted reroute, but the message isn't a reply`, as it is
   with `[ecn] Fwd: ECN 104`. NOTES.md says that a forward's subject starts with "Fwd:" or "FW:"
   "after any [tags]". It's applied instead: POWER moves and GROUND doesn't. If such a forward names
   a parent, it's treated as a reply. A reroute below its divider then passes as `no reroutes`, and
   it can resubmit.

2. **A Gmail draft or trashed message is applied if its labels are encoded.** Send
   `Reroute POWER: J1 P2 J2` with `X-Gmail-Labels: =?UTF-8?Q?Drafts,=C3=84nderungen?=`, which is
   mail's standard way to write "Drafts,Änderungen" in a header. NOTES.md says that a message with
   the label "Drafts" or "Trash" is left out, and it is if the labels aren't encoded. It's applied
   instead, with exit code 0. So is "Trash,Änderungen" in Base64. The headers were made by hand,
   since there was no real export to try.

3. **A resubmit loses the second of two reroutes on one line.** Notice #1 is
   `Reroute POWER: J1 P2 J2, reroute GROUND: J1 P2 J2`. Its reply is `Resubmit:` and then
   `Reroute POWER: J1 P2 J2`. By NOTES.md, #1 is at fault because a reroute starts in the middle of a
   line, so the reply has no usable notice to resubmit. That's the answer if the second change is
   `recut GROUND: 700`. Instead #1 is rejected for an unknown peg, "reroute", and the reply is shown
   as `applied` and `resubmits #1`. GROUND doesn't move, and nothing that's printed names it.

4. **A wire's name that reads as a date gets no ' in the cut sheet.** Name a wire `DEC1` or `MAR1`.
   NOTES.md says that a name that a spreadsheet would change has a ' before it, as `1E5` does. These
   are written as they are. `stet doc csv.Writer.for_people` says that a spreadsheet reads such a
   code as a date. It wasn't opened in one here.

### For the owner to decide
Each of these was seen, and could put a wrong path or cut on the sheet. The exit code is 0 unless
it's given.

- **An archive that's cut short.** If it ends between a notice's two reroutes, the first is applied
  alone, even if Content-Length says that there's more. `Recut POWER: 702 +/- 2` that's cut after
  702 is applied with the old tolerance. Should a last message that's plainly short be rejected?
- **A tolerance on the next line.** `Recut POWER: 500` and then `± 1 mm` keeps the old 5 mm, so a
  route of 503.593 mm is accepted. On one line, it's rejected. Should that line be a mistake?
- **Other marks for deleted mail and drafts.** A notice is applied though it has the Gmail label
  "Bin", "Entwürfe" or "Spam", `X-Mozilla-Status2: 00200000`, or X-Mozilla-Draft-Info. And any
  message with an X-IMAP header vanishes, even if it isn't first and has a reroute. Should more marks
  count, and should the summary count the messages that are left out?
- **Text that has a file name.** An inline text file is applied if it's the message's only text,
  though README.md says that nothing is ever applied from an attachment. In a reply, the same part
  is skipped once a list adds a footer. So is the rest of a reply that arrives as ATT00001.txt.
- **NOTES.md's open question.** A reply that's dated by the cut-off is held below a late message,
  even if that's only "ok" from a clock that's years ahead. The notice that it corrects is still
  applied, so the release has the path that was corrected. But if the thread also lacks a notice,
  the reply is rejected, with exit code 1, which README.md's "Stopping at a cut-off" doesn't say.
- **A date that's years ahead.** Without `--until`, a notice dated 2072 overrides every later one.

Earlier tickets accepted the limits below, and they still behave as described.

- A "Thanks" that repeats the notice below a bold `*From:*` and `*Sent:*`, with no ">", applies it
  again, and undoes any notice between them. This is the likeliest to hurt.
- A reroute is lost if it's misspelt, is split by a line break, is only in the subject or the HTML,
  or is below a reply's earlier message. So is one in a bullet that isn't just a name and a colon,
  such as `- Reroute wire GROUND: J1 P2 J2`. Any other reroutes are still applied.
- A notice after the separator "From root" is lost in the reply before it. A body line such as "From
  10:00 on 5 Jan 2027" splits a notice, and its first half is applied, with exit code 1.
- A forward that's marked "WG:" and names a parent is a reply, so what it quotes is skipped.
- A second copy with no Message-ID is applied again.
- A wire of 379,626.125 mm that's exactly on its limit stops the run, with exit code 2.

Only cosmetic: a subject that's folded with a tab shows "�" there in the summary.
