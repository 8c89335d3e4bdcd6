# Reviews

## 7 January 2027, at 3d63736
Tried on the built program: the edges of `--until`, dates and zones, threads that cross the cut-off,
resubmits, garbled and wrapped lines, about 50 shapes of MIME and attachment, mail programs' marks,
archives that are cut short, odd boards, and links and pipes for each path. 1,500 randomly damaged
archives, each with and without `--until`, gave no panic, no wire out of tolerance and the same
message numbers both ways. Nothing took over 2 s, even 200,000 notices or a notice of 100,000 wires.

### Bugs
The first three use example/board.json, and messages with a good Date and Message-ID.

1. **A forward loses a reroute, with exit code 0, if a tag in its subject has a colon.** Send this
   with the subject `[ecn:123] Fwd: ECN 104`, or `[EXTERNAL: use caution] FW: ECN 104`:

       Reroute POWER: J1 P2 J2

       > Reroute GROUND: J1 P2 J2

   It should be rejected with `line 3 has a quoted reroute, but the message isn't a reply`, as it is
   with `[ecn] Fwd: ECN 104`. NOTES.md says that a forward's subject starts with "Fwd:" or "FW:"
   "after any [tags]". It's applied instead: POWER moves and GROUND doesn't. If such a forward names
   a parent, it's treated as a reply. A reroute below its divider then passes as `no reroutes`, and
   it can resubmit.

2. **A Gmail draft or trashed message is applied if its labels are encoded.** Send
   `Reroute POWER: J1 P2 J2` with `X-Gmail-Labels: =?UTF-8?Q?Drafts,=C3=84nderungen?=`, which is
   mail's standard way to write "Drafts,Änderungen" in a header. NOTES.md says that a message with
   the label "Drafts" or "Trash" is left out, and it is if the labels aren't encoded. It's applied
   instead, with exit code 0. So is "Trash,Änderungen" in Base64. The headers were made by hand,
   since there was no real export to try.

3. **A resubmit loses the second of two reroutes on one line.** Notice #1 is
   `Reroute POWER: J1 P2 J2, reroute GROUND: J1 P2 J2`. Its reply is `Resubmit:` and then
   `Reroute POWER: J1 P2 J2`. By NOTES.md, #1 is at fault because a reroute starts in the middle of a
   line, so the reply has no usable notice to resubmit. That's the answer if the second change is
   `recut GROUND: 700`. Instead #1 is rejected for an unknown peg, "reroute", and the reply is shown
   as `applied` and `resubmits #1`. GROUND doesn't move, and nothing that's printed names it.

4. **A wire's name that reads as a date gets no ' in the cut sheet.** Name a wire `DEC1` or `MAR1`.
   NOTES.md says that a name that a spreadsheet would change has a ' before it, as `1E5` does. These
   are written as they are. `stet doc csv.Writer.for_people` says that a spreadsheet reads such a
   code as a date. It wasn't opened in one here.

### For the owner to decide
Each of these was seen, and could put a wrong path or cut on the sheet. The exit code is 0 unless
it's given.

- **An archive that's cut short.** If it ends between a notice's two reroutes, the first is applied
  alone, even if Content-Length says that there's more. `Recut POWER: 702 +/- 2` that's cut after
  702 is applied with the old tolerance. Should a last message that's plainly short be rejected?
- **A tolerance on the next line.** `Recut POWER: 500` and then `± 1 mm` keeps the old 5 mm, so a
  route of 503.593 mm is accepted. On one line, it's rejected. Should that line be a mistake?
- **Other marks for deleted mail and drafts.** A notice is applied though it has the Gmail label
  "Bin", "Entwürfe" or "Spam", `X-Mozilla-Status2: 00200000`, or X-Mozilla-Draft-Info. And any
  message with an X-IMAP header vanishes, even if it isn't first and has a reroute. Should more marks
  count, and should the summary count the messages that are left out?
- **Text that has a file name.** An inline text file is applied if it's the message's only text,
  though README.md says that nothing is ever applied from an attachment. In a reply, the same part
  is skipped once a list adds a footer. So is the rest of a reply that arrives as ATT00001.txt.
- **NOTES.md's open question.** A reply that's dated by the cut-off is held below a late message,
  even if that's only "ok" from a clock that's years ahead. The notice that it corrects is still
  applied, so the release has the path that was corrected. But if the thread also lacks a notice,
  the reply is rejected, with exit code 1, which README.md's "Stopping at a cut-off" doesn't say.
- **A date that's years ahead.** Without `--until`, a notice dated 2072 overrides every later one.

Earlier tickets accepted the limits below, and they still behave as described.

- A "Thanks" that repeats the notice below a bold `*From:*` and `*Sent:*`, with no ">", applies it
  again, and undoes any notice between them. This is the likeliest to hurt.
- A reroute is lost if it's misspelt, is split by a line break, is only in the subject or the HTML,
  or is below a reply's earlier message. So is one in a bullet that isn't just a name and a colon,
  such as `- Reroute wire GROUND: J1 P2 J2`. Any other reroutes are still applied.
- A notice after the separator "From root" is lost in the reply before it. A body line such as "From
  10:00 on 5 Jan 2027" splits a notice, and its first half is applied, with exit code 1.
- A forward that's marked "WG:" and names a parent is a reply, so what it quotes is skipped.
- A second copy with no Message-ID is applied again.
- A wire of 379,626.125 mm that's exactly on its limit stops the run, with exit code 2.

Only cosmetic: a subject that's folded with a tab shows "�" there in the summary.

## 7 January 2027, second review, at f3f0fa1
The code is the same as above, so those findings stand and aren't repeated. Tried on the built
program: prose that looks like an encoded file, mail written by Python's email library in 15
charsets, UTF-16 attachments, odd ids, file names and labels, forwards and bounces, and 60,000 drawn
MIME trees with a reroute in one part. Those trees, damaged in 300,000 ways, gave no panic. 300
archives gave the same answer when piped in a few bytes at a time. Runs that were signalled at
random moments, raced into one folder or hit a file size limit left all three files or none. Very
long headers, deep nesting and wrong Content-Lengths took a second at most.

### Bugs
All use example/board.json, and messages with a good Date and Message-ID. 1 and 3 lose a reroute
silently, but need rare input. 2 is the likeliest to be met.

1. **A reroute is lost, with exit code 0, below a line that starts like "begin 300 mm".** Send:

       Reroute POWER: J1 P2 J2

       The sleeve has to
       begin 300 mm from J1.

       Reroute GROUND: J1 P2 J2

       MIND THE NEW BRACKET, AND KEEP THE SLEEVES CLEAR OF IT AT P1.

   Both wires should move, as they do with "start" for "begin" (NOTES.md's rules 5 and 8). It's
   shown as `applied`, but only POWER moves. The last line matters: it's in capitals, starts with M
   and has 61 characters. 63 does it too, and 60 doesn't. The same happens if the text after the
   "begin" line is `REROUTE GROUND: J1 P2 J2` and then a line that's just `end`. Without POWER's
   line, that message passes as `no reroutes`, against rule 9.

2. **A reply is rejected for a missing parent that's there, if In-Reply-To is encoded.** #1 has the
   id `<1@s>` and `Reroute POWER: J1 P2 J2`. A day later, #2 has `Reroute POWER: J1 P1 J2` and
   `In-Reply-To: =?utf-8?q?=3C1=40s=3E?=`, which is `<1@s>` encoded. Both should be applied, leaving
   POWER on P1. Instead #2 is rejected with
   `it answers <=?utf-8?q?...?=>, which isn't in the archive`, and the sheet has the path that was
   corrected. The exit code is 1. Mail's standard doesn't allow that form, but Python 3.11's
   `EmailMessage.as_bytes()` writes it for any parent's id of 76 characters or more, and the bug was
   seen with its output. References goes wrong the same way.

3. **A text file is applied in place of the message's own text, if they're alternatives.** Send a
   multipart/alternative of two text/plain parts. The first is `Reroute POWER: J1 P2 J2`. The second
   has `Content-Disposition: inline; filename=old.txt` and `Reroute GROUND: J1 P2 J2`. It should be
   rejected with `an attachment has a reroute`, since the file isn't the message's only text (rules
   8 and 10). It's applied, with exit code 0: GROUND moves and POWER doesn't. Two related cases:
   - If the second part is unnamed prose, the message passes as `no reroutes`, against rule 9.
   - If it's a multipart/mixed of a harmless inline log.txt and then the HTML version, the notice
     should be applied. It's rejected with `the message isn't in plain text`.

   These were made by hand, with no mail program to try.

4. **A notice vanishes if a Gmail label has "Drafts" or "Trash" between commas.** Send
   `Reroute POWER: J1 P2 J2` with `X-Gmail-Labels: Inbox,"ECN, Drafts, 2026"`. Neither label is
   "Drafts", so it should be applied. It's left out and not numbered, with exit code 0. This header
   was made by hand too.

5. **`--out .` fails in an empty folder.** README.md says that the folder has to be new or empty.
   The run ends with `can't save the results: .: the path or the operation is invalid`, and exit
   code 3. So does `--out results/.`, though the same folder works by its name.

### For the owner to decide
Each of these was seen. The first three follow from limits that README.md or NOTES.md gives.

- **A forward or a bounce can undo a later notice, with exit code 0.** ECN 101 moves POWER to P2,
  and ECN 102 moves it back. Then someone forwards ECN 101 under a heading in Thunderbird's order:
  Subject, Date, From, To. That's applied as a new notice, so POWER ends on P2, though its subject
  starts with "Fwd:". In Gmail's order, it's rejected. A bounce that repeats the notice is applied
  too, despite `Auto-Submitted: auto-replied`. So is a "Thanks" above
  `----- Original Message -----`, with spaces, if To comes after From. These were typed by hand.
  Should a forward or an automatic message ever be applied?
- **A change whose path or length is on the next line is lost if a word comes before it.**
  `Please reroute POWER:` or `a) Reroute POWER:`, with `J1 P2 J2` below, is prose, as "Here's the
  reroute plan:" is. So is `GROUND: 702` below `Recut POWER: 702`. The notice's other changes are
  applied, with exit code 0. Should such a line be a mistake if it names a wire on the board?
- **A resubmit can bring back the wrong changes, or none.** A reply that starts with `*Resubmit:*`,
  `Resubmit` or `Resubmit: corrected path below` is shown as `applied`, without the rejected
  notice's other wires. And a resubmit of a notice that was rejected for reusing an id applies the
  first message with that id again, which undoes any notice since. The exit code is 1 in both, but
  it would be after a good resubmit too. Should these replies be rejected?
- **An empty `--out` folder is replaced, and loses its group.** A shared one with mode 2770 came
  back as 750, in the user's own group, so its old group would be shut out. A shell that's in that
  folder sees no files. Should the files go into the folder that's there, or README.md warn of it?
