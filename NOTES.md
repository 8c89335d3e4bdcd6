# Notes
A change is a reroute or a recut, and "the limits" are those that README.md lists.

## Rules that must always hold
1. Every wire on the board that comes out is within the tolerance of its cut on the new cut sheet,
   where its length is the sum of the straight segments between consecutive pegs on its path.
2. A good notice is applied in full, as it was read, unless it's held. A path only changes by an
   applied notice's reroute, and a cut or tolerance by its recut, whether that's its own or taken
   over. So a notice that's rejected or held changes none of its wires. No peg ever changes.
3. A reply is never applied before the notice that it answers, so never while that one is held.
   Otherwise, notices are replayed by date, and none is replayed twice, unless its copy has no
   Message-ID.
4. No notice goes missing, unless it's hidden as the limits say. Each one that's rejected is listed,
   with the wire and length at fault. The summary shows each once, under a number that `--until`
   doesn't alter.
5. No change goes missing without a word, except as the limits say. A notice is never applied while
   a line of its own that looks like a change is left out. A message with such a line anywhere in
   its plain text, or in a searched attachment, is only shown as "no reroutes" if it's a reply that
   got its turn.
6. No path, cut or tolerance comes from a line that starts with ">", an attachment, or a message
   that's marked as a forward, an automatic reply, deleted or a draft. The limits say which marks
   are missed, and when text that has a file name isn't an attachment.
7. A message that's dated after the cut-off is held. Nothing is held without `--until`.
8. Encoding a message's ids or labels never changes an answer, except that it can tell two copies of
   a damaged message apart.
9. The board, the cut sheet and the list of rejections come from one run. They appear together or
   not at all, and never overwrite a file.
10. The cut sheet marks exactly the wires that differ from the board that was given.

## Other rules
Each rule for a line that starts, or looks like, a reroute covers "recut" and "re-cut" likewise. A
message with a `Resubmit:` line of its own counts as having changes.

The board
- A reroute may change a path's first and last pegs. A path has at least two pegs, and may visit one
  twice.
- A notice's wires at fault are listed in the order first named.
- A board that's already out of tolerance stops the run, which names the wires and writes nothing,
  even if a notice would have mended them.
- A board is refused if it has an unknown field, a repeated name, or a number beyond 1,000,000,000
  mm, which keeps lengths accurate to well under a micrometre.
- The cut sheet rounds a routed length to the nearest micrometre. A length at fault is rounded away
  from its limit, so it never reads as equal to it.
- In the CSV files, a name that a spreadsheet would run or take for a number, such as =A1, 007 or
  3-4, has a ' before it.

Order and threads
- The date is the Date header's. A reply that's dated before its parent comes straight after it.
- A reply to a rejected notice is still judged, after its parent's turn.
- A reply's parents are the ids in In-Reply-To, or else the last in References. "Re:" in a subject
  doesn't make a reply.
- A reply gets no turn if its parent isn't in the archive, or if replies answer each other in a
  circle. Nor does the thread below it.
- An id needs no angle brackets if it has an @ or a digit. But in a header that has other words too,
  only the ids in brackets count.
- `--until` also takes a fraction of a second, a lower-case t or z, a space for the T, and an offset
  that's written as +01 or +0100.

Copies
- A second copy of a notice, with the same Message-ID, date, parents and changes, is dropped. A
  message with no Message-ID is never taken for a copy.
- A different notice with the same Message-ID is rejected, and is listed with no id. A reply to that
  id answers the first message that had it.
- Recuts are compared by their numbers, so 504 is the same as 504.0 mm. One that gives a tolerance
  differs from one that doesn't, and a message with `Resubmit:` differs from one without.
- Changes that can't be read are compared word for word, and so is the whole body of a message
  that's damaged or not in plain text.
- What a reply quotes or attaches doesn't make it a different notice. But if a message is rejected
  for a quoted or attached change, those changes are compared too.
- A message that's rejected as a forward is only a copy of another that is, and the same goes for an
  automatic reply.

Hidden mail
- A message that's left out isn't numbered. The marks for deleted mail and drafts are Thunderbird's
  X-Mozilla-Status, Gmail's labels "Drafts" and "Trash", and an X-Status that's the word "deleted"
  or "draft", or has a D or T and only the flags A, D, F and T.
- A Gmail label that's in quotes, such as "ECN, Drafts, 2026", is one label.

A notice's text
- In a message that's sent as format=flowed, lines are read and numbered as they were typed, before
  the mail program wrapped them. But a divider or a heading is never joined to its neighbours.
  A wrapped quote is read whole and has its first piece's number, but each piece counts as a line.
- A line whose first word is "reroute", in any case, has to be a reroute, even if it was meant as
  prose. If it's garbled, or a reroute starts in the middle of a line that doesn't start as one,
  the notice is rejected.
- A line looks like a reroute if it has these in a row: "reroute" or "re-route" in any case, with no
  letter or digit touching it; after a space, one name; and a colon. Either no letter comes before
  them, or a letter or digit comes after them, so "Here's the reroute plan:" is prose. Spaces and
  marks around the parts make no difference.
- In that rule, letters and digits may be in any script, and all else but spaces is a mark. A name
  is anything without a space, even "+" or "W1,W2".
- Names are case-sensitive, and a notice can only use those with no spaces or commas.
- A notice is rejected if it has no date with a known time zone, is only in HTML, or is damaged.
- A message whose plain text is missing or blank is rejected if it holds anything else, such as rich
  text, an encrypted body or an attachment.
- Of several plain-text versions (multipart/alternative), the last is read. The message counts as
  damaged if an earlier one has changes, quoted or not, that aren't word for word the same. In an
  attached email, they're all searched.
- An earlier message runs to the end of the text.

Forwards and automatic replies
- A forward still waits for any parent that it names. The [tags] before its "Fwd:" or "FW:" may hold
  anything, even colons and other tags. A subject such as "[Fwd: ECN 1]" marks one too.
- An automatic reply only counts as a reply if it names a parent. Any of a message's Auto-Submitted
  headers can mark it as one.

Reasons
- The first of these is the reason that's given: the thread, a reused id, a text that can't be read
  or has a mistake, a change below an earlier message, a quoted change, an attached one, being a
  forward, being an automatic reply, a missing date, nothing to resubmit, and then names and
  lengths.
- The reason for a change below an earlier message gives the first such line.
- A reason that gives a line says "recut" if only a recut is at fault on that line. The reason for
  an attachment says so if no attachment has a reroute.
- Otherwise, a readable message with no changes isn't a rejection, unless it reuses a Message-ID.
  It's only shown in the summary.

Recuts
- A recut needs a space after its colon, as a reroute does, and nothing may follow its last number
  or "mm", which is in lower case. A number has no sign or comma, and a point needs a digit on each
  side.
- A line can't hold both a reroute and a recut. If it starts as a good reroute, the recut is at
  fault.
- A recut to the cut and tolerance that a wire already has is shown in the summary, but doesn't
  alter the wire, so the cut sheet doesn't name that notice. Nor does a reroute to the path that it
  has.

Resubmitting
- `Resubmit:` may have spaces around it, and may come twice. It does nothing in a quote, an
  attachment or an earlier message, but where changes there are compared word for word, so is it.
- A notice that was applied can be resubmitted too, and any notice by several replies.
- A recut that's taken over with no tolerance keeps the one that the wire has at the reply's turn.
- A wire whose reroute or recut is replaced keeps its place in the order.
- A forward or an automatic reply that has no changes is passed over on the way to its parent.
- A message that names one parent twice doesn't answer several.

Attachments
- A plain-text file is one that's sent as text/plain. A file of no stated type
  (application/octet-stream) counts as one if its name ends in .txt, and as an email if in .eml.
- Text that has a file name is an attachment whenever the message shows other text.
- A uuencoded file in the text is an attachment if its name has an extension, or it ends as an
  encoder ends one, with a line that's a ` or a space and then "end". Anything else that starts with
  "begin" is text. So is such a file, if a line in it as it stands starts or looks like a reroute,
  says `Resubmit:` or starts an earlier message.
- An attachment is searched as far as it can be decoded. An attached email that can't be taken
  apart, because it's malformed or over 100 emails deep, is searched as it stands, header and all.
- A malformed email that's attached doesn't make a message damaged, unless the message is a reply or
  has over 10,000 parts in all.
