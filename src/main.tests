// Whole runs that test the command itself: its inputs, its exit codes and its saving. Those for
// each rule of the replay are in runs/.
import csv
import server/scenarios {
  CommandResult, check_all_or_nothing, check_concurrent, read_file, run_command, write_file,
}
import ./generators/archives { Few, Mail, Peg, Recut, Run, Step }
import ./model
import ./sample_mail { attached_email, covered, email, mime_email, multipart, plain, text_file }
import ./samples { route, sample_board }
import ./runs/helpers {
  command, example_board, expect_rejected, is_board_unchanged, reroute_ground, reroute_power,
  run_on, saved_path, saved_rows, saved_text, two_wires, unchanged_rows, with_board,
}

const example_archive: [u8] = embed "../example/notices.mbox"

test "the example" with scenarios {
  with_board(example_board, () => {
    write_file("notices.mbox", example_archive)
    stdout = """
      applied      #2 ECN 101: clear the bracket
      applied      #1 Re: ECN 101: clear the bracket
      REJECTED     #3 ECN 102: bundle through P3
                     wire POWER is 503.592 mm, under its minimum of 695.000
      no reroutes  #4 Re: ECN 102: bundle through P3
      2 applied, 1 rejected, 1 with no reroutes

      """
    expect run_command(command) == CommandResult { exit_code: 1, stdout }
    expect saved_rows("cut-sheet.csv") == [
      "POWER|700.000|5.000|700.000|J1 P2 J2|rerouted|700.000|#2 ECN 101: clear the bracket",
      "GROUND|700.000|5.000|700.000|J1 P1 J2|||",
      "SENSE|502.500|2.500|500.000|J1 J2|||",
    ]
    expect saved_rows("rejected.csv") == [
      "3|102@shop.example|2027-01-06T09:00:00.000Z|Cy <cy@shop.example>|ECN 102: bundle through P3"
        + "|POWER|503.592|wire POWER is 503.592 mm, under its minimum of 695.000",
    ]
    expect board_file.decode(saved_text("board.json")).wires["POWER"].path == route("J1 P2 J2")
  })
}

fn good_notice() -> Text { email("a", 1, reroute_power) }

test "a run that rejects nothing exits with 0, and leaves its input alone" with scenarios {
  with_board(two_wires, () => {
    expect run_on([good_notice()]) == CommandResult {
      stdout: "applied      #1 ECN a\n1 applied, 0 rejected, 0 with no reroutes\n",
    }

    expect saved_rows("rejected.csv").is_empty()
    expect read_file("board.json") == two_wires
  })
}

test "a reply waits for a parent whose id has no angle brackets" with scenarios {
  parent = email("2@shop", 6, "Reroute POWER: J1 P2 J2", answers: "1@shop", written_id: "2@shop")
  thread = "In-Reply-To: 2@shop\nReferences: <1@shop> 2@shop\n"
  with_board(two_wires, () => {
    stdout = """
      no reroutes  #1 ECN 1@shop
      applied      #2 ECN 2@shop
      applied      #3 ECN 3@shop
      2 applied, 0 rejected, 1 with no reroutes

      """
    expect run_on([
      email("1@shop", 4, "Who can clear the bracket?"),
      parent,
      email("3@shop", 5, "Reroute POWER: J1 P1 J2", thread),
    ]) == CommandResult { stdout }
    expect saved_path("POWER") == "J1 P1 J2"
  })
}

test "a notice that has no plain text is rejected, and isn't taken for an empty one"
    with scenarios {
  power = "Reroute POWER: J1 P2 J2"
  (content_type, body) = each(
    ("application/pkcs7-mime; smime-type=signed-data", power),
    ("text/enriched", power),
    (
      "multipart/alternative; boundary=cut",
      "--cut\nContent-Type: text/plain\n\n\n--cut\nContent-Type: text/html\n\n<p>{power}\n--cut--",
    ),
  )
  with_board(two_wires, () => {
    expect run_on([email("1", 4, body, "Content-Type: {content_type}\n")]) == CommandResult {
      exit_code: 1,
      stdout: "REJECTED     #1 ECN 1\n               the message isn't in plain text\n"
        + "0 applied, 1 rejected, 0 with no reroutes\n",
    }
  })
}

test "a forwarded notice is rejected, though its header names the original" with scenarios {
  body = "For the board.\n\n---------- Forwarded message ---------\nFrom: Bo\nDate: Monday\n\n"
    + "Reroute POWER: J1 P2 J2"
  forward = email("2", 5, body, "References: <1>\n", subject: "Fwd: ECN 2", answers: "1")
  with_board(two_wires, () => {
    stdout = """
      REJECTED     #1 Fwd: ECN 2
                     it answers <1>, which isn't in the archive
      0 applied, 1 rejected, 0 with no reroutes

      """
    expect run_on([forward]) == CommandResult { exit_code: 1, stdout }
  })
}

test "a line that the mail program wrapped is read as it was typed" with scenarios {
  body = each(
    "Reroute GROUND: J1 P2 J2\n\nIt's in the way of both, so please also reroute \nPOWER: J1 P2 J2",
    "Reroute GROUND: J1 P2 J2\n\nWhatever the drawing says, do not \nreroute POWER: J1 P2 J2",
  )
  with_board(two_wires, () => {
    stdout = """
      REJECTED     #1 ECN 1
                     line 3 isn't in the form Reroute WIRE: PEG PEG ...
      0 applied, 1 rejected, 0 with no reroutes

      """
    expect run_on([email("1", 4, body, "Content-Type: text/plain; format=flowed\n")])
      == CommandResult { exit_code: 1, stdout }
  })
}

test "a notice with a status of its sender's own isn't taken for a deleted one" with scenarios {
  with_board(two_wires, () => {
    expect run_on([email("1", 4, "Reroute POWER: J1 P2 J2", "X-Status: APPROVED\n")])
      == CommandResult {
        stdout: "applied      #1 ECN 1\n1 applied, 0 rejected, 0 with no reroutes\n",
      }
  })
}

test "a draft in an export from Gmail isn't applied" with scenarios {
  with_board(two_wires, () => {
    expect run_on([email("1", 4, "Reroute POWER: J1 P2 J2", "X-Gmail-Labels: Drafts\n")])
      == CommandResult { stdout: "0 applied, 0 rejected, 0 with no reroutes\n" }
  })
}

test "a message that shows the reroutes of a missing notice is rejected" with scenarios {
  earlier = "Noted.\n\n-----Original Message-----\nFrom: Ann\nSent: Monday\n\n{reroute_power}"
  attaching = covered("Approved.", [attached_email(plain(reroute_ground))])
  quoted = "Begin forwarded message:\n\n> From: Ann\n>\n> {reroute_power}"
  with_board(two_wires, () => {
    stdout = """
      REJECTED     #1 ECN 1
                     it answers <104>, which isn't in the archive
      no reroutes  #2 ECN 2
      REJECTED     #3 ECN 3
                     its thread lacks an earlier notice or runs in a circle
      REJECTED     #4 ECN 4
                     it answers <105>, which isn't in the archive
      REJECTED     #5 Fwd: ECN 5
                     it answers <106>, which isn't in the archive
      0 applied, 4 rejected, 1 with no reroutes

      """
    expect run_on([
      email("1", 4, "Approved.\n\n> {reroute_power}", answers: "104"),
      email("2", 5, "Thanks", answers: "104"),
      email("3", 6, earlier, answers: "2"),
      mime_email("4", 7, attaching, answers: "105"),
      email("5", 8, quoted, "References: <106>\n", subject: "Fwd: ECN 5"),
    ]) == CommandResult { exit_code: 1, stdout }
    expect saved_rows("rejected.csv").size == 4
    expect is_board_unchanged()
  })
}

test "a reply is listed once and shows the loss, though one of its copies has no attachment"
    with scenarios {
  whole = mime_email("2", 5, covered("Approved.", [text_file(reroute_power)]), answers: "1")
  stripped = email("2", 5, "Approved.", answers: "1")
  copies = each(whole + stripped, stripped + whole)
  (parent, exit_code, stdout) = each(
    (
      Text(""),
      u8(1),
      "REJECTED     #1 ECN 2\n               it answers <1>, which isn't in the archive\n"
        + "0 applied, 1 rejected, 0 with no reroutes\n",
    ),
    (
      email("1", 4, reroute_power),
      u8(0),
      "applied      #3 ECN 1\nno reroutes  #1 ECN 2\n1 applied, 0 rejected, 1 with no reroutes\n",
    ),
  )
  with_board(two_wires, () => {
    expect run_on([copies, parent]) == CommandResult { exit_code, stdout }
  })
}

fn there_and_back() -> Text {
  email("1", 1, reroute_power, subject: "ECN 101")
    + email("2", 2, "Reroute POWER: J1 P1 J2", subject: "ECN 102")
}

test "a forward from Thunderbird doesn't apply an old notice again" with scenarios {
  body = "FYI\n\n-------- Forwarded Message --------\nSubject: \tECN 101\n"
    + "Date: \tFri, 1 Jan 2027 09:00:00 +0000\nFrom: \tAnn <ann@shop.example>\n"
    + "To: \tecn@shop.example\n\n{reroute_power}"
  forward = email(
    "3",
    3,
    body,
    "X-Forwarded-Message-Id: <1>\n",
    subject: "Fwd: ECN 101",
    answers: "1",
    sender: none,
  )
  with_board(two_wires, () => {
    stdout = """
      applied      #1 ECN 101
      applied      #2 ECN 102
      REJECTED     #3 Fwd: ECN 101
                     a forward can't change the board
      2 applied, 1 rejected, 0 with no reroutes

      """
    expect run_on([there_and_back(), forward]) == CommandResult { exit_code: 1, stdout }
    expect saved_path("POWER") == "J1 P1 J2" and saved_rows("cut-sheet.csv") == unchanged_rows
    expect saved_rows("rejected.csv")
      == ["3|3|2027-01-03T09:00:00.000Z||Fwd: ECN 101|||a forward can't change the board"]
  })
}

test "an automatic reply changes nothing, but a program may send a notice" with scenarios {
  automatic = "Auto-Submitted: auto-replied\n"
  bounce = "------ This is a copy of the message, including all the headers. ------\n\n"
    + "From: Ann <ann@shop.example>\nTo: bo@shop.example\nSubject: ECN 101\n\n{reroute_power}"
  away = "I'm away until Monday.\n\n> Reroute POWER: J1 P1 J2"
  vacation = "Auto-Submitted: Auto-Replied (vacation)\n"
  with_board(two_wires, () => {
    stdout = """
      applied      #1 ECN 101
      applied      #2 ECN 102
      REJECTED     #3 Mail delivery failed
                     an automatic reply can't change the board
      no reroutes  #4 Out of office
      REJECTED     #5 Away
                     an automatic reply can't change the board
      applied      #6 ECN 106
      3 applied, 2 rejected, 1 with no reroutes

      """
    expect run_on([
      there_and_back(),
      email("3", 3, bounce, automatic, subject: "Mail delivery failed"),
      email("4", 4, away, automatic, subject: "Out of office", answers: "2"),
      email("5", 5, "Your message said:\n\nResubmit:", vacation, subject: "Away", answers: "1"),
      email("6", 6, reroute_ground, "Auto-Submitted: auto-generated\n", subject: "ECN 106"),
    ]) == CommandResult { exit_code: 1, stdout }
    expect saved_path("POWER") == "J1 P1 J2" and saved_path("GROUND") == "J1 P2 J2"
    expect saved_rows("rejected.csv").size == 2
  })
}

test "a forward's own changes are rejected, and can't be resubmitted" with scenarios {
  with_board(two_wires, () => {
    stdout = """
      REJECTED     #1 Fwd: New bracket
                     a forward can't change the board
      REJECTED     #2 Re: Fwd: New bracket
                     it has no usable notice to resubmit
      REJECTED     #3 FW: ECN 103
                     a forward can't change the board
      no reroutes  #4 Fwd: New bracket
      0 applied, 3 rejected, 1 with no reroutes

      """
    expect run_on([
      email("1", 1, "Recut POWER: 702\n\n> The bracket has moved.", subject: "Fwd: New bracket"),
      email("2", 2, "Resubmit:", subject: "Re: Fwd: New bracket", answers: "1"),
      email(
        "3",
        3,
        "Reroute GROUND: J1 J2",
        "Auto-Submitted: auto-replied\n",
        subject: "FW: ECN 103",
      ),
      email("4", 4, "FYI\n\n> The bracket has moved.", subject: "Fwd: New bracket"),
    ]) == CommandResult { exit_code: 1, stdout }
    expect saved_rows("cut-sheet.csv") == unchanged_rows
  })
}

test "a forward is recognised though a tag in its subject has a colon" with scenarios {
  own_and_quoted = "{reroute_power}\n\n> {reroute_ground}"
  quoted = "FYI\n\n> {reroute_ground}"
  with_board(two_wires, () => {
    stdout = """
      REJECTED     #1 [ecn:123] Fwd: ECN 104
                     line 3 has a quoted reroute, but the message isn't a reply
      REJECTED     #2 [EXTERNAL: use caution] FW: ECN 104
                     line 3 has a quoted reroute, but the message isn't a reply
      applied      #3 [ecn:124] Re: Fwd: ECN 104
      1 applied, 2 rejected, 0 with no reroutes

      """
    expect run_on([
      email("1", 1, own_and_quoted, subject: "[ecn:123] Fwd: ECN 104"),
      email("2", 2, quoted, subject: "[EXTERNAL: use caution] FW: ECN 104", answers: "1"),
      email("3", 3, own_and_quoted, subject: "[ecn:124] Re: Fwd: ECN 104", answers: "1"),
    ]) == CommandResult { exit_code: 1, stdout }
    expect saved_path("POWER") == "J1 P2 J2" and saved_path("GROUND") == "J1 P1 J2"
  })
}

test "a draft or a trashed message is left out though its labels are encoded" with scenarios {
  with_board(two_wires, () => {
    expect run_on([
      email("1", 1, reroute_power, "X-Gmail-Labels: =?UTF-8?Q?Drafts,=C3=84nderungen?=\n"),
      email("2", 2, "Recut POWER: 702", "X-Gmail-Labels: =?UTF-8?B?w4RuZGVydW5nZW4sVHJhc2g=?=\n"),
      email("3", 3, reroute_ground, "X-Gmail-Labels: =?UTF-8?Q?Inbox,=C3=84nderungen?=\n"),
    ])
      == CommandResult {
        stdout: "applied      #1 ECN 3\n1 applied, 0 rejected, 0 with no reroutes\n",
      }

    expect saved_rows("cut-sheet.csv")
      == [unchanged_rows[0], "GROUND|700.000|5.000|700.000|J1 P2 J2|rerouted|700.000|#1 ECN 3"]
  })
}

test "encoded ids make a thread and a copy, as plain ones do" with scenarios {
  long_id =
    "DB9PR08MB6796A1B2C3D4E5F60718293A4B5C6D7E8F9@DB9PR08MB6796.eurprd08.prod.mail.shop.example"
  in_reply_to = "In-Reply-To: =?utf-8?q?=3CDB9PR08MB6796A1B2C3D4E5F60718293A4B5C6D7E8F9=40DB9?=\n"
    + " =?utf-8?q?PR08MB6796=2Eeurprd08=2Eprod=2Email=2Eshop=2Eexample=3E?=\n"
  with_board(two_wires, () => {
    stdout = """
      applied      #2 ECN 101
      applied      #1 ECN 1@shop
      applied      #3 ECN 3@shop
      3 applied, 0 rejected, 0 with no reroutes

      """
    expect run_on([
      email("1@shop", 1, "Reroute POWER: J1 P1 J2", in_reply_to),
      email("101", 2, reroute_power, written_id: "<{long_id}>"),
      email("3@shop", 3, reroute_ground, "References: =?utf-8?q?=3C1=40shop=3E?=\n"),
      email(
        "3@shop",
        3,
        reroute_ground,
        "References: <1@shop>\n",
        written_id: "=?utf-8?q?=3C3=40shop=3E?=",
      ),
    ]) == CommandResult { stdout }
    expect saved_path("POWER") == "J1 P1 J2" and saved_path("GROUND") == "J1 P2 J2"
  })
}

test "a change isn't lost below prose that starts like a uuencoded file" with scenarios {
  prose = "The sleeve has to\n{each("start", "begin")} 300 mm from J1."
  capitals = "MIND THE NEW BRACKET, AND KEEP THE SLEEVES CLEAR OF IT AT P1."
  with_board(two_wires, () => {
    stdout = """
      applied      #1 ECN 1
                     wire GROUND is now cut to 702.000 +/- 5.000
      REJECTED     #2 ECN 2
                     wire POWER is 500.000 mm, under its minimum of 695.000
      1 applied, 1 rejected, 0 with no reroutes

      """
    expect run_on([
      email(
        "1",
        1,
        "{reroute_power}\n\n{prose}\n\n{reroute_ground}\nRecut GROUND: 702\n\n{capitals}",
      ),
      email("2", 2, "{prose}\n\nReroute POWER: J1 J2\n\n{capitals}"),
    ]) == CommandResult { exit_code: 1, stdout }
    expect saved_rows("cut-sheet.csv") == [
      "POWER|700.000|5.000|700.000|J1 P2 J2|rerouted|700.000|#1 ECN 1",
      "GROUND|702.000|5.000|700.000|J1 P2 J2|both|700.000|#1 ECN 1",
    ]
  })
}

test "a label that has Drafts between commas doesn't hide a notice" with scenarios {
  labels = each(`Inbox,"ECN, Drafts, 2026"`, "=?UTF-8?Q?=22=C3=84,_Trash,_2026=22?=")
  with_board(two_wires, () => {
    expect run_on([email("1", 4, reroute_power, "X-Gmail-Labels: {labels}\n")]) == CommandResult {
      stdout: "applied      #1 ECN 1\n1 applied, 0 rejected, 0 with no reroutes\n",
    }
  })
}

test "a reroute isn't lost because a later plain version of the text lacks it" with scenarios {
  later = each(plain("Hello"), "Content-Disposition: inline; filename=old.txt\n\n{reroute_ground}")
  with_board(two_wires, () => {
    expect_rejected(
      mime_email("1", 4, multipart("alternative", [plain(reroute_power), later])),
      "the message is damaged: its plain-text versions have different changes",
    )
  })
}

test "an archive that can't be read stops the run, and nothing is written" with scenarios {
  with_board(two_wires, () => {
    result = run_command("board.json {each("board.json", "missing")} --out new")
    expect result.exit_code == 2
    expect result.stderr.starts_with("replay-notices: can't read the archive: ")
    expect read_file("new/board.json") is none
  })
}

test "a bad board stops the run, and nothing is written" with scenarios {
  (good, bad, message) = each(
    ("700.000", "800", "is already wrong: wire W1 is 700.000 mm, under its minimum of 750.000"),
    ("700.000", "-1", `is malformed: "wires.*.cut, line 26": must be 0 to 1000000000`),
  )
  with_board(board_file.encode(sample_board()).replace(good, bad), () => {
    expect run_on([good_notice()])
      == CommandResult { exit_code: 2, stderr: "replay-notices: the board {message}\n" }
    expect read_file("new/board.json") is none
  })
}

test "an earlier run's results are never overwritten" with scenarios {
  with_board(two_wires, () => {
    write_file("new/board.json", "earlier")
    expect run_on([good_notice()]) == CommandResult {
      exit_code: 3,
      stderr: "replay-notices: can't save the results: new: it already exists\n",
    }

    expect read_file("new/board.json") == "earlier"
    expect read_file("new/cut-sheet.csv") is none
  })
}

test "whatever fails, the results appear together or not at all" with scenarios {
  with_board(two_wires, () => {
    write_file("notices.mbox", good_notice())
    check_all_or_nothing(command)
  })
}

test "two runs into one folder act as if one ran after the other" with scenarios {
  with_board(two_wires, () => {
    write_file("notices.mbox", good_notice())
    check_concurrent(command, command, busy: ["busy"])
  })
}

fn expect_like_model(mails: [Mail], until: Few? = none) {
  messages = archives.messages(mails)
  expected = model.expected(messages, until)
  first_command = until.map(hour => "{command} {archives.until_option(hour)}") else Text(command)
  with_board(archives.board_json(), () => {
    write_file("notices.mbox", archives.mbox(messages))
    exit_code: u8 = if expected.rejected.is_empty() { 0 } else { 1 }
    expect run_command(first_command) == CommandResult { exit_code, stdout: expected.summary }
    expect saved_rows("cut-sheet.csv") == expected.cut_sheet
    expect saved_rows("rejected.csv") == expected.rejected

    // The board that was saved is the one on the cut sheet.
    write_file("empty.mbox", "")
    _ = run_command("new/board.json empty.mbox --out same")
    expect csv.rows(read_file("same/cut-sheet.csv") else "", ',')[1..].map(row => row.join("|"))
      == csv.rows(saved_text("cut-sheet.csv"), ',')[1..].map(row => row[..5].join("|") + "|||")

    // Only an archive that has a recut or a held message may change the board the second time.
    second_summary = model.second_summary(messages, until)
    expect run_command("new/board.json notices.mbox --out again").stdout == second_summary
    if expected.summary.contains("held         #") { return }
    if "{expected.summary}{second_summary}".contains("is now cut to") { return }
    expect read_file("again/board.json") == saved_text("board.json")
  })
}

test "matches a simple model" (mails: List<Mail>) with scenarios { expect_like_model(mails) }

test "matches the model with no recuts, and a second replay changes nothing" (mails: List<Mail>)
    with scenarios {
  expect_like_model(mails.map(drawn_mail => Mail {
    ..drawn_mail,
    recut_above: none,
    recut_below: none,
  }))
}

test "matches the model on a thread of resubmits" (
  first: (Run?, Run, Recut?),
  steps: List<(Step, Few, Few?)>,
) with scenarios {
  expect_like_model(
    archives.thread_of([(Step.notice(first.0, first.1, first.2), Few(1), none)] + steps)
  )
}

test "matches the model with a cut-off" (mails: List<Mail>, until: Few) with scenarios {
  expect_like_model(mails, until)
}

test "matches the model on a thread that crosses the cut-off" (
  steps: List<(Step, Few, Few?)>,
  until: Few,
) with scenarios {
  expect_like_model(archives.thread_of(steps), until)
}

// Each message's lines in a summary, with its number.
fn entries_of(summary: Str) -> List<(Int, Text)> {
  var entries = List<(Int, Text)>()
  lines = summary.lines()
  for line in lines[..lines.size - 1] {
    if line.starts_with(" ") {
      entries[entries.size - 1].1.add(line)
    } else {
      number = line.cut('#').1?.cut(' ').0.to_int() else panic("a message has no number")
      entries.push((number, Text(line)))
    }
  }

  entries
}

test "a cut-off shows each message once, and alters nothing about those that it doesn't hold" (
  steps: List<(Step, Few, Few?)>,
  others: List<Mail>,
  until: Few,
) with scenarios {
  with_board(archives.board_json(), () => {
    write_file("notices.mbox", archives.mbox(archives.messages(archives.thread_of(steps) + others)))
    whole = entries_of(run_command("board.json notices.mbox --out whole").stdout)
    stopped = entries_of(run_command("{command} {archives.until_option(until)}").stdout)
    held = whole
      .map(entry => (entry.0, "held         #{entry.0} ECN"))
      .filter(entry => stopped.has(entry))
      .sorted()
    expect stopped == whole.filter(entry => not held.any(other => other.0 == entry.0)) + held
  })
}

test "matches the model on every path of two or three pegs" with scenarios {
  from = each(Peg.all)
  var mails = List<Mail>()
  for to in Peg.all {
    for via in [none] + Peg.all.map(peg => some(peg)) {
      run = Run { from, via, to }
      mails.push(Mail { w1: run })
      mails.push(Mail { w2: run })
    }
  }

  expect_like_model(mails)
}
