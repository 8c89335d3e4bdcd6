// Changes in a quote or an attachment, which are never applied and mustn't be lost.
import server/scenarios { CommandResult }
import ../generators/archives { Place }
import ../generators/attachments { Attachment }
import ../generators/reroute_lines { RerouteLine }
import ../sample_mail {
  attached_email, covered, email, file, mime_email, multipart, plain, text_file,
}
import ./helpers {
  expect_rejected, is_board_unchanged, reroute_ground, reroute_power, run_on, saved_path,
  saved_rows, two_wires, with_board,
}

test "a quoted reroute gets a forward rejected, and any other new message that has none of its own"
    with scenarios {
  quoted = "Begin forwarded message:\n\n> From: Ann\n>\n> {reroute_power}"
  with_board(two_wires, () => {
    stdout = """
      REJECTED     #1 Fwd: ECN 1
                     line 7 has a quoted reroute, but the message isn't a reply
      REJECTED     #2 Fwd: ECN 2
                     line 7 has a quoted reroute, but the message isn't a reply
      REJECTED     #3 ECN 3
                     line 2 has a quoted reroute, but the message isn't a reply
      applied      #4 ECN 4
      no reroutes  #5 Fwd: ECN 5
      1 applied, 3 rejected, 1 with no reroutes

      """
    expect run_on([
      email("1", 4, "Please do this one too.\n\n{quoted}", subject: "Fwd: ECN 1"),
      email(
        "2",
        5,
        "{reroute_ground}\n\n{quoted}\n> {reroute_ground}",
        subject: "Fwd: ECN 2",
        answers: "1",
      ),
      email("3", 6, "Is this done?\n>> {reroute_power}"),
      email("4", 7, "{reroute_ground}\n\nIt matches last week's:\n> {reroute_power}"),
      email("5", 8, "> Here's the reroute plan:\n> none yet", subject: "Fwd: ECN 5"),
    ]) == CommandResult { exit_code: 1, stdout }
    expect saved_path("POWER") == "J1 P1 J2" and saved_path("GROUND") == "J1 P2 J2"
  })
}

test "a quoted reroute is noticed though the mail program wrapped it" with scenarios {
  body = "FYI\n\n> It's in the way of the bracket, so please reroute \n> POWER: J1 P2 J2"
  with_board(two_wires, () => {
    expect_rejected(
      email("1", 4, body, "Content-Type: text/plain; format=flowed\n"),
      "line 3 has a quoted reroute, but the message isn't a reply",
    )
  })
}

test "a message is rejected whole if an attachment has a reroute" with scenarios {
  notice = attached_email(plain(reroute_power))
  content = each(
    covered("FYI", [notice]),
    covered(reroute_ground, [text_file("Second half\n\n{reroute_power}\n")]),
    covered("See below.", [
      attached_email(covered("FYI", [attached_email(plain("Agreed.\n\n> {reroute_power}"))])),
    ]),
    multipart("digest", [plain("Today's topics"), "\nSubject: ECN 104\n\n{reroute_power}"]),
    covered("Reroute GROUND: J1 J2", [notice]),  // GROUND would be too short.
  )
  with_board(
    two_wires,
    () => expect_rejected(mime_email("1", 4, content), "an attachment has a reroute"),
  )
}

test "other attachments make no difference, and nor do a reply's" with scenarios {
  harmless = [
    attached_email(plain("The power wire rubs on the bracket.")),
    file("application/pdf", "drawing.pdf", "%PDF-1.4\n"),
    text_file(concat(["Gr", [0xf6, 0xdf], "e 22\n"])),  // This isn't UTF-8.
  ]
  notice = attached_email(plain(reroute_power))
  with_board(two_wires, () => {
    stdout = """
      applied      #1 ECN 1
      no reroutes  #2 ECN 2
      applied      #3 ECN 3
      no reroutes  #4 ECN 4
      2 applied, 0 rejected, 2 with no reroutes

      """
    expect run_on([
      mime_email("1", 4, covered(reroute_power, harmless)),
      mime_email("2", 5, covered("Approved.", [notice]), answers: "1"),
      mime_email("3", 6, covered("{reroute_ground}\n\n> {reroute_power}", [notice]), answers: "1"),
      email("4", 7, "Thanks.\n\n> {reroute_ground}", answers: "3"),
    ]) == CommandResult { stdout }
  })
}

test "a mistake is given before a quote, a quote before an attachment, and a copy is listed once"
    with scenarios {
  notice = [text_file(reroute_power)]
  too_short = mime_email("3", 6, covered("Reroute GROUND: J1 J2", notice))
  with_board(two_wires, () => {
    stdout = """
      REJECTED     #1 Fwd: ECN 1
                     line 3 isn't in the form Reroute WIRE: PEG PEG ...
      REJECTED     #2 Fwd: ECN 2
                     line 2 has a quoted reroute, but the message isn't a reply
      REJECTED     #3 ECN 3
                     an attachment has a reroute
      0 applied, 3 rejected, 0 with no reroutes

      """
    expect run_on([
      mime_email(
        "1",
        4,
        covered("> {reroute_power}\n\n*Reroute GROUND:* J1 P2 J2", notice),
        subject: "Fwd: ECN 1",
      ),
      mime_email("2", 5, covered("FYI\n> {reroute_power}", notice), subject: "Fwd: ECN 2"),
      too_short,
      too_short,
    ]) == CommandResult { exit_code: 1, stdout }
  })
}

test "a recut counts as a reroute does in quotes, attachments and copies" with scenarios {
  with_board(two_wires, () => {
    stdout = """
      applied      #1 ECN 1
                     wire POWER is now cut to 702.000 +/- 5.000
      REJECTED     #6 ECN 1
                     message 1 has the same Message-ID, but isn't the same notice
      no reroutes  #2 Re: ECN 1
      REJECTED     #3 Fwd: ECN 2
                     line 3 has a quoted recut, but the message isn't a reply
      REJECTED     #4 ECN 3
                     an attachment has a recut
      REJECTED     #5 ECN 4
                     line 3 has a recut below what looks like an earlier message
      REJECTED     #8 Re: ECN 5
                     it answers <99>, which isn't in the archive
      1 applied, 5 rejected, 1 with no reroutes

      """
    expect run_on([
      email("1", 1, "Recut POWER: 702"),
      email(
        "2",
        2,
        "Approved.\n\n> Resubmit:\n> Recut POWER: 702",
        subject: "Re: ECN 1",
        answers: "1",
      ),
      email("3", 3, "FYI\n\n> Recut GROUND: 702", subject: "Fwd: ECN 2"),
      mime_email(
        "4",
        4,
        covered("See the file.", [text_file("Recut GROUND: 702")]),
        subject: "ECN 3",
      ),
      email("5", 5, "-----Original Message-----\n\nRecut GROUND: 702", subject: "ECN 4"),
      email("1", 1, "Recut POWER: 703"),
      email("1", 1, "Recut POWER: 702"),
      email("8", 8, "Approved.\n\n> Recut GROUND: 702", subject: "Re: ECN 5", answers: "99"),
    ]) == CommandResult { exit_code: 1, stdout }
  })
}

test "a message that shows a reroute only passes as empty if it's a reply with a turn" (
  attachment: Attachment?,
  place: Place,
  reroute: RerouteLine,
) with scenarios {
  content = if attachment is some(attached) and attached.form.is_searched {
    covered("FYI", [attached.holding(reroute.line())])
  } else {
    plain("FYI\n{place.before}{reroute.line()}")
  }

  // It's new, forwards a notice that's there, answers a missing one, or answers itself.
  header = each(
    "",
    "References: <1>\nX-Forwarded-Message-Id: <1>\n",
    "In-Reply-To: <9>\n",
    "In-Reply-To: <2>\n",
  )
  with_board(two_wires, () => {
    result = run_on([email("1", 4, "Hello"), mime_email("2", 5, content, header)])
    expect result.exit_code == 1 and result.stdout.contains("REJECTED     #2")
    expect saved_rows("rejected.csv").size == 1
    expect is_board_unchanged()
  })
}
