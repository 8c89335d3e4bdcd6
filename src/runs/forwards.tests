// Forwards and automatic replies, which never change the board.
import server/scenarios { CommandResult }
import ../sample_mail { email }
import ./helpers {
  reroute_ground, reroute_power, run_on, saved_path, saved_rows, two_wires, unchanged_rows,
  with_board,
}

fn there_and_back() -> Text {
  email("1", 1, reroute_power, subject: "ECN 101")
    + email("2", 2, "Reroute POWER: J1 P1 J2", subject: "ECN 102")
}

test "a forward from Thunderbird doesn't apply an old notice again" with scenarios {
  body = "FYI\n\n-------- Forwarded Message --------\nSubject: \tECN 101\n"
    + "Date: \tFri, 1 Jan 2027 09:00:00 +0000\nFrom: \tAnn <ann@shop.example>\n"
    + "To: \tecn@shop.example\n\n{reroute_power}"
  forward = email(
    "3",
    3,
    body,
    "X-Forwarded-Message-Id: <1>\n",
    subject: "Fwd: ECN 101",
    answers: "1",
    sender: none,
  )
  with_board(two_wires, () => {
    stdout = """
      applied      #1 ECN 101
      applied      #2 ECN 102
      REJECTED     #3 Fwd: ECN 101
                     a forward can't change the board
      2 applied, 1 rejected, 0 with no reroutes

      """
    expect run_on([there_and_back(), forward]) == CommandResult { exit_code: 1, stdout }
    expect saved_path("POWER") == "J1 P1 J2" and saved_rows("cut-sheet.csv") == unchanged_rows
    expect saved_rows("rejected.csv")
      == ["3|3|2027-01-03T09:00:00.000Z||Fwd: ECN 101|||a forward can't change the board"]
  })
}

test "a forward's own changes are rejected, and can't be resubmitted" with scenarios {
  with_board(two_wires, () => {
    stdout = """
      REJECTED     #1 Fwd: New bracket
                     a forward can't change the board
      REJECTED     #2 Re: Fwd: New bracket
                     it has no usable notice to resubmit
      REJECTED     #3 FW: ECN 103
                     a forward can't change the board
      no reroutes  #4 Fwd: New bracket
      0 applied, 3 rejected, 1 with no reroutes

      """
    expect run_on([
      email("1", 1, "Recut POWER: 702\n\n> The bracket has moved.", subject: "Fwd: New bracket"),
      email("2", 2, "Resubmit:", subject: "Re: Fwd: New bracket", answers: "1"),
      email(
        "3",
        3,
        "Reroute GROUND: J1 J2",
        "Auto-Submitted: auto-replied\n",
        subject: "FW: ECN 103",
      ),
      email("4", 4, "FYI\n\n> The bracket has moved.", subject: "Fwd: New bracket"),
    ]) == CommandResult { exit_code: 1, stdout }
    expect saved_rows("cut-sheet.csv") == unchanged_rows
  })
}

test "a forwarded notice is rejected, though its header names the original" with scenarios {
  body = "For the board.\n\n---------- Forwarded message ---------\nFrom: Bo\nDate: Monday\n\n"
    + "Reroute POWER: J1 P2 J2"
  forward = email("2", 5, body, "References: <1>\n", subject: "Fwd: ECN 2", answers: "1")
  with_board(two_wires, () => {
    stdout = """
      REJECTED     #1 Fwd: ECN 2
                     it answers <1>, which isn't in the archive
      0 applied, 1 rejected, 0 with no reroutes

      """
    expect run_on([forward]) == CommandResult { exit_code: 1, stdout }
  })
}

test "a forward is recognised though a tag in its subject has a colon" with scenarios {
  own_and_quoted = "{reroute_power}\n\n> {reroute_ground}"
  quoted = "FYI\n\n> {reroute_ground}"
  with_board(two_wires, () => {
    stdout = """
      REJECTED     #1 [ecn:123] Fwd: ECN 104
                     line 3 has a quoted reroute, but the message isn't a reply
      REJECTED     #2 [EXTERNAL: use caution] FW: ECN 104
                     line 3 has a quoted reroute, but the message isn't a reply
      applied      #3 [ecn:124] Re: Fwd: ECN 104
      1 applied, 2 rejected, 0 with no reroutes

      """
    expect run_on([
      email("1", 1, own_and_quoted, subject: "[ecn:123] Fwd: ECN 104"),
      email("2", 2, quoted, subject: "[EXTERNAL: use caution] FW: ECN 104", answers: "1"),
      email("3", 3, own_and_quoted, subject: "[ecn:124] Re: Fwd: ECN 104", answers: "1"),
    ]) == CommandResult { exit_code: 1, stdout }
    expect saved_path("POWER") == "J1 P2 J2" and saved_path("GROUND") == "J1 P1 J2"
  })
}

test "an automatic reply changes nothing, but a program may send a notice" with scenarios {
  automatic = "Auto-Submitted: auto-replied\n"
  bounce = "------ This is a copy of the message, including all the headers. ------\n\n"
    + "From: Ann <ann@shop.example>\nTo: bo@shop.example\nSubject: ECN 101\n\n{reroute_power}"
  away = "I'm away until Monday.\n\n> Reroute POWER: J1 P1 J2"
  vacation = "Auto-Submitted: Auto-Replied (vacation)\n"
  with_board(two_wires, () => {
    stdout = """
      applied      #1 ECN 101
      applied      #2 ECN 102
      REJECTED     #3 Mail delivery failed
                     an automatic reply can't change the board
      no reroutes  #4 Out of office
      REJECTED     #5 Away
                     an automatic reply can't change the board
      applied      #6 ECN 106
      3 applied, 2 rejected, 1 with no reroutes

      """
    expect run_on([
      there_and_back(),
      email("3", 3, bounce, automatic, subject: "Mail delivery failed"),
      email("4", 4, away, automatic, subject: "Out of office", answers: "2"),
      email("5", 5, "Your message said:\n\nResubmit:", vacation, subject: "Away", answers: "1"),
      email("6", 6, reroute_ground, "Auto-Submitted: auto-generated\n", subject: "ECN 106"),
    ]) == CommandResult { exit_code: 1, stdout }
    expect saved_path("POWER") == "J1 P1 J2" and saved_path("GROUND") == "J1 P2 J2"
    expect saved_rows("rejected.csv").size == 2
  })
}
