// Messages that share a Message-ID.
import server/scenarios { CommandResult }
import ../sample_mail { covered, email, mime_email, text_file }
import ./helpers {
  reroute_ground, reroute_power, run_on, saved_path, saved_reasons, saved_rows, two_wires,
  with_board,
}

test "a reply is listed once and shows the loss, though one of its copies has no attachment"
    with scenarios {
  whole = mime_email("2", 5, covered("Approved.", [text_file(reroute_power)]), answers: "1")
  stripped = email("2", 5, "Approved.", answers: "1")
  copies = each(whole + stripped, stripped + whole)
  (parent, exit_code, stdout) = each(
    (
      Text(""),
      u8(1),
      "REJECTED     #1 ECN 2\n               it answers <1>, which isn't in the archive\n"
        + "0 applied, 1 rejected, 0 with no reroutes\n",
    ),
    (
      email("1", 4, reroute_power),
      u8(0),
      "applied      #3 ECN 1\nno reroutes  #1 ECN 2\n1 applied, 0 rejected, 1 with no reroutes\n",
    ),
  )
  with_board(two_wires, () => {
    expect run_on([copies, parent]) == CommandResult { exit_code, stdout }
  })
}

test "a copy is dropped, another notice with its id is rejected, and one with no id is kept"
    with scenarios {
  harmless_marks = "X-Status: APPROVED\nX-Gmail-Labels: Inbox,\"ECN, Drafts, 2026\"\n"
  without_id = email(none, 3, reroute_power, subject: "ECN 7")
  with_board(two_wires, () => {
    stdout = """
      applied      #1 ECN 1
                     wire POWER is now cut to 702.000 +/- 5.000
      REJECTED     #3 Fwd: ECN 1
                     message 1 has the same Message-ID, but isn't the same notice
      REJECTED     #4 ECN 4
                     line 1 isn't in the form Reroute WIRE: PEG PEG ...
      REJECTED     #6 ECN 4
                     message 4 has the same Message-ID, but isn't the same notice
      applied      #7 ECN 7
      applied      #8 ECN 7
      3 applied, 3 rejected, 0 with no reroutes

      """
    emails = [
      email("90", 1, "Recut GROUND: 701", "X-Mozilla-Status: 0009\n"),
      email("1", 1, "Recut POWER: 702\n{reroute_ground}", harmless_marks),
      email("1", 1, "{reroute_ground}\nRecut POWER: 702.0 mm\nA list's footer"),
      email("1", 1, "Recut POWER: 702\n{reroute_ground}", subject: "Fwd: ECN 1"),
      email("4", 2, "*Reroute POWER:* J1 P2 J2"),
      email("4", 2, "*Reroute POWER:* J1 P2 J2\n\nA list's footer"),
      email("4", 2, "*Reroute POWER:* J1 P1 J2"),
      without_id,
      without_id,
    ]
    expect run_on(emails) == CommandResult { exit_code: 1, stdout }
    expect saved_reasons() == [
      "#3 message 1 has the same Message-ID, but isn't the same notice",
      "#4 line 1 isn't in the form Reroute WIRE: PEG PEG ...",
      "#6 message 4 has the same Message-ID, but isn't the same notice",
    ]
    expect saved_rows("cut-sheet.csv") == [
      "POWER|702.000|5.000|700.000|J1 P2 J2|both|700.000|#7 ECN 7",
      "GROUND|700.000|5.000|700.000|J1 P2 J2|rerouted|700.000|#1 ECN 1",
    ]
    expect saved_path("POWER") == "J1 P2 J2" and saved_path("GROUND") == "J1 P2 J2"
  })
}
