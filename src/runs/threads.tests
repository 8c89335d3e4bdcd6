// Replies, their parents, and the ids that link them.
import server/scenarios { CommandResult }
import ../sample_mail { attached_email, covered, email, mime_email, plain }
import ./helpers {
  is_board_unchanged, reroute_ground, reroute_power, run_on, saved_path, saved_reasons, saved_rows,
  two_wires, unchanged_rows, with_board,
}

test "a reply waits for a parent whose id has no angle brackets" with scenarios {
  parent = email("2@shop", 6, "Reroute POWER: J1 P2 J2", answers: "1@shop", written_id: "2@shop")
  thread = "In-Reply-To: 2@shop\nReferences: <1@shop> 2@shop\n"
  with_board(two_wires, () => {
    stdout = """
      no reroutes  #1 ECN 1@shop
      applied      #2 ECN 2@shop
      applied      #3 ECN 3@shop
      2 applied, 0 rejected, 1 with no reroutes

      """
    expect run_on([
      email("1@shop", 4, "Who can clear the bracket?"),
      parent,
      email("3@shop", 5, "Reroute POWER: J1 P1 J2", thread),
    ]) == CommandResult { stdout }
    expect saved_path("POWER") == "J1 P1 J2"
  })
}

test "encoded ids make a thread and a copy, as plain ones do" with scenarios {
  long_id =
    "DB9PR08MB6796A1B2C3D4E5F60718293A4B5C6D7E8F9@DB9PR08MB6796.eurprd08.prod.mail.shop.example"
  in_reply_to = "In-Reply-To: =?utf-8?q?=3CDB9PR08MB6796A1B2C3D4E5F60718293A4B5C6D7E8F9=40DB9?=\n"
    + " =?utf-8?q?PR08MB6796=2Eeurprd08=2Eprod=2Email=2Eshop=2Eexample=3E?=\n"
  with_board(two_wires, () => {
    stdout = """
      applied      #2 ECN 101
      applied      #1 ECN 1@shop
      applied      #3 ECN 3@shop
      3 applied, 0 rejected, 0 with no reroutes

      """
    expect run_on([
      email("1@shop", 1, "Reroute POWER: J1 P1 J2", in_reply_to),
      email("101", 2, reroute_power, written_id: "<{long_id}>"),
      email("3@shop", 3, reroute_ground, "References: =?utf-8?q?=3C1=40shop=3E?=\n"),
      email(
        "3@shop",
        3,
        reroute_ground,
        "References: <1@shop>\n",
        written_id: "=?utf-8?q?=3C3=40shop=3E?=",
      ),
    ]) == CommandResult { stdout }
    expect saved_path("POWER") == "J1 P1 J2" and saved_path("GROUND") == "J1 P2 J2"
  })
}

test "a message that shows the reroutes of a missing notice is rejected" with scenarios {
  earlier = "Noted.\n\n-----Original Message-----\nFrom: Ann\nSent: Monday\n\n{reroute_power}"
  attaching = covered("Approved.", [attached_email(plain(reroute_ground))])
  quoted = "Begin forwarded message:\n\n> From: Ann\n>\n> {reroute_power}"
  with_board(two_wires, () => {
    stdout = """
      REJECTED     #1 ECN 1
                     it answers <104>, which isn't in the archive
      no reroutes  #2 ECN 2
      REJECTED     #3 ECN 3
                     its thread lacks an earlier notice or runs in a circle
      REJECTED     #4 ECN 4
                     it answers <105>, which isn't in the archive
      REJECTED     #5 Fwd: ECN 5
                     it answers <106>, which isn't in the archive
      0 applied, 4 rejected, 1 with no reroutes

      """
    expect run_on([
      email("1", 4, "Approved.\n\n> {reroute_power}", answers: "104"),
      email("2", 5, "Thanks", answers: "104"),
      email("3", 6, earlier, answers: "2"),
      mime_email("4", 7, attaching, answers: "105"),
      email("5", 8, quoted, "References: <106>\n", subject: "Fwd: ECN 5"),
    ]) == CommandResult { exit_code: 1, stdout }
    expect saved_rows("rejected.csv").size == 4
    expect is_board_unchanged()
  })
}

test "a reply waits for all its parents, and those in a circle get no turn" with scenarios {
  with_board(two_wires, () => {
    stdout = """
      applied      #2 ECN 2
      applied      #3 ECN 3
      applied      #1 Re: ECN 2 and 3
      applied      #4 ECN 4
      applied      #7 Re: ECN 4
      REJECTED     #5 Re: ECN 6
                     its thread lacks an earlier notice or runs in a circle
      no reroutes  #6 Re: ECN 5
      5 applied, 1 rejected, 1 with no reroutes

      """
    emails = [
      email("1", 1, "Reroute POWER: J1 P1 J2", subject: "Re: ECN 2 and 3", answers: "2 3"),
      email("2", 2, reroute_power),
      email("3", 4, reroute_ground),
      email("4@shop", 4, "Reroute GROUND: J1 P1 J2", subject: "ECN 4"),
      email("5", 5, reroute_power, subject: "Re: ECN 6", answers: "6"),
      email("6", 6, "Agreed.", subject: "Re: ECN 5", answers: "5"),
      email("7", 3, reroute_ground, "References: <9@shop> 4@shop\n", subject: "Re: ECN 4"),
    ]
    expect run_on(emails) == CommandResult { exit_code: 1, stdout }
    expect saved_reasons() == ["#5 its thread lacks an earlier notice or runs in a circle"]
    expect saved_rows("cut-sheet.csv")
      == [unchanged_rows[0], "GROUND|700.000|5.000|700.000|J1 P2 J2|rerouted|700.000|#7 Re: ECN 4"]
    expect saved_path("POWER") == "J1 P1 J2" and saved_path("GROUND") == "J1 P2 J2"
  })
}
