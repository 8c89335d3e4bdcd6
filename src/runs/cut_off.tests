// What --until holds, and what it leaves alone.
import server/scenarios { CommandResult, read_file }
import ../sample_mail { email }
import ./helpers {
  cut_off, reroute_ground, reroute_power, run_on, saved_path, saved_reasons, saved_rows, two_wires,
  unchanged_rows, with_board,
}

fn one_on_time_and_one_late() -> List<Text> {
  [
    email("1", 4, "Reroute POWER: J1 P2 J2", subject: "ECN 101"),
    email("2", 6, "Reroute GROUND: J1 J2\nRecut GROUND: 502", subject: "ECN 102"),
  ]
}

test "a notice that's dated after the cut-off is held, and is in none of the files" with scenarios {
  with_board(two_wires, () => {
    stdout = """
      applied      #1 ECN 101
      held         #2 ECN 102
      1 applied, 0 rejected, 0 with no reroutes, 1 held

      """
    expect run_on(one_on_time_and_one_late(), cut_off) == CommandResult { stdout }
    expect saved_rows("cut-sheet.csv") == [
      "POWER|700.000|5.000|700.000|J1 P2 J2|rerouted|700.000|#1 ECN 101",
      "GROUND|700.000|5.000|700.000|J1 P1 J2|||",
    ]
    expect saved_rows("rejected.csv").is_empty()
    expect saved_path("POWER") == "J1 P2 J2" and saved_path("GROUND") == "J1 P1 J2"
  })
}

test "a notice that's dated at the cut-off is applied, and the count says that none is held"
    with scenarios {
  until = each(
    "2027-01-06T04:00:00-05:00",
    "2027-01-06t09:00:00.5z",
    "2027-01-06T10:00:00+01",
    "2027-01-06T10:00:00+0100",
    "9999-12-31T23:59:59Z",
  )
  with_board(two_wires, () => {
    stdout = """
      applied      #1 ECN 101
      applied      #2 ECN 102
                     wire GROUND is now cut to 502.000 +/- 5.000
      2 applied, 0 rejected, 0 with no reroutes, 0 held

      """
    expect run_on(one_on_time_and_one_late(), until) == CommandResult { stdout }
  })
}

test "time zones and seconds count for the cut-off" with scenarios {
  with_board(two_wires, () => {
    stdout = """
      applied      #4 ECN 4
                     wire POWER is now cut to 704.000 +/- 5.000
      applied      #2 ECN 2
                     wire POWER is now cut to 702.000 +/- 5.000
      held         #1 ECN 1
      held         #3 ECN 3
      2 applied, 0 rejected, 0 with no reroutes, 2 held

      """
    emails = [
      email("1", 5, "Recut POWER: 701", time: "08:00:01 -0800"),
      email("2", 6, "Recut POWER: 702", time: "01:00:00 +0900"),
      email("3", 5, "Recut POWER: 703", time: "16:30:00 +0000"),
      email("4", 5, "Recut POWER: 704", time: "15:59:59 +0000"),
    ]
    expect run_on(emails, cut_off) == CommandResult { stdout }
  })
}

test "a late message is held whatever is wrong with it, and its copy is still dropped"
    with scenarios {
  with_board(two_wires, () => {
    stdout = """
      held         #1 ECN 1
      held         #2 ECN 2
      held         #3 Re: ECN 0
      held         #4 Lunch
      held         #6 ECN 6
      0 applied, 0 rejected, 0 with no reroutes, 5 held

      """
    emails = [
      email("1", 9, "Reroute POWER: J1 J2"),
      email("2", 8, "Reroute POWER J1 P2 J2"),
      email("3", 7, "Reroute GROUND: J1 P2 J2", subject: "Re: ECN 0", answers: "99"),
      email("4", 6, "Who's coming?", subject: "Lunch"),
      email("1", 9, "Reroute POWER: J1 J2"),
      email("2", 10, "Recut GROUND: 701", subject: "ECN 6"),
    ]
    expect run_on(emails, "2027-01-05T00:00:00Z") == CommandResult { stdout }
    expect saved_rows("rejected.csv").is_empty()
  })
}

test "messages that are on time or undated are judged as usual, and held ones come last"
    with scenarios {
  with_board(two_wires, () => {
    stdout = """
      REJECTED     #4 ECN 103
                     the message has no date with a known time zone
      REJECTED     #1 ECN 102
                     wire POWER is 500.000 mm, under its minimum of 695.000
      no reroutes  #5 Re: ECN 102
      REJECTED     #3 Re: ECN 90
                     it answers <99>, which isn't in the archive
      held         #2 Re: ECN 102
      0 applied, 3 rejected, 1 with no reroutes, 1 held

      """
    emails = [
      email("1", 2, "Reroute POWER: J1 J2", subject: "ECN 102"),
      email("2", 6, "Resubmit:\nRecut POWER: 504", subject: "Re: ECN 102", answers: "1"),
      email("3", 3, "Reroute GROUND: J1 P2 J2", subject: "Re: ECN 90", answers: "99"),
      email("4", none, "Reroute GROUND: J1 P2 J2", subject: "ECN 103"),
      email("5", 4, "That's too short.", subject: "Re: ECN 102", answers: "1"),
    ]
    expect run_on(emails, cut_off) == CommandResult { exit_code: 1, stdout }
  })
}

test "below a late notice, a message that's on time is only held if it could be applied"
    with scenarios {
  with_board(two_wires, () => {
    stdout = """
      REJECTED     #5 ECN 5
                     message 1 has the same Message-ID, but isn't the same notice
      applied      #7 ECN 7
                     wire GROUND is now cut to 702.000 +/- 5.000
      REJECTED     #4 Re: ECN 1
                     the message has no date with a known time zone
      no reroutes  #2 Re: ECN 1
      held         #1 ECN 1
      held         #3 Re: ECN 1
      held         #6 Re: ECN 7
      1 applied, 2 rejected, 1 with no reroutes, 3 held

      """
    emails = [
      email("1", 6, "Reroute POWER: J1 J2"),
      email("2", 2, "> Reroute POWER: J1 J2\nToo short.", subject: "Re: ECN 1", answers: "1"),
      email("3", 3, "Resubmit:\nRecut POWER: 504", subject: "Re: ECN 1", answers: "2"),
      email("4", none, "Recut POWER: 701", subject: "Re: ECN 1", answers: "1"),
      email("1", 1, "Recut POWER: 703", subject: "ECN 5"),
      email("6", 5, "Recut POWER: 704", subject: "Re: ECN 7", answers: "7 1"),
      email("7", 4, "Recut GROUND: 702"),
    ]
    expect run_on(emails, cut_off) == CommandResult { exit_code: 1, stdout }
    expect saved_rows("cut-sheet.csv")[0] == "POWER|700.000|5.000|700.000|J1 P1 J2|||"
  })
}

test "an encoded id counts for the cut-off, and is shown plainly" with scenarios {
  with_board(two_wires, () => {
    stdout = """
      REJECTED     #3 ECN 3
                     it answers <99@shop.example>, which isn't in the archive
      held         #1 ECN 1@shop.example
      held         #2 ECN 2
      0 applied, 1 rejected, 0 with no reroutes, 2 held

      """
    emails = [
      email("1@shop.example", 6, reroute_power),
      email(
        "2",
        2,
        "Reroute POWER: J1 P1 J2",
        "In-Reply-To: =?UTF-8?B?PDFAc2hvcC5leGFtcGxlPg==?=\n",
      ),
      email(
        "3",
        3,
        reroute_ground,
        "In-Reply-To: =?utf-8?q?=3C99=40shop=2Eexample=3E?=\n",
        written_id: "=?utf-8?q?=3C3=40shop=3E?=",
      ),
    ]
    expect run_on(emails, cut_off) == CommandResult { exit_code: 1, stdout }
    expect saved_rows("cut-sheet.csv") == unchanged_rows
    expect saved_rows("rejected.csv")[0].starts_with("3|3@shop|")
  })
}

test "a cut-off that isn't a whole moment stops the run, and nothing is written" with scenarios {
  until = each(
    "2027-01-05T17:00:00",
    "2027-02-30T17:00:00Z",
    "2027-02-29T17:00:00Z",
    "2027-01-05T17:00Z",
    "2027-01-05T24:00:00Z",
    "2027-01-05T17:00:00+24:00",
    "2027-01-05T17:00:00CET",
    "2027-01-05",
    "",
  )
  with_board(two_wires, () => {
    result = run_on(one_on_time_and_one_late(), until)
    expect result.exit_code == 2 and result.stdout == ""
    expect result.stderr.lines()[0].contains("--until")
    expect read_file("new/board.json") is none
  })
}

test "below a late notice, a resubmit is held but an automatic reply is rejected" with scenarios {
  with_board(two_wires, () => {
    stdout = """
      applied      #5 ECN 5
      no reroutes  #2 Re: ECN 1
      REJECTED     #4 Away
                     an automatic reply can't change the board
      held         #1 ECN 1
      held         #3 Re: ECN 1
      1 applied, 1 rejected, 1 with no reroutes, 2 held

      """
    emails = [
      email("1", 6, "Reroute POWER: J1 J2"),
      email("2", 2, "Too short.\n\n> Reroute POWER: J1 J2", subject: "Re: ECN 1", answers: "1"),
      email("3", 3, "Resubmit:\nRecut POWER: 504", subject: "Re: ECN 1", answers: "2"),
      email(
        "4",
        4,
        reroute_ground,
        "Auto-Submitted: auto-replied\n",
        subject: "Away",
        answers: "1",
      ),
      email("5", 5, reroute_ground),
    ]
    expect run_on(emails, cut_off) == CommandResult { exit_code: 1, stdout }
    expect saved_reasons() == ["#4 an automatic reply can't change the board"]
    expect saved_rows("cut-sheet.csv")
      == [unchanged_rows[0], "GROUND|700.000|5.000|700.000|J1 P2 J2|rerouted|700.000|#5 ECN 5"]
    expect saved_path("POWER") == "J1 P1 J2" and saved_path("GROUND") == "J1 P2 J2"
  })
}
