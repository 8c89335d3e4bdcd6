// What a reply with a "Resubmit:" line takes over, and how it's judged.
import server/scenarios { CommandResult }
import ../sample_mail { email }
import ./helpers { run_on, saved_path, saved_rows, two_wires, with_board }

test "a reply puts a rejected notice right with a recut" with scenarios {
  with_board(two_wires, () => {
    stdout = """
      REJECTED     #1 ECN 102
                     wire POWER is 500.000 mm, under its minimum of 695.000
      no reroutes  #2 Re: ECN 102
      applied      #3 Re: ECN 102
                     resubmits #1
                     wire POWER is now cut to 504.000 +/- 5.000
                     wire GROUND is now cut to 800.000 +/- 5.000
      REJECTED     #4 ECN 103
                     wire POWER is 700.000 mm, over its maximum of 509.000
                     wire GROUND is 900.000 mm, over its maximum of 805.000
      1 applied, 2 rejected, 1 with no reroutes

      """
    expect run_on([
      email(
        "1",
        1,
        "The bracket moved.\n\nReroute POWER: J1 J2\nReroute GROUND: J1 P2 P1\nRecut GROUND: 800",
        subject: "ECN 102",
      ),
      email(
        "2",
        2,
        "POWER is too long for that. Please fix it and\nresubmit.\n\n> Reroute POWER: J1 J2",
        subject: "Re: ECN 102",
        answers: "1",
      ),
      email(
        "3",
        3,
        "Resubmit:\nRecut POWER: 504\n\nThanks, Ann",
        subject: "Re: ECN 102",
        answers: "2",
      ),
      email("4", 4, "Reroute POWER: J1 P2 J2\nReroute GROUND: J1 P1 P2", subject: "ECN 103"),
    ]) == CommandResult { exit_code: 1, stdout }
    expect saved_rows("cut-sheet.csv") == [
      "POWER|504.000|5.000|500.000|J1 J2|both|700.000|#3 Re: ECN 102",
      "GROUND|800.000|5.000|800.000|J1 P2 P1|both|700.000|#3 Re: ECN 102",
    ]
    expect saved_rows("rejected.csv").size == 3
  })
}

test "a reply's own changes replace those that it takes over, down a chain of resubmits"
    with scenarios {
  with_board(two_wires, () => {
    stdout = """
      REJECTED     #1 ECN 1
                     wire GROUND runs through peg P9, which isn't on the board
                     wire POWER is 500.000 mm, under its minimum of 510.000
      REJECTED     #2 Re: ECN 1
                     wire POWER is 700.000 mm, over its maximum of 509.000
      REJECTED     #3 Re: ECN 1
                     resubmits #1
                     wire POWER is 500.000 mm, under its minimum of 510.000
      REJECTED     #4 Re: ECN 1
                     resubmits #3
                     wire POWER is 500.000 mm, under its minimum of 503.000
      applied      #5 Re: ECN 1
                     resubmits #4
                     wire POWER is now cut to 505.000 +/- 5.000
      1 applied, 4 rejected, 0 with no reroutes

      """
    expect run_on([
      email("1", 1, "Reroute GROUND: J1 P9 J2\nReroute POWER: J1 J2\nRecut POWER: 520 +/- 10"),
      email("2", 2, "Recut POWER: 504", subject: "Re: ECN 1", answers: "1"),
      email(
        "3",
        3,
        "Reroute GROUND: J1 P2 J2\nRESUBMIT:\nThanks",
        subject: "Re: ECN 1",
        answers: "1",
      ),
      email("4", 4, "Resubmit:\nRecut POWER: 508", subject: "Re: ECN 1", answers: "3"),
      email("5", 5, "Resubmit:\nRecut POWER: 505", subject: "Re: ECN 1", answers: "4"),
    ]) == CommandResult { exit_code: 1, stdout }
    expect saved_rows("rejected.csv").size == 5
  })
}

test "a resubmit is judged at its own turn" with scenarios {
  with_board(two_wires, () => {
    stdout = """
      REJECTED     #1 ECN 1
                     wire POWER is 500.000 mm, under its minimum of 695.000
      REJECTED     #4 Re: ECN 1
                     resubmits #1
                     wire POWER is 500.000 mm, under its minimum of 695.000
      applied      #3 ECN 2
                     wire POWER is now cut to 500.000 +/- 5.000
      applied      #2 Re: ECN 1
                     resubmits #1
      2 applied, 2 rejected, 0 with no reroutes

      """
    expect run_on([
      email("1", 1, "Reroute POWER: J1 J2"),
      email("2", 4, "Resubmit:", subject: "Re: ECN 1", answers: "1"),
      email("3", 3, "Recut POWER: 500\nReroute POWER: P1 P2", subject: "ECN 2"),
      email("4", 2, "Resubmit:", subject: "Re: ECN 1", answers: "1"),
    ]) == CommandResult { exit_code: 1, stdout }
  })
}

test "a resubmit with no usable notice above it is rejected" with scenarios {
  with_board(two_wires, () => {
    stdout = """
      REJECTED     #1 ECN 1
                     it has no usable notice to resubmit
      REJECTED     #2 ECN 2
                     line 1 isn't in the form Reroute WIRE: PEG PEG ...
      REJECTED     #3 Re: ECN 2
                     it has no usable notice to resubmit
      no reroutes  #4 Lunch
      REJECTED     #5 Re: Lunch
                     it has no usable notice to resubmit
      applied      #6 ECN 3
      REJECTED     #8 Re: ECN 3
                     the message has no date with a known time zone
      REJECTED     #7 Re: ECN 3
                     it has no usable notice to resubmit
      REJECTED     #9 Re: ECN 4
                     it answers <99>, which isn't in the archive
      1 applied, 7 rejected, 1 with no reroutes

      """
    expect run_on([
      email("1", 1, "Resubmit:\nRecut POWER: 702"),
      email("2", 2, "*Reroute POWER:* J1 P2 J2"),
      email("3", 3, "Resubmit:\nRecut POWER: 702", subject: "Re: ECN 2", answers: "2"),
      email("4", 4, "At noon?", subject: "Lunch"),
      email("5", 5, "Resubmit:", subject: "Re: Lunch", answers: "4"),
      email("6", 6, "Reroute GROUND: J1 P2 J2", subject: "ECN 3"),
      email("7", 7, "Resubmit:", subject: "Re: ECN 3", answers: "6 4"),
      email("8", none, "Resubmit:", subject: "Re: ECN 3", answers: "6"),
      email("9", 9, "Resubmit:", subject: "Re: ECN 4", answers: "99"),
    ]) == CommandResult { exit_code: 1, stdout }
  })
}

test "a resubmit passes over a forward and a parent that's named twice, but not two parents"
    with scenarios {
  (subject, parents, middle_parents, detail) = each(
    ("Re: ECN", "<2> <2>", "<1> <1>", "resubmits #2"),
    ("Fwd: ECN", "<2>", "<1>", "a forward can't change the board"),
    ("Re: ECN", "<2> <1>", "<1>", "no usable notice"),
    ("Re: ECN", "<2>", "<1> <0>", "no usable notice"),
  )
  with_board(two_wires, () => {
    result = run_on([
      email("0", 3, "Hello"),
      email("1", 4, "Reroute POWER: J1 J2"),
      email("2", 5, "Can we recut it?", "In-Reply-To: {middle_parents}\n", subject: "Fwd: ECN 2"),
      email(
        "3",
        6,
        "Resubmit:\nRecut POWER: 500",
        "In-Reply-To: {parents}\n",
        subject: "{subject} 3",
      ),
    ])
    expect result.stdout.contains(detail)
    expect saved_path("POWER") == if detail == "resubmits #2" { "J1 J2" } else { "J1 P1 J2" }
  })
}
