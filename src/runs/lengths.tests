// How a notice is judged by its wires' cuts, and what the cut sheet then says.
import server/scenarios { CommandResult, run_command }
import ../sample_mail { email }
import ./helpers {
  example_board, reroute_power, run_on, saved_path, saved_reasons, saved_rows, two_wires,
  unchanged_rows, with_board,
}

test "a notice is judged whole, by the cuts that earlier notices left" with scenarios {
  with_board(two_wires, () => {
    stdout = """
      REJECTED     #1 ECN 1
                     wire GROUND is 700.000 mm, under its minimum of 705.000
                     wire SENSE isn't on the board
      REJECTED     #3 ECN 2
                     wire POWER is 500.000 mm, under its minimum of 695.000
      applied      #4 ECN 4
                     wire POWER is now cut to 600.000 +/- 100.000
      applied      #2 ECN 3
      2 applied, 2 rejected, 0 with no reroutes

      """
    expect run_on([
      email("1", 1, "Recut POWER: 500\nReroute POWER: J1 J2\nRecut GROUND: 710\nRecut SENSE: 500"),
      email("2", 6, "Reroute POWER: J2 J1", subject: "ECN 3"),
      email("3", 2, "Reroute POWER: J1 J2", subject: "ECN 2"),
      email("4", 5, "Recut POWER: 600 +/- 100"),
    ]) == CommandResult { exit_code: 1, stdout }
  })
}

test "a recut that was rejected may fit the new board, since a later notice moved its wire"
    with scenarios {
  with_board(example_board, () => {
    emails = [email("1", 4, "Recut SENSE: 504 +/- 1"), email("2", 5, "Reroute SENSE: J1 P3 J2")]
    expect run_on(emails).stdout.starts_with("REJECTED     #1")
    expect run_command("new/board.json notices.mbox --out again").exit_code == 0
  })
}

test "the cut sheet marks how a wire ends, and names the last notice that really altered it"
    with scenarios {
  (first, second, row) = each(
    (
      "Recut POWER: 702",
      "Recut POWER: 703",
      "703.000|5.000|700.000|J1 P1 J2|recut|700.000|#2 ECN 2",
    ),
    ("Recut POWER: 700 +/- 6", "Thanks", "700.000|6.000|700.000|J1 P1 J2|recut|700.000|#1 ECN 1"),
    (reroute_power, "Recut POWER: 702", "702.000|5.000|700.000|J1 P2 J2|both|700.000|#2 ECN 2"),
    (reroute_power, "Recut POWER: 700", "700.000|5.000|700.000|J1 P2 J2|rerouted|700.000|#1 ECN 1"),
    (reroute_power, reroute_power, "700.000|5.000|700.000|J1 P2 J2|rerouted|700.000|#1 ECN 1"),
    (reroute_power, "Recut POWER: 1", "700.000|5.000|700.000|J1 P2 J2|rerouted|700.000|#1 ECN 1"),
    ("Recut POWER: 702", "Recut POWER: 700", "700.000|5.000|700.000|J1 P1 J2|||"),
  )
  with_board(two_wires, () => {
    _ = run_on([email("1", 4, first), email("2", 5, second)])
    expect saved_rows("cut-sheet.csv")
      == ["POWER|{row}", "GROUND|700.000|5.000|700.000|J1 P1 J2|||"]
  })
}

test "a length at fault is rounded away from its limit, and a routed one to the nearest"
    with scenarios {
  with_board(two_wires, () => {
    stdout = """
      REJECTED     #1 ECN 1
                     wire POWER is 503.593 mm, over its maximum of 503.592
      REJECTED     #2 ECN 2
                     wire POWER is 503.592 mm, under its minimum of 503.593
      applied      #3 ECN 3
                     wire POWER is now cut to 500.000 +/- 3.593
      REJECTED     #4 ECN 4
                     wire GROUND needs at least two pegs
      1 applied, 3 rejected, 0 with no reroutes

      """
    emails = [
      email("1", 1, "Reroute POWER: J1 P3 J2\nRecut POWER: 500 +/- 3.592"),
      email("2", 2, "Reroute POWER: J1 P3 J2\nRecut POWER: 505 +/- 1.407"),
      email("3", 3, "Reroute POWER: J1 P3 J2\nRecut POWER: 500 +/- 3.593"),
      email("4", 4, "Reroute GROUND: J1"),
    ]
    expect run_on(emails) == CommandResult { exit_code: 1, stdout }
    expect saved_reasons() == [
      "#1 wire POWER is 503.593 mm, over its maximum of 503.592",
      "#2 wire POWER is 503.592 mm, under its minimum of 503.593",
      "#4 wire GROUND needs at least two pegs",
    ]
    expect saved_rows("cut-sheet.csv")
      == ["POWER|500.000|3.593|503.593|J1 P3 J2|both|700.000|#3 ECN 3", unchanged_rows[1]]
    expect saved_path("POWER") == "J1 P3 J2" and saved_path("GROUND") == "J1 P1 J2"
  })
}
