// Which lines are reroutes or recuts, which are prose, and which get a notice rejected.
import server/scenarios { CommandResult }
import ../board { Wire }
import ../board_file
import ../sample_mail { email, mime_email, plain }
import ../samples { route }
import ./helpers {
  expect_rejected, run_on, saved_path, saved_rows, saved_text, two_wires, with_board,
}

test "a reroute with a mark beside it gets the notice rejected" with scenarios {
  (body, line) = each(
    ("*Reroute POWER:* J1 P2 J2\n\nReroute GROUND: J1 P2 J2", 1),
    ("Reroute GROUND: J1 P2 J2\n\n-Reroute POWER: J1 P2 J2", 3),
    ("Hello,\n\nRe-route POWER: J1 P2 J2\n\nReroute GROUND: J1 P2 J2", 3),
    ("Please reroute POWER : J1 P2 J2\n\nReroute GROUND: J1 P2 J2", 1),
    ("Two changes.\n1.Reroute POWER:\nJ1 P2 J2\n\nReroute GROUND: J1 P2 J2", 2),
    ("•_REROUTE_ *POWER*: J1 P2 J2", 1),
  )
  with_board(two_wires, () => {
    expect_rejected(email("1", 4, body), "line {line} isn't in the form Reroute WIRE: PEG PEG ...")
  })
}

test "prose about reroutes doesn't get a notice rejected" with scenarios {
  body = """
    *Here's the reroute plan:*

    Reroute POWER: J1 P2 J2

    I rerouted GROUND: that was last week.
    We may re-route the rest later.
    > *Reroute GROUND:* J1 P2 J2
    """
  with_board(two_wires, () => {
    expect run_on([email("1", 4, body)]) == CommandResult {
      stdout: "applied      #1 ECN 1\n1 applied, 0 rejected, 0 with no reroutes\n",
    }

    expect saved_path("POWER") == "J1 P2 J2" and saved_path("GROUND") == "J1 P1 J2"
  })
}

test "a recut may be written in several ways, and keeps a tolerance that it doesn't give"
    with scenarios {
  with_board(two_wires, () => {
    stdout = """
      applied      #1 ECN 1
                     wire POWER is now cut to 502.500 +/- 2.500
      applied      #2 ECN 2
                     wire GROUND is now cut to 700.125 +/- 0.125
                     wire POWER is now cut to 497.500 +/- 2.500
      REJECTED     #3 ECN 3
                     wire POWER is 500.000 mm, over its maximum of 499.999
      applied      #4 ECN 4
                     wire GROUND is now cut to 900.000 +/- 0.000
      3 applied, 1 rejected, 0 with no reroutes

      """
    expect run_on([
      email("1", 1, "Reroute POWER: J1\nJ2\nRECUT POWER: 502.5 mm +/- 2.5 mm\nThanks, Ann"),
      mime_email("2", 2, plain("recut GROUND: 700.125mm±0.125\nRecut POWER: 497.5")),
      email("3", 3, "Recut POWER: 497.499"),
      email("4", 4, "Recut GROUND: 900 +/-0\nReroute GROUND: J1, P1, P2"),
    ]) == CommandResult { exit_code: 1, stdout }
    expect board_file.decode(saved_text("board.json")).wires.values() == [
      Wire { cut: 497.5, tolerance: 2.5, path: route("J1 J2") },
      Wire { cut: 900, tolerance: 0, path: route("J1 P1 P2") },
    ]
    expect saved_rows("rejected.csv").size == 1
  })
}

test "a recut that's garbled or repeated gets the notice rejected" with scenarios {
  with_board(two_wires, () => {
    stdout = """
      REJECTED     #1 ECN 1
                     line 3 isn't in the form Recut WIRE: LENGTH +/- TOLERANCE
      REJECTED     #2 ECN 2
                     line 1 isn't in the form Recut WIRE: LENGTH +/- TOLERANCE
      REJECTED     #3 ECN 3
                     line 1 isn't in the form Recut WIRE: LENGTH +/- TOLERANCE
      REJECTED     #4 ECN 4
                     line 2 isn't in the form Recut WIRE: LENGTH +/- TOLERANCE
      REJECTED     #5 ECN 5
                     line 1 isn't in the form Recut WIRE: LENGTH +/- TOLERANCE
      REJECTED     #6 ECN 6
                     wire POWER is recut twice
      applied      #7 ECN 7
                     wire POWER is now cut to 702.000 +/- 5.000
      1 applied, 6 rejected, 0 with no reroutes

      """
    expect run_on([
      email("1", 1, "Reroute GROUND: J1 P2 J2\n\n*Recut POWER:* 702"),
      email("2", 2, "Recut POWER: 702,5"),
      email("3", 3, "Recut POWER: 702.0001"),
      email("4", 4, "Hello,\nPlease re-cut POWER: 702"),
      email("5", 5, "Recut POWER: 70.2 cm"),
      email("6", 6, "Recut POWER: 702\nRecut POWER: 702"),
      email("7", 7, "Here's the recut plan:\n\nRecut POWER: 702"),
    ]) == CommandResult { exit_code: 1, stdout }
  })
}
