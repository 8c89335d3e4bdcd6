// Changes below a divider or a heading, which only a reply may skip.
import server/scenarios { CommandResult }
import ../sample_mail { email }
import ./helpers { expect_rejected, run_on, saved_path, two_wires, with_board }

const ruled_line = "________________________________"

test "a reroute below a heading or a ruled line gets the notice rejected" with scenarios {
  power = "Reroute POWER: J1 P2 J2"
  ground = "Reroute GROUND: J1 P2 J2"
  body = each(
    "ENGINEERING CHANGE NOTICE\nFrom: Ann\nDate: 4 January\n\n{power}",
    "{power}\n\n{ruled_line}\n\n{ground}",
    "{power}\n\n{ruled_line}\n> {ground}\n*Reroute GROUND:* J1 P2 J2\n{ground}",
    "Reroute POWER: J1 J2\n\n{ruled_line}\n\n{ground}",  // POWER would be too short.
  )
  with_board(two_wires, () => {
    expect_rejected(
      email("1", 4, body),
      "line 5 has a reroute below what looks like an earlier message",
    )
  })
}

test "a mistake above a ruled line is the reason that's given" with scenarios {
  (above, reason) = each(
    ("-Reroute POWER: J1 P2 J2", "line 1 isn't in the form Reroute WIRE: PEG PEG ..."),
    ("Reroute POWER: J1", "wire POWER needs at least two pegs"),
    ("Reroute POWER: J1 P2 J2\nReroute POWER: J1 P1 J2", "wire POWER is rerouted twice"),
  )
  with_board(two_wires, () => {
    expect_rejected(email("1", 4, "{above}\n\n{ruled_line}\nReroute GROUND: J1 P2 J2"), reason)
  })
}

test "a reply skips an earlier message, and any message skips quoted lines" with scenarios {
  reply = "Agreed.\n\n-----Original Message-----\nFrom: Ann\nSent: Monday\n\n"
    + "Reroute POWER: J1 P2 J2\n*Reroute GROUND:* J1 P2 J2"
  with_footer = "Reroute GROUND: J1 P2 J2\n\n{ruled_line}\nThis mail is confidential.\n"
    + "> Reroute POWER: J1 P2 J2"
  with_board(two_wires, () => {
    stdout = """
      applied      #1 ECN 1
      no reroutes  #2 ECN 2
      applied      #3 ECN 3
      2 applied, 0 rejected, 1 with no reroutes

      """
    expect run_on([
      email("1", 4, "Reroute POWER: J1 P2 J2"),
      email("2", 5, reply, answers: "1"),
      email("3", 6, with_footer),
    ]) == CommandResult { stdout }
  })
}

test "a notice that was taken for a forward can be sent again in a reply" with scenarios {
  first = "From: Ann\nDate: 4 January\n\nReroute POWER: J1 P2 J2"
  again = "Here it is again.\n\nReroute POWER: J1 P2 J2\n\n{ruled_line}\n{first}"
  with_board(two_wires, () => {
    stdout = """
      REJECTED     #1 ECN 1
                     line 4 has a reroute below what looks like an earlier message
      applied      #2 ECN 2
      1 applied, 1 rejected, 0 with no reroutes

      """
    expect run_on([email("1", 4, first), email("2", 5, again, answers: "1")])
      == CommandResult { exit_code: 1, stdout }
    expect saved_path("POWER") == "J1 P2 J2"
  })
}
