// Which text of a message is read, and when none can be.
import server/scenarios { CommandResult }
import ../sample_mail { email, mime_email, multipart, plain }
import ./helpers {
  expect_rejected, reroute_ground, reroute_power, run_on, saved_rows, two_wires, with_board,
}

test "a notice that has no plain text is rejected, and isn't taken for an empty one"
    with scenarios {
  power = "Reroute POWER: J1 P2 J2"
  (content_type, body) = each(
    ("application/pkcs7-mime; smime-type=signed-data", power),
    ("text/enriched", power),
    (
      "multipart/alternative; boundary=cut",
      "--cut\nContent-Type: text/plain\n\n\n--cut\nContent-Type: text/html\n\n<p>{power}\n--cut--",
    ),
  )
  with_board(two_wires, () => {
    expect run_on([email("1", 4, body, "Content-Type: {content_type}\n")]) == CommandResult {
      exit_code: 1,
      stdout: "REJECTED     #1 ECN 1\n               the message isn't in plain text\n"
        + "0 applied, 1 rejected, 0 with no reroutes\n",
    }
  })
}

test "a reroute isn't lost because a later plain version of the text lacks it" with scenarios {
  later = each(plain("Hello"), "Content-Disposition: inline; filename=old.txt\n\n{reroute_ground}")
  with_board(two_wires, () => {
    expect_rejected(
      mime_email("1", 4, multipart("alternative", [plain(reroute_power), later])),
      "the message is damaged: its plain-text versions have different changes",
    )
  })
}

test "a line that the mail program wrapped is read as it was typed" with scenarios {
  body = each(
    "Reroute GROUND: J1 P2 J2\n\nIt's in the way of both, so please also reroute \nPOWER: J1 P2 J2",
    "Reroute GROUND: J1 P2 J2\n\nWhatever the drawing says, do not \nreroute POWER: J1 P2 J2",
  )
  with_board(two_wires, () => {
    stdout = """
      REJECTED     #1 ECN 1
                     line 3 isn't in the form Reroute WIRE: PEG PEG ...
      0 applied, 1 rejected, 0 with no reroutes

      """
    expect run_on([email("1", 4, body, "Content-Type: text/plain; format=flowed\n")])
      == CommandResult { exit_code: 1, stdout }
  })
}

test "a change isn't lost below prose that starts like a uuencoded file" with scenarios {
  prose = "The sleeve has to\n{each("start", "begin")} 300 mm from J1."
  capitals = "MIND THE NEW BRACKET, AND KEEP THE SLEEVES CLEAR OF IT AT P1."
  with_board(two_wires, () => {
    stdout = """
      applied      #1 ECN 1
                     wire GROUND is now cut to 702.000 +/- 5.000
      REJECTED     #2 ECN 2
                     wire POWER is 500.000 mm, under its minimum of 695.000
      1 applied, 1 rejected, 0 with no reroutes

      """
    expect run_on([
      email(
        "1",
        1,
        "{reroute_power}\n\n{prose}\n\n{reroute_ground}\nRecut GROUND: 702\n\n{capitals}",
      ),
      email("2", 2, "{prose}\n\nReroute POWER: J1 J2\n\n{capitals}"),
    ]) == CommandResult { exit_code: 1, stdout }
    expect saved_rows("cut-sheet.csv") == [
      "POWER|700.000|5.000|700.000|J1 P2 J2|rerouted|700.000|#1 ECN 1",
      "GROUND|702.000|5.000|700.000|J1 P2 J2|both|700.000|#1 ECN 1",
    ]
  })
}
