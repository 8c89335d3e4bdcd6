// Which text of a message is read, and when none can be.
import server/scenarios { CommandResult }
import ../sample_mail { email, mime_email, multipart, plain }
import ./helpers {
  expect_rejected, reroute_ground, reroute_power, run_on, saved_path, saved_reasons, saved_rows,
  two_wires, unchanged_rows, with_board,
}

test "a notice that has no plain text is rejected, and isn't taken for an empty one"
    with scenarios {
  power = "Reroute POWER: J1 P2 J2"
  (content_type, body) = each(
    ("application/pkcs7-mime; smime-type=signed-data", power),
    ("text/enriched", power),
    (
      "multipart/alternative; boundary=cut",
      "--cut\nContent-Type: text/plain\n\n\n--cut\nContent-Type: text/html\n\n<p>{power}\n--cut--",
    ),
  )
  with_board(two_wires, () => {
    expect run_on([email("1", 4, body, "Content-Type: {content_type}\n")]) == CommandResult {
      exit_code: 1,
      stdout: "REJECTED     #1 ECN 1\n               the message isn't in plain text\n"
        + "0 applied, 1 rejected, 0 with no reroutes\n",
    }
  })
}

test "a reroute isn't lost because a later plain version of the text lacks it" with scenarios {
  later = each(plain("Hello"), "Content-Disposition: inline; filename=old.txt\n\n{reroute_ground}")
  with_board(two_wires, () => {
    expect_rejected(
      mime_email("1", 4, multipart("alternative", [plain(reroute_power), later])),
      "the message is damaged: its plain-text versions have different changes",
    )
  })
}

test "a line that the mail program wrapped is read as it was typed" with scenarios {
  body = each(
    "Reroute GROUND: J1 P2 J2\n\nIt's in the way of both, so please also reroute \nPOWER: J1 P2 J2",
    "Reroute GROUND: J1 P2 J2\n\nWhatever the drawing says, do not \nreroute POWER: J1 P2 J2",
  )
  with_board(two_wires, () => {
    stdout = """
      REJECTED     #1 ECN 1
                     line 3 isn't in the form Reroute WIRE: PEG PEG ...
      0 applied, 1 rejected, 0 with no reroutes

      """
    expect run_on([email("1", 4, body, "Content-Type: text/plain; format=flowed\n")])
      == CommandResult { exit_code: 1, stdout }
  })
}

test "a change isn't lost below prose that starts like a uuencoded file" with scenarios {
  prose = "The sleeve has to\n{each("start", "begin")} 300 mm from J1."
  capitals = "MIND THE NEW BRACKET, AND KEEP THE SLEEVES CLEAR OF IT AT P1."
  with_board(two_wires, () => {
    stdout = """
      applied      #1 ECN 1
                     wire GROUND is now cut to 702.000 +/- 5.000
      REJECTED     #2 ECN 2
                     wire POWER is 500.000 mm, under its minimum of 695.000
      1 applied, 1 rejected, 0 with no reroutes

      """
    expect run_on([
      email(
        "1",
        1,
        "{reroute_power}\n\n{prose}\n\n{reroute_ground}\nRecut GROUND: 702\n\n{capitals}",
      ),
      email("2", 2, "{prose}\n\nReroute POWER: J1 J2\n\n{capitals}"),
    ]) == CommandResult { exit_code: 1, stdout }
    expect saved_rows("cut-sheet.csv") == [
      "POWER|700.000|5.000|700.000|J1 P2 J2|rerouted|700.000|#1 ECN 1",
      "GROUND|702.000|5.000|700.000|J1 P2 J2|both|700.000|#1 ECN 1",
    ]
  })
}

test "the last plain version is read as it was typed, and HTML never is" with scenarios {
  greeting = plain("Hello,\n\n{reroute_ground}")
  html = "Content-Type: text/html\n\n<p>{reroute_power}"
  flowed = "Content-Type: text/plain; format=flowed\n"
  with_board(two_wires, () => {
    stdout = """
      REJECTED     #1 ECN 1
                     the message is damaged: its plain-text versions have different changes
      applied      #2 ECN 2
      REJECTED     #3 ECN 3
                     the message isn't in plain text
      REJECTED     #4 ECN 4
                     line 3 isn't in the form Reroute WIRE: PEG PEG ...
      applied      #5 ECN 5
                     wire POWER is now cut to 702.000 +/- 5.000
      2 applied, 3 rejected, 0 with no reroutes

      """
    emails = [
      mime_email("1", 1, multipart("alternative", [
        plain(reroute_power),
        plain("See the notice."),
      ])),
      mime_email("2", 2, multipart("alternative", [plain(reroute_ground), greeting, html])),
      mime_email("3", 3, html),
      email(
        "4",
        4,
        "Hello,\n\nWhatever the drawing says, do not \nreroute POWER: J1 P2 J2",
        flowed,
      ),
      email("5", 5, "Recut POWER: \n702", flowed),
    ]
    expect run_on(emails) == CommandResult { exit_code: 1, stdout }
    expect saved_reasons() == [
      "#1 the message is damaged: its plain-text versions have different changes",
      "#3 the message isn't in plain text",
      "#4 line 3 isn't in the form Reroute WIRE: PEG PEG ...",
    ]
    expect saved_rows("cut-sheet.csv") == [
      "POWER|702.000|5.000|700.000|J1 P1 J2|recut|700.000|#5 ECN 5",
      "GROUND|700.000|5.000|700.000|J1 P2 J2|rerouted|700.000|#2 ECN 2",
    ]
    expect saved_path("POWER") == "J1 P1 J2" and saved_path("GROUND") == "J1 P2 J2"
  })
}

test "a uuencoded file is an attachment, and the text around it is read" with scenarios {
  drawing = """
    begin 644 drawing.pdf
    M)5!$1BTQ+C0*``$"`P0%!@<("0H+#`T.#Q`1$A,4%187&!D:&QP='A\\@(2(C
    8)"4F)R@I*BLL+2XO,#$R,S0U-C<X.3H[
    `
    end
    """

  // This holds "Reroute GROUND: J1 P2 J2".
  notice = """
    begin 644 ecn.txt
    94F5R;W5T92!'4D]53D0Z($HQ(%`R($HR"@``
    `
    end
    """
  with_board(two_wires, () => {
    stdout = """
      applied      #1 ECN 1
                     wire POWER is now cut to 702.000 +/- 5.000
      REJECTED     #2 ECN 2
                     an attachment has a reroute
      REJECTED     #3 ECN 3
                     the message isn't in plain text
      1 applied, 2 rejected, 0 with no reroutes

      """
    emails = [
      email("1", 1, "{reroute_power}\n{drawing}\nRecut POWER: 702"),
      email("2", 2, "See the file.\n\n{notice}"),
      email("3", 3, drawing),
    ]
    expect run_on(emails) == CommandResult { exit_code: 1, stdout }
    expect saved_reasons()
      == ["#2 an attachment has a reroute", "#3 the message isn't in plain text"]
    expect saved_rows("cut-sheet.csv")
      == ["POWER|702.000|5.000|700.000|J1 P2 J2|both|700.000|#1 ECN 1", unchanged_rows[1]]
    expect saved_path("POWER") == "J1 P2 J2" and saved_path("GROUND") == "J1 P1 J2"
  })
}
