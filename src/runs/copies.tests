// Messages that share a Message-ID.
import server/scenarios { CommandResult }
import ../sample_mail { covered, email, mime_email, text_file }
import ./helpers { reroute_power, run_on, two_wires, with_board }

test "a reply is listed once and shows the loss, though one of its copies has no attachment"
    with scenarios {
  whole = mime_email("2", 5, covered("Approved.", [text_file(reroute_power)]), answers: "1")
  stripped = email("2", 5, "Approved.", answers: "1")
  copies = each(whole + stripped, stripped + whole)
  (parent, exit_code, stdout) = each(
    (
      Text(""),
      u8(1),
      "REJECTED     #1 ECN 2\n               it answers <1>, which isn't in the archive\n"
        + "0 applied, 1 rejected, 0 with no reroutes\n",
    ),
    (
      email("1", 4, reroute_power),
      u8(0),
      "applied      #3 ECN 1\nno reroutes  #1 ECN 2\n1 applied, 0 rejected, 1 with no reroutes\n",
    ),
  )
  with_board(two_wires, () => {
    expect run_on([copies, parent]) == CommandResult { exit_code, stdout }
  })
}
