// Deleted messages and drafts, which are left out.
import server/scenarios { CommandResult }
import ../sample_mail { email }
import ./helpers {
  reroute_ground, reroute_power, run_on, saved_rows, two_wires, unchanged_rows, with_board,
}

test "a draft in an export from Gmail isn't applied" with scenarios {
  with_board(two_wires, () => {
    expect run_on([email("1", 4, "Reroute POWER: J1 P2 J2", "X-Gmail-Labels: Drafts\n")])
      == CommandResult { stdout: "0 applied, 0 rejected, 0 with no reroutes\n" }
  })
}

test "a draft or a trashed message is left out though its labels are encoded" with scenarios {
  with_board(two_wires, () => {
    expect run_on([
      email("1", 1, reroute_power, "X-Gmail-Labels: =?UTF-8?Q?Drafts,=C3=84nderungen?=\n"),
      email("2", 2, "Recut POWER: 702", "X-Gmail-Labels: =?UTF-8?B?w4RuZGVydW5nZW4sVHJhc2g=?=\n"),
      email("3", 3, reroute_ground, "X-Gmail-Labels: =?UTF-8?Q?Inbox,=C3=84nderungen?=\n"),
    ])
      == CommandResult {
        stdout: "applied      #1 ECN 3\n1 applied, 0 rejected, 0 with no reroutes\n",
      }

    expect saved_rows("cut-sheet.csv")
      == [unchanged_rows[0], "GROUND|700.000|5.000|700.000|J1 P2 J2|rerouted|700.000|#1 ECN 3"]
  })
}

test "a notice with a status of its sender's own isn't taken for a deleted one" with scenarios {
  with_board(two_wires, () => {
    expect run_on([email("1", 4, "Reroute POWER: J1 P2 J2", "X-Status: APPROVED\n")])
      == CommandResult {
        stdout: "applied      #1 ECN 1\n1 applied, 0 rejected, 0 with no reroutes\n",
      }
  })
}

test "a label that has Drafts between commas doesn't hide a notice" with scenarios {
  labels = each(`Inbox,"ECN, Drafts, 2026"`, "=?UTF-8?Q?=22=C3=84,_Trash,_2026=22?=")
  with_board(two_wires, () => {
    expect run_on([email("1", 4, reroute_power, "X-Gmail-Labels: {labels}\n")]) == CommandResult {
      stdout: "applied      #1 ECN 1\n1 applied, 0 rejected, 0 with no reroutes\n",
    }
  })
}
