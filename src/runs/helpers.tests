// What the whole-run tests share. They run the real main on a simulated machine.
import csv
import server/scenarios { CommandResult, read_file, run_command, write_file }
import ../board_file
import ../main

pub const command = "board.json notices.mbox --out new"

pub const example_board: [u8] = embed "../../example/board.json"

pub const two_wires = """
  \{"pegs": \{"J1": \{"x": 0, "y": 0}, "P1": \{"x": 400, "y": 0}, "P2": \{"x": 0, "y": 300},
    "P3": \{"x": 210, "y": 120}, "J2": \{"x": 400, "y": 300}},
  "wires": \{"POWER": \{"cut": 700, "tolerance": 5, "path": ["J1", "P1", "J2"]},
    "GROUND": \{"cut": 700, "tolerance": 5, "path": ["J1", "P1", "J2"]}}}
  """

// The cut sheet's rows for that board, if nothing alters it.
pub const unchanged_rows: List<Text> = [
  "POWER|700.000|5.000|700.000|J1 P1 J2|||",
  "GROUND|700.000|5.000|700.000|J1 P1 J2|||",
]

// Both of these fit.
pub const reroute_power = "Reroute POWER: J1 P2 J2"
pub const reroute_ground = "Reroute GROUND: J1 P2 J2"

pub const cut_off = "2027-01-05T17:00:00+01:00"

// Runs a scene on a simulated machine that has the tool, and this board as board.json.
pub fn with_board(board: [u8], scene: fn()) {
  scenarios.run(main.main, autostart: false, files: [("board.json", board)], scene)
}

// Replays an archive of these messages onto the machine's board.
pub fn run_on(emails: [Text], until: Str? = none) -> CommandResult {
  write_file("notices.mbox", emails.join(""))
  run_command(if until is some(given) { "{command} --until {given}" } else { Text(command) })
}

pub fn saved_text(name: Str) -> Text { read_file("new/{name}") else panic("{name} wasn't saved") }

// The rows below a sheet's heading, with "|" between the cells.
pub fn saved_rows(name: Str) -> List<Text> {
  csv.rows(saved_text(name), ',')[1..].map(row => row.join("|"))
}

// The message's number and the reason in each row of rejected.csv.
pub fn saved_reasons() -> List<Text> {
  csv.rows(saved_text("rejected.csv"), ',')[1..].map(row => "#{row[0]} {row[7]}")
}

pub fn saved_path(wire: Str) -> Text {
  board_file.decode(saved_text("board.json")).wires[wire].path.join(" ")
}

pub fn is_board_unchanged() -> Bool {
  given = read_file("board.json") else panic("there's no board")
  saved_text("board.json") == board_file.encode(board_file.decode(given))
}

// Expects an archive of one message, which has the id 1 and is sent on the 4th, to be rejected
// whole.
pub fn expect_rejected(message: Text, reason: Str) {
  expect run_on([message]) == CommandResult {
    exit_code: 1,
    stdout: "REJECTED     #1 ECN 1\n               {reason}\n"
      + "0 applied, 1 rejected, 0 with no reroutes\n",
  }

  expect saved_rows("rejected.csv")
    == ["1|1|2027-01-04T09:00:00.000Z|ann@shop.example|ECN 1|||{reason}"]
  expect is_board_unchanged()
}
