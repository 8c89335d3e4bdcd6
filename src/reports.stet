// What people read after a run.
import csv
import ./board { Board, Fault, path_length }
import ./geometry { Micrometres }

// The limits are whole micrometres, so a length within them is still within them once it's rounded.
fn length_text(length: Micrometres) -> Text { (length.round() / 1000).to_fixed(3) }

// A length at fault is rounded away from its limit, so that it never reads as equal to it.
pub fn describe(fault: Fault) -> Text {
  problem = match fault.reason {
    :unknown_wire => "isn't on the board"
    :unknown_peg(peg) => "runs through peg {peg}, which isn't on the board"
    :too_short(length, limit) => "is {length_text(length.floor())} mm, under its minimum of {limit}"
    :too_long(length, limit) => "is {length_text(length.ceil())} mm, over its maximum of {limit}"
  }

  "wire {fault.wire} {problem}"
}

fn new_sheet(heading: [Text]) -> csv.Writer {
  var sheet = csv.Writer.for_people(',')
  sheet.write_row(heading)
  sheet
}

// Excel needs the byte-order mark to read the file as UTF-8.
fn sheet_text(take sheet: csv.Writer) -> Text { "\u{feff}{sheet.take_text()}" }

pub fn cut_sheet(board: Board) -> Text {
  var sheet = new_sheet(["wire", "cut_mm", "tolerance_mm", "routed_mm", "path"])
  for name, wire in board.wires {
    routed = length_text(path_length(wire.path, board.pegs))
    sheet.write_row([name, "{wire.cut}", "{wire.tolerance}", routed, wire.path.join(" ")])
  }

  sheet_text(sheet)
}
