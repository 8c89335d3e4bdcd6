import ./board { Wire }
import ./samples { route, sample_board, sample_pegs }

expect csv.rows(cut_sheet(sample_board()), ',') == [
  ["wire", "cut_mm", "tolerance_mm", "routed_mm", "path"],
  ["W1", "700.000", "50.000", "700.000", "A B C"],
  ["W2", "400.000", "100.000", "400.000", "A B"],
]

expect describe(Fault { wire: "W1", reason: :too_long(500_000.001, 500) })
  == "wire W1 is 500.001 mm, over its maximum of 500.000"

expect describe(Fault { wire: "W1", reason: :too_short(499_999.999, 500) })
  == "wire W1 is 499.999 mm, under its minimum of 500.000"

test "a spreadsheet can't run a wire's name as a formula" {
  wire = Wire { cut: 400, tolerance: 0, path: route("A B") }
  board = Board(sample_pegs(), Map.of_pairs([("=1+1", wire)]))
  expect csv.rows(cut_sheet(board), ',')[1][0] == "'=1+1"
}
