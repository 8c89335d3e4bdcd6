import ./board { Faults }
import ./samples { sample_board }

const small: Text = `{"pegs": {"A": {"x": -0.1, "y": 0}, "B": {"x": 0, "y": 0}, `
  + `"C": {"x": 0.2, "y": 0}}, `
  + `"wires": {"W1": {"cut": 0.3, "tolerance": 0, "path": ["A", "B", "C"]}}}`

expect decode(small).wires["W1"].cut == 0.3
expect decode(encode(decode(small))) == decode(small)
expect decode(encode(sample_board())) == sample_board()
expect decode(`{"pegs": {}, "wires": {}}`).wires.is_empty()
expect decode(small.replace("0.3", "0.301")) fails Faults { .. }

test "a malformed board is refused" {
  (good, bad) = each(
    (`"tolerance": 0`, `"tolerance": -1`),
    (`"tolerance": 0`, `"tolerance": 0, "colour": "red"`),
    (`"tolerance": 0, `, ""),
    (`"B": {`, `"A": {`),
    (`["A", "B", "C"]`, `["A"]`),
    ("-0.1", "-0.1001"),
    ("-0.1", "-1000000000.001"),
    ("-0.1", "1e400"),
  )
  expect decode(small.replace(good, bad)) fails json.Error { .. }
}
