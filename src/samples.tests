// A small board for the tests.
//
//   D ------- C
//   |    M    |   300 mm
//   A ------- B
//     400 mm
import ./board { Board, Change, Changes, Peg, Route, Wire }

pub fn route(names: Str) -> Route { names.words().map(name => Text(name)) }

pub fn reroutes(paths: [(Str, Str)]) -> Changes {
  Map.of(paths, ((wire, names)) => (Text(wire), Change { path: route(names) }))
}

pub fn sample_pegs() -> Map<Text, Peg> {
  Map.of_pairs([
    ("A", Peg { x: 0, y: 0 }),
    ("B", Peg { x: 400, y: 0 }),
    ("C", Peg { x: 400, y: 300 }),
    ("D", Peg { x: 0, y: 300 }),
    ("M", Peg { x: 200, y: 150 }),
  ])
}

// W1 may be 650 to 750 mm long, and W2 may be 300 to 500 mm long.
pub fn sample_board() -> Board {
  Board(
    sample_pegs(),
    Map.of_pairs([
      ("W1", Wire { cut: 700, tolerance: 50, path: route("A B C") }),
      ("W2", Wire { cut: 400, tolerance: 100, path: route("A B") }),
    ]),
  )
}
