// A small board for the tests.
//
//   D ------- C
//   |    M    |   300 mm
//   A ------- B
//     400 mm
import ./board { Board, Peg, Reroutes, Route, Wire }

pub fn route(names: Str) -> Route { names.words().map(name => Text(name)) }

pub fn reroutes(paths: [(Str, Str)]) -> Reroutes {
  Map.of(paths, ((wire, names)) => (Text(wire), route(names)))
}

pub fn sample_pegs() -> Map<Text, Peg> {
  Map.of_pairs([
    ("A", Peg { x: 0, y: 0 }),
    ("B", Peg { x: 400, y: 0 }),
    ("C", Peg { x: 400, y: 300 }),
    ("D", Peg { x: 0, y: 300 }),
    ("M", Peg { x: 200, y: 150 }),
  ])
}

// W1 may be 650 to 750 mm long, and W2 may be 300 to 500 mm long.
pub fn sample_board() -> Board {
  Board(
    sample_pegs(),
    Map.of_pairs([
      ("W1", Wire { cut: 700, tolerance: 50, path: route("A B C") }),
      ("W2", Wire { cut: 400, tolerance: 100, path: route("A B") }),
    ]),
  )
}

// One message of an mbox file, sent on a day of January 2027. `header` has any further fields.
pub fn email(id: Str, day: Int, body: Str, header: Str = "") -> Text {
  "From ann@shop.example Mon Jan  4 09:00:00 2027\nFrom: ann@shop.example\nSubject: ECN {id}\n"
    + "Date: {day} Jan 2027 09:00 +0000\nMessage-ID: <{id}>\n{header}\n{body}\n\n"
}
