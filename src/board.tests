import ./samples { reroutes, route, sample_board, sample_pegs }

expect path_length(route("A B C"), sample_pegs()) == 700_000
expect path_length(route("A C A A"), sample_pegs()) == 1_000_000
expect sample_board().wires.size == 2

test "both ends of the tolerance are allowed, and a micrometre more isn't" {
  path = route("A C")
  expect (Wire { cut: 499.9, tolerance: 0.1, path }).misfit(sample_pegs()) is none
  expect (Wire { cut: 500.1, tolerance: 0.1, path }).misfit(sample_pegs()) is none
  expect (Wire { cut: 499.9, tolerance: 0.099, path }).misfit(sample_pegs())
    == :too_long(500_000, 499.999)
  expect (Wire { cut: 500.1, tolerance: 0.099, path }).misfit(sample_pegs())
    == :too_short(500_000, 500.001)
}

test "a wire that's over by less than a micrometre is too long" {
  pegs: Map<Text, Peg> = Map.of_pairs([("A", Peg { x: 0, y: 0 }), ("B", Peg { x: 500, y: 0.001 })])
  wire = Wire { cut: 500, tolerance: 0, path: route("A B") }
  expect wire.misfit(pegs) is some(:too_long(_, _))
}

test "a board is refused with every wire that doesn't fit" {
  wires: Map<Text, Wire> = Map.of_pairs([
    ("W1", Wire { cut: 100, tolerance: 5, path: route("A B") }),
    ("W2", Wire { cut: 400, tolerance: 5, path: route("A B") }),
    ("W3", Wire { cut: 400, tolerance: 5, path: route("A Z") }),
  ])
  _ = Board(sample_pegs(), wires) catch faults {
    expect faults.all == [
      Fault { wire: "W1", reason: :too_long(400_000, 105) },
      Fault { wire: "W3", reason: :unknown_peg("Z") },
    ]
    return
  }

  panic("the board was accepted")
}

test "a good notice moves all of its wires" {
  var board = sample_board()
  expect board.apply(reroutes([("W2", "A M C"), ("W1", "A D C")])).is_empty()
  expect board.wires.entry_list().map(entry => entry.value) == [
    Wire { cut: 700, tolerance: 50, path: route("A D C") },
    Wire { cut: 400, tolerance: 100, path: route("A M C") },
  ]
}

test "one bad wire keeps the notice's other wires where they were" {
  var board = sample_board()
  bad = each(("W2", "A B C"), ("W2", "A M"), ("W2", "A Z"), ("W9", "A B"))
  good = ("W1", "A D C")
  faults = board.apply(reroutes(each([good, bad], [bad, good])))
  expect faults.map(fault => fault.wire) == [Text(bad.0)]
  expect board == sample_board()
}

test "every wire at fault is reported, with its length" {
  var board = sample_board()
  expect board.apply(reroutes([("W1", "A C"), ("W2", "A B C"), ("W9", "A B")])) == [
    Fault { wire: "W1", reason: :too_short(500_000, 650) },
    Fault { wire: "W2", reason: :too_long(700_000, 500) },
    Fault { wire: "W9", reason: :unknown_wire },
  ]
}

test "a reroute and a recut are judged together, and a recut keeps a tolerance that it doesn't give" {
  var board = sample_board()
  expect board.apply(Map.of_pairs([
    ("W1", Change { path: route("A C"), recut: Recut { cut: 550 } }),
    ("W2", Change { recut: Recut { cut: 401, tolerance: 1 } }),
  ])).is_empty()
  expect board.wires.values() == [
    Wire { cut: 550, tolerance: 50, path: route("A C") },
    Wire { cut: 401, tolerance: 1, path: route("A B") },
  ]
}

test "a recut that doesn't fit is refused with the limit that it would have set" {
  var board = sample_board()
  (change, reason) = each(
    (Change { recut: Recut { cut: 500.001 } }, Reason.too_short(400_000, 400.001)),
    (Change { recut: Recut { cut: 399, tolerance: 0 } }, Reason.too_long(400_000, 399)),
    (Change { path: route("A C"), recut: Recut { cut: 399 } }, Reason.too_long(500_000, 499)),
  )
  good = Change { recut: Recut { cut: 710, tolerance: 20 } }
  expect board.apply(Map.of_pairs([("W1", good), ("W2", change)])) == [Fault { wire: "W2", reason }]
  expect board == sample_board()
}
