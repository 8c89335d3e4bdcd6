import ./change_lines { ChangeKind }
import ./generators/reroute_lines { RerouteLine }
import ./samples { reroutes, route }
import ./text_lines { outlook_divider }

fn parse_new(text: Str) -> Changes { parse(text, :fresh).changes }

expect parse_new("") == reroutes([])
expect parse_new("Thanks, I'll reroute it tomorrow.\nHere's the reroute plan:\n") == reroutes([])

expect parse_new("Hi,\n\nReroute W1: A B C\n  REROUTE W2: A, M\n\nAnn\n")
  == reroutes([("W1", "A B C"), ("W2", "A M")])

expect parse_new("\u{feff}reroute\u{a0}J1:W1: J1:3\tÄ\r\n") == reroutes([("J1:W1", "J1:3 Ä")])

test "a wrapped path is read to its end" {
  ending = each("", "\nAnn", "\u{a0}\nAnn", "-- \nAnn", "> A quote\nAnn")
  expect parse_new("Reroute W1: A B \nC\nD\n{ending}") == reroutes([("W1", "A B C D")])
}

test "a divider ends a path, even on the last line" {
  divider = each("-----Original Message-----", outlook_divider)
  expect parse_new("Reroute W1: A B\n{divider}{each("", "\n", "\nAnn")}")
    == reroutes([("W1", "A B")])
}

test "a reply doesn't repeat the reroutes that it quotes" {
  quote = each(
    "On Monday, Ann wrote:\n> Reroute W1: A B\n>> Reroute W2: A C",
    "-----Original Message-----\nFrom: Ann\nSent: Monday\n\nReroute W1: A B",
    "---------- Forwarded message ---------\nFrom: Ann\nDate: Monday\n\nReroute W1: A B",
    "-----Original Message-----\nFrom: Ann\n<ann@shop.example>\nSent: Monday\n\nReroute W1: A B",
    "{"_".repeat(32)}\nVon: Ann\nGesendet: Montag\n\nReroute W1: A B",
    "Begin forwarded message:\n\nFrom: Ann\nSubject: ECN 1\n\nReroute W1: A B",
  )
  expect parse("Reroute W2: A M\n\n{quote}", :reply).changes == reroutes([("W2", "A M")])
}

test "a From: line starts an earlier message only if another of its fields comes next" {
  (next, is_field) = each(
    ("Sent: Monday", true),
    ("Date: Monday", true),
    ("Subject: ECN 1", true),
    ("To: the left edge", false),
    ("\nDate: Monday", false),
  )
  expect parse("From: Ann\n{next}\n\nReroute W1: A B", :reply).changes
    == reroutes(if is_field { [] } else { [("W1", "A B")] })
}

expect parse_new("From: Ann\nSubject: Reroute W1: A B") fails :below_earlier_message(:reroute, 2)
expect parse_new("From: reroute W1: A B\nDate: Monday") fails :below_earlier_message(:reroute, 1)
expect parse_new("From: Ann\nDate: Monday\nThe reroute plan:") == reroutes([])

expect parse_new("From: Ann\nDate: Monday\n > Reroute W1: A B\nThe reroute plan:") fails :quoted(
  :reroute,
  3,
)

expect parse_new(
  "> Reroute W1: A B\nFrom: Ann\nDate: Monday\nReroute W1: A B"
) fails :below_earlier_message(:reroute, 4)

expect parse_new("> Reroute W1: A B\nReroute W1: A D") == reroutes([("W1", "A D")])

test "a garbled reroute fails the whole notice, and isn't taken for prose" {
  line = each(
    "Reroute W2 A B",
    "Reroute",
    "Reroute: W2 A B",
    "1. Reroute W2: A B",
    "Please reroute W2: A",
    "Please reroute : A B",
    "Please reroute,W2: A B",
    "Please reroute W2: ?",
    "*Reroute:* W2: A B",
    "*Reroute* W1,W2: A B",
    "Reroute)\t3-4:",
  )
  expect parse_new("Reroute W1: A B\n\n{line}") fails :malformed(:reroute, 3)
}

test "a line that looks like a reroute is read as one, or fails the notice" (drawn: RerouteLine) {
  above = each("\n", "C\n")
  found = parse_new("Reroute W1: A B\n{above}{drawn.line()}\nC D") catch mistake {
    expect mistake == :malformed(:reroute, 3)
    return
  }

  expect found.size == 2
}

test "a line that lacks a part of a reroute, or only leads up to one, is prose" {
  line = each(
    "Rerouted W2: A B",
    "Reroute2 W2: A B",
    "Pre-route W2: A B",
    "2reroute W2: A B",
    "Äreroute W2: A B",
    "Re route W2: A B",
    "*Reroute*W2: A B",
    "*Reroute* : A B",
    "*Reroute* wire W2: A B",
    "*Reroute* W2 *A*: B",
    "*Reroute* W2 A B",
    "Note: we may re-route",
    "*Here's the reroute plan:*",
    "Ä re-route plan : ...",
  )
  expect parse_new("Reroute W1: A B\n\n{line}") == reroutes([("W1", "A B")])
}

expect parse_new("Reroute W1: A") fails :too_few_pegs("W1")
expect parse_new("Reroute W1:\n\nA B") fails :too_few_pegs("W1")
expect parse_new("Reroute W1: A B\nReroute W1: A C") fails :repeated_wire(:reroute, "W1")

type Label = a | b | c

table Separator | chars: Str {
  space         | " "
  comma         | ","
  both          | ", "
  no_break      | "\u{a0}"
  wrap          | "\n"
  indented      | ",\r\n\t"
}

table Between | chars: Str {
  nothing     | "\n"
  prose       | "\n\nThat clears the bracket.\n"
  quote       | "\n> Reroute W9: A B\nAs you said:\n"
  signature   | "\n-- \nAnn\n"
}

data Written { wire: Label, pegs: List<(Separator, Label)>, after: Between }

test "reroutes are read back as they were written" (all: List<Written>) {
  var text = "", expected = List<(Text, Change)>()
  for written in all {
    wire = Text(written.wire.name)
    if written.pegs.size < 2 or expected.any(earlier => earlier.0 == wire) { continue }
    text.add("Reroute {wire}:")
    for (separator, peg) in written.pegs { text.add("{separator.chars}{peg.name}") }
    text.add(written.after.chars)
    expected.push((wire, Change { path: Route.of(written.pegs.map(((_, peg)) => Text(peg.name))) }))
  }

  expect parse(text, each(Role.fresh, Role.reply)).changes.into_list() == expected
}

fn recut_of(wire: Str, recut: Recut) -> Changes { Map.of_pairs([(Text(wire), Change { recut })]) }

expect parse_new("Recut W1: 504") == recut_of("W1", Recut { cut: 504 })
expect parse_new("RECUT\u{a0}J1:W1:\t{"0".repeat(50)}7") == recut_of("J1:W1", Recut { cut: 7 })

expect parse_new("Recut W1: 1000000000.000±0")
  == recut_of("W1", Recut { cut: 1_000_000_000, tolerance: 0 })

expect parse_new("Recut W1: 5\nRecut W1: 5") fails :repeated_wire(:recut, "W1")
expect parse_new("Here's the recut plan:\nPrecut W1: 5\nRecuts: 2") == reroutes([])

table Unit | chars: Str {
  bare     | ""
  tight    | "mm"
  spaced   | " mm"
  no_break | "\u{a0} mm"
}

test "a recut is read back as it was written" (
  cut: Extent,
  tolerance: Extent?,
  units: (Unit, Unit),
) {
  sign = "{each("", " ")}{each("+/-", "±")}{each("", " ")}"
  length = each(cut.text(), cut.text().without_trailing_zeros())
  rest = tolerance.map(given => "{sign}{given}{units.1.chars}") else ""
  expect parse_new("Recut W1: {length}{units.0.chars}{rest}")
    == recut_of("W1", Recut { cut, tolerance })
}

test "a number in any other form fails the notice, as a length or as a tolerance" {
  number = each(
    "",
    "mm",
    "702,5",
    "1,000",
    ",5",
    "5,",
    "5 04",
    "702.0001",
    "702.0000",
    "5.",
    ".5",
    "5.5.5",
    "-5",
    "+5",
    "5e2",
    "0x10",
    "５",
    "70.2 cm",
    "5 MM",
    "5 m m",
    "5mmmm",
    "5 mm.",
    "5 please",
    "W2: 5",
    ": 5",
    "1000000000.001",
    "99999999999999999999999",
    "5 +/- 1 +/- 1",
    "5 +- 1",
    "5 + / - 1",
  )
  line = each("Recut W1: {number}", "Recut W1: {number} +/- 1", "Recut W1: 5 ± {number}")
  expect parse_new("Reroute W1: A B\n{line}\n5") fails :malformed(:recut, 2)
}

test "a recut ends the path above it, and a wire keeps the place where it was first named" {
  expect parse_new("Recut W2: 5\nReroute W1: A\nB\nRecut W1: 6\nThanks, Ann\nReroute W2: A C")
      .into_list()
    == [
      ("W2", Change { path: route("A C"), recut: Recut { cut: 5 } }),
      ("W1", Change { path: route("A B"), recut: Recut { cut: 6 } }),
    ]
  expect parse_new("Reroute W1: A\nRecut W1: 5\nB") fails :too_few_pegs("W1")
}

test "a line is only blamed on a recut if no reroute is at fault" {
  (line, kind) = each(
    ("Recut W1 5", ChangeKind.recut),
    ("Recut W1:5", ChangeKind.recut),
    ("Re-cut W1: 5", ChangeKind.recut),
    ("Recut them all", ChangeKind.recut),
    ("Please recut : 5 mm", ChangeKind.recut),
    ("Reroute W1: A B Recut W1: 5", ChangeKind.recut),
    ("Reroute W1 A B Recut W1: 5", ChangeKind.reroute),
    ("Recut W1: 5 Reroute W1: A B", ChangeKind.reroute),
  )
  expect parse_new(line) fails :malformed(given, 1) and given == kind
}

expect parse_new("> Recut W1: 5\n> Reroute W1: A B") fails :quoted(:recut, 1)
expect parse_new("> Recut W1: 5, reroute W1: A B") fails :quoted(:reroute, 1)
expect parse_new("Recut W1: 5\n> Reroute W1: A B") == recut_of("W1", Recut { cut: 5 })
expect parse_new("Reroute W1: A B\n> Recut W1: 5") == reroutes([("W1", "A B")])

test "a line that only looks like a recut fails the notice" (drawn: RerouteLine) {
  expect parse_new("Reroute W1: A B\n{drawn.as_recut()}") fails :malformed(:recut, 2)
}

test "a recut in a quote or an earlier message is only skipped by a reply" (drawn: RerouteLine) {
  (above, mistake) = each(
    ("FYI\n> ", Mistake.quoted(:recut, 2)),
    ("{outlook_divider}\n", Mistake.below_earlier_message(:recut, 2)),
  )
  text = "{above}{drawn.as_recut()}"
  expect parse(text, each(Role.fresh, Role.forward)) fails given and given == mistake
  expect parse(text, :reply).changes == reroutes([])
}

test "a line that's just Resubmit: ends the path above it" {
  line = each("Resubmit:", "\u{a0} RESUBMIT:\t", "resubmit:\nResubmit:")
  expect parse("Reroute W1: A\nB\n{line}\nThanks", :reply)
    == Request { changes: reroutes([("W1", "A B")]), resubmits: true }
}

test "any other spelling is prose, and so is one in a quote or an earlier message" {
  text = each(
    "Resubmit",
    "Resubmit :",
    "Re-submit:",
    "*Resubmit:*",
    "Resubmit: yes",
    "Please resubmit:",
    "> Resubmit:",
    "{outlook_divider}\nResubmit:",
  )
  expect parse(text, each(Role.all)).is_empty()
}

expect parse("Resubmit:\n> Reroute W1: A B", :fresh).resubmits
expect parse("Resubmit:\n> Reroute W1: A B", :forward) fails :quoted(:reroute, 2)
