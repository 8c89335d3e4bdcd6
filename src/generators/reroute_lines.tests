// Draws lines that look like a reroute, by putting the parts in a row with anything around
// them that's meant to make no difference. It calls none of the program's code.

table Filler | chars: Str {
  space      | " "
  no_break   | "\u{a0}"
  tab        | "\t"
  star       | "*"
  underscore | "_"
  dash       | "-"
  bullet     | "•"
  full_stop  | "."
  comma      | ","
  bracket    | ")"
  quote      | "“"
  zero_width | "\u{200b}"
}

table Keyword | chars: Str {
  usual       | "Reroute"
  lower       | "reroute"
  upper       | "REROUTE"
  hyphen      | "Re-route"
  mixed       | "rE-RouTe"
}

table Space | chars: Str {
  plain     | " "
  no_break  | "\u{a0}"
  tab       | "\t"
}

table Name   | chars: Str {
  usual      | "W2"
  number     | "3-4"
  with_colon | "J1:W2"
  accented   | "Ä"
  sign       | "+"
}

// Either no letter comes before the parts, or a letter or digit comes after them.
table Setting | before: Str             | after: Str {
  usual       | ""                      | " A B"
  alone       | ""                      | ""
  numbered    | "1."                    | ""
  in_prose    | "Please "               | "A B"
  digit_after | "Änderung:"             | "7"
  second_try  | "To reroute it, we'll " | "Ä"
}

type Gap = Int where 0 <= it <= 4

pub data RerouteLine {
  setting: Setting,
  keyword: Keyword,
  name: Name,
  space: Space,
  fillers: List<(Gap, Filler)>,
}

pub fn RerouteLine.line(self) -> Text {
  var gap = List.filled(5, Text(""))
  for (at, filler) in @fillers { gap[at].add(filler.chars) }
  "{@setting.before}{gap[0]}{@keyword.chars}{gap[1]}{@space.chars}{gap[2]}{@name.chars}{gap[3]}:"
    + "{gap[4]}{@setting.after}"
}

// The same line, with "recut" for each "reroute".
pub fn RerouteLine.as_recut(self) -> Text {
  @line().replace("route", "cut").replace("ROUTE", "CUT").replace("RouTe", "CuT")
}
