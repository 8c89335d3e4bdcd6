#!/bin/sh
# A reroute is found below a uuencoded drawing of 30 MB, and below 100,000 small files with prose
# between them that starts like one.
set -eu

echo '{"pegs": {"A": {"x": 0, "y": 0}, "B": {"x": 400, "y": 0}},
  "wires": {"W1": {"cut": 400, "tolerance": 0, "path": ["A", "B"]}}}' > board.json
awk 'BEGIN {
  start = "From ann@shop.example Mon Jan  4 09:00:00 2027\nDate: 4 Jan 2027 09:00 +0000\n\n"
  prose = "begin 300 mm from J1.\n"
  line = sprintf("M%060d\n", 0)
  end = prose "Reroute W1: B A\n\n" line "\n"

  printf "%sbegin 644 drawing.pdf\n", start
  for (n = 0; n < 500000; n++) printf "%s", line
  printf "`\nend\n%s%s", end, start
  for (n = 0; n < 100000; n++) printf "%s%sbegin 644 %d.png\n%s`\nend\n", prose, line, n, line
  printf "%s", end
}' > notices.mbox

timeout 60 "$PROGRAM" board.json notices.mbox --out new > out
test "$(tail -n 1 out)" = '2 applied, 0 rejected, 0 with no reroutes'
grep -q 'B A' new/cut-sheet.csv
