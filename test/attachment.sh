#!/bin/sh
# A notice with a drawing of 30 MB attached is read like any other, and so is the one after it.
set -eu

echo '{"pegs": {"A": {"x": 0, "y": 0}, "B": {"x": 400, "y": 0}},
  "wires": {"W1": {"cut": 400, "tolerance": 0, "path": ["A", "B"]}}}' > board.json
awk 'BEGIN {
  start = "From ann@shop.example Mon Jan  4 09:00:00 2027\nDate: 4 Jan 2027 09:00 +0000\n"
  printf "%sContent-Type: multipart/mixed; boundary=cut\n\n--cut\n\nReroute W1: B A\n", start
  printf "--cut\nContent-Type: application/pdf\nContent-Transfer-Encoding: base64\n\n"
  for (n = 0; n < 520000; n++) printf "%076d\n", n
  printf "--cut--\n\n%s\nThanks\n", start
}' > notices.mbox

"$PROGRAM" board.json notices.mbox --out new > out
test "$(tail -n 1 out)" = '1 applied, 0 rejected, 1 with no reroutes'
grep -q 'B A' new/cut-sheet.csv
