#!/bin/sh
# Replays 200,000 notices onto 20,000 wires. They form one thread that's archived and dated
# backwards, so each reply has to wait for its parent. Every tenth makes its wire too long.
set -eu

awk 'BEGIN {
  printf "{\"pegs\": {\"A\": {\"x\": 0, \"y\": 0}, \"B\": {\"x\": 400, \"y\": 0},"
  printf "\"C\": {\"x\": 400, \"y\": 300}, \"D\": {\"x\": 0, \"y\": 300}}, \"wires\": {"
  for (w = 0; w < 20000; w++)
    printf "%s\"W%d\": {\"cut\": 700, \"tolerance\": 1, \"path\": [\"A\", \"B\", \"C\"]}\n", w ? "," : "", w
  print "}}"
}' > board.json

awk 'BEGIN {
  for (n = 199999; n >= 0; n--) {
    print "From ann@shop.example Mon Jan  4 09:00:00 2027"
    printf "Date: 4 Jan %d 09:00 +0000\nMessage-ID: <%d@shop>\n", 3999 - int(n / 100), n
    if (n > 0) printf "In-Reply-To: <%d@shop>\n", n - 1
    path = n % 10 == 9 ? "A B C D" : n >= 180000 ? "A D C" : "C B A"
    printf "\nReroute W%d: %s\n\n", n % 20000, path
  }
}' > notices.mbox

code=0
"$PROGRAM" board.json notices.mbox --out new > out || code=$?
test "$code" = 1
test "$(tail -n 1 out)" = '180000 applied, 20000 rejected, 0 with no reroutes'
test "$(grep -c 'A D C' new/cut-sheet.csv)" = 18000
test "$(grep -c 'A B C' new/cut-sheet.csv)" = 2000
test "$(grep -c 'is 1100.000 mm' new/rejected.csv)" = 20000

# Only the first hundred in the thread are dated after this cut-off, and all the rest are below them.
"$PROGRAM" --until 3999-01-01T00:00:00Z board.json notices.mbox --out stopped > out
test "$(tail -n 1 out)" = '0 applied, 0 rejected, 0 with no reroutes, 200000 held'
test "$(grep -c 'A B C' stopped/cut-sheet.csv)" = 20000
