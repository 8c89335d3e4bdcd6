#!/bin/sh
# A broken mail program gives 100,000 different notices one Message-ID and one date, and each is
# archived twice. Comparing each with all the earlier ones would take many minutes.
set -eu

echo '{"pegs": {}, "wires": {}}' > board.json
awk 'BEGIN {
  for (n = 0; n < 200000; n++) {
    print "From ann@shop.example Mon Jan  4 09:00:00 2027"
    printf "Date: 4 Jan 2027 09:00 +0000\nMessage-ID: <1@shop>\n\nReroute W%d: A B\n\n", n % 100000
  }
}' > notices.mbox

code=0
timeout 60 "$PROGRAM" board.json notices.mbox --out new > out || code=$?
test "$code" = 1
test "$(tail -n 1 out)" = '0 applied, 100000 rejected, 0 with no reroutes'
test "$(grep -c 'message 1 has the same Message-ID' new/rejected.csv)" = 99999
