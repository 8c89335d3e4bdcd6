#!/bin/sh
# A line of 18 MB has two million places where a reroute could begin, and its only colon is at the
# end. Reading on from each of them would take many minutes.
set -eu

echo '{"pegs": {}, "wires": {}}' > board.json
awk 'BEGIN {
  printf "From ann@shop.example Mon Jan  4 09:00:00 2027\nDate: 4 Jan 2027 09:00 +0000\n\n"
  for (n = 0; n < 2000000; n++) printf "re-route "
  print "W1: A B"
}' > notices.mbox

code=0
timeout 60 "$PROGRAM" board.json notices.mbox --out new > out || code=$?
test "$code" = 1
grep -q "line 1 isn't in the form" out
