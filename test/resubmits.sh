#!/bin/sh
# A rejected notice has a thread of 100,000 remarks, and 50,000 replies to the last one resubmit it.
# Then 50,000 more each resubmit the one before. Going up the thread from each would take minutes.
set -eu

echo '{"pegs": {"A": {"x": 0, "y": 0}, "B": {"x": 400, "y": 0}, "C": {"x": 400, "y": 300}},
  "wires": {"W1": {"cut": 700, "tolerance": 5, "path": ["A", "B", "C"]}}}' > board.json

awk 'BEGIN {
  for (n = 1; n <= 200001; n++) {
    print "From ann@shop.example Mon Jan  4 09:00:00 2027"
    printf "Date: 4 Jan 2027 09:00 +0000\nSubject: ECN\nMessage-ID: <%d@shop>\n", n
    if (n > 1) printf "In-Reply-To: <%d@shop>\n", (n > 100001 && n <= 150001) ? 100001 : n - 1
    if (n == 1) print "\nReroute W1: A C\n"
    else if (n <= 100001) print "\nNoted.\n"
    else if (n <= 150001) print "\nResubmit:\n"
    else printf "\nResubmit:\nRecut W1: %d\n\n", 500 + n % 2
  }
}' > notices.mbox

code=0
timeout 60 "$PROGRAM" board.json notices.mbox --out new > out || code=$?
test "$code" = 1
test "$(tail -n 1 out)" = '50000 applied, 50001 rejected, 100000 with no reroutes'
test "$(grep -c 'resubmits #1$' out)" = 50000
tr -d '"' < new/cut-sheet.csv | grep -q '^W1,501.000,5.000,500.000,A C,both,700.000,#200001 ECN'
