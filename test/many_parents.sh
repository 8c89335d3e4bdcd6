#!/bin/sh
# Replies answer 100,000 notices each, which is about all that a header can hold. Looking over a
# reply's parents again as each one has its turn would take many minutes. The turns reach
# those parents from the front, from the back or from both ends.
set -eu

echo '{"pegs": {}, "wires": {}}' > board.json
awk 'BEGIN {
  start = "From ann@shop.example Mon Jan  4 09:00:00 2027\nDate: 4 Jan 2027 09:00 +0000\n"
  for (reply = 0; reply < 9; reply++) {
    printf "%sSubject: Re: all\nIn-Reply-To:", start
    for (n = 0; n < 100000; n++) {
      inward = n < 50000 ? 2 * n : 2 * (99999 - n) + 1
      printf " <%d>", reply % 3 == 0 ? n : reply % 3 == 1 ? 99999 - n : inward
    }
    printf "\n\nAgreed\n\n"
  }
  for (n = 0; n < 100000; n++) printf "%sMessage-ID: <%d>\n\nHello\n\n", start, n
}' > notices.mbox

timeout 60 "$PROGRAM" board.json notices.mbox --out new > out
test "$(tail -n 2 out)" = 'no reroutes  #9 Re: all
0 applied, 0 rejected, 100009 with no reroutes'
