#!/bin/sh
# A reroute is found at the end of a text file of 30 MB, and inside 50,000 encoded emails. Decoding
# each of those in turn would take many minutes.
set -eu

echo '{"pegs": {}, "wires": {}}' > board.json
awk 'BEGIN {
  start = "From ann@shop.example Mon Jan  4 09:00:00 2027\nDate: 4 Jan 2027 09:00 +0000\n"
  start = start "Content-Type: multipart/mixed; boundary=cut\n\n--cut\n\nFYI\n--cut\n"
  end = "Reroute W1: A B\n--cut--\n\n"

  printf "%sContent-Disposition: attachment; filename=log.txt\n\n", start
  for (n = 0; n < 500000; n++) printf "12:00 sensor: %045d\n", n
  printf "%s%s", end, start
  for (n = 0; n < 50000; n++)
    printf "Content-Type: message/rfc822\nContent-Transfer-Encoding: quoted-printable\n\n"
  printf "%s", end
}' > notices.mbox

code=0
timeout 60 "$PROGRAM" board.json notices.mbox --out new > out || code=$?
test "$code" = 1
test "$(grep -c 'an attachment has a reroute' new/rejected.csv)" = 2
