#!/bin/sh
# Changes one book from two folders at once, where one of them reaches it through a link.
set -eu

mkdir 2025
(cd 2025 && "$PROGRAM" init press weld -d burr > /dev/null)
ln -s 2025/circle.json circle.json
for week in $(seq 40); do
  (cd 2025 && "$PROGRAM" tally "2025-W$week" press 1000 burr=4) &
  "$PROGRAM" tally "2025-W$week" weld 1000 burr=4
  wait
done > said

entered=$(grep -c Entered said)
kept=$("$PROGRAM" sheet | grep -c 2025-W)
test "$entered $kept" = "80 80" || { echo "$entered were entered, and $kept kept"; exit 1; }
