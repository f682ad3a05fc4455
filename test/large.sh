#!/bin/sh
# Runs the built program on 20 years of a line with 30 stations and 10 defects, with counts near
# their limit. Each fix begins in 2005, and cuts its defect to a ninth.
set -eu

"$PROGRAM" init $(seq -f s%g 30) $(seq -f '-d d%g' 10) > /dev/null
awk 'BEGIN {
  print "week,station,units,d1,d2,d3,d4,d5,d6,d7,d8,d9,d10"
  for (year = 2004; year < 2024; year++) for (week = 1; week <= 52; week++) {
    for (station = 1; station <= 30; station++) {
      printf "%d-W%d,s%d,1000000000000", year, week, station
      for (defect = 1; defect <= 10; defect++) {
        printf ",%d00000000000", (year >= 2005 && defect == station) ? 1 : 9
      }
      print ""
    }
  }
}' > tallies.csv
test "$("$PROGRAM" enter tallies.csv | tr -d ,)" = "Entered 31200 tallies."

for n in $(seq 10); do
  "$PROGRAM" start 2005-W01 "s$n" "d$n" "fix$n" --units 1000000000000 > /dev/null
done

"$PROGRAM" adopt fix1 > /dev/null
test "$("$PROGRAM" agenda | grep -c 'To decide: adopt')" = 9
test "$("$PROGRAM" show fix1 | grep -c '#')" = $((4 + 19 * 52 - 1))
test "$("$PROGRAM" sheet | grep -c '')" = 31201

"$PROGRAM" tally 2023-W52 s30 1000000000000 d10=5 --correct > /dev/null
"$PROGRAM" sheet | tail -n 1 | grep -q ',900000000000,5$'

"$PROGRAM" start 2006-W01 s2 d2 later --units 1 > /dev/null
"$PROGRAM" stop 2005-W52 fix2 2>&1 | grep -q 'would no longer overlap later'
test "$("$PROGRAM" stop 2005-W52 fix2 --correct | tail -n 1)" = "It no longer overlaps later."

# Half of its 26 weeks are at each of s3's two rates, so the swing is 8e11 / √5e11 / 25 / 1.128.
"$PROGRAM" start 2005-W14 s3 d3 trial --units 1000000000000 --preview > preview
grep -qx 'Its swing is 40119.5 times chance, over 26 weeks.' preview
"$PROGRAM" start 2005-W14 s3 d3 trial --units 1000000000000 > started
test "$(tail -n +2 preview)" = "$(tail -n +2 started)"

"$PROGRAM" agenda > agenda
for station in s30 s2; do "$PROGRAM" exclude fix1 "$station" > /dev/null; done
"$PROGRAM" show fix1 > shown
grep -qx "    Untouched  unchanged at $(seq -s ', ' -f s%g 3 29)" shown
grep -qx '    Left out   s2, s30' shown
for station in s30 s2; do "$PROGRAM" include fix1 "$station" > /dev/null; done
"$PROGRAM" agenda | cmp - agenda
