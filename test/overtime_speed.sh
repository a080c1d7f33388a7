#!/bin/sh
# Charts and lists 500 agents with 20 moves and 100 hours of overtime, in two seconds of CPU. The
# breaks are speed.sh's, and both ends of every shift could take a block, so nothing can be skipped.
set -eu

awk 'BEGIN {
  print "name,shift,available,tea,lunch,rest"
  for (i = 0; i < 500; i++) {
    printf "Agent %d,01:00-23:00,00:00-24:00", i
    for (hour = 2; hour < 20; hour += 6) {
      printf ",%02d:30-%02d:30 (%02d:05-%02d:05)", hour, hour + 1, hour, hour + 2
    }
    print ""
  }
}' > roster.csv

# The calls come during the breaks, and in the first and last hours.
awk 'BEGIN {
  print "time,calls"
  for (i = 0; i < 96; i++) {
    printf "%02d:%02d,%d\n", i / 4, i % 4 * 15, ((i + 14) % 24 < 4 || i < 4 || i >= 92) ? 400 : 0
  }
}' > calls.csv

# An hour is short at each end, so these minimums all lead to the same requests.
ulimit -t 2
for minimum in '' '--min-request 30m' '--min-request 1h'; do
  "$PROGRAM" calls.csv roster.csv --handling 15m --target 80 --within 20s --moves 20 \
    --overtime 100h --longest 24h $minimum --list --out chart.svg > list.txt
  [ "$(grep -cF ' → ' list.txt)" = 20 ]
  [ "$(grep -cF 'come early: 00:00–01:00' list.txt)" = 50 ]
  [ "$(grep -cF 'stay on: 23:00–00:00' list.txt)" = 50 ]
  [ "$(grep -cF "<rect class='added'" chart.svg)" = 100 ]
  grep -q ' after 100 of overtime$' list.txt
done
