#!/bin/sh
# Charts 500 agents with three breaks each, two-hour windows and 20 moves, in two seconds of CPU.
# Every place in a window is allowed, and none frees a whole break, so the search can skip nothing.
set -eu

awk 'BEGIN {
  print "name,shift,tea,lunch,rest"
  for (i = 0; i < 500; i++) {
    printf "Agent %d,00:00-24:00", i
    for (hour = 2; hour < 20; hour += 6) {
      printf ",%02d:30-%02d:30 (%02d:05-%02d:05)", hour, hour + 1, hour, hour + 2
    }
    print ""
  }
}' > roster.csv

# The calls come only in the hours that the breaks are rostered for.
awk 'BEGIN {
  print "time,calls"
  for (i = 0; i < 96; i++) printf "%02d:%02d,%d\n", i / 4, i % 4 * 15, (i + 14) % 24 < 4 ? 400 : 0
}' > calls.csv

ulimit -t 2
"$PROGRAM" calls.csv roster.csv --handling 15m --target 80 --within 20s --moves 20 > chart.svg
[ "$(grep -cF '02:30–03:30 → 03:05–04:05' chart.svg)" = 7 ]
[ "$(grep -cF "class='arrow'" chart.svg)" = 20 ]
