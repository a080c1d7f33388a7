#!/bin/sh
# Charts a whole day for 4,800 agents whose breaks may go anywhere, at the largest load allowed.
set -eu

awk 'BEGIN {
  print "name,shift,break,lunch"
  for (i = 0; i < 4800; i++) {
    printf "Agent %d,00:00-24:00,%02d:05-%02d:20 (00:00-24:00),%02d:10-%02d:40 (00:00-24:00)\n",
      i, i % 12, i % 12, 12 + i % 12, 12 + i % 12
  }
}' > roster.csv

# The first $1 quarters have a million erlangs each, and the others have no calls.
chart() {
  awk -v busy="$1" 'BEGIN {
    print "time,calls"
    for (i = 0; i < 96; i++) printf "%02d:%02d,%d\n", i / 4, i % 4 * 15, i < busy ? 1000000 : 0
  }' > calls.csv
  "$PROGRAM" calls.csv roster.csv --handling 15m --target 99.9 --within 0s --moves 20 > chart.svg
}

chart 96
grep -qF 'Short in 96 of 96 quarter hours' chart.svg
grep -qF '00:00–00:15: calls 1000000, needed 1003118, present 4400' chart.svg

chart 48
[ "$(grep -cF "class='arrow'" chart.svg)" = 20 ]

# The largest budget, among 4,800 agents whose shifts end all through the day.
awk 'BEGIN {
  print "name,shift,available"
  for (i = 0; i < 4800; i++) {
    printf "Agent %d,%02d:%02d-%02d:%02d,00:00-24:00\n", i, i % 16, i % 59, 8 + i % 16, i % 59
  }
}' > roster.csv
"$PROGRAM" calls.csv roster.csv --handling 15m --target 99.9 --within 0s --overtime 100h > chart.svg
grep -qF 'This asks for 100 hours of overtime' chart.svg
