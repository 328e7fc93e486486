#!/bin/sh
# Thousands of commands, a line of a megabyte and bytes that aren't text all leave the totals whole.
set -e

{
  printf 'march 24\nbury 40 food\nsplit 2\n'
  awk 'BEGIN { for (i = 0; i < 1000; i++) print "take 1 food\nbury 1 food" }'
  awk 'BEGIN { printf "tell aldous"; for (i = 0; i < 5000; i++) printf " march 30; march 24;"; print "" }'
  awk 'BEGIN { printf "plan"; for (i = 0; i < 10000; i++) printf " take 1 food; bury 1 food;"; print " wait 99" }'
  printf 'next\nskip\nplan home\n'
  awk 'BEGIN { for (i = 0; i < 200; i++) print "split 2 with 80 food 20 fuel\njoin brandt" }'
  awk 'BEGIN { printf "write "; for (i = 0; i < 250000; i++) printf "snow"; print "" }'
  printf 'write \033[2J\377\nwait 999999999999\n'
} | "$PROGRAM" --season 1 > game.txt

grep -q '^  20001\. wait 99 days: FLOWN OUT from mile 24 ' game.txt
[ "$(grep -c ' Took charge of a party of 2, with 80 food, 20 fuel\.$' game.txt)" = 200 ]
grep -q '^Total         800   220    10$' game.txt
if grep -q "$(printf '\033')" game.txt; then echo "an escape was printed"; exit 1; fi

# A party allows for the others only on its way north, or this would take minutes.
{
  printf 'march 60\nbury 40 food 2 flags\nmarch 96\nsplit 2\nsplit 2\n'
  for name in aldous brandt; do
    awk -v name=$name 'BEGIN { printf "tell %s", name; for (i = 0; i < 5000; i++) printf " rations half; rations full;"; print "" }'
  done
} | timeout 60 "$PROGRAM" --season 1 > orders.txt

[ "$(grep -c ' On half rations from today\.$' orders.txt)" = 10000 ]
grep -q ' Brandt      0  Home, ' orders.txt
