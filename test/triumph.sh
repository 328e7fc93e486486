#!/bin/sh
# Plays a whole winning expedition through the built program.
set -e

"$PROGRAM" --season 1912 > game.txt <<'ORDERS'
march 72
bury 60 food 15 fuel 2 flags
split 4
march 152
bury 40 food 10 fuel 4 flags
split 4
march 230
march 230
bury 36 food 9 fuel 2 flags
estimate pole
march 320
home
take all
home
take all
home
take all
home
ORDERS

expect() { grep -qF "$1" game.txt || { echo "missing: $1"; cat game.txt; exit 1; }; }
expect "Allowing 16 food, 4 fuel at mile 72 for Brandt's party."
expect "From the notes: Brandt's party took 27 food, 6 fuel at mile 72 on day 25."
expect " 17  Brandt    141  A sled broke through into a crevasse."
expect "Total         800   220    10"
expect "TRIUMPH. 4 of you reached the Pole on day 37, and everyone walked home."

# The same game by a plan has the same diaries and accounts. News stops the march to mile 230 once.
{
  printf 'plan march 72; bury 60 food 15 fuel 2 flags; split 4; march 152; '
  printf 'bury 40 food 10 fuel 4 flags; split 4; march 230; bury 36 food 9 fuel 2 flags; march pole\n'
  printf 'next\nnext\nnext\nnext\nnext\nnext\nplan\nnext\nnext\nnext\nnext\n'
  printf 'home\ntake all\nhome\ntake all\nhome\ntake all\nhome\n'
} | "$PROGRAM" --season 1912 > planned.txt

ending() { sed -n '/^THE DIARIES/,$p' "$1"; }
[ "$(ending planned.txt)" = "$(ending game.txt)" ] || { cat planned.txt; exit 1; }
