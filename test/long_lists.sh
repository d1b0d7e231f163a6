#!/bin/sh
# A board's lists of faults may repeat themselves, and that mustn't make a boot slow.
set -eu

boards=$(dirname "$0")/../boards

# Prints a list that has this number this many times.
repeated() { echo "[$(yes "$1" | head -n "$2" | paste -sd, -)]"; }

# Prints a board with this many copies of a wire that's stuck low, one that's stuck high, a dead
# strobe and a dead spare. Its strobes are so long that training takes thousands of tests.
faulty_board() {
  echo "{\"stuck_low\": $(repeated 1 "$1"), \"stuck_high\": $(repeated 2 "$2"),"
  echo "\"dead_strobes\": $(repeated 7 "$3"), \"dead_spares\": $(repeated 6 "$4"),"
  sed '1d; s/"strobe_mm": [0-9]*/"strobe_mm": 150, "spare_mm": 50/' "$boards/full.json"
}

# A boot takes well under a second, so the limit only stops one that's far slower than it should be.
boot() { timeout 20 "$PROGRAM" "$@" || echo "exit code $?"; }

faulty_board 1 1 1 1 > short.json
boot short.json > expected
grep -q 'Dead wire: DQ2 is stuck high.' expected

n=1000000
for copies in "$n 1 1 1" "1 $n 1 1" "1 1 $n 1" "1 1 1 $n" "$n $n $n $n"; do
  faulty_board $copies > long.json
  boot long.json > found
  cmp -s expected found || { echo "with $copies copies: $(tail -n 1 found)"; exit 1; }
done
