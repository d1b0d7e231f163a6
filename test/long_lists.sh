#!/bin/sh
# A board's lists of faults may repeat themselves, and that mustn't make a boot slow.
set -eu

boards=$(dirname "$0")/../boards

# Prints a list that has this number this many times.
repeated() { echo "[$(yes "$1" | head -n "$2" | paste -sd, -)]"; }

# Prints the full board, with this many copies of each fault.
faulty_board() {
  echo "{\"stuck_low\": $(repeated 1 "$1"), \"stuck_high\": $(repeated 2 "$1"),"
  sed 1d "$boards/full.json"
}

# A boot takes well under a second, so the limit only stops one that's far slower than it should be.
boot() { timeout 20 "$PROGRAM" "$@" || echo "exit code $?"; }

faulty_board 1 > short.json
faulty_board 1000000 > long.json
boot short.json > expected
boot long.json > found
grep -q 'Dead wire: DQ2 is stuck high.' expected
cmp -s expected found || { echo "long lists changed the result: $(tail -n 1 found)"; exit 1; }
