#!/bin/sh
set -e
# Checks that full assemblers don't slow the built program, $PROGRAM, down.

# Prints the least processor time of two runs with COUNT assemblers that hold SIZE frames each.
seconds() {
  sizes=$(yes "$2" | head -n "$1" | paste -sd, -)
  shift 2
  for _ in 1 2; do
    ("$PROGRAM" -q --panel-buffer 8192 --assemblers "$sizes" "$@" > summary; times) | sed -n 2p
    grep -qxF 'Incomplete pictures: 0' summary || return 1
  done > spent
  awk -F '[ms]' '{ print $1 * 60 + $2 }' spent | sort -n | head -n 1
}

# COUNT assemblers of SMALL frames fill up, and may take at most twice as long as those of LARGE.
compare() {
  count=$1 small=$2 large=$3
  shift 3
  full=$(seconds "$count" "$small" "$@")
  roomy=$(seconds "$count" "$large" "$@")
  echo "$count assemblers: ${full}s with $small frames each, and ${roomy}s with $large"
  awk -v full="$full" -v roomy="$roomy" 'BEGIN { exit !(0 < full && full <= 2 * roomy) }'
}

compare 100 32 80 --frames 6000 --rate 4000 --panels 16 --assembly-rate 15
compare 100 2 20 --frames 2000 --group 1 --rate 4000 --panels 8 --assembly-rate 20
compare 30 64 400 --frames 6000 --group 2 --rate 6000 --panels 8
compare 200 8 80 --frames 3000 --rate 4000 --panels 8 --assembly-rate 10 --loss 1 \
  --fault stall:assembler3@0s..1s
