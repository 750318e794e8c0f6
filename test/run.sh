#!/bin/sh
set -e
# Tries the built program, $PROGRAM, on runs that are too long for the other tests.

"$PROGRAM" --frames 20000 > first
grep -qxF 'Complete pictures: 20000 (frames 0-19999)' first
[ "$(grep -c ' complete, stored by ' first)" = 20000 ]

# A run depends on its options and on nothing else.
"$PROGRAM" --frames 20000 > second
cmp first second

# A large detector rides out a lossy network and three failures without losing a piece.
"$PROGRAM" --frames 20000 --rate 2000 --panels 32 --panel-buffer 2048 --group 50 \
  --assemblers 400,400,400,200,200 --assembly-rate 500 --loss 2 --duplicates 2 \
  --fault crash:assembler1@2s --fault stall:assembler3@4s..6s --fault crash:manager@7s..7.1s > large
grep -qxF 'Complete pictures: 20000 (frames 0-19999)' large
grep -q 'taken back from assembler1: it has gone silent' large
grep -q 'taken back from assembler3: it is storing nothing' large
grep -q 'instrument paused' large

# The most panels that are allowed.
"$PROGRAM" -q --panels 10000 --frames 1 --jitter 0s > widest
grep -qxF 'Run ended at 0.021000s.' widest
grep -qxF 'Complete pictures: 1 (frame 0)' widest
"$PROGRAM" --help | grep -q -e '--panels .*10000'

# The assemblers have the only copies of a panel's pieces for 400 groups, through three restarts.
"$PROGRAM" -q --frames 20000 --rate 100000 --panel-buffer 40000 --group 50 \
  --assemblers 10000,10000 --lookahead 400 --assembly-rate 5000 --fault crash:panel0@250ms..260ms \
  --fault crash:manager@300ms..301ms --fault crash:manager@321ms..600ms \
  --fault crash:manager@1s..1.2s > restarted
grep -qxF 'Complete pictures: 20000 (frames 0-19999)' restarted

# If the instrument won't stop, the incomplete pictures are exactly the frames that overflowed.
code=0
"$PROGRAM" --frames 20000 --rate 200 --pause-lag 1h > overrun || code=$?
[ "$code" = 1 ]
awk '/lost by .*: buffer overflow/ { print $3 }' overrun | sort -nu > overflowed
awk '/ incomplete, stored by / { print $3 }' overrun | sort -n > incomplete
[ -s overflowed ]
cmp overflowed incomplete

# A round of over 100,000 scattered retakes, with a restart in it, takes just the spoiled frames.
# Half of those overflow again, and so on, until later rounds have recovered them all.
"$PROGRAM" --frames 210000 --rate 300 --pause-lag 100h --retakes 30 \
  --fault crash:manager@800s..801s > retaken
awk '/ incomplete, stored by / && $3 < 210000 { print $3 }' retaken | sort -n > spoiled
count=$(wc -l < spoiled)
[ "$count" -gt 100000 ]
awk -v count="$count" '/ is a retake of / && $3 < 210000 + count { print $NF }' retaken > originals
cmp spoiled originals
grep -q "^Recovered: $count " retaken
grep -q '^Complete pictures: 210000 ' retaken
grep -qxF 'Still lacking: 0' retaken

# One of eight panels dies ten seconds in, and a second is cut off for a while. Every frame is still
# stored, and each piece that a picture lacks is listed.
code=0
"$PROGRAM" --frames 100000 --panels 8 --panel-wait 1s --fault crash:panel3@10s \
  --fault cut:panel5@100s..600s > dead || code=$?
[ "$code" = 1 ]
grep -qxF 'Complete pictures: 999 (frames 0-998)' dead
grep -qxF 'Incomplete pictures: 99001 (frames 999-99999)' dead
grep -qxF '  panel3, crash: frames 999-99999' dead
grep -q '^  panel5, not waited for: ' dead
grep -qxF "Missing pieces: $((99001 + $(grep -c 'without panel3, panel5$' dead)))" dead

# A long run that's given up lists every piece that a panel holds or has lost.
code=0
"$PROGRAM" -q --frames 20000 --panel-buffer 5000 --pause-lag 1h --fault cut:storage@0s > stuck || code=$?
[ "$code" = 1 ]
for panel in 0 1 2 3; do
  grep -qxF "  panel$panel still holds frames 0-4999" stuck
  grep -qxF "  panel$panel, buffer overflow: frames 5000-19999" stuck
done

# A run that would outlast the simulated clock is given up, and still prints its summary.
outlast() {
  code=0
  "$PROGRAM" -q --panels 1 --rate 0.000001 --assembly-rate 0.000001 \
    --heartbeat 1000000h --timeout 300000000h "$@" > endless || code=$?
  [ "$code" = 1 ]
  grep -q '^Exposures not taken: ' endless
}

outlast --delay 300000000h
outlast --jitter 300000000h
outlast --frames 1200000
outlast --loss 100 --give-up 300000000h
outlast --fault cut:storage@0s..320000000h
outlast --panels 2 --fault crash:panel1@0s --panel-wait 300000000h --give-up 300000000h
outlast --fault stall:assembler0@0s
