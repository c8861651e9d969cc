#!/bin/sh
# Runs the built program, $PROGRAM, on the sample campaign. It starts in an empty folder.
set -eu
sample=$(dirname "$0")/../campaigns/lighthouse.txt

"$PROGRAM" check "$sample" > out
grep -qx 'The Drowned Light has 3 decks, 3 envelopes and 18 cards.' out
