#!/bin/sh
# Runs the built program, $PROGRAM, on the sample campaign. It starts in an empty folder.
set -eu
sample=$(dirname "$0")/../campaigns/lighthouse.txt

"$PROGRAM" check "$sample" > out
grep -qx 'The Drowned Light has 3 decks, 3 envelopes and 18 cards.' out

# The save is private, and the campaign doesn't need the publisher's file once it has started.
cp "$sample" copy.txt
"$PROGRAM" new copy.txt game Ann Zoë > out
rm copy.txt
echo 'draw ZOË story 3' | "$PROGRAM" play game > out
grep -qx 'Zoë opens the chapel envelope.' out
test "$(stat -c %a game/campaign.save)" = 600

# A sitting whose output is lost stops before it makes a move.
if echo 'open ann desk' | "$PROGRAM" play game > /dev/full 2> err; then exit 1; fi
echo table | "$PROGRAM" play game > out
grep -q '^Envelope desk: sealed' out

# Two campaigns from one file are shuffled differently.
{ echo 'campaign Twins'; echo 'deck d'; seq -f 'card c%g: C' 30; } > twins.txt
for twin in first second; do
  "$PROGRAM" new twins.txt $twin Ann > out
  echo 'peek d 30' | "$PROGRAM" play $twin > $twin.out
done
if cmp -s first.out second.out; then exit 1; fi
