#!/bin/sh
# Tests the built program, $PROGRAM. It runs in an empty folder.
set -eu

# A race has one winner and one explained loser, however bad the network is.
cat > race <<'END'
clients ann bob
ann: create Launch
ann: add Launch/Docs
settle
offline ann
offline bob
ann: assign Launch/Docs to ann
bob: assign Launch/Docs to bob
END

for seed in 1 2 3 4 5; do
  "$PROGRAM" play race --seed $seed --loss 70 --duplicates 50 --jitter 500 > out
  grep -q '^Commands: 3 accepted, 1 rejected, 0 withdrawn$' out
  test "$(grep -c 'REJECTED.*the task is assigned to' out)" = 1
done

code=0
"$PROGRAM" play missing 2> err || code=$?
test $code = 2
grep -q 'no such file or folder' err
