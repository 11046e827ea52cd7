#!/bin/sh
# Runs the built program, $PROGRAM, on 3,000 sessions whose only copies wait on the shelf for 2,600
# ticks. That may take three times as long as when their holder stays plugged in.
set -eu

awk 'BEGIN {
  for (d = 0; d < 16; d++) print "drive d" d " in b" d % 4 " holds 200000 GB"
  for (d = 2; d < 16; d++) print "at 0 unplug d" d
  for (s = 0; s < 3000; s++) print "at 0 record s" s " 50 GB on d0"
  for (d = 2; d < 16; d++) print "at 100 plug d" d
  print "at 200 unplug d1\nat 200 lose d0\nat 200 write off d0 on d2\nat 2800 plug d1"
}' > shelved
grep -v 'unplug d1$' shelved > plugged

calm="--loss 0 --repeat 0 --delay 0 --crash 0 --unplug 0"
start=$(date +%s%N)
"$PROGRAM" plugged $calm > report
middle=$(date +%s%N)
"$PROGRAM" shelved $calm > report
end=$(date +%s%N)

echo "$(((middle - start) / 1000000)) ms plugged in, $(((end - middle) / 1000000)) ms on the shelf"
[ $((end - middle)) -le $((3 * (middle - start))) ]
