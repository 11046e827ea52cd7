#!/bin/sh
# Runs the built program, $PROGRAM, on years of sessions: 3,000 of them on 16 drives in 4 buildings.
set -eu

awk 'BEGIN {
  print "drive desk in building-0 holds 20000 GB keeps 15000 GB free"
  for (d = 1; d < 16; d++) print "drive drive-" d " in building-" d % 4 " holds 40000 GB"
  print "rule 3 copies in 2 buildings"
  for (s = 0; s < 3000; s++) print "at " s " record session-" s, 10 + s * 7 % 80, "GB on desk"
  print "at 3000 free drive-1"
  print "at 3000 free drive-2"
}' > archive

"$PROGRAM" archive --until 3600 > report
[ "$(grep -c ' recorded ' report)" = 3000 ]
[ "$(grep -c 'SAFE TO FREE' report)" = 2 ]

# The same, with two drives that hold many of those sessions on the shelf.
printf 'at 3000 unplug drive-3\nat 3000 unplug drive-4\n' >> archive
"$PROGRAM" archive --until 3600 > report
[ "$(grep -c 'SAFE TO FREE' report)" = 2 ]

# The same, with those two back and a building flooded, on drives that can make up for that.
sed 's/holds 40000 GB/holds 60000 GB/' archive > flooded
printf 'at 3100 plug drive-3\nat 3100 plug drive-4\nat 3100 lose all in building-1\n' >> flooded
printf 'at 3110 write off all in building-1 on desk\n' >> flooded
"$PROGRAM" flooded > report
[ "$(grep -c 'LOST, written off' report)" = 4 ]
[ "$(grep -c 'SAFE TO FREE' report)" = 1 ]

# The first archive again, with the two freed drives wiped to take over from two others.
grep -v unplug archive > wiped
printf 'at 3300 wipe drive-1\nat 3300 wipe drive-2\n' >> wiped
printf 'at 3300 free drive-5\nat 3300 free drive-6\n' >> wiped
"$PROGRAM" wiped > report
[ "$(grep -c ' wiped$' report)" = 2 ]
[ "$(grep -c 'SAFE TO FREE' report)" = 2 ]
[ "$(grep -c ' 0 recordings' report)" = 2 ]
