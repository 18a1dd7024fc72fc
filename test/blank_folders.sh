#!/bin/sh
# Runs $PROGRAM on 8,000 folders with a blank index.php, against 2,000 plugins that each ship one in
# all their 40 releases. It takes a few seconds, and the limit leaves room for a slow machine.
set -eu

awk 'BEGIN {
  for (p = 0; p < 2000; p++) for (r = 0; r < 40; r++) {
    printf "release Plugin%d 1.%d\n00000000  index.php\n", p, r > "releases"
    for (i = 0; i < 5; i++) printf "%08x  p%d-%d.php\n", 1 + (p * 40 + r) * 5 + i, p, i > "releases"
  }

  for (d = 0; d < 8000; d++) print "00000000  www/media/" d "/index.php" > "listing"
}'

printf '8,000 files, 0 installations\n\nOutside any installation\n  8000 unknown\n' > expected
sed 's/^00000000/  unknown  /' listing | LC_ALL=C sort >> expected

(ulimit -t 20 && "$PROGRAM" listing releases) > out
diff expected out
