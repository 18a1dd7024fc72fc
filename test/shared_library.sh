#!/bin/sh
# Runs $PROGRAM on 200 healthy plugins, against 300 that all ship one library, in one of three
# subfolders. Each run takes a few seconds, and the limit leaves room for a slow machine.
set -eu

awk '
  function plugin(file, root, p, r,    i) {
    for (i = 0; i < 200; i++) printf "%08x  %s%ssdk/%d.php\n", i, root, place[p % 3], i > file
    for (i = 0; i < 20; i++) printf "%08x  %sp%d-%d.php\n", 200 + (p * 10 + r) * 20 + i, root, p, i > file
  }

  BEGIN {
    place[1] = "vendor/"
    place[2] = "includes/"
    for (p = 0; p < 300; p++) for (r = 0; r < 10; r++) {
      print "release Plugin" p " 1." r > "releases"
      plugin("releases", "", p, r)
    }

    print "44,000 files, 200 installations" > "expected"
    for (p = 100; p < 300; p++) {
      plugin("forward", "www/plugins/" p "/", p, 9)
      print "\nwww/plugins/" p "/: Plugin" p " 1.9\n  220 intact" > "expected"
    }
  }'

tac forward > reversed
sort forward > by_fingerprint
for listing in forward reversed by_fingerprint; do
  (ulimit -t 20 && "$PROGRAM" "$listing" releases) > out
  diff expected out
done
