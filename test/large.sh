#!/bin/sh
# Runs $PROGRAM on a large account, and checks that it finds just what was planted: 40 sites with 25
# plugins each, among 400,000 uploads, against 5,100 releases. Every plugin ships the same license
# and blank index.php, and thousands of upload folders have that index.php too.
set -eu

awk '
  function entry(file, id, version, path) {
    printf "%032x%032x  %s\n", id, version, path > file
  }

  # Each release changes a tenth of the files.
  function core(file, root, release, from, to,    i) {
    for (i = from; i < to; i++)
      entry(file, 10 + i, int((release + i) / 10), root "lib/" i % 50 "/f" i ".php")
  }

  function plugin(file, root, p, release,    i) {
    entry(file, 1, 0, root "index.php")
    entry(file, 2, 0, root "LICENSE")
    for (i = 0; i < 30; i++) entry(file, 10000 + p * 30 + i, int((release + i) / 3), root "p" p "-" i ".php")
  }

  BEGIN {
    for (r = 0; r < 100; r++) {
      print "release Core 1." r "\nuploads media" > "known"
      core("known", "", r, 0, 3000)
    }

    for (p = 0; p < 500; p++) for (r = 0; r < 10; r++) {
      print "release Plugin" p " " r > "known"
      plugin("known", "", p, r)
    }

    for (s = 0; s < 40; s++) {
      root = "site" s "/"
      core("listing", root, s + 10 * (s % 2), 0, 1000)
      core("listing", root, s, 1000, 3000)
      if (s % 2) print root ": Core 1." s + 10 " (unfinished upgrade from 1." s ")" > "planted"
      else print root ": Core 1." s > "planted"

      for (n = 0; n < 25; n++) {
        p = (s * 25 + n) % 500
        plugin("listing", root "plugins/" p "/", p, n % 10)
        print root "plugins/" p "/: Plugin" p " " n % 10 > "planted"
      }

      for (n = 0; n < 10000; n++) {
        if (n < 100) entry("listing", 1, 0, root "media/" n "/index.php")
        else entry("listing", 1000000 + n, s, root "media/" n % 100 "/" n ".jpg")
      }
    }
  }'

"$PROGRAM" listing known > out
sort planted > expected
grep '^site' out | sort | diff expected -
test "$(grep -c '^    overwrite ' out)" = 40000
test "$(grep -c ' 10000 upload$' out)" = 40

# Every site is at least ten releases behind, so all its 3,000 files change. A plugin has 30, 20 or
# 10 files to change, unless it's one of the two on each site that are up to date.
"$PROGRAM" --to latest listing known > out
grep '^site' out | sort | diff expected -
test "$(grep -c '^  To reach Core 1.99:$' out)" = 40
test "$(grep -c '^  Nothing to do for Plugin[0-9]* 9\.$' out)" = 80
test "$(grep -c '^    ' out)" = $((40 * (3000 + 19 * 30 + 2 * 20 + 2 * 10)))
test "$(grep -c '^    overwrite ' out)" = "$(grep -c '^    ' out)"

# Ignoring every site leaves no file to list, but all the same headings and steps.
grep '^    ' out > steps
"$PROGRAM" --to latest $(seq -f '--ignore site%g' 0 39) listing known > out
grep '^site' out | sort | diff expected -
grep '^    ' out | diff steps -
test "$(grep -c '^  13000 ignored$' out)" = 40
test "$(grep -c '^  32 ignored$' out)" = 1000
test "$(grep -c '^  [a-z]' out)" = 0
