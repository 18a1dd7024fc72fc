#!/bin/sh
# Runs the built program, $PROGRAM, on a listing that sha256sum made from real files.
set -eu

mkdir site
echo home > site/index.php
echo odd > "site/$(printf 'line\nbreak\351')"
(cd site && find . -type f -exec sha256sum {} +) > listing
(echo 'release Home 1' && cd site && sha256sum index.php) > home.list

"$PROGRAM" listing home.list > out
diff - out <<'END'
2 files, 1 installation

./: Home 1
  1 intact, 1 unknown
  unknown    line\x0abreak\xe9
END

# A report that can't be written mustn't look like a finished one.
if [ -w /dev/full ]; then
  code=0
  "$PROGRAM" listing home.list > /dev/full 2> errors || code=$?
  test "$code" = 3
  grep -q '^sitefiles: the report is incomplete' errors
fi
