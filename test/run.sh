#!/bin/sh
# Runs the built program, $PROGRAM, on a listing that sha256sum made from real files.
set -eu

mkdir site
echo home > site/index.php
echo odd > "site/$(printf 'line\nbreak\351')"
(cd site && find . -type f -exec sha256sum {} +) > listing

"$PROGRAM" listing > out
echo '2 files' | diff - out
