#!/bin/sh
# Runs the built program, $PROGRAM, on real files. It starts in an empty folder.
set -eu

mkdir -p n/one
echo '{"branch":"main","changes":7,"platforms":{}}' > n/one/build.json
"$PROGRAM" plan n --budget 1M | grep -q "^keep  *one"
