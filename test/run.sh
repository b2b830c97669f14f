#!/bin/sh
# Tries the built program, $PROGRAM, with no provider listening.
set -eu

"$PROGRAM" --help | grep -q -- --quota

code=0
echo '{"id":"north","stops":["a","b"],"within":1}' |
  PROVIDER_URL=$URL "$PROGRAM" --quota 10/1s > out 2> err || code=$?
cat out err
test "$code" = 1
grep -qF '{"status":"expired","line":1,"id":"north","missing_pairs":4,"reason":' out
