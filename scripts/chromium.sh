#!/bin/sh
# Starts $REAL_CHROME for test/play.sh, with its profile in another folder.
# The screenshot script deletes the folder that it chose while Chromium's helpers are still running,
# and fails with ENOTEMPTY if one writes there. This one goes later, with stet's temporary folder.
for argument; do
  shift
  case $argument in --user-data-dir=*) argument=--user-data-dir=$(mktemp -d) ;; esac
  set -- "$@" "$argument"
done
exec "$REAL_CHROME" "$@"
