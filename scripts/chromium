#!/bin/sh
# Starts Chromium for test/play.sh with a profile of its own, in the script's temporary folder.
# The screenshot tool kills Chromium and at once removes the profile that it gave it. Chromium's helpers
# can write there for a moment longer, which fails the removal with ENOTEMPTY.
profile=$(mktemp -d) || exit
for argument; do
  shift
  case $argument in --user-data-dir=*) argument="--user-data-dir=$profile" ;; esac
  set -- "$@" "$argument"
done
exec "$REAL_CHROME" "$@"
