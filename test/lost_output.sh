#!/bin/sh
# Help or a report that's written to a full disk exits with 4, and says that it was lost.
set -eu
. "$(dirname "$0")/helpers.sh"

for arguments in "--help" "-h" "- --supply 13"; do
  code=0
  school 3 | "$PROGRAM" $arguments > /dev/full 2> out || code=$?
  [ "$code" = 4 ] || fail "$arguments to a full disk: expected exit code 4, but got $code"
  grep -q "output was lost" out || fail "$arguments to a full disk should say what was lost"
done
