#!/bin/sh
# The full search keeps SPEC.md's rules, on a school of 3 rooms and on one of 60.
set -eu
. "$(dirname "$0")/helpers.sh"

for rooms in 3 60; do
  code=0
  school "$rooms" | "$PROGRAM" - > out || code=$?
  [ "$code" = 1 ] || fail "expected exit code 1, but got $code"

  # The columns of a room's line are its name, °C, RH, air, fresh air, needs and reheat.
  [ "$(awk '/^(R[0-9]+|Store) / && $3 <= 100 && $5 >= $6' out | wc -l)" = "$rooms" ] \
    || fail "a room is missing, above saturation or short of fresh air"
  [ "$(grep '^  ' out)" = "  Store: too cold and too damp" ] || fail "only the store should miss"
  [ "$(grep -cE '^[0-9]+ +(wet|dry) ' out)" = 8 ] || fail "a coil row has no label"
done
