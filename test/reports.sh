#!/bin/sh
# Compares the built program's whole reports, and its exit codes, with the ones in reports/.
set -eu
reports=$(dirname "$0")/reports

# Takes the expected report and exit code, and then the school and any options.
check() {
  report=$1 expected=$2 school=$3
  shift 3
  code=0
  "$PROGRAM" "$reports/$school" "$@" > out || code=$?
  diff "$reports/$report" out
  [ "$code" = "$expected" ] || { echo "$report: expected exit code $expected, not $code"; exit 1; }
}

# Schools without periods. The first is README.md's example.
check example_school.txt 0 ../../examples/school.json
check dry_weather_at_13.txt 0 dry_weather.json --supply 13
check fog_at_12.txt 1 fog.json --supply 12
check alike_rooms_at_13.txt 1 alike_rooms.json --supply 13

# Whole days.
check storm_at_12.txt 1 storm.json --supply 12
check rain.txt 0 rain.json
check rain_reset.txt 0 rain.json --reset
check no_reheater.txt 1 no_reheater.json
check recess_at_16.txt 1 recess.json --supply 16
check band.txt 0 band.json
check band_reset.txt 0 band.json --reset
check science_club_at_13.5.txt 1 science_club.json --supply 13.5
check kiln_store_at_13.txt 0 kiln_store.json --supply 13
check left_open_at_13.txt 0 left_open.json --supply 13
check assembly.txt 1 assembly.json
check small_assembly.txt 1 small_assembly.json
