#!/bin/sh
# The longest day: 48 half hours, in which a room fills up by one pupil at a time. Its duct has
# little to spare, so few shares of outdoor air are tried, which keeps this quick.
set -eu
. "$(dirname "$0")/helpers.sh"

periods=$(seq 48 | sed 's/.*/{"name": "P&", "hours": 0.5, "rooms": [{"name": "R", "pupils": &}]}/')
"$PROGRAM" - > out <<END || fail "the day should be comfortable"
{"outdoor": {"temperature_c": 31, "humidity_percent": 75}, "pupil": {"fresh_air_lps": 8},
 "coil": {"rows": 6, "face_area_m2": 1.2, "water_lps": 3},
 "rooms": [{"name": "R", "pupils": 0, "max_airflow_lps": 1200, "extra_fresh_air_lps": 800}],
 "periods": [$(echo "$periods" | paste -sd, -)]}
END
[ "$(awk '/^R / && $3 <= 100 && $5 >= $6 && $6 == 800 + 8 * ++pupils' out | wc -l)" = 48 ] \
  || fail "a period is missing, above saturation or short of fresh air"
[ "$(grep -cE '^[0-9]+ +(wet|dry) ' out)" = $((48 * 6)) ] || fail "a coil row has no label"
