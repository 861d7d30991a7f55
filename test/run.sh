#!/bin/sh
# Runs the built program's full search, on small schools, on one with 60 rooms and on a long day.
set -eu

# Prints a school with $1 rooms of varied sun, and a coil to match. The last has no reheater.
school() {
  cat <<END
{"outdoor": {"temperature_c": 31, "humidity_percent": 75}, "pupil": {"fresh_air_lps": 8},
 "coil": {"rows": 8, "face_area_m2": $(($1 / 3)), "water_lps": $1}, "rooms": [
END
  for number in $(seq 2 "$1"); do
    echo "{\"name\": \"R$number\", \"pupils\": $((25 + number % 16)), \"max_airflow_lps\": 900,"
    echo " \"heat_w\": $((number * 1700 % 5000))},"
  done
  echo '{"name": "Store", "pupils": 0, "max_airflow_lps": 50, "extra_fresh_air_lps": 20,'
  echo ' "leak_lps": 5, "max_reheat_w": 0}]}'
}

fail() {
  echo "$1"
  cat out
  exit 1
}

for rooms in 3 60; do
  code=0
  school "$rooms" | "$PROGRAM" - > out || code=$?
  [ "$code" = 1 ] || fail "expected exit code 1, but got $code"

  # The columns of a room's line are its name, °C, RH, air, fresh air, needs and reheat.
  [ "$(awk '/^(R[0-9]+|Store) / && $3 <= 100 && $5 >= $6' out | wc -l)" = "$rooms" ] \
    || fail "a room is missing, above saturation or short of fresh air"
  [ "$(grep '^  ' out)" = "  Store: too cold and too damp" ] || fail "only the store should miss"
  [ "$(grep -cE '^[0-9]+ +(wet|dry) ' out)" = 8 ] || fail "a coil row has no label"
done

# Six rooms get the same plan with their order reversed, and no more than 248 W of reheating.
cat > rooms <<END
{"name": "R0", "pupils": 36, "max_airflow_lps": 1000, "heat_w": 500, "walls_w_per_k": 50, "leak_lps": 100, "max_reheat_w": 0}
{"name": "R1", "pupils": 0, "max_airflow_lps": 400, "heat_w": 500, "leak_lps": 20, "max_reheat_w": 0}
{"name": "R2", "pupils": 40, "max_airflow_lps": 800, "heat_w": 5000, "leak_lps": 10, "max_reheat_w": 0, "extra_fresh_air_lps": 50}
{"name": "R3", "pupils": 12, "max_airflow_lps": 600, "leak_lps": 10, "max_reheat_w": 0}
{"name": "R4", "pupils": 40, "max_airflow_lps": 1500, "heat_w": 500}
{"name": "R5", "pupils": 0, "max_airflow_lps": 1500, "heat_w": 3000, "walls_w_per_k": 300}
END
for order in cat tac; do
  code=0
  "$PROGRAM" - > out <<END || code=$?
{"outdoor": {"temperature_c": 33, "humidity_percent": 60}, "pupil": {"fresh_air_lps": 8},
 "coil": {"rows": 4, "face_area_m2": 3, "water_lps": 3}, "rooms": [$($order rooms | paste -sd, -)]}
END
  [ "$code" = 1 ] && [ "$(grep '^  ' out)" = "  R3: too damp" ] || fail "only R3 should miss"
  awk '/^R[0-9] / { watts += $7 } /^R3 / { rh = $3 } END { exit watts > 248 || rh > 72.1 }' out \
    || fail "there's too much reheating, or R3 is too damp"
  sort out > "$order.txt"
done
diff cat.txt tac.txt

# The longest day: 48 half hours, in which a room fills up by one pupil at a time. Its duct has
# little to spare, so few shares of outdoor air are tried, which keeps this quick.
periods=$(seq 48 | sed 's/.*/{"name": "P&", "hours": 0.5, "rooms": [{"name": "R", "pupils": &}]}/')
"$PROGRAM" - > out <<END || fail "the day should be comfortable"
{"outdoor": {"temperature_c": 31, "humidity_percent": 75}, "pupil": {"fresh_air_lps": 8},
 "coil": {"rows": 6, "face_area_m2": 1.2, "water_lps": 3},
 "rooms": [{"name": "R", "pupils": 0, "max_airflow_lps": 1200, "extra_fresh_air_lps": 800}],
 "periods": [$(echo "$periods" | paste -sd, -)]}
END
[ "$(awk '/^R / && $3 <= 100 && $5 >= $6 && $6 == 800 + 8 * ++pupils' out | wc -l)" = 48 ] \
  || fail "a period is missing, above saturation or short of fresh air"
[ "$(grep -cE '^[0-9]+ +(wet|dry) ' out)" = $((48 * 6)) ] || fail "a coil row has no label"

# Help that can't be written is reported, as a report is.
for arguments in "--help" "-h" "- --supply 13"; do
  code=0
  school 3 | "$PROGRAM" $arguments > /dev/full 2> out || code=$?
  [ "$code" = 4 ] || fail "$arguments to a full disk: expected exit code 4, but got $code"
  grep -q "output was lost" out || fail "$arguments to a full disk should say what was lost"
done
