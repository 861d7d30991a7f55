#!/bin/sh
# Six rooms get the same plan with their order reversed, and no more than 248 W of reheating.
set -eu
. "$(dirname "$0")/helpers.sh"

cat > rooms <<END
{"name": "R0", "pupils": 36, "max_airflow_lps": 1000, "heat_w": 500, "walls_w_per_k": 50, "leak_lps": 100, "max_reheat_w": 0}
{"name": "R1", "pupils": 0, "max_airflow_lps": 400, "heat_w": 500, "leak_lps": 20, "max_reheat_w": 0}
{"name": "R2", "pupils": 40, "max_airflow_lps": 800, "heat_w": 5000, "leak_lps": 10, "max_reheat_w": 0, "extra_fresh_air_lps": 50}
{"name": "R3", "pupils": 12, "max_airflow_lps": 600, "leak_lps": 10, "max_reheat_w": 0}
{"name": "R4", "pupils": 40, "max_airflow_lps": 1500, "heat_w": 500}
{"name": "R5", "pupils": 0, "max_airflow_lps": 1500, "heat_w": 3000, "walls_w_per_k": 300}
END
for order in cat tac; do
  code=0
  "$PROGRAM" - > out <<END || code=$?
{"outdoor": {"temperature_c": 33, "humidity_percent": 60}, "pupil": {"fresh_air_lps": 8},
 "coil": {"rows": 4, "face_area_m2": 3, "water_lps": 3}, "rooms": [$($order rooms | paste -sd, -)]}
END
  [ "$code" = 1 ] && [ "$(grep '^  ' out)" = "  R3: too damp" ] || fail "only R3 should miss"
  awk '/^R[0-9] / { watts += $7 } /^R3 / { rh = $3 } END { exit watts > 248 || rh > 72.1 }' out \
    || fail "there's too much reheating, or R3 is too damp"
  sort out > "$order.txt"
done
diff cat.txt tac.txt
