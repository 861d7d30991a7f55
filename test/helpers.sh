# What several scripts share. Each keeps the output that it's checking in a file named out.

# Prints a school with $1 rooms of varied sun, and a coil to match. The last has no reheater.
school() {
  cat <<END
{"outdoor": {"temperature_c": 31, "humidity_percent": 75}, "pupil": {"fresh_air_lps": 8},
 "coil": {"rows": 8, "face_area_m2": $(($1 / 3)), "water_lps": $1}, "rooms": [
END
  for number in $(seq 2 "$1"); do
    echo "{\"name\": \"R$number\", \"pupils\": $((25 + number % 16)), \"max_airflow_lps\": 900,"
    echo " \"heat_w\": $((number * 1700 % 5000))},"
  done
  echo '{"name": "Store", "pupils": 0, "max_airflow_lps": 50, "extra_fresh_air_lps": 20,'
  echo ' "leak_lps": 5, "max_reheat_w": 0}]}'
}

fail() {
  echo "$1"
  cat out
  exit 1
}
