const smallest = `
  {
    "outdoor": {"temperature_c": 31, "humidity_percent": 75},
    "pupil": {"fresh_air_lps": 7.5},
    "coil": {"rows": 6, "face_area_m2": 0.5, "water_lps": 1},
    "rooms": [{"name": "1A", "pupils": 30, "max_airflow_lps": 900}]
  }
  `

// Returns the message for the smallest school with one part of it replaced.
fn refusal(part: Str, replacement: Str) -> Text {
  _ = read(smallest.replace(part, replacement)) catch e { return "{e}" }
  "accepted"
}

test "fields that are left out take their defaults" {
  school = read(smallest)
  expect school.pupil == Pupil { fresh_air_lps: 7.5, heat_w: 60, moisture_g_per_h: 55 }
  expect school.comfort.max_humidity_percent == 65
  expect school.rooms[0].max_reheat_w is none
}

test "a number that's out of range is refused, with its place" {
  expect refusal("75", "100.1") == `"outdoor.humidity_percent": must be 0 to 100`
  expect refusal("75", "0") == `"outdoor.humidity_percent": must be above 0`
  expect refusal(`"rows": 6`, `"rows": 0`) == `"coil.rows": must be 1 to 12`
  expect refusal("30", "-1") == `"rooms[0].pupils": must be 0 to 10000`
}

test "an allowance isn't rounded, and a misspelled field isn't skipped" {
  expect refusal("7.5", "7.55").starts_with(`"pupil.fresh_air_lps": must have at most 1 digit`)
  expect refusal("30", `30, "heat": 5`).ends_with("Did you mean heat_w?")
}

test "a comfort range can't be backward" {
  expect refusal(`"coil"`, `"comfort": {"min_c": 27}, "coil"`) == `"comfort": min_c is above max_c`
  expect refusal(`"coil"`, `"comfort": {"max_humidity_percent": 40}, "coil"`)
    == `"comfort": min_humidity_percent isn't below max_humidity_percent`
}

test "there's at least one room, and each has a name of its own" {
  expect refusal(`{"name": "1A", "pupils": 30, "max_airflow_lps": 900}`, "")
    == `"rooms": must have at least one room`
  expect refusal("1A", each(" ", `1\nA`)) == `"rooms[0].name": must be printable, and not blank`
  expect refusal("}]", `}, {"name": "1a", "pupils": 1, "max_airflow_lps": 90}]`)
    == "two rooms are named 1a"
}
