// These tests run the real main on a simulated machine. The scripts in test/ have the full search.
import json
import server/scenarios { CommandResult, run_command, start_command }
import ./coil { Coil }
import ./printed
import ./samples { with_field }
import ./school { Outdoor, PeriodEntry, PeriodHours, Pupil, Room, RoomChange }
import ./units { Watts }

const one_room = `
  {
    "outdoor": {"temperature_c": 31, "humidity_percent": 75},
    "pupil": {"fresh_air_lps": 8},
    "coil": {"rows": 6, "face_area_m2": 0.4, "water_lps": 1},
    "rooms": [{"name": "Room 1A", "pupils": 30, "max_airflow_lps": 600, "heat_w": 3000}]
  }
  `

fn with_tool(scene: fn()) {
  scenarios.run(main, autostart: false, files: [("school.json", one_room)], scene)
}

fn refused(exit_code: u8, message: Str) -> CommandResult {
  CommandResult { exit_code, stderr: "dry-air: {message}\n" }
}

test "a comfortable plan exits with 0, from a file or standard input" with scenarios {
  with_tool(() => {
    run = run_command("school.json --supply 13.5")
    expect run.exit_code == 0 and run.stderr == ""
    expect run.stdout.contains("at 13.5 °C off the coil")
    expect run.stdout.contains("Every room is within")
    expect run_command("- --supply 13.5", input: one_room) == run
  })
}

test "a room that misses its range is listed, and the exit code is 1" with scenarios {
  with_tool(() => {
    run = run_command("school.json --supply 22")
    expect run.exit_code == 1 and run.stdout.count("  Room 1A: too warm and too damp\n") == 1
  })
}

test "bad input exits with 2" with scenarios {
  with_tool(() => {
    expect run_command("x") == refused(2, `"x": no such file or folder`)
    expect run_command("-", input: with_field(one_room, "humidity_percent", "101"))
      == refused(2, `"outdoor.humidity_percent": must be 0 to 100`)
    expect run_command(each("", "school.json --supply 61", "school.json --supply 12.34")).exit_code
      == 2
  })
}

test "a school with no plan exits with 3" with scenarios {
  with_tool(() => {
    expect run_command("-", input: with_field(one_room, "max_airflow_lps", "239"))
      == refused(3, "Room 1A needs 240.0 L/s of fresh air, which is more than its max_airflow_lps")
    expect run_command("school.json --supply 6")
      == refused(3, "no plan supplies air at 6.0 °C: the coil can't cool the air that far")
    expect run_command("- --supply 25", input: with_field(one_room, "heat_w", "30000"))
      == refused(3, "Room 1A would pass 60 °C, which is too hot to work out its air")
  })
}

test "a refusal names the first room in the file that overheats, and not the hottest"
    with scenarios {
  with_tool(() => {
    input = `
      {"outdoor": {"temperature_c": 31, "humidity_percent": 75}, "pupil": {"fresh_air_lps": 8},
       "coil": {"rows": 6, "face_area_m2": 1.2, "water_lps": 3}, "rooms": [
        {"name": "1A", "pupils": 30, "max_airflow_lps": 600, "heat_w": 3000},
        {"name": "Pottery", "pupils": 0, "max_airflow_lps": 100, "heat_w": 9000},
        {"name": "Forge", "pupils": 0, "max_airflow_lps": 100, "heat_w": 20000}]}
      `
    expect run_command("- --supply 14", input: input)
      == refused(3, "Pottery would pass 60 °C, which is too hot to work out its air")
  })
}

test "a name with a mark of direction exits with 2" with scenarios {
  with_tool(() => {
    expect run_command("- --supply 14", input: with_field(one_room, "name", `"1A\u200e"`))
      == refused(2, `"rooms[0].name": must be printable, and not blank`)
  })
}

test "help is printed, and exits with 0" with scenarios {
  with_tool(() => {
    stdout = """
      usage: dry-air [options] FILE
      Finds the supply air that keeps a school's rooms comfortable with the least reheating.
        FILE              the school, as JSON, or - for standard input
        --supply CELSIUS  try only this temperature off the coil (0 to 60)
        --reset           give each period its own temperature
        -h, --help

      """
    expect run_command(each("--help", "-h", "school.json --help")) == CommandResult { stdout }
  })
}

test "lost output exits with 4" with scenarios {
  with_tool(() => {
    process = start_command(each("school.json --supply 13.5", "--help"))
    process.close_output()
    expect process.wait_for_exit(1m) == 4
    expect process.stderr().starts_with("dry-air: output was lost: ")
  })
}

test "without periods, --reset changes nothing" with scenarios {
  with_tool(() => {
    tight = with_field(one_room, "max_airflow_lps", "250")
    run = run_command("-", input: tight)
    expect run.stdout.starts_with("Supply ") and run_command("- --reset", input: tight) == run
  })
}

const rainy_day = `
  {
    "outdoor": {"temperature_c": 32, "humidity_percent": 65},
    "pupil": {"fresh_air_lps": 5},
    "coil": {"rows": 6, "face_area_m2": 0.6, "water_lps": 1.5},
    "rooms": [
      {"name": "West", "pupils": 36, "max_airflow_lps": 450, "heat_w": 3600, "walls_w_per_k": 150},
      {"name": "Shaded", "pupils": 40, "max_airflow_lps": 320, "heat_w": 300, "leak_lps": 30}
    ],
    "periods": [
      {"name": "Rain", "hours": 2.5, "outdoor": {"temperature_c": 25, "humidity_percent": 98},
       "rooms": [{"name": "West", "heat_w": 300}, {"name": "Shaded", "pupils": 30, "heat_w": 100}]},
      {"name": "Afternoon", "hours": 4}
    ]
  }
  `

fn ending_with(period: Str) -> Text { rainy_day.replace(`"hours": 4}`, `"hours": 4}, ` + period) }

test "a day exits with 1 just when a room is listed" with scenarios {
  with_tool(() => {
    cold = run_command("- --supply 13", input: rainy_day)
    expect cold.exit_code == 0 and cold.stdout.count("Every room is within") == 1
    expect cold.stdout.starts_with("Hold the supply at 13.0 °C off the coil all day.\n")

    warm = run_command("- --supply 16", input: rainy_day)
    expect warm.exit_code == 1 and warm.stdout.count("  West: ") == 1
  })
}

test "a bad day exits with 2" with scenarios {
  with_tool(() => {
    library = `"hours": 4, "rooms": [{"name": "Library", "pupils": 5}]`
    expect run_command("-", input: rainy_day.replace(`"hours": 4`, library))
      == refused(2, "in Afternoon, the school has no room named Library")
    expect run_command("-", input: rainy_day.replace(`"hours": 4`, `"hours": 21.6`))
      == refused(2, `"periods": must add up to at most 24 hours`)

    both = run_command("- --reset --supply 13", input: each(rainy_day, one_room))
    expect both.exit_code == 2 and both.stdout == ""
    expect both.stderr.contains("--supply and --reset can't be used together")
  })
}

test "a period with no plan is named, with its own reason" with scenarios {
  with_tool(() => {
    assembly = `{"name": "Assembly", "hours": 1, "rooms": [{"name": "Shaded", "pupils": 65}]}`
    reason = "Shaded needs 325.0 L/s of fresh air, which is more than its max_airflow_lps"
    expect run_command(each("-", "- --reset"), input: ending_with(assembly))
      == refused(3, "in Assembly, {reason}")
    expect run_command("- --supply 6", input: ending_with(assembly))
      == refused(3, "in Rain, no plan supplies air at 6.0 °C: the coil can't cool the air that far")
  })
}

test "if no one temperature suits a day, --reset is suggested and works" with scenarios {
  with_tool(() => {
    chill = `{"name": "Chill", "hours": 1, "outdoor": {"temperature_c": 7, "humidity_percent": 50}}`
    periods = `}], "periods": [{"name": "Noon", "hours": 1}, ` + chill + "]"
    input = with_field(one_room, "max_airflow_lps", "240").replace("}]", periods)
    expect run_command("-", input: input)
      == refused(3, "no one temperature suits all the periods, so try --reset")
    expect run_command("- --reset", input: input).stdout.starts_with("Reset the supply for each")
  })
}

const with_band = `
  {
    "outdoor": {"temperature_c": 30, "humidity_percent": 78},
    "pupil": {"fresh_air_lps": 5},
    "coil": {"rows": 4, "face_area_m2": 0.8, "water_lps": 2},
    "rooms": [
      {"name": "2A", "pupils": 34, "max_airflow_lps": 600, "heat_w": 2400, "walls_w_per_k": 150},
      {"name": "Music", "pupils": 24, "max_airflow_lps": 400, "heat_w": 300, "leak_lps": 30}
    ],
    "periods": [
      {"name": "Lessons", "hours": 6},
      {"name": "Band", "hours": 2, "rooms": [{"name": "2A", "pupils": 0, "shut": true}]}
    ]
  }
  `

test "shutting every room, or a shut that isn't true or false, exits with 2" with scenarios {
  with_tool(() => {
    night = with_band
      .replace(`"Band", "hours": 2`, `"Night", "hours": 10`)
      .replace(`"shut": true}`, `"shut": true}, {"name": "Music", "pupils": 0, "shut": true}`)
    expect run_command("-", input: night) == refused(2, "in Night, every room is shut")
    expect run_command("-", input: with_field(with_band, "shut", `"yes"`))
      == refused(2, `"periods[1].rooms[0].shut": must be true or false`)
  })
}

test "shutting a room with pupils in it exits with 2, and says what to change" with scenarios {
  with_tool(() => {
    input = with_band.replace(`"pupils": 0, `, "")
    expect run_command(each("-", "- --reset", "- --supply 13"), input: input) == refused(
      2,
      "in Band, 2A is shut but its pupils need fresh air: set its pupils to 0 or open it",
    )
  })
}

test "a period finds its room despite invisible characters in the name" with scenarios {
  with_tool(() => {
    choir = with_band.replace(`"2A", "pupils": 0, "shut": true`, `"Music", "pupils": 40`)
    pasted = choir.replace(`"Music", "pupils": 40`, `"\ufeff Mu\u00adsic", "pupils": 40`)
    run = run_command("- --supply 13", input: choir)
    expect run.exit_code == 0 and run_command("- --supply 13", input: pasted) == run
  })
}

// After lessons, the sun heats 1A for some hours, while the hall has a reheater of this size.
data SunnySpell { hours: PeriodHours, heat_w: Watts, max_reheat_w: Watts }

// Warm water and tight ducts leave few settings to try, which keeps this quick.
fn day_with(spell: SunnySpell) -> School {
  hall = Room {
    name: "Hall",
    pupils: 0,
    max_airflow_lps: 210,
    extra_fresh_air_lps: 200,
    max_reheat_w: spell.max_reheat_w,
  }

  warm_hall = RoomChange { name: "Hall", heat_w: 1500 }
  sunny_room = RoomChange { name: "1A", heat_w: spell.heat_w }
  School {
    outdoor: Outdoor { temperature_c: 27, humidity_percent: 75 },
    pupil: Pupil { fresh_air_lps: 8 },
    coil: Coil { rows: 6, face_area_m2: 0.3, water_lps: 0.8, water_c: 9 },
    rooms: [Room { name: "1A", pupils: 30, max_airflow_lps: 250 }, hall],
    periods: [
      PeriodEntry { name: "Lessons", hours: 6, rooms: [warm_hall] },
      PeriodEntry { name: "Sun", hours: spell.hours, rooms: [sunny_room] },
    ],
  }
}

// Returns whether --reset misses fewer room-hours, and whether it saves over a tenth.
fn expect_reset_line_agrees(spell: SunnySpell) -> (Bool, Bool) {
  input = json.encode(day_with(spell))
  held = run_command("-", input: input)
  reset = run_command("- --reset", input: input)
  (held_missed, held_kwh) = printed.day_totals(held.stdout)
  (reset_missed, reset_kwh) = printed.day_totals(reset.stdout)
  reasons = (reset_missed < held_missed, reset_kwh * 10 < held_kwh * 9)
  line = "With --reset: {reset_missed} room-hours missed rather than {held_missed}, "
    + "and {reset_kwh} kWh rather than {held_kwh}.\n"

  // But for that line, the answer is the one that holding the same temperature gives.
  supply_c = held.stdout.words().list()[4]
  plain = run_command("- --supply {supply_c}", input: input)
  expect not plain.stdout.contains("--reset") and not reset.stdout.contains("--reset")
  due = if reasons.0 or reasons.1 { line } else { "" }
  expect held
    == CommandResult { ..plain, stdout: plain.stdout.replace(" all day.\n", " all day.\n{due}") }

  reasons
}

// Each run takes seconds, so these are coarse.
type Kilowatts = Int where 0 <= it <= 3

test "the line about --reset is there just when it's due, and agrees with both reports" (
  has_reheater: Bool,
  is_brief: Bool,
  sun: Kilowatts,
) with scenarios {
  set_time_limit(120s)
  with_tool(() => {
    hours: PeriodHours = if is_brief { 0.2 } else { 3.5 }
    max_reheat_w = if has_reheater { 5000 } else { 0 }
    _ = expect_reset_line_agrees(SunnySpell { hours, heat_w: 1000 * sun, max_reheat_w })
  })
}

test "either reason brings the line about --reset, and a lesser saving does not" with scenarios {
  set_time_limit(120s)
  with_tool(() => {
    mild = SunnySpell { hours: 3.5, heat_w: 1000, max_reheat_w: 5000 }
    unheated = SunnySpell { ..mild, heat_w: 1500, max_reheat_w: 0 }
    expect expect_reset_line_agrees(unheated) == (true, false)
    expect expect_reset_line_agrees(SunnySpell { ..mild, hours: 0.2 }) == (false, true)
    expect expect_reset_line_agrees(mild) == (false, false)
  })
}
