// These tests run the real main on a simulated machine. test/run.sh has the full search.
import server/scenarios { CommandResult, run_command, start_command }

const one_room = `
  {
    "outdoor": {"temperature_c": 31, "humidity_percent": 75},
    "pupil": {"fresh_air_lps": 8},
    "coil": {"rows": 6, "face_area_m2": 0.4, "water_lps": 1},
    "rooms": [{"name": "Room 1A", "pupils": 30, "max_airflow_lps": 600, "heat_w": 3000}]
  }
  `

fn with_tool(scene: fn()) {
  scenarios.run(main, autostart: false, files: [("school.json", one_room)], scene)
}

fn refused(exit_code: u8, message: Str) -> CommandResult {
  CommandResult { exit_code, stderr: "dry-air: {message}\n" }
}

test "a comfortable plan exits with 0, from a file or standard input" with scenarios {
  with_tool(() => {
    run = run_command("school.json --supply 13.5")
    expect run.exit_code == 0 and run.stderr == ""
    expect run.stdout.contains("at 13.5 °C off the coil")
    expect run.stdout.contains("Every room is within")
    expect run_command("- --supply 13.5", input: one_room) == run
  })
}

test "a room that misses its range is listed, and the exit code is 1" with scenarios {
  with_tool(() => {
    run = run_command("school.json --supply 22")
    expect run.exit_code == 1 and run.stdout.count("  Room 1A: too warm and too damp\n") == 1
  })
}

test "bad input exits with 2" with scenarios {
  with_tool(() => {
    expect run_command("x") == refused(2, `"x": no such file or folder`)
    expect run_command("-", input: one_room.replace("75", "101"))
      == refused(2, `"outdoor.humidity_percent": must be 0 to 100`)
    expect run_command(each("", "school.json --supply 61", "school.json --supply 12.34")).exit_code
      == 2
  })
}

test "a school with no plan exits with 3" with scenarios {
  with_tool(() => {
    expect run_command("-", input: one_room.replace("600", "239"))
      == refused(3, "Room 1A needs 240.0 L/s of fresh air, which is more than its max_airflow_lps")
    expect run_command("school.json --supply 6")
      == refused(3, "no plan supplies air at 6.0 °C: the coil can't cool the air that far")
    expect run_command("- --supply 25", input: one_room.replace("3000", "30000"))
      == refused(3, "Room 1A would pass 60 °C, which is too hot to work out its air")
  })
}

test "lost output exits with 4" with scenarios {
  with_tool(() => {
    process = start_command("school.json --supply 13.5")
    process.close_output()
    expect process.wait_for_exit(1m) == 4
  })
}
