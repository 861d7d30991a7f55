import ./circuit { Setting }
import ./coil { Coil }
import ./control { Control }
import ./day { Day }
import ./printed { figures, number, rows_of }
import ./samples { classroom, school_of, shut }
import ./school { Outdoor, PeriodEntry, Plant, Pupil, Room, RoomChange }
import ./search { Grid }

fn report_of(site: School, supply_c: units.Celsius, airflows: [Airflow]) -> Report {
  Report.of(circuit.balance(site, Setting { supply_c, share: 50 }, airflows))
}

test "a whole report" {
  site = School {
    ..school_of([classroom("Sunny", 5000), classroom("Shaded", 500)]),
    outdoor: Outdoor { temperature_c: 33, humidity_percent: 45 },
  }

  report = report_of(site, 13, [500, 481])
  expect report.is_comfortable
  expect report.text == """
    Supply 981 L/s at 13.0 °C off the coil, with 50% outdoor air.

    Room      °C  RH %  Air L/s  Fresh L/s  Needs L/s  Reheat W
    Sunny   25.0  50.7      500      250.0      240.0         0
    Shaded  23.0  57.4      481      240.5      240.0      3039

    Every room is within 23.0 to 26.0 °C and 40.0 to 65.0% RH.

    Air              °C  RH %  Dew point °C  g/kg
    Outdoors       33.0  45.0          19.5  14.2
    Return         24.0  53.8          14.1  10.0
    Mixed          28.5  49.8          17.0  12.1
    Off the coil   13.0  99.3          12.9   9.2
    After the fan  14.0  93.2          12.9   9.2

    Coil row  Runs  Surface °C  Air out °C  RH %  Drains L/h
    1          wet        15.9        23.1  66.6        1.50
    2          wet        14.9        19.6  79.1        2.13
    3          wet        14.2        17.3  87.5        2.13
    4          wet        13.6        15.7  92.7        1.88
    5          wet        13.2        14.6  95.8        1.56
    6          wet        12.9        13.9  97.6        1.24
    7          wet        12.7        13.4  98.7        0.96
    8          wet        12.5        13.0  99.3        0.74
    Its water enters at 12.3 °C, leaves at 14.9 °C and takes away 27.15 kW.

    Water                    L/h  L/day
    Drained from the coil  12.14  97.12

    Electricity    kW  kWh/day
    Chiller      5.43    43.45
    Fan          1.18     9.42
    Reheat       3.04    24.31
    Total        9.65    77.18
    A day is 8.0 hours.

    """
}

test "a room with two faults is listed once, and a comfortable one isn't listed" {
  site = school_of([
    Room { ..classroom("Clammy", 0), max_reheat_w: 0 },
    classroom("Fine", 3000),
    classroom("Hot", 9000),
  ])
  report = report_of(site, 15, [500, 500, 500])
  expect not report.is_comfortable
  expect report.text.contains("""

    Rooms that miss 23.0 to 26.0 °C and 40.0 to 65.0% RH:
      Clammy: too cold and too damp
      Hot: too warm and too dry


    """)
}

test "air that would be above saturation is shown at 100%, with its water" {
  site = School {
    ..school_of([Room { ..classroom("Steamy", 0), max_reheat_w: 0 }]),
    outdoor: Outdoor { temperature_c: 34, humidity_percent: 100 },
    pupil: Pupil { fresh_air_lps: 8, moisture_g_per_h: 500 },
  }

  text = report_of(site, 13, [500]).text
  for name in ["Steamy ", "Return ", "Mixed "] {
    expect text.lines().any(line => line.starts_with(name) and line.words().has("100.0"))
  }

  plan = circuit.balance(site, Setting { supply_c: 13, share: 50 }, [500])
  expect figures(text, "Drained from the mixing box")[0].is_near(3600.0 * plan.fog_water(), 0.005)
  expect figures(text, "Condensed in the rooms")[0].is_near(3600.0 * plan.room_water(), 0.005)
}

test "electricity follows the school's own plant" {
  site = School {
    ..school_of([classroom("1A", 5000)]),
    plant: Plant { chiller_cop: 2.5, fan_w_per_lps: 2, hours_per_day: 10 },
  }

  plan = circuit.balance(site, Setting { supply_c: 13, share: 50 }, [500])
  text = Report.of(plan).text
  expect figures(text, "Fan") == [1.0, 10.0]
  expect figures(text, "Chiller")[0].is_near(plan.cooling_w() / 2500.0, 0.005)
}

// Checks SPEC.md's rules as the engineer would, from the school and the printed text alone.
fn expect_rules_hold(site: School, report: Report) {
  sections = report.text.split_text("\n\n").map(section => "{section}")
  share = number(sections[0].words().list()[10].trim_suffix("%"))
  rooms = rows_of(sections[1].lines()[1..], 7)
  airs = rows_of(sections[3].lines()[1..], 5)
  coil_lines = sections[4].lines()
  coil_rows = rows_of(coil_lines[1..coil_lines.size - 1], 6)
  expect rooms.size == site.rooms.size and airs.size == 5 and coil_rows.size == site.coil.rows

  var missed = List<Text>()
  for at, room in site.rooms {
    cells = rooms[at]
    (temperature, humidity, fresh) = (number(cells[1]), number(cells[2]), number(cells[4]))
    expect cells[0] == room.name.words().list().join(" ") and humidity <= 100.0
    expect fresh >= F64(room.pupils * site.pupil.fresh_air_lps.units) / 10.0
    expect fresh <= number(cells[3]) * share / 100.0

    var faults = List<Text>()
    if temperature < F64(site.comfort.min_c) { faults.push("too cold") }
    if temperature > F64(site.comfort.max_c) { faults.push("too warm") }
    if humidity < F64(site.comfort.min_humidity_percent) { faults.push("too dry") }
    if humidity > F64(site.comfort.max_humidity_percent) { faults.push("too damp") }
    if not faults.is_empty() { missed.push("  {room.name}: {faults.join(" and ")}") }
  }

  expect sections[2].lines()[1..].join("\n") == missed.join("\n")
  expect report.is_comfortable == missed.is_empty()
  expect airs.all(cells => number(cells[2]) <= 100.0)
  for at, cells in coil_rows {
    expect cells[0] == "{at + 1}" and number(cells[4]) <= 100.0
    expect cells[1] == "wet" or (cells[1] == "dry" and cells[5] == "0.00")
  }
}

test "the printed text keeps the rules, with dry rows and names of any width" {
  site = School {
    ..school_of([classroom("华文 1A", 12_000), classroom(" a  b", 0), classroom("Café 2", 11_000)]),
    outdoor: Outdoor { temperature_c: 36, humidity_percent: 25 },
    coil: Coil { rows: 8, face_area_m2: 0.8, water_lps: 1.5 },
  }

  report = report_of(site, 13, [500, 481, 700])
  expect report.text.contains("  dry  ") and report.text.contains("  wet  ")
  expect not report.is_comfortable
  expect_rules_hold(site, report)
}

test "the printed text keeps the rules for any school" (drawn: School) {
  set_time_limit(120s)
  grid = Grid { supplies: [5, 15, 25, 40, drawn.outdoor.temperature_c], shares: [1, 40, 100] }

  // Most drawn schools are refused for a duct, so each is also tried with ducts that are too big.
  roomy = School {
    ..drawn,
    rooms: drawn.rooms.map(room => Room {
      ..room,
      max_airflow_lps: 100_000,
      extra_fresh_air_lps: 0,
    }),
  }

  for site in [drawn, roomy] {
    plan = search.best_plan(site, grid) catch _refusal { continue }
    expect_rules_hold(site, Report.of(plan))
  }
}

test "--reset has to save more than a tenth, or miss less, to be mentioned" {
  held = Totals { room_hours_missed: 1.5, kwh: 30 }
  expect comparison(Totals { room_hours_missed: 1.5, kwh: 27 }, held) == ""
  expect comparison(Totals { room_hours_missed: 1.5, kwh: 26.99 }, held)
    == "With --reset: 1.5 room-hours missed rather than 1.5, and 26.99 kWh rather than 30.00.\n"
  expect comparison(Totals { room_hours_missed: 1.4, kwh: 30 }, held)
    == "With --reset: 1.4 room-hours missed rather than 1.5, and 30.00 kWh rather than 30.00.\n"

  idle = Totals { room_hours_missed: 0, kwh: 0 }
  expect comparison(idle, idle) == ""
}

fn day_report_of(site: School, supply_c: units.Celsius, periods: school.PeriodEntries) -> Report {
  Report.of_day(schedule.best_schedule(Day(site, periods), :hold(supply_c)))
}

test "a day lists each room once, in the school's order, with its faults in each period" {
  site = school_of([
    classroom("Late", 3000),
    classroom("Fine", 3000),
    Room { ..classroom("Twice", 3000), max_reheat_w: 0 },
  ])
  empty = RoomChange { name: "twice", pupils: 0, heat_w: 0 }
  report = day_report_of(site, 15, [
    PeriodEntry { name: "Dawn", hours: 0.1, rooms: [empty] },
    PeriodEntry { name: "Mild", hours: 5 },
    PeriodEntry { name: "Noon", hours: 0.2, rooms: [RoomChange { name: "Twice", heat_w: 9000 }] },
    PeriodEntry { name: "Dusk", hours: 1, rooms: [RoomChange { name: "Late", heat_w: 9000 }] },
  ])

  expect not report.is_comfortable
  expect report.text.split_text("\n\n").get(2) == """
    Rooms that miss 23.0 to 26.0 °C and 40.0 to 65.0% RH:
      Late: too warm in Dusk (1.0 hours)
      Twice: too cold and too damp in Dawn; too warm in Noon (0.3 hours)
    """
}

test "a day has lines for the mixing box and the rooms if any period has such water" {
  site = school_of([Room { ..classroom("1A", 4000), max_reheat_w: 0 }])
  usual = PeriodEntry { name: "Usual", hours: 5 }
  steamy = PeriodEntry {
    name: "Steamy",
    hours: 2.5,
    outdoor: Outdoor { temperature_c: 34, humidity_percent: 100 },
    rooms: [RoomChange { name: "1A", heat_w: 0, leak_lps: 1500 }],
  }

  expect day_report_of(site, 13, [usual]).text.count("Drained from the") == 1

  school_day = Day(site, [usual, steamy, PeriodEntry { ..usual, name: "Later" }])
  found = schedule.best_schedule(school_day, :hold(13))
  text = Report.of_day(found).text
  expect figures(text, "Drained from the mixing box")[0]
    .is_near(9000.0 * found.plans[1].fog_water(), 0.005)
  expect figures(text, "Condensed in the rooms")[0]
    .is_near(9000.0 * found.plans[1].room_water(), 0.005)
}

test "a steady day has one moment's tables and totals, however finely it's cut" {
  site = School {
    ..school_of([Room { ..classroom("1A", 0), max_airflow_lps: 243 }]),
    plant: Plant { hours_per_day: 4.8 },
  }

  moment = Report.of(search.best_plan(site, Grid.at_supply(13))).text
  periods = List.filled_by(48, at => PeriodEntry { name: "P{at}", hours: 0.1 })
  text = day_report_of(site, 13, periods).text
  for label in ["Drained from the coil", "Chiller", "Fan", "Reheat", "Total"] {
    expect figures(text, label) == figures(moment, label)[1..]
  }

  sections = moment.split_text("\n\n").list()
  tables = [sections[0], sections[1], sections[3], sections[4]].join("\n\n")
  expect text.ends_with(
    "A day is 4.8 hours.\n" + periods.map(period => "\n== {period.name} ==\n{tables}\n").join("")
  )
}

test "a period adds nothing to a shut room's misses, and the other rooms keep their own" {
  site = school_of([classroom("Hot", 9000), classroom("Fine", 3000), classroom("Last", 3000)])
  sunny = RoomChange { name: "Last", heat_w: 9000 }
  lessons = PeriodEntry { name: "Lessons", hours: 5 }
  club = PeriodEntry { name: "Club", hours: 2, rooms: [shut("Hot"), sunny] }
  band = PeriodEntry { name: "Band", hours: 1, rooms: [shut("Hot"), shut("Last")] }
  expect day_report_of(site, 15, [lessons, club, band]).text.split_text("\n\n").get(2) == """
    Rooms that miss 23.0 to 26.0 °C and 40.0 to 65.0% RH:
      Hot: too warm in Lessons (5.0 hours)
      Last: too warm in Club (2.0 hours)
    """
  expect day_report_of(site, 15, [band]).is_comfortable
}

test "a period with shut rooms reads as a school without them, but for one line" {
  // These have no plan when they're open: one overheats, and the other's duct is too small.
  kiln = Room { ..classroom("KILN", 90_000), max_airflow_lps: 250, leak_lps: 500 }
  lab = Room { ..classroom("Lab", 0), extra_fresh_air_lps: 900, walls_w_per_k: 5000 }

  // Tight ducts leave few settings to try, which keeps this quick.
  shaded = Room { ..classroom("1A", 0), max_airflow_lps: 250 }
  rooms = [kiln, shaded, lab, Room { ..shaded, name: "1B", heat_w: 4000 }]
  names = each("KILN, Lab", "KILN, 1A, Lab", "KILN, Lab, 1B")
  changes = names.lower_ascii().split(',').map(name => shut(name)).reversed()
  left = rooms.filter(room => not names.contains(room.name))

  control = each(Control.hold_best, :hold(15), :reset)
  club = PeriodEntry { name: "Club", hours: 2 }
  with_shut = Day(school_of(copy rooms), [PeriodEntry { ..club, rooms: changes }])
  report = Report.of_day(schedule.best_schedule(with_shut, control))
  without = Report.of_day(schedule.best_schedule(Day(school_of(left), [club]), control))
  expect report
    == Report { ..without, text: without.text.replace("\nAir  ", "Shut: {names}\n\nAir  ") }
}

test "reordering a day's rooms only reorders its report's lines and names" {
  set_time_limit(120s)

  // The coil can suit just some of these rooms, which are alike until a period changes them.
  var site = school_of(List.filled_by(5, at => classroom("R{at}", 4000)))
  site.coil.rows = 5
  periods: school.PeriodEntries = [
    PeriodEntry { name: "Alike", hours: 1 },
    PeriodEntry { name: "Sun", hours: 2, rooms: [RoomChange { name: "R1", heat_w: 5000 }] },
    PeriodEntry { name: "Club", hours: 4, rooms: [shut("R3")] },
  ]
  listed = day_report_of(site, 13, periods)

  order = each([4, 3, 2, 1, 0], [1, 2, 3, 4, 0], [3, 0, 4, 2, 1], [2, 4, 1, 0, 3])
  site.rooms = order.map(at => site.rooms[at])
  shuffled = day_report_of(site, 13, periods)
  expect not listed.is_comfortable and not shuffled.is_comfortable
  expect shuffled.text.lines().sorted() == listed.text.lines().sorted()
}
