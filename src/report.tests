import ./circuit { Setting }
import ./samples { classroom, school_of }
import ./school { Outdoor, Pupil, Room, School }

fn report_of(site: School, supply_c: units.Celsius, airflows: [Airflow]) -> Report {
  Report.of(circuit.balance(site, Setting { supply_c, share: 50 }, airflows))
}

test "a whole report" {
  site = School {
    ..school_of([classroom("Sunny", 5000), classroom("Shaded", 500)]),
    outdoor: Outdoor { temperature_c: 33, humidity_percent: 45 },
  }

  report = report_of(site, 13, [500, 481])
  expect report.is_comfortable
  expect report.text == """
    Supply 981 L/s at 13.0 °C off the coil, with 50% outdoor air.

    Room      °C  RH %  Air L/s  Fresh L/s  Needs L/s  Reheat W
    Sunny   25.0  50.7      500      250.0      240.0         0
    Shaded  23.0  57.4      481      240.5      240.0      3039

    Every room is within 23.0 to 26.0 °C and 40.0 to 65.0% RH.

    Air              °C  RH %  Dew point °C  g/kg
    Outdoors       33.0  45.0          19.5  14.2
    Return         24.0  53.8          14.1  10.0
    Mixed          28.5  49.8          17.0  12.1
    Off the coil   13.0  99.3          12.9   9.2
    After the fan  14.0  93.2          12.9   9.2

    Coil row  Runs  Surface °C  Air out °C  RH %  Drains L/h
    1          wet        15.9        23.1  66.6        1.50
    2          wet        14.9        19.6  79.1        2.13
    3          wet        14.2        17.3  87.5        2.13
    4          wet        13.6        15.7  92.7        1.88
    5          wet        13.2        14.6  95.8        1.56
    6          wet        12.9        13.9  97.6        1.24
    7          wet        12.7        13.4  98.7        0.96
    8          wet        12.5        13.0  99.3        0.74
    Its water enters at 12.3 °C, leaves at 14.9 °C and takes away 27.15 kW.

    Water                    L/h  L/day
    Drained from the coil  12.14  97.12

    Electricity    kW  kWh/day
    Chiller      5.43    43.45
    Fan          1.18     9.42
    Reheat       3.04    24.31
    Total        9.65    77.18
    A day is 8.0 hours.

    """
}

test "a room with two faults is listed once, and a comfortable one isn't listed" {
  site = school_of([
    Room { ..classroom("Clammy", 0), max_reheat_w: 0 },
    classroom("Fine", 3000),
    classroom("Hot", 9000),
  ])
  report = report_of(site, 15, [500, 500, 500])
  expect not report.is_comfortable
  expect report.text.contains("""

    Rooms that miss 23.0 to 26.0 °C and 40.0 to 65.0% RH:
      Clammy: too cold and too damp
      Hot: too warm and too dry


    """)
}

test "air that would be above saturation is shown at 100%, with its water" {
  site = School {
    ..school_of([Room { ..classroom("Steamy", 0), max_reheat_w: 0 }]),
    outdoor: Outdoor { temperature_c: 34, humidity_percent: 100 },
    pupil: Pupil { fresh_air_lps: 8, moisture_g_per_h: 500 },
  }

  text = report_of(site, 13, [500]).text
  for name in ["Steamy ", "Return ", "Mixed "] {
    expect text.lines().any(line => line.starts_with(name) and line.words().has("100.0"))
  }

  expect text.contains("Drained from the mixing box") and text.contains("Condensed in the rooms")
}
