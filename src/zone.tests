import ./samples { classroom, school_of }
import ./units { Celsius, Percent }

fn zone_of(room: Room) -> Zone { Zone(school_of([room]), room) }

const supply = Air.at_humidity(14.0, 0.95)

test "a room matches the sum by hand" {
  // 400 L/s carries 492 W/K, so 1800 W from the pupils and 3120 W more warm it by 10 K. The pupils'
  // 1650 g/h, in 1728 kg/h of air, add 0.955 g/kg.
  condition = zone_of(classroom("1A", 3120)).condition(supply, 400)
  expect condition.air.temperature.is_near(24.0, 1e-9)
  expect (condition.air.moisture - supply.moisture).is_near(0.000955, 1e-6)
  expect condition.reheat_w == 0.0
}

test "a cold room is reheated to the bottom of its range" {
  condition = zone_of(classroom("1A", 0)).condition(supply, 400)
  expect condition.air.temperature.is_near(23.0, 1e-9)
  expect condition.reheat_w.is_near(492.0 * 9.0 - 1800.0, 1e-6)
}

test "a damp room is reheated until it's dry enough, but not past the top of its range" {
  zone = zone_of(classroom("1A", 0))
  expect Reading.of(zone.condition(Air.at_humidity(17.0, 0.95), 400).air)
    == Reading { temperature: 24.4, humidity: 65 }
  expect zone.condition(Air.at_humidity(20.0, 0.95), 800).air.temperature.is_near(26.0, 1e-9)
}

test "the reheater works to the school's own range" {
  room = classroom("1A", 0)
  range = Comfort { min_c: 21, max_c: 28, min_humidity_percent: 30, max_humidity_percent: 55 }
  zone = Zone(School { ..school_of([room]), comfort: range }, room)
  expect Reading.of(zone.condition(Air.at_humidity(8.0, 0.95), 400).air).temperature == 21
  expect Reading.of(zone.condition(supply, 400).air).humidity == 55
  expect Reading.of(zone.condition(Air.at_humidity(20.0, 0.95), 400).air).temperature == 28
}

test "a reheater that's too small gives all that it has" {
  zone = zone_of(Room { ..classroom("1A", 0), max_reheat_w: 700 })
  expect zone.condition(supply, 400).reheat_w == 700.0
}

test "without a reheater, a shaded room is cold and damp at once" {
  zone = zone_of(Room { ..classroom("1A", 0), max_reheat_w: 0 })
  expect Comfort {}.faults(Reading.of(zone.condition(supply, 400).air)) == [:cold, :damp]
}

test "water condenses in a room that would be above saturation" {
  room = Room { ..classroom("1A", 0), leak_lps: 100, max_reheat_w: 0 }
  site = School {
    ..school_of([room]),
    pupil: school.Pupil { fresh_air_lps: 8, moisture_g_per_h: 400 },
  }

  condition = Zone(site, room).condition(supply, 400)
  expect condition.air.humidity() == 1.0 and condition.condensed_kg_per_s > 0.0
}

test "a saturated room's reheater allows for the heat that condensing gives off" {
  room = classroom("1A", 0)
  site = School {
    ..school_of([room]),
    pupil: school.Pupil { fresh_air_lps: 8, moisture_g_per_h: 800 },
  }

  condition = Zone(site, room).condition(supply, 400)
  expect condition.reheat_w > 0.0 and condition.condensed_kg_per_s > 0.0
  expect condition.air.temperature.is_near(26.0, 1e-9)
}

test "the damper opens just far enough for a sunny room, and least for a shaded one" {
  // 5800 W needs 391.3 L/s to stay within 12.05 K of the supply, and so to read 26.0 °C.
  expect zone_of(classroom("1A", 4000)).choices(supply, 240, 800).last()?.airflow == 392
  expect zone_of(classroom("1A", 0)).choices(supply, 240, 800).last()?.airflow == 240
  expect zone_of(classroom("1A", 40_000)).choices(supply, 241, 800).last()?.airflow == 800
}

test "a reheater keeps to its size, and never makes a room too warm" (
  room: Room,
  temperature: Celsius,
  humidity: Percent,
  airflow: Airflow,
) {
  any_supply = Air.at_humidity(F64(temperature), F64(humidity) / 100.0)
  condition = zone_of(room).condition(any_supply, airflow)
  expect condition.reheat_w >= 0.0
  if room.max_reheat_w is some(limit) { expect condition.reheat_w <= F64(limit) }
  if condition.reheat_w > 0.0 { expect condition.air.temperature <= 26.0 + 1e-6 }
}

type Pupils = Int where 0 <= it <= 40
type Heat = Int where 20 <= it <= 6000

test "a room gets the least whole airflow that suits it without reheating, on any duct" (
  pupils: Pupils,
  heat_w: Heat,
  most: Airflow,
) {
  zone = zone_of(Room { name: "1A", pupils, heat_w, max_airflow_lps: most })
  for airflow in 1..=min(most, 1000) {
    condition = zone.condition(supply, airflow)
    if condition.reheat_w == 0.0 and Comfort {}.faults(Reading.of(condition.air)).is_empty() {
      expect zone.choices(supply, 1, most).last()?.airflow == airflow
      break
    }
  }
}
