import ./comfort { Reading }
import ./samples { classroom, school_of, zone_of }
import ./units { Celsius, Percent }

const supply = Air.at_humidity(14.0, 0.95)

test "a room matches the sum by hand" {
  // 400 L/s carries 492 W/K, so 1800 W from the pupils and 3120 W more warm it by 10 K. The pupils'
  // 1650 g/h, in 1728 kg/h of air, add 0.955 g/kg.
  condition = zone_of(classroom("1A", 3120)).condition(supply, 400)
  expect condition.air.temperature.is_near(24.0, 1e-9)
  expect (condition.air.moisture - supply.moisture).is_near(0.000955, 1e-6)
  expect condition.reheat_w == 0.0
}

test "a cold room is reheated to the bottom of its range" {
  condition = zone_of(classroom("1A", 0)).condition(supply, 400)
  expect condition.air.temperature.is_near(23.0, 1e-9)
  expect condition.reheat_w.is_near(492.0 * 9.0 - 1800.0, 1e-6)
}

test "a damp room is reheated until it's dry enough, but not past the top of its range" {
  zone = zone_of(classroom("1A", 0))
  expect Reading.of(zone.condition(Air.at_humidity(17.0, 0.95), 400).air)
    == Reading { temperature: 24.4, humidity: 65 }
  expect zone.condition(Air.at_humidity(20.0, 0.95), 800).air.temperature.is_near(26.0, 1e-9)
}

test "the reheater works to the school's own range" {
  room = classroom("1A", 0)
  range = Comfort { min_c: 21, max_c: 28, min_humidity_percent: 30, max_humidity_percent: 55 }
  zone = Zone(School { ..school_of([room]), comfort: range }, room)
  expect Reading.of(zone.condition(Air.at_humidity(8.0, 0.95), 400).air).temperature == 21
  expect Reading.of(zone.condition(supply, 400).air).humidity == 55
  expect Reading.of(zone.condition(Air.at_humidity(20.0, 0.95), 400).air).temperature == 28
}

test "a reheater that's too small gives all that it has" {
  zone = zone_of(Room { ..classroom("1A", 0), max_reheat_w: 700 })
  expect zone.condition(supply, 400).reheat_w == 700.0
}

test "without a reheater, a shaded room is cold and damp at once" {
  zone = zone_of(Room { ..classroom("1A", 0), max_reheat_w: 0 })
  expect Comfort {}.faults(Reading.of(zone.condition(supply, 400).air)) == [:cold, :damp]
}

test "water condenses in a room that would be above saturation" {
  room = Room { ..classroom("1A", 0), leak_lps: 100, max_reheat_w: 0 }
  site = School {
    ..school_of([room]),
    pupil: school.Pupil { fresh_air_lps: 8, moisture_g_per_h: 400 },
  }

  condition = Zone(site, room).condition(supply, 400)
  expect condition.air.humidity() == 1.0 and condition.condensed_kg_per_s > 0.0
}

test "a saturated room's reheater allows for the heat that condensing gives off" {
  room = classroom("1A", 0)
  site = School {
    ..school_of([room]),
    pupil: school.Pupil { fresh_air_lps: 8, moisture_g_per_h: 800 },
  }

  condition = Zone(site, room).condition(supply, 400)
  expect condition.reheat_w > 0.0 and condition.condensed_kg_per_s > 0.0
  expect condition.air.temperature.is_near(26.0, 1e-9)
}

test "a reheater keeps to its size, and never makes a room too warm" (
  room: Room,
  temperature: Celsius,
  humidity: Percent,
  airflow: Airflow,
) {
  any_supply = Air.at_humidity(F64(temperature), F64(humidity) / 100.0)
  condition = zone_of(room).condition(any_supply, airflow)
  expect condition.reheat_w >= 0.0
  if room.max_reheat_w is some(limit) { expect condition.reheat_w <= F64(limit) }
  if condition.reheat_w > 0.0 { expect condition.air.temperature <= 26.0 + 1e-6 }
}
