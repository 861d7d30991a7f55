import ./comfort { Comfort }
import ./samples { classroom, zone_of }
import ./school { Room }

const supply = Air.at_humidity(14.0, 0.95)

test "the damper opens just far enough for a sunny room, and least for a shaded one" {
  // 5800 W needs 391.3 L/s to stay within 12.05 K of the supply, and so to read 26.0 °C.
  expect choices_for(zone_of(classroom("1A", 4000)), supply, 240, 800).last()?.airflow == 392
  expect choices_for(zone_of(classroom("1A", 0)), supply, 240, 800).last()?.airflow == 240
  expect choices_for(zone_of(classroom("1A", 40_000)), supply, 241, 800).last()?.airflow == 800
}

type Pupils = Int where 0 <= it <= 40
type Heat = Int where 20 <= it <= 6000

test "a room gets the least whole airflow that suits it without reheating, on any duct" (
  pupils: Pupils,
  heat_w: Heat,
  most: Airflow,
) {
  zone = zone_of(Room { name: "1A", pupils, heat_w, max_airflow_lps: most })
  for airflow in 1..=min(most, 1000) {
    condition = zone.condition(supply, airflow)
    if condition.reheat_w == 0.0 and Comfort {}.faults(Reading.of(condition.air)).is_empty() {
      expect choices_for(zone, supply, 1, most).last()?.airflow == airflow
      break
    }
  }
}
