import ./units

const six_rows = Coil { rows: 6, face_area_m2: 1, water_lps: 2 }

fn cool(coil: Coil, entering: Air, target: F64) -> Cooling {
  cooling = Exchanger(coil, 2500.0).cool(entering, target)
  if coil.obstacle(entering, target, cooling) is some(obstacle) { fail obstacle }
  cooling
}

fn labels(cooling: Cooling) -> Text {
  cooling.rows.map(row => if row.wetness is :dry { "dry" } else { "wet" }).join(" ")
}

test "tropical air wets every row, and leaves nearly saturated" {
  cooling = cool(six_rows, Air.at_humidity(28.0, 0.8), 16.0)
  expect labels(cooling) == "wet wet wet wet wet wet"
  expect cooling.leaving.temperature.is_near(16.0, 1e-6)
  expect cooling.leaving.humidity() > 0.95
}

test "desert air wets no row, and keeps its moisture" {
  entering = Air.at_humidity(30.0, 0.2)
  cooling = cool(six_rows, entering, 16.0)
  expect labels(cooling) == "dry dry dry dry dry dry"
  expect cooling.leaving.moisture.is_near(entering.moisture, 1e-15)
}

test "air in between wets only the last rows" {
  expect labels(cool(six_rows, Air.at_humidity(27.0, 0.45), 13.0)) == "dry dry wet wet wet wet"
}

test "one dry row matches the sum by hand" {
  // The air carries 3075 W/K, and 1 - exp(-1300 / 3075) = 0.3448 of it touches the fins. Cooling it
  // by 3 K takes 9225 W, so the surface is 3 / 0.3448 = 8.70 K below the air, the row's water is
  // 9225 / 5000 = 1.85 K below that, and it came in 9225 / 6285 = 1.47 K colder still.
  one_row = Coil { rows: 1, face_area_m2: 1, water_lps: 1.5 }
  cooling = cool(one_row, Air.at_humidity(30.0, 0.2), 27.0)
  expect cooling.rows[0].surface_temperature.is_near(21.30, 0.01)
  expect cooling.water_out.is_near(19.45, 0.01)
  expect cooling.water_in.is_near(17.99, 0.01)
}

test "a target that's out of reach is refused" {
  entering = Air.at_humidity(28.0, 0.8)
  expect cool(six_rows, entering, 8.0) fails :too_weak
  expect cool(six_rows, entering, 3.0) fails :too_weak
  expect cool(six_rows, entering, 28.1) fails :needs_heating
  expect cool(six_rows, entering, 28.0).leaving.humidity().is_near(0.8, 1e-9)
}

test "a trickle of air can't be cooled all the way to the water's temperature" {
  coil = Coil { rows: 1, face_area_m2: 0.1, water_lps: 0.76, water_c: 11.4, fin_w_per_k_m2: 100 }
  entering = Air.at_humidity(11.5, 0.0)
  expect coil.obstacle(entering, 11.4, Exchanger(coil, 1.0).cool(entering, 11.4)) == :too_weak
}

type Airflow = Int where 1 <= it <= 1_000_000

test "the water takes what the air loses, and rows are wet just below the dew point" (
  coil: Coil,
  temperature: Celsius,
  humidity: units.Percent,
  airflow: Airflow,
) {
  entering = Air.at_humidity(F64(temperature), F64(humidity) / 100.0)
  kg_per_s = F64(airflow) * kg_per_litre
  for reach in [0.0, 0.01, 0.3, 0.9, 1.0] {
    target = entering.temperature + reach * (F64(coil.water_c) - entering.temperature)
    cooling = Exchanger(coil, F64(airflow)).cool(entering, target)
    if coil.obstacle(entering, target, cooling) is not none { continue }

    lost = kg_per_s * (entering.enthalpy() - cooling.leaving.enthalpy())
    expect coil.heat_removed(cooling).is_near(lost, 0.1)
    expect cooling.rows.size == coil.rows

    var before = entering
    for row in cooling.rows {
      expect row.drained().is_near(kg_per_s * (before.moisture - row.leaving.moisture), 1e-9)
      below_dew_point = before.dew_point() - row.surface_temperature
      expect if row.wetness is :dry { below_dew_point < 1e-9 } else { below_dew_point > -1e-9 }
      before = row.leaving
    }
  }
}
