type Tenths = Int where 0 <= it <= 600
type Grams = Int where 0 <= it <= 500

test "saturation is within 1% of the ASHRAE tables" {
  (temperature, pressure) = each((5.0, 872.6), (12.0, 1402.8), (25.0, 3169.9), (50.0, 12351.9))
  expect saturation_pressure(temperature).is_near(pressure, pressure * 0.01)
}

test "30 °C at 80% matches the psychrometric chart" {
  air = Air.at_humidity(30.0, 0.8)
  expect air.moisture.is_near(0.0216, 0.0002)
  expect air.dew_point().is_near(26.2, 0.1)
  expect air.enthalpy().is_near(85_400.0, 1000.0)
  expect air.humidity().is_near(0.8, 1e-12)
  expect temperature_for_humidity(air.moisture, 0.8).is_near(30.0, 1e-9)
}

test "air with no moisture needs no warming to be dry" {
  expect temperature_for_humidity(0.0, 0.65) < 0.0
}

test "settling keeps the heat and water, and only saturated air sheds any" (
  tenths: Tenths,
  grams: Grams,
) {
  temperature = F64(tenths) / 10.0
  moisture = F64(grams) / 1000.0
  Settled { air, condensed } = settle(temperature, moisture)

  expect (air.moisture + condensed).is_near(moisture, 1e-12)
  expect air.enthalpy().is_near(specific_heat * temperature + latent_heat * moisture, 1e-5)
  expect condensed >= 0.0 and air.humidity() <= 1.0
  expect condensed == 0.0 or air.humidity() == 1.0
}
