// Moist air at sea level. Temperatures are in °C, pressures are in Pa, and moisture is in kg of
// water for each kg of dry air.

// These three are held constant, at their values for a classroom's air, so that heat adds up
// exactly when air is mixed.
pub const kg_per_litre = 0.0012
pub const specific_heat = 1025.0     // J/(kg·K)
pub const latent_heat = 2_500_000.0  // J/kg

const atmosphere = 101_325.0
const molar_mass_ratio = 0.621945  // of water to dry air

// The Magnus formula's constants, from Alduchov and Eskridge (1996).
const magnus_pressure = 610.94
const magnus_factor = 17.625
const magnus_offset = 243.04

// The formula is only trusted from freezing up to this temperature.
pub const max_temperature = 60

pub fn saturation_pressure(temperature: F64) -> F64 {
  magnus_pressure * (magnus_factor * temperature / (temperature + magnus_offset)).exp()
}

// The inverse of saturation_pressure. It's arranged to give a number for a pressure of 0 too.
fn saturation_temperature(pressure: F64) -> F64 {
  magnus_offset / (magnus_factor / (pressure / magnus_pressure).ln() - 1.0)
}

fn moisture_of(vapor_pressure: F64) -> F64 {
  molar_mass_ratio * vapor_pressure / (atmosphere - vapor_pressure)
}

fn vapor_pressure_of(moisture: F64) -> F64 { atmosphere * moisture / (molar_mass_ratio + moisture) }

// The most moisture that air can hold at a temperature below boiling.
pub fn saturation_moisture(temperature: F64) -> F64 {
  moisture_of(saturation_pressure(temperature))
}

// The temperature at which this much moisture makes the given relative humidity, from 0 to 1.
pub fn temperature_for_humidity(moisture: F64, humidity: F64) -> F64 {
  saturation_temperature(vapor_pressure_of(moisture) / humidity)
}

pub type Air { pub readonly temperature: F64, pub readonly moisture: F64, vapor_pressure: F64 }
  // Air is never above saturation. Each comparison is false of what isn't a number.
  claim 0.0 <= @vapor_pressure <= saturation_pressure(@temperature)
  claim @temperature.is_finite() and is_sound(saturation_pressure(@temperature))

  // The moisture is kept beside the pressure, so that no conversion rounds any of it away.
  claim 0.0 <= @moisture <= max_moisture
  claim @vapor_pressure == vapor_pressure_of(@moisture)
    or (@vapor_pressure == saturation_pressure(@temperature)
      and @moisture <= saturation_moisture(@temperature))

// The formula gives 1 Pa at about -65 °C, and never reaches 1e11. The prover can't see that through
// `exp`, so it's checked whenever air is made.
fn is_sound(saturation: F64) -> Bool { 1.0 <= saturation <= 1e11 }

fn checked_saturation_pressure(temperature: F64) -> F64 {
  require temperature.is_finite()

  saturation = saturation_pressure(temperature)
  if not is_sound(saturation) { panic("nothing cools air far below freezing") }
  saturation
}

// Takes a relative humidity from 0 to 1.
pub fn Air.at_humidity(temperature: F64, humidity: F64) -> Air {
  require 0.0 <= humidity <= 1.0

  settle(temperature, moisture_of(humidity * saturation_pressure(temperature))).air
}

pub fn Air.dew_point(self) -> F64 { saturation_temperature(@vapor_pressure) }

pub fn Air.humidity(self) -> F64 {
  claim 0.0 <= result <= 1.0
  claim (result * saturation_pressure(@temperature)).is_near(@vapor_pressure, 0.001)

  @vapor_pressure / saturation_pressure(@temperature)
}

// In J for each kg of dry air.
pub fn Air.enthalpy(self) -> F64 { specific_heat * @temperature + latent_heat * @moisture }

// The most crowded room, on the least air, comes to under 3,000.
const max_moisture = 1e6

// Air, and the moisture that condensed out of it.
pub data Settled { air: Air, condensed: F64 }

// Returns air of this temperature and moisture, once whatever it can't hold has condensed.
// Condensing gives off heat, which raises the temperature by `warming` for each unit of moisture.
// By default the air keeps all of that heat, as in a fog.
pub fn settle(
  temperature: F64,
  moisture: F64,
  warming: F64 = latent_heat / specific_heat,
) -> Settled {
  require 0.0 <= moisture <= max_moisture

  // What condenses is just what the air loses, and air that can hold its moisture is left alone.
  claim result.air.moisture <= moisture and result.condensed == moisture - result.air.moisture
  claim if vapor_pressure_of(moisture) <= saturation_pressure(temperature) {
    result.air.temperature == temperature and result.air.moisture == moisture
  }

  vapor_pressure = vapor_pressure_of(moisture)
  if vapor_pressure <= checked_saturation_pressure(temperature) {
    return Settled { air: Air { temperature, moisture, vapor_pressure }, condensed: 0.0 }
  }

  warmed = temperature_after_condensing(temperature, moisture, warming)
  saturation = checked_saturation_pressure(warmed)
  held = min(moisture_of(saturation), moisture)
  if not held >= 0.0 { panic("water only condenses below boiling") }

  air = Air { temperature: warmed, moisture: held, vapor_pressure: saturation }
  Settled { air, condensed: moisture - held }
}

// Solves t = start + warming * (moisture - saturation_moisture(t)) by Newton's method. The
// saturation curve is convex, so from the dew point each step falls toward the answer without
// passing it.
fn temperature_after_condensing(start: F64, moisture: F64, warming: F64) -> F64 {
  var temperature = temperature_for_humidity(moisture, 1.0)
  for _ in 0..100 {
    held = saturation_moisture(temperature)
    log_slope = magnus_factor * magnus_offset / (temperature + magnus_offset).powi(2)
    held_slope = held * (1.0 + held / molar_mass_ratio) * log_slope
    step = (temperature - start - warming * (moisture - held)) / (1.0 + warming * held_slope)
    temperature -= step

    // Rounding can put the answer just below `start`, if the air was barely over saturation.
    if step < 1e-7 { return max(temperature, start) }
  }

  panic("Newton's method converges on a convex curve")
}
