// The comfort range, and how a room misses it. Rooms are judged by the rounded readings that the
// report shows, so that its verdicts always agree with its numbers.
import json { Json }
import ./air { Air }
import ./units { Celsius, Percent, Tenths }

pub data Comfort is Json {
  min_c: Celsius = 23,
  max_c: Celsius = 26,
  min_humidity_percent: Percent = 40,
  max_humidity_percent: Percent = 65,
}
  where min_c <= max_c, "min_c is above max_c",
    min_humidity_percent < max_humidity_percent,
    "min_humidity_percent isn't below max_humidity_percent"

pub data Reading { temperature: Tenths, humidity: Percent }

pub fn Reading.of(state: Air) -> Reading {
  Reading {
    temperature: units.to_tenths(state.temperature),
    humidity: to_percent(state.humidity()),
  }
}

fn to_percent(fraction: F64) -> Percent {
  proved require 0.0 <= fraction <= 1.0

  // So it's the proof that keeps a reading from passing 100%, and not a panic or a clamp.
  claim never panics
  claim F64(result.units).is_near(1000.0 * fraction, 0.500001)

  units.to_tenths(100.0 * fraction)
}

pub table Fault | words: Str {
  cold          | "too cold"
  warm          | "too warm"
  dry           | "too dry"
  damp          | "too damp"
}

pub fn Comfort.faults(self, reading: Reading) -> List<Fault> {
  claim result.is_empty() == @allows(reading)
  claim result.has(:cold) == (reading.temperature < @min_c)
  claim result.has(:warm) == (reading.temperature > @max_c)
  claim result.has(:dry) == (reading.humidity < @min_humidity_percent)
  claim result.has(:damp) == (reading.humidity > @max_humidity_percent)

  var faults = List<Fault>()
  if reading.temperature < @min_c { faults.push(:cold) }
  if reading.temperature > @max_c { faults.push(:warm) }
  if reading.humidity < @min_humidity_percent { faults.push(:dry) }
  if reading.humidity > @max_humidity_percent { faults.push(:damp) }
  faults
}

pub spec fn Comfort.allows(self, reading: Reading) -> Bool {
  @min_c <= reading.temperature <= @max_c
    and @min_humidity_percent <= reading.humidity <= @max_humidity_percent
}

// One degree outside the range counts as much as this many points of humidity.
const points_per_degree = 5

// How far a reading is outside the range, in tenths of a point of humidity.
pub fn Comfort.distance(self, reading: Reading) -> Int {
  claim result >= 0
  claim (result == 0) == @allows(reading)

  points_per_degree * outside(reading.temperature, @min_c, @max_c)
    + outside(reading.humidity, @min_humidity_percent, @max_humidity_percent)
}

fn outside(value: Tenths, low: Tenths, high: Tenths) -> Int {
  if value < low { (low - value).units } else if value > high { (value - high).units } else { 0 }
}

test "the ends of the range are comfortable" {
  reading = Reading { temperature: each(23.0, 26.0), humidity: each(40.0, 65.0) }
  expect Comfort {}.faults(reading).is_empty()
}

test "a room can be cold and damp at once" {
  clammy = Reading { temperature: 22.0, humidity: 65.1 }
  expect Comfort {}.faults(clammy) == [:cold, :damp]
  expect Comfort {}.distance(clammy) == 51
  expect Comfort {}.faults(Reading { temperature: 26.1, humidity: 39.9 }) == [:warm, :dry]
}

test "saturated air reads as 100%" (temperature: Celsius) {
  expect Reading.of(Air.at_humidity(F64(temperature), 1.0))
    == Reading { temperature, humidity: 100 }
}
