// The numbers that the engineer enters and reads. They're exact, so that a rule about them means
// just what the report shows. Their ranges are those of the physics, or far beyond any school.
import ./air

pub type Tenths = Decimal(1)
pub type Hundredths = Decimal(2)

pub type Celsius = Tenths where 0 <= it <= air.max_temperature
pub type Percent = Tenths where 0 <= it <= 100
pub type Watts = Int where 0 <= it <= 1_000_000

// Airflows are in litres a second, which names shorten to lps.
const max_airflow = 100_000
pub type Airflow = Int where 1 <= it <= max_airflow

pub fn total(airflows: [Airflow]) -> Int { airflows.sum(airflow => Int(airflow)) }

// Floats round differently when they're added in another order, so this sorts them first. Use it
// for any sum over rooms, since a last bit can tip a reading or the choice of plan.
pub fn add_up(take terms: List<F64>) -> F64 {
  claim identical(result, (old terms).sorted().sum())

  terms.sort()
  terms.sum()
}

pub fn to_whole(value: F64) -> Int {
  value.round().to_int() else panic("the inputs' ranges keep results finite")
}

pub fn to_tenths(value: F64) -> Tenths { Tenths.units(to_whole(value * 10.0)) }
