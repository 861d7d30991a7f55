// The numbers that the engineer enters and reads. They're exact, so that a rule about them means
// just what the report shows. Their ranges are those of the physics, or far beyond any school.
import ./air

pub type Tenths = Decimal(1)
pub type Hundredths = Decimal(2)

pub type Celsius = Tenths where 0 <= it <= air.max_temperature
pub type Percent = Tenths where 0 <= it <= 100
