// The cooling coil. Chilled water crosses its rows in the opposite order to the air, at a steady
// flow, and a mixing valve warms that water just enough for the air to leave at the set
// temperature.
import json { Json }
import ./air { Air, kg_per_litre, latent_heat, specific_heat }
import ./roots
import ./units { Celsius, Hundredths }

// Coils are made with up to 12 rows. Each row magnifies rounding in the water's temperature, so
// try the solver before allowing more.
pub type RowCount = Int where 1 <= it <= 12
pub type FaceArea = Hundredths where 0.1 <= it <= 100
pub type WaterFlow = Hundredths where 0.1 <= it <= 1000
pub type FinConductance = Int where 100 <= it <= 5000

pub data Coil is Json {
  rows: RowCount,
  face_area_m2: FaceArea,
  water_lps: WaterFlow,
  water_c: Celsius = 6.7,                 // as it comes from the chiller
  fin_w_per_k_m2: FinConductance = 1300,  // for one row and 1 m² of face, at the rated air flow
}

// For each m² of face. The conductances follow the usual power laws from these rated flows.
const rated_air_lps = 2500.0
const rated_water_lps = 1.5
const rated_tube_w_per_k = 5000.0

const water_specific_heat = 4190.0  // J/(L·K)

// A wet row holds the water that it drains, in kg/s.
pub type Wetness = dry | wet(F64)
pub data Row { wetness: Wetness, surface_temperature: F64, leaving: Air }

pub fn Row.drained(self) -> F64 {
  match @wetness {
    :dry => 0.0
    :wet(drained) => drained
  }
}

// A dry row leaves the air's moisture as it was, and a wet one drains what it takes from the air.
// The margin is for a loss so small that its product with the airflow would round to 0.
pub spec fn Row.is_labeled_truly(self, entering: Air, air_kg_per_s: F64) -> Bool {
  match @wetness {
    :dry => 0.0 <= entering.moisture - @leaving.moisture <= 1e-20
    :wet(drained) =>
      drained > 0.0 and drained == air_kg_per_s * (entering.moisture - @leaving.moisture)
  }
}

// The coil at work. Its rows are in the order that the air meets them.
pub data Cooling { rows: List<Row>, leaving: Air, water_in: F64, water_out: F64 }

// The air passes from each row to the next, and each row's label is true of the air that it meets.
pub spec fn Cooling.is_labeled_truly(self, entering: Air, air_kg_per_s: F64) -> Bool {
  identical(@leaving, air_after(@rows, @rows.size, entering)) and every at, row in @rows {
    row.is_labeled_truly(air_after(@rows, at, entering), air_kg_per_s)
  }
}

spec fn air_after(rows: [Row], count: Int, entering: Air) -> Air {
  if 1 <= count <= rows.size { rows[count - 1].leaving } else { entering }
}

// In W.
pub fn Coil.heat_removed(self, cooling: Cooling) -> F64 {
  F64(@water_lps) * water_specific_heat * (cooling.water_out - cooling.water_in)
}

// How one row passes heat at one airflow.
pub type Exchanger {
  coil: Coil,
  air_kg_per_s: F64,
  contact: F64,  // how far the air moves toward the state of the surface, from 0 to 1
  tube_w_per_k: F64,
} where 0.0 <= contact <= 1.0, 0.001 <= air_kg_per_s <= 1e20

pub fn Exchanger.new(coil: Coil, airflow_lps: F64) -> Exchanger {
  claim result.coil == coil

  area = F64(coil.face_area_m2)
  air_kg_per_s = airflow_lps * kg_per_litre
  fin_w_per_k = F64(coil.fin_w_per_k_m2) * area * (airflow_lps / (rated_air_lps * area)).pow(0.6)
  water_ratio = F64(coil.water_lps) / (rated_water_lps * area)
  Exchanger {
    coil,
    air_kg_per_s,
    contact: 1.0 - (-fin_w_per_k / (air_kg_per_s * specific_heat)).exp(),
    tube_w_per_k: rated_tube_w_per_k * area * water_ratio.pow(0.8),
  }
}

// A row has one surface temperature, at which the heat that the air gives up equals the heat that
// the water takes. The row is wet if that's below the air's dew point.
fn Exchanger.cross_row(self, entering: Air, water: F64) -> Row {
  claim result.is_labeled_truly(entering, @air_kg_per_s)

  touching = @air_kg_per_s * @contact
  both_sides = touching * specific_heat + @tube_w_per_k
  if_dry = water + (entering.temperature - water) * touching * specific_heat / both_sides
  moisture = entering.moisture
  surface = air.settle(if_dry, moisture, warming: touching * latent_heat / both_sides)

  surface_temperature = surface.air.temperature
  cooled = entering.temperature - @contact * (entering.temperature - surface_temperature)
  on_fins = @contact * surface.condensed

  // Air that's nearly saturated also sheds fog as it cools, which the fins catch.
  leaving = air.settle(cooled, moisture - on_fins).air
  prove moisture - on_fins <= moisture

  drained = @air_kg_per_s * (moisture - leaving.moisture)
  Row { wetness: if drained > 0.0 { :wet(drained) } else { :dry }, surface_temperature, leaving }
}

// Follows the air through the rows, and so the water back from its outlet to its inlet. The water
// in a row is taken to be well mixed.
fn Exchanger.cross_rows(self, entering: Air, water_out: F64) -> Cooling {
  claim result.rows.size == @coil.rows and result.is_labeled_truly(entering, @air_kg_per_s)

  var rows = List<Row>(), leaving = entering, water = water_out
  for _ in 0..@coil.rows {
    // A wrong guess at `water_out` would run away to impossible temperatures without this floor.
    // `water_in` still ends up below it, so `obstacle` refuses any answer that leans on it.
    in_row = max(water, F64(@coil.water_c))
    row = @cross_row(leaving, in_row)
    watts = @tube_w_per_k * (row.surface_temperature - in_row)
    water -= watts / (F64(@coil.water_lps) * water_specific_heat)
    leaving = row.leaving
    rows.push(row)
  }

  Cooling { rows, leaving, water_in: water, water_out }
}

// Sets the valve so that the air leaves at `target`. The answer only describes the coil if
// `Coil.obstacle` finds nothing, but it changes smoothly either way, as a solver around it needs.
pub fn Exchanger.cool(self, entering: Air, target: F64) -> Cooling {
  claim result.rows.size == @coil.rows and result.is_labeled_truly(entering, @air_kg_per_s)

  coldest = F64(@coil.water_c)
  water_out = roots.find_zero(coldest, max(entering.temperature, coldest), 1e-9, guess => {
    @cross_rows(entering, guess).leaving.temperature - target
  })

  @cross_rows(entering, water_out)
}

pub table Obstacle | message: Str {
  too_weak         | "the coil can't cool the air that far"
  needs_heating    | "the air is already colder than that when it reaches the coil"
}

// Returns why the coil can't bring `entering` to `target`, given what `cool` returned for them.
pub fn Coil.obstacle(self, entering: Air, target: F64, cooling: Cooling) -> Obstacle? {
  slack = 1e-5
  if entering.temperature < target - slack { return :needs_heating }
  if target < F64(@water_c) or not cooling.water_in >= F64(@water_c) { return :too_weak }
  if not cooling.leaving.temperature.is_near(target, slack) {
    panic("a coil with cold enough water reaches its target")
  }

  none
}
