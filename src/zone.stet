// One room's balance of heat and moisture, with its reheater. Its air is well mixed.
import ./air { Air, Settled, kg_per_litre, latent_heat, specific_heat }
import ./comfort { Comfort }
import ./school { Room, School }
import ./units { Airflow, Watts }

// What a room gains before it's given any supply air.
pub type Zone {
  pub readonly comfort: Comfort,
  max_reheat_w: Watts?,
  indoor_heat_w: F64,
  indoor_water_kg_per_s: F64,
  walls_w_per_k: F64,
  leak_kg_per_s: F64,
  outdoor: Air,
  saturated_at_max_c: F64,  // the most moisture that air holds at the top of the range
}

pub fn Zone.new(site: School, room: Room) -> Zone {
  pupils = F64(room.pupils)
  Zone {
    comfort: site.comfort,
    max_reheat_w: room.max_reheat_w,
    indoor_heat_w: F64(room.heat_w) + pupils * F64(site.pupil.heat_w),
    indoor_water_kg_per_s: pupils * F64(site.pupil.moisture_g_per_h) / 1000.0 / 3600.0,
    walls_w_per_k: F64(room.walls_w_per_k),
    leak_kg_per_s: F64(room.leak_lps) * kg_per_litre,
    outdoor: site.outdoor.air(),
    saturated_at_max_c: air.saturation_moisture(F64(site.comfort.max_c)),
  }
}

// The state that a room settles in. Water condenses in it only if its air is saturated.
pub data Condition { air: Air, reheat_w: F64, condensed_kg_per_s: F64 }

// Whether the room is too hot for the saturation formula to be trusted.
pub fn Condition.overheats(self) -> Bool { @air.temperature > F64(air.max_temperature) }

// The reheater gives the least heat that makes the room neither cold nor damp, but it never heats
// the room past the top of its range.
pub fn Zone.condition(self, supply: Air, airflow: Airflow) -> Condition {
  claim result.reheat_w >= 0.0
  claim if @max_reheat_w is some(limit) { result.reheat_w <= F64(limit) }

  supply_kg_per_s = F64(airflow) * kg_per_litre
  kg_per_s = supply_kg_per_s + @leak_kg_per_s
  water_kg_per_s =
    @indoor_water_kg_per_s + supply_kg_per_s * supply.moisture + @leak_kg_per_s * @outdoor.moisture
  moisture = water_kg_per_s / kg_per_s

  outdoor_w_per_k = @walls_w_per_k + @leak_kg_per_s * specific_heat
  w_per_k = supply_kg_per_s * specific_heat + outdoor_w_per_k
  gain_w = @indoor_heat_w + outdoor_w_per_k * (@outdoor.temperature - supply.temperature)
  unheated = supply.temperature + gain_w / w_per_k
  warming = kg_per_s * latent_heat / w_per_k

  // Air at the wanted temperature can only be saturated if that stops at the top of the range.
  wanted = @wanted_temperature(moisture)
  from_condensing = warming * max(moisture - @saturated_at_max_c, 0.0)
  var reheat_w = max(w_per_k * (wanted - unheated - from_condensing), 0.0)
  if @max_reheat_w is some(limit) { reheat_w = min(reheat_w, F64(limit)) }

  Settled { air: state, condensed } = air.settle(unheated + reheat_w / w_per_k, moisture, warming)
  Condition { air: state, reheat_w, condensed_kg_per_s: kg_per_s * condensed }
}

fn Zone.wanted_temperature(self, moisture: F64) -> F64 {
  dry_enough = air.temperature_for_humidity(moisture, F64(@comfort.max_humidity_percent) / 100.0)
  min(max(dry_enough, F64(@comfort.min_c)), F64(@comfort.max_c))
}
