// The loop that the air travels: from the rooms to the mixing box, through the coil and the fan,
// and back to the rooms.
import ./air { Air, Settled, kg_per_litre, specific_heat }
import ./coil { Cooling, Exchanger }
import ./fresh_air { Share }
import ./roots
import ./school { School }
import ./units { Airflow, Celsius, add_up, total }
import ./zone { Condition, Zone }

// The supply temperature is measured as the air leaves the coil, before the fan warms it.
pub data Setting { supply_c: Celsius, share: Share }

// The air at each point of the loop. `rooms` is in the school's order.
pub data State {
  supply: Air,
  rooms: List<Condition>,
  returned: Air,
  mixed: Settled,
  cooling: Cooling,
}

// A way to run a school, and the steady state that it comes to.
pub type Plan {
  pub readonly site: read School,
  pub readonly setting: Setting,
  pub readonly airflows: List<Airflow>,
  pub readonly state: State,
}
  claim are_allowed(@site, @setting.share, @airflows)
  claim @state.rooms.size == @site.rooms.size and @state.cooling.rows.size == @site.coil.rows

  // The state is the one that these airflows and this setting give. Each part of the loop gets the
  // air that the part before it gave, and the supply is the air that leaves the coil.
  claim every at, room in @site.rooms {
    identical(@state.rooms[at], Zone(@site, room).condition(@state.supply, @airflows[at]))
  }
  claim identical(
    (@state.returned, @state.mixed),
    return_and_mix(@site, @setting.share, @airflows, @state.rooms),
  )
  claim identical(
    @state.cooling,
    Exchanger(@site.coil, F64(total(@airflows))).cool(@state.mixed.air, F64(@setting.supply_c)),
  )
  claim any moisture: F64 {
    @state.cooling.leaving.moisture.is_near(moisture, 1e-7)
      and identical(@state.supply, after_fan(@site, @setting.supply_c, moisture))
  }

  // The coil reaches the supply temperature, with water that's no colder than the chiller's.
  claim @state.cooling.leaving.temperature.is_near(F64(@setting.supply_c), 1e-5)
  claim @state.cooling.water_in >= F64(@site.coil.water_c)
  claim @state.cooling.is_labeled_truly(@state.mixed.air, F64(total(@airflows)) * kg_per_litre)

// Each room has an airflow that fits its duct and brings its fresh air.
pub spec fn are_allowed(site: School, share: Share, airflows: [Airflow]) -> Bool {
  airflows.size == site.rooms.size and every at, room in site.rooms {
    airflows[at] <= room.max_airflow_lps
      and fresh_air.is_enough(site.pupil, room, airflows[at], share)
  }
}

// Finds the supply moisture that comes back unchanged from a trip around the loop. It fails with a
// coil.Obstacle if the coil can't hold the supply temperature.
pub fn balance(site: School, setting: Setting, airflows: [Airflow]) -> Plan {
  proved require are_allowed(site, setting.share, airflows)
  claim if succeeds {
    result.site == site and result.setting == setting and result.airflows == airflows
  }

  target = F64(setting.supply_c)
  exchanger = Exchanger(site.coil, F64(total(airflows)))
  zones = site.rooms.map(room => Zone(site, room))
  moisture = roots.find_zero(0.0, air.saturation_moisture(target), 1e-11, guess => {
    guess - go_around(site, setting, airflows, zones, exchanger, guess).cooling.leaving.moisture
  })

  state = go_around(site, setting, airflows, zones, exchanger, moisture)
  if site.coil.obstacle(state.mixed.air, target, state.cooling) is some(obstacle) { fail obstacle }
  if not state.cooling.leaving.moisture.is_near(moisture, 1e-7) {
    panic("the loop closes if the coil reaches its target")
  }

  Plan { site, setting, airflows: copy airflows, state }
}

// Takes air that leaves the coil with this much moisture once around the loop.
fn go_around(
  site: School,
  setting: Setting,
  airflows: [Airflow],
  zones: [Zone],
  exchanger: Exchanger,
  moisture: F64,
) -> State {
  supply = after_fan(site, setting.supply_c, moisture)
  rooms = List.filled_by(zones.size, at => zones[at].condition(supply, airflows[at]))
  (returned, mixed) = return_and_mix(site, setting.share, airflows, rooms)
  State {
    supply,
    rooms,
    returned,
    mixed,
    cooling: exchanger.cool(mixed.air, F64(setting.supply_c)),
  }
}

// All of the fan's power ends up in the air.
pub fn after_fan(site: School, supply_c: Celsius, moisture: F64) -> Air {
  fan_warming = F64(site.plant.fan_w_per_lps) / (kg_per_litre * specific_heat)
  air.settle(F64(supply_c) + fan_warming, moisture).air
}

// Returns the air that comes back from the rooms, and its mix with outdoor air.
fn return_and_mix(
  site: School,
  share: Share,
  airflows: [Airflow],
  rooms: [Condition],
) -> (Air, Settled) {
  flow = F64(total(airflows))
  temperature_sum =
    add_up(List.filled_by(rooms.size, at => F64(airflows[at]) * rooms[at].air.temperature))
  moisture_sum =
    add_up(List.filled_by(rooms.size, at => F64(airflows[at]) * rooms[at].air.moisture))

  // Any fog in the return duct is carried on, and the mixing box drains what's left of it.
  returned = air.settle(temperature_sum / flow, moisture_sum / flow).air
  outdoor = site.outdoor.air()
  fresh = F64(share) / 100.0
  mixed = air.settle(
    fresh * outdoor.temperature + (1.0 - fresh) * temperature_sum / flow,
    fresh * outdoor.moisture + (1.0 - fresh) * moisture_sum / flow,
  )

  (returned, mixed)
}

pub fn Plan.airflow(self) -> Int { total(@airflows) }

// Power, in W.
pub fn Plan.cooling_w(self) -> F64 { @site.coil.heat_removed(@state.cooling) }
pub fn Plan.chiller_w(self) -> F64 { @cooling_w() / F64(@site.plant.chiller_cop) }
pub fn Plan.fan_w(self) -> F64 { F64(@airflow()) * F64(@site.plant.fan_w_per_lps) }
pub fn Plan.reheat_w(self) -> F64 { add_up(@state.rooms.map(room => room.reheat_w)) }
pub fn Plan.electricity_w(self) -> F64 { @chiller_w() + @fan_w() + @reheat_w() }

// Water, in kg/s.
pub fn Plan.coil_water(self) -> F64 { @state.cooling.rows.sum(row => row.drained()) }
pub fn Plan.fog_water(self) -> F64 { F64(@airflow()) * kg_per_litre * @state.mixed.condensed }
pub fn Plan.room_water(self) -> F64 { add_up(@state.rooms.map(room => room.condensed_kg_per_s)) }
