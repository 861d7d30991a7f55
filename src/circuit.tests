import ./air { latent_heat }
import ./coil { Coil }
import ./samples { classroom, school_of }
import ./school { Outdoor, Plant, Pupil, Room }

// Runs each room at its greatest airflow.
fn wide_open(site: School, setting: Setting) -> Plan? {
  airflows = site.rooms.map(room => room.max_airflow_lps)
  if site.rooms.any(room => fresh_air.least_airflow(site.pupil, room, setting.share) is none) {
    return none
  }

  balance(site, setting, airflows) catch _ { return none }
}

// Draws a line around the whole school, and adds up what crosses it.
fn expect_balanced(plan: Plan) {
  site = plan.site
  outdoor = site.outdoor.air()
  var heat = plan.fan_w() + plan.reheat_w() - plan.cooling_w()
  var water = -plan.coil_water() - plan.fog_water() - plan.room_water()
  var kg_per_s = 0.0
  for at, room in site.rooms {
    inside = plan.state.rooms[at].air
    breath = F64(room.pupils) * F64(site.pupil.moisture_g_per_h) / 3.6e6
    exchanged = 0.0012 * (F64(room.leak_lps) + F64(plan.airflows[at] * plan.setting.share) / 100.0)
    water += breath + exchanged * (outdoor.moisture - inside.moisture)
    heat += F64(room.heat_w)
      + F64(room.pupils) * F64(site.pupil.heat_w)
      + breath * latent_heat
      + F64(room.walls_w_per_k) * (outdoor.temperature - inside.temperature)
      + exchanged * (outdoor.enthalpy() - inside.enthalpy())
    kg_per_s += 0.0012 * F64(plan.airflows[at])
  }

  // The solver closes the loop to within 0.0001 g of water, and so under 1 J, for each kg of air.
  expect water.abs() <= 1e-7 * kg_per_s
  expect heat.abs() <= 1.0 * kg_per_s
}

test "the loop closes for two classrooms" {
  site = school_of([classroom("Sunny", 5000), classroom("Shaded", 500)])
  plan = balance(site, Setting { supply_c: 13, share: 50 }, [500, 480])
  expect_balanced(plan)
  expect plan.state.cooling.leaving.temperature.is_near(13.0, 1e-6)
  expect plan.state.supply.temperature.is_near(13.0 + 1.2 / 1.23, 1e-9)
  expect plan.state.rooms[0].reheat_w == 0.0 and plan.state.rooms[1].reheat_w > 3000.0
  expect plan.fog_water() == 0.0 and plan.room_water() == 0.0
}

test "saturated outdoor air fogs when it meets cold return air" {
  site = School {
    ..school_of([Room { ..classroom("Cold", 0), max_reheat_w: 0 }]),
    outdoor: Outdoor { temperature_c: 34, humidity_percent: 100 },
  }

  plan = balance(site, Setting { supply_c: 13, share: 70 }, [700])
  expect plan.fog_water() > 0.0 and plan.state.mixed.air.humidity() == 1.0
  expect_balanced(plan)
}

test "a coil that can't hold the supply temperature gives no plan" {
  site = school_of([classroom("1A", 3000)])
  expect balance(site, Setting { supply_c: 7, share: 100 }, [800]) fails :too_weak
  expect balance(site, Setting { supply_c: 32, share: 100 }, [800]) fails :needs_heating
}

test "no heat or water appears or vanishes in any school" (
  outdoor: Outdoor,
  pupil: Pupil,
  shared_coil: Coil,
  plant: Plant,
  rooms: (Room, Room),
  share: Share,
) {
  // With no need for fresh air, every share is allowed.
  site = School {
    outdoor,
    pupil: Pupil { ..pupil, fresh_air_lps: 0 },
    coil: shared_coil,
    plant,
    rooms: [Room { ..rooms.0, extra_fresh_air_lps: 0 }, Room { ..rooms.1, extra_fresh_air_lps: 0 }],
  }

  for supply_c in 0..=60 by 6 {
    setting = Setting { supply_c: Celsius(supply_c), share }
    if wide_open(site, setting) is some(plan) { expect_balanced(plan) }
  }
}
