import ./brute_force { best_by_brute_force, score }
import ./coil { Coil }
import ./comfort { Reading }
import ./ranking { Rank }
import ./samples { DampSupply, Heat, Rows, classroom, coarse_grid, school_of, two_rooms }
import ./school { Outdoor }
import ./search { Grid, best_plan }
import ./units { Celsius }

// Ducts that are far bigger than their rooms need.

test "a duct that's far bigger than it need be costs no reheating" {
  site = school_of([Room { ..classroom("Hall", 4000), max_airflow_lps: 99_999 }])
  rank = Rank.of(best_plan(site, Grid { supplies: [14], shares: [100] }))
  expect rank.rooms_missed == 0 and rank.reheat_w == 0
}

test "a small room on an ordinary duct gets the trickle that suits it" {
  // 50 W keeps the store in its range on 4 or 5 L/s.
  store = Room { name: "Store", pupils: 0, max_airflow_lps: 800, heat_w: 50, max_reheat_w: 0 }
  site = school_of([classroom("1A", 4000), store])
  expect Rank.of(best_plan(site, Grid.at_supply(14))).rooms_missed == 0
}

// Airflows that change the supply's moisture.

type Weather = Int where 25 <= it <= 33

test "airflows are chosen again when they change the supply's moisture" {
  set_time_limit(120s)

  // With so few rows, more air leaves the coil drier, since it needs colder water.
  site = School {
    ..school_of([classroom("Sunny", 4500), Room { ..classroom("Leaky", 500), leak_lps: 40 }]),
    coil: Coil { rows: 2, face_area_m2: 0.8, water_lps: each(2.0, 3.0) },
  }

  grid = Grid { supplies: [each(18.5, 19.0)], shares: [60] }
  expect score(best_plan(site, grid)).0 <= best_by_brute_force(site, grid).0
}

test "rooms that swing between too much air and too little are given what lies between" {
  site = school.read(`
    {"outdoor": {"temperature_c": 24.9, "humidity_percent": 75}, "pupil": {"fresh_air_lps": 3.5},
     "coil": {"rows": 6, "face_area_m2": 0.77, "water_lps": 1.83}, "rooms": [
      {"name": "R0", "pupils": 30, "max_airflow_lps": 450, "heat_w": 5200, "walls_w_per_k": 80},
      {"name": "R1", "pupils": 30, "max_airflow_lps": 1000, "heat_w": 1700},
      {"name": "R2", "pupils": 30, "max_airflow_lps": 1000, "heat_w": 3300},
      {"name": "R3", "pupils": 25, "max_airflow_lps": 1500, "heat_w": 700, "leak_lps": 10}]}
    `)

  // A long random search, over every whole airflow, got no lower than 4704 W.
  rank = Rank.of(best_plan(site, Grid.at_supply(19.2)))
  expect rank.rooms_missed == 1 and rank.reheat_w <= 4800
}

test "a room whose own air dries the supply gets no more than it needs" {
  site = School {
    ..school_of([Room { ..classroom("1A", 0), max_airflow_lps: 1500 }]),
    pupil: school.Pupil { fresh_air_lps: 3.5 },
    coil: Coil { rows: 6, face_area_m2: 0.3, water_lps: 0.8 },
  }

  expect best_plan(site, Grid { supplies: [19.4], shares: [30] }).airflows == [1475]
}

// On such a supply, the room's airflow and the supply's moisture each depend most on the other.
test "on a supply that's nearly too damp, no whole airflow suits a room with less reheating" (
  rows: Rows,
  outdoor_c: Weather,
  heat_w: Heat,
  supply_c: DampSupply,
) {
  set_time_limit(120s)
  site = School {
    ..school_of([Room { ..classroom("1A", heat_w), max_airflow_lps: 1500 }]),
    outdoor: Outdoor { temperature_c: Celsius(outdoor_c), humidity_percent: 75 },
    pupil: school.Pupil { fresh_air_lps: 3.5 },
    coil: Coil { rows, face_area_m2: 0.3, water_lps: 0.8 },
  }

  setting = Setting { supply_c: Celsius(supply_c), share: 30 }
  grid = Grid { supplies: [setting.supply_c], shares: [setting.share] }
  (missed, _, reheat_w) = score(best_plan(site, grid))
  for airflow in 350..=1500 {
    plan = circuit.balance(site, setting, [Airflow(airflow)]) catch _ { continue }
    (other_missed, _, other_reheat_w) = score(plan)

    // A lone airflow can pass as 26.04 °C rounds down. The search needn't find it between steps.
    if plan.state.rooms[0].air.temperature > 26.000001 { continue }

    // A litre more costs up to 10 W, and the search may stop two litres over.
    if other_missed == 0 { expect missed == 0 and reheat_w <= other_reheat_w + 20.0 }
  }
}

// The coil's limit.

type Classrooms = Int where 0 <= it <= 12
type KilnHeat = Int where 0 <= it <= 20_000
type OfficeHeat = Int where 50 <= it <= 4000
type SomeReturn = Int where 0 <= it <= 40

// Returns a school of alike classrooms, with the office at this place among them.
fn with_office(classrooms: Size, heat_w: units.Watts, take office: Room, place: Size) -> School {
  var rooms = List.filled_by(classrooms, at => {
    Room { name: "C{at}", pupils: 36, max_airflow_lps: 900, heat_w }
  })

  rooms.insert(place, office)
  School { ..school_of(rooms), pupil: school.Pupil { fresh_air_lps: 5 } }
}

// Returns the site with the weakest fins on which these airflows still work, and that plan's rank.
fn at_its_limit(take site: School, setting: Setting, airflows: [Airflow]) -> (School, Rank) {
  var too_weak = 100, enough = 5000
  while enough - too_weak > 1 {
    fins = (too_weak + enough) / 2
    site.coil.fin_w_per_k_m2 = fins
    _ = circuit.balance(site, setting, airflows) catch _ {
      too_weak = fins
      continue
    }

    enough = fins
  }

  site.coil.fin_w_per_k_m2 = enough
  rank = Rank.of(circuit.balance(site, setting, airflows))
  (site, rank)
}

// Tries each litre in turn, for the least air that brings a room down to this temperature.
fn least_to_cool(site: School, setting: Setting, room: Room, top_c: F64) -> Airflow {
  supply = circuit.after_fan(site, setting.supply_c, 0.009)
  least = fresh_air.least_airflow(site.pupil, room, setting.share) else panic("the ducts are big")
  for airflow in least..=room.max_airflow_lps {
    if Zone(site, room).condition(supply, airflow).air.temperature <= top_c { return airflow }
  }

  panic("the ducts are big")
}

test "a weak coil costs comfort, and not fresh air" {
  site = School { ..two_rooms(), coil: Coil { rows: 2, face_area_m2: 0.3, water_lps: 0.5 } }
  plan = best_plan(site, coarse_grid())
  expect Rank.of(plan).rooms_missed > 0
  expect plan.airflows.all(airflow => airflow * plan.setting.share >= 30 * 8 * 100)
}

test "with a coil that's too small, no pair of airflows misses fewer rooms or comes much nearer" {
  set_time_limit(120s)
  site = School {
    ..school_of([classroom("Sunny", 7000), classroom("Other", each(2500, 5000))]),
    coil: Coil { rows: 4, face_area_m2: each(0.5, 0.8), water_lps: each(0.7, 1.0) },
  }

  grid = Grid { supplies: [15, 17, 19], shares: [50, 100] }
  (fewest_missed, least_distance, _) = best_by_brute_force(site, grid)
  (missed, distance, _) = score(best_plan(site, grid))
  expect 0 < missed <= fewest_missed

  // These airflows fall between the damper's steps, and a step can be worth 0.2 °C.
  expect distance <= least_distance + 10.0
}

test "a coil that's too small for six rooms still suits four of them" {
  site = school.read(`
    {"outdoor": {"temperature_c": 33.2, "humidity_percent": 100}, "pupil": {"fresh_air_lps": 7.5},
     "coil": {"rows": 4, "face_area_m2": 1.13, "water_lps": 5.03}, "rooms": [
      {"name": "R0", "pupils": 12, "max_airflow_lps": 450, "heat_w": 1900, "walls_w_per_k": 200,
       "leak_lps": 10},
      {"name": "R1", "pupils": 25, "max_airflow_lps": 800, "heat_w": 4300, "leak_lps": 50},
      {"name": "R2", "pupils": 25, "max_airflow_lps": 800, "heat_w": 4000, "walls_w_per_k": 80,
       "leak_lps": 25},
      {"name": "R3", "pupils": 12, "max_airflow_lps": 450, "heat_w": 200, "walls_w_per_k": 80,
       "leak_lps": 25, "extra_fresh_air_lps": 34.4},
      {"name": "R4", "pupils": 36, "max_airflow_lps": 450, "heat_w": 4200, "leak_lps": 50},
      {"name": "R5", "pupils": 30, "max_airflow_lps": 1000, "heat_w": 1500,
       "extra_fresh_air_lps": 38.9}]}
    `)

  // A long random search, over every whole airflow, got no nearer than a distance of 211.
  rank = Rank.of(best_plan(site, Grid { supplies: [15, 16.9, 17.4], shares: [60, 100] }))
  expect rank.rooms_missed == 2 and rank.distance <= 220
}

test "a room gets what the coil can cool, even if that's less than a step of its damper" {
  site = School {
    ..school_of([Room { ..classroom("Hall", 4000), max_airflow_lps: 100_000 }]),
    coil: Coil { rows: 6, face_area_m2: 0.4, water_lps: 1 },
  }

  expect Rank.of(best_plan(site, Grid { supplies: [13], shares: [100] })).rooms_missed == 0
}

test "if the coil can only suit one more room, it isn't one that then burns the air in reheating" {
  site = School {
    ..school_of(List.filled_by(100, at => Room {
      name: "R{at}",
      pupils: 25 + at % 16,
      max_airflow_lps: 900,
      heat_w: at * 1700 % 5000,
    })),
    coil: Coil { rows: 4, face_area_m2: 8, water_lps: 25 },
  }

  // Shaded R0 is comfortable on 836 L/s and 4900 W of reheating. Sunny R32 needs no more air.
  rank = Rank.of(best_plan(site, Grid { supplies: [18.8], shares: [100] }))
  expect rank.rooms_missed == 99 and rank.distance <= 38_779 and rank.reheat_w <= 565
}

test "the coil's last 10 L/s keep an office under 60 °C" {
  office = Room { name: "Office", pupils: 1, max_airflow_lps: 100, heat_w: 300 }
  place = Size(each(0, 7, 20))
  site = School {
    ..with_office(20, 3000, office, place),
    coil: Coil { rows: 6, face_area_m2: 2.05, water_lps: 4.1 },
  }

  plan = best_plan(site, Grid.at_supply(14))
  expect plan.setting.share == 100 and plan.airflows[place] == 10 and plan.airflow() == 3610
  expect Reading.of(plan.state.rooms[place].air).temperature == 44.2
}

test "the coil's last 2 L/s make an office comfortable, and don't go to a room that misses anyway" {
  office = Room { name: "Office", pupils: 0, max_airflow_lps: 100, heat_w: 200 }
  place = Size(each(0, 7, 12))
  site = School {
    ..with_office(12, 4000, office, place),
    coil: Coil { rows: 6, face_area_m2: 1.42, water_lps: 2.81 },
  }

  plan = best_plan(site, Grid.at_supply(13))
  expect plan.setting.share == 100 and plan.airflows[place] == 14 and plan.airflow() == 2174
  expect Rank.of(plan).rooms_missed == 12
}

test "the coil's last litres suit a damp room that a litre more wouldn't" {
  damp = Room {
    name: "Damp",
    pupils: 36,
    max_airflow_lps: 1500,
    leak_lps: 10,
    extra_fresh_air_lps: 50,
  }

  site = School {
    ..school_of([damp, Room { ..classroom("Hall", 4000), pupils: 108 }]),
    coil: Coil { rows: 4, face_area_m2: 1.79, water_lps: 4.95 },
    outdoor: Outdoor { temperature_c: 28, humidity_percent: 75 },
    pupil: school.Pupil { fresh_air_lps: 3.5 },
  }

  // At 26.04 °C it's just dry enough. On more air it's cooler, and isn't reheated past 26 °C.
  setting = Setting { supply_c: 16, share: 100 }
  (limited, known) = at_its_limit(site, setting, [196, 378])
  expect known.rooms_missed == 1
  expect Rank.of(best_plan(limited, Grid { supplies: [16], shares: [100] })).rooms_missed == 1
}

// With return air and walls, a litre costs the coil more in some rooms than in others.
test "a coil that can only just keep rooms to 60 °C, and suit some, does so" (
  classrooms: Classrooms,
  kiln_w: KilnHeat,
  offices_w: [OfficeHeat; 2],
  are_suited: [Bool; 2],
  has_walls: Bool,
  return_percent: SomeReturn,
) {
  set_time_limit(120s)
  kiln = Room { name: "Kiln", pupils: 0, max_airflow_lps: 2000, heat_w: kiln_w }
  var site = with_office(classrooms, 6000, kiln, classrooms)
  site.coil = Coil { rows: 8, face_area_m2: 3, water_lps: 12 }
  for edit room in site.rooms[..classrooms] {
    room.walls_w_per_k = if has_walls { 300 } else { 0 }
  }

  for at, heat_w in offices_w {
    site.rooms.push(Room { ..kiln, name: "Office {at}", heat_w })
  }

  // A reading of 26.05 °C rounds up, and out of the range.
  setting = Setting { supply_c: 13, share: 100 - return_percent }
  airflows = List.filled_by(site.rooms.size, at => {
    is_suited = at > classrooms and are_suited[at - classrooms - 1]
    least_to_cool(site, setting, site.rooms[at], if is_suited { 26.0499 } else { 60.0 })
  })

  (limited, known) = at_its_limit(site, setting, airflows)
  plan = best_plan(limited, Grid { supplies: [13], shares: [setting.share] })
  expect Rank.of(plan).rooms_missed <= known.rooms_missed
}
