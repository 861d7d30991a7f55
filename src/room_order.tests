import random
import ./circuit { Plan }
import ./coil { Coil }
import ./comfort { Reading }
import ./ranking { Rank }
import ./samples { Rows, school_of }
import ./school { Room }
import ./search { Grid, best_plan }
import ./units { Celsius }

type Supply = Int where 12 <= it <= 19
type FaceTenths = Int where 5 <= it <= 20

// With few values, rooms often tie, or differ in just one field.
data RoomKind {
  has_few_pupils: Bool,
  has_small_duct: Bool,
  is_shaded: Bool,
  has_outside_walls: Bool,
  leaks: Bool,
  needs_extra_air: Bool,
  lacks_reheater: Bool,
}

fn drawn_room(name: Str, kind: RoomKind) -> Room {
  Room {
    name,
    pupils: if kind.has_few_pupils { 12 } else { 30 },
    max_airflow_lps: if kind.has_small_duct { 500 } else { 800 },
    heat_w: if kind.is_shaded { 300 } else { 4000 },
    walls_w_per_k: if kind.has_outside_walls { 150 } else { 0 },
    leak_lps: if kind.leaks { 30 } else { 0 },
    extra_fresh_air_lps: if kind.needs_extra_air { 20 } else { 0 },
    max_reheat_w: if kind.lacks_reheater { 0 } else { none },
  }
}

// All that's reported of a plan, to the last bit, with its rooms in the order of their names.
fn figures_of(plan: Plan) -> Text {
  rooms = List.filled_by(plan.airflows.size, at => {
    room = plan.state.rooms[at]
    "{plan.site.rooms[at].name} {plan.airflows[at]} {room.air.temperature} {room.air.moisture} "
      + "{room.reheat_w}"
  })

  "{plan.setting} {rooms.sorted()} {plan.state.returned.temperature} "
    + "{plan.state.returned.moisture} {plan.electricity_w()} {plan.reheat_w()} {plan.coil_water()} "
    + "{plan.fog_water()} {plan.room_water()}"
}

// A refusal may name another room, so this gives only its kind.
fn answer_for(site: School, grid: Grid) -> Text {
  plan = best_plan(site, grid) catch refusal {
    return match refusal {
      :duct_too_small(_, _) => "a duct is too small"
      :overheats(_) => "a room overheats"
      :no_setting(_, _) => "{refusal}"
    }
  }

  figures_of(plan)
}

const six_rooms = `
  {"outdoor": {"temperature_c": 33, "humidity_percent": 60}, "pupil": {"fresh_air_lps": 8},
   "coil": {"rows": 4, "face_area_m2": 3, "water_lps": 3}, "rooms": [
    {"name": "R0", "pupils": 36, "max_airflow_lps": 1000, "heat_w": 500, "walls_w_per_k": 50,
     "leak_lps": 100, "max_reheat_w": 0},
    {"name": "R1", "pupils": 0, "max_airflow_lps": 400, "heat_w": 500, "leak_lps": 20,
     "max_reheat_w": 0},
    {"name": "R2", "pupils": 40, "max_airflow_lps": 800, "heat_w": 5000, "leak_lps": 10,
     "max_reheat_w": 0, "extra_fresh_air_lps": 50},
    {"name": "R3", "pupils": 12, "max_airflow_lps": 600, "leak_lps": 10, "max_reheat_w": 0},
    {"name": "R4", "pupils": 40, "max_airflow_lps": 1500, "heat_w": 500},
    {"name": "R5", "pupils": 0, "max_airflow_lps": 1500, "heat_w": 3000, "walls_w_per_k": 300}]}
  `

test "six rooms get one plan in any order, with at most 248 W of reheating" {
  site = school.read(six_rooms)
  grid = Grid { supplies: [14.9, 15, 15.1], shares: [99, 100] }
  plan = best_plan(site, grid)
  rank = Rank.of(plan)
  expect rank.rooms_missed == 1 and rank.distance <= 71 and rank.reheat_w <= 248
  expect not site.comfort.faults(Reading.of(plan.state.rooms[3].air)).is_empty()

  order = each([5, 4, 3, 2, 1, 0], [4, 1, 0, 5, 3, 2], [1, 5, 2, 4, 0, 3])
  reordered = School { ..site, rooms: order.map(at => site.rooms[at]) }
  expect figures_of(best_plan(reordered, grid)) == figures_of(plan)
}

test "the order of the rooms changes no bit of the plan, or whether there is one" (
  kinds: [RoomKind; 3],
  rows: Rows,
  face: FaceTenths,
  supply_c: Supply,
  seed: u8,
) {
  set_time_limit(120s)

  // Each room has a twin, which differs only in name.
  var rooms = List.filled_by(6, at => drawn_room("R{at}", kinds[at % 3]))
  area = units.Hundredths.units(10 * face)
  site = School {
    ..school_of(copy rooms),
    coil: Coil { rows, face_area_m2: area, water_lps: area * 3 },
  }

  grid = Grid { supplies: [Celsius(supply_c)], shares: [60, 100] }
  answer = answer_for(site, grid)
  expect answer_for(School { ..site, rooms: rooms.reversed() }, grid) == answer

  var rng = random.new(seed)
  rng.shuffle(edit rooms)
  expect answer_for(School { ..site, rooms }, grid) == answer
}
