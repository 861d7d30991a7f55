import ./brute_force { score }
import ./coil { Coil }
import ./ranking { Rank }
import ./samples { DampSupply, Heat, Rows, classroom, school_of }
import ./school { Room }
import ./search { Grid, best_plan }
import ./units { Celsius }

test "a damp room isn't listed when a little more air would dry the supply enough" {
  site = school.read(`
    {"outdoor": {"temperature_c": 27.3, "humidity_percent": 95}, "pupil": {"fresh_air_lps": 5},
     "coil": {"rows": 3, "face_area_m2": 0.6, "water_lps": 1.26}, "rooms": [
      {"name": "R0", "pupils": 25, "max_airflow_lps": 600, "heat_w": 1400, "walls_w_per_k": 80,
       "max_reheat_w": 0},
      {"name": "R1", "pupils": 20, "max_airflow_lps": 800, "heat_w": 500, "walls_w_per_k": 200,
       "leak_lps": 10}]}
    `)

  expect Rank.of(best_plan(site, Grid.at_supply(19))).rooms_missed == 0
}

test "no plan is bettered by giving one room a litre more or less" (
  rows: Rows,
  heats_w: (Heat, Heat),
  supply_c: DampSupply,
) {
  site = School {
    ..school_of([classroom("1A", heats_w.0), Room { ..classroom("1B", heats_w.1), leak_lps: 20 }]),
    coil: Coil { rows, face_area_m2: 0.8, water_lps: 2.5 },
  }

  plan = best_plan(site, Grid { supplies: [Celsius(supply_c)], shares: [50] })
  for at in 0..2 {
    for change in [-1, 1] {
      var airflows = copy plan.airflows
      airflows[at] += change
      if not 480 <= airflows[at] <= 800 { continue }
      other = circuit.balance(site, plan.setting, airflows) catch _ { continue }
      expect score(plan) <= score(other)
    }
  }
}
