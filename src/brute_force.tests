// A slow model of the search, for schools of two classrooms. It shares no code with the search's
// ranking or its choice of airflows.
import ./circuit { Plan, Setting }
import ./school { School }
import ./search { Grid }
import ./units { Airflow }

// Returns the rooms missed, their distance and the reheating, with nothing of the search's own.
pub fn score(plan: Plan) -> (Int, F64, F64) {
  distances = plan.state.rooms.map(room => {
    tenths = (10.0 * room.air.temperature).round()
    per_mille = (1000.0 * room.air.humidity()).round()
    5.0 * (tenths - tenths.clamp(230.0, 260.0)).abs()
      + (per_mille - per_mille.clamp(400.0, 650.0)).abs()
  })

  (distances.count(distance => distance > 0.0), distances.sum(), plan.reheat_w().round())
}

// Tries every pair of airflows that are 20 L/s apart.
pub fn best_by_brute_force(site: School, grid: Grid) -> (Int, F64, F64) {
  var best = (3, 0.0, 0.0)
  for supply_c in grid.supplies {
    for share in grid.shares {
      for first in 240..=800 by 20 {
        for second in 240..=800 by 20 {
          if min(first, second) * share < 24_000 { continue }
          airflows = [Airflow(first), Airflow(second)]
          plan = circuit.balance(site, Setting { supply_c, share }, airflows) catch _ { continue }
          best = min(best, score(plan))
        }
      }
    }
  }

  best
}
