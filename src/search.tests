import ./coil { Coil }
import ./samples { classroom, school_of }
import ./school { Outdoor, Room }

// A whole degree and ten points of share apart, to keep the tests quick.
fn coarse_grid() -> Grid {
  Grid {
    supplies: List.filled_by(14, at => Celsius(10 + at)),
    shares: List.filled_by(10, at => Share(10 * at + 10)),
  }
}

fn two_rooms() -> School {
  school_of([classroom("Sunny", 5000), classroom("Shaded", 500)])
}

// Tries every pair of airflows that are 20 L/s apart, with nothing of the search's own.
fn best_by_brute_force(site: School, grid: Grid) -> (Int, F64) {
  var best = (3, 0.0)
  for supply_c in grid.supplies {
    for share in grid.shares {
      for first in 240..=800 by 20 {
        for second in 240..=800 by 20 {
          if min(first, second) * share < 24_000 { continue }
          airflows = [Airflow(first), Airflow(second)]
          plan = circuit.balance(site, Setting { supply_c, share }, airflows) catch _ { continue }
          missed = plan.state.rooms.count(room => {
            not (22.95 <= room.air.temperature < 26.05 and 0.3995 <= room.air.humidity() < 0.6505)
          })

          best = min(best, (missed, plan.reheat_w()))
        }
      }
    }
  }

  best
}

test "no pair of airflows is as comfortable with less reheating" {
  set_time_limit(120s)
  site = School {
    ..school_of([classroom("Sunny", 5000), classroom("Shaded", each(0, 1500))]),
    coil: Coil { rows: each(4, 8), face_area_m2: 0.8, water_lps: 2.5 },
  }

  grid = Grid { supplies: [13, 15, 17], shares: [60, 100] }
  rank = Rank.of(best_plan(site, grid))
  (missed, reheat_w) = best_by_brute_force(site, grid)
  expect missed == 0 and rank.rooms_missed == 0
  expect rank.reheat_w <= reheat_w.round()
}

test "no one setting beats the search over all of them" {
  site = two_rooms()
  grid = coarse_grid()
  rank = Rank.of(best_plan(site, grid))
  for supply_c in grid.supplies {
    for share in grid.shares {
      plan = best_plan(site, Grid { supplies: [supply_c], shares: [share] }) catch _ { continue }
      if plan.setting.share == share { expect not Rank.of(plan).beats(rank) }
    }
  }
}

test "comfort comes first, then reheating, then electricity" {
  rank = Rank {
    overheats: false,
    rooms_missed: 1,
    distance: 5,
    reheat_w: 100.0,
    electricity_w: 1000.0,
  }

  expect Rank {
    ..rank,
    rooms_missed: 0,
    distance: 9,
    reheat_w: 900.0,
    electricity_w: 9000.0,
  }.beats(rank)

  expect Rank { ..rank, distance: 4, reheat_w: 900.0, electricity_w: 9000.0 }.beats(rank)
  expect Rank { ..rank, reheat_w: 99.0, electricity_w: 9000.0 }.beats(rank)
  expect Rank { ..rank, electricity_w: 999.0 }.beats(rank)
  expect not rank.beats(rank)
  expect rank.beats(Rank { ..rank, overheats: true, rooms_missed: 0 })
}

test "rooms with the same sun need no reheating" {
  site = school_of([classroom("1A", 4000), classroom("1B", 4000)])
  rank = Rank.of(best_plan(site, coarse_grid()))
  expect rank.rooms_missed == 0 and rank.reheat_w == 0.0
}

test "a room that can't be cooled doesn't cost the others their comfort" {
  site = school_of([classroom("Kiln", 25_000), classroom("1B", 2000)])
  plan = best_plan(site, coarse_grid())
  expect Rank.of(plan).rooms_missed == 1 and plan.state.rooms[0].air.temperature > 26.0
}

test "a school isn't refused for overheating if some plan avoids it" {
  // The unheated room is only comfortable on a supply that takes the kiln past 60 °C.
  site = School {
    ..school_of([classroom("Kiln", 42_000), Room { ..classroom("Unheated", 0), max_reheat_w: 0 }]),
    outdoor: Outdoor { temperature_c: 31, humidity_percent: 40 },
  }

  plan = best_plan(site, coarse_grid())
  expect plan.state.rooms[0].air.temperature <= 60.0 and Rank.of(plan).rooms_missed == 2
}

test "a weak coil costs comfort, and not fresh air" {
  site = School { ..two_rooms(), coil: Coil { rows: 2, face_area_m2: 0.3, water_lps: 0.5 } }
  plan = best_plan(site, coarse_grid())
  expect Rank.of(plan).rooms_missed > 0
  expect plan.airflows.all(airflow => airflow * plan.setting.share >= 30 * 8 * 100)
}

test "the full grid has every tenth of a degree and every share" {
  grid = Grid.full(two_rooms())
  expect grid.supplies.size == 244 and grid.supplies[0] == 6.7 and grid.supplies[243] == 31
  expect grid.shares.size == 100 and grid.shares[0] == 1 and grid.shares[99] == 100
}

test "a school with no plan is refused, with the reason" {
  expect best_plan(
    school_of([Room { ..classroom("1A", 0), pupils: 101 }]),
    coarse_grid(),
  ) fails :duct_too_small("1A", 808)
  expect best_plan(school_of([classroom("Kiln", 100_000)]), coarse_grid()) fails :overheats("Kiln")
  expect best_plan(two_rooms(), Grid.at_supply(6.8)) fails :no_setting(6.8, :too_weak)
  expect best_plan(two_rooms(), Grid.at_supply(55)) fails :no_setting(55, :needs_heating)
}
