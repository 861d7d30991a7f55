import ./brute_force { best_by_brute_force, score }
import ./coil { Coil }
import ./samples { classroom, coarse_grid, school_of, two_rooms }
import ./school { Outdoor }

// Walking the grid.

test "the full grid has every tenth of a degree and every share" {
  grid = Grid.full(two_rooms())
  expect grid.supplies.size == 244 and grid.supplies[0] == 6.7 and grid.supplies[243] == 31
  expect grid.shares.size == 100 and grid.shares[0] == 1 and grid.shares[99] == 100
}

test "no one setting beats the search over all of them" {
  site = two_rooms()
  grid = coarse_grid()
  rank = Rank.of(best_plan(site, grid))
  for supply_c in grid.supplies {
    for share in grid.shares {
      plan = best_plan(site, Grid { supplies: [supply_c], shares: [share] }) catch _ { continue }
      if plan.setting.share == share { expect not Rank.of(plan).beats(rank) }
    }
  }
}

test "no pair of airflows is as comfortable with less reheating" {
  set_time_limit(120s)
  site = School {
    ..school_of([classroom("Sunny", 5000), classroom("Shaded", each(0, 1500))]),
    coil: Coil { rows: each(4, 8), face_area_m2: 0.8, water_lps: 2.5 },
  }

  grid = Grid { supplies: [13, 15, 17], shares: [60, 100] }
  best = best_by_brute_force(site, grid)
  expect best.0 == 0 and score(best_plan(site, grid)) <= best
}

test "rooms with the same sun need no reheating" {
  site = school_of([classroom("1A", 4000), classroom("1B", 4000)])
  rank = Rank.of(best_plan(site, coarse_grid()))
  expect rank.rooms_missed == 0 and rank.reheat_w == 0
}

test "a room that can't be cooled doesn't cost the others their comfort" {
  site = school_of([classroom("Kiln", 25_000), classroom("1B", 2000)])
  plan = best_plan(site, coarse_grid())
  expect Rank.of(plan).rooms_missed == 1 and plan.state.rooms[0].air.temperature > 26.0
}

// Refusals.

test "a school with no plan is refused, with the reason" {
  expect best_plan(
    school_of([Room { ..classroom("1A", 0), pupils: 101 }]),
    coarse_grid(),
  ) fails :duct_too_small("1A", 808)
  expect best_plan(school_of([classroom("Kiln", 100_000)]), coarse_grid()) fails :overheats("Kiln")
  three_rooms = school_of([classroom("1A", 0), classroom("Kiln", 100_000), classroom("1B", 0)])
  expect best_plan(three_rooms, coarse_grid()) fails :overheats("Kiln")
  too_cold = Grid { supplies: [6.7, 6.8], shares: [100] }
  expect best_plan(two_rooms(), too_cold) fails :no_setting(6.8, :too_weak)
  expect best_plan(two_rooms(), Grid.at_supply(6.8)) fails :no_setting(6.8, :too_weak)
  expect best_plan(two_rooms(), Grid.at_supply(55)) fails :no_setting(55, :needs_heating)
}

test "a school isn't refused for overheating if some plan avoids it" {
  // The unheated room is only comfortable on a supply that takes the kiln past 60 °C.
  site = School {
    ..school_of([classroom("Kiln", 42_000), Room { ..classroom("Unheated", 0), max_reheat_w: 0 }]),
    outdoor: Outdoor { temperature_c: 31, humidity_percent: 40 },
  }

  plan = best_plan(site, coarse_grid())
  expect plan.state.rooms[0].air.temperature <= 60.0 and Rank.of(plan).rooms_missed == 2
}

test "a supply that's warmer than outdoors isn't refused if the fan's heat can hold it" {
  // On the least air, the walls keep the hall at the outdoor 24 °C.
  site = School {
    ..school_of([Room { name: "Hall", pupils: 0, max_airflow_lps: 800, walls_w_per_k: 200 }]),
    outdoor: Outdoor { temperature_c: 24, humidity_percent: 60 },
  }

  expect Rank.of(best_plan(site, Grid.at_supply(25))).rooms_missed == 0
}

test "a supply is refused as too cold just when no pair of airflows can have it" {
  set_time_limit(120s)
  site = School { ..two_rooms(), coil: Coil { rows: each(2, 4), face_area_m2: 0.5, water_lps: 1 } }
  shares: List<Share> = [30, 60, 100]
  supplies = Grid.full(site).supplies
  coldest = supplies.find_where(supply_c => {
    _ = best_plan(site, Grid { supplies: [supply_c], shares }) catch _ { return false }
    true
  })

  some(at) = coldest else panic("a supply at the outdoor temperature needs no cooling")
  nothing_found = (3, 0.0, 0.0)
  expect best_by_brute_force(site, Grid { supplies: [supplies[at - 1]], shares }) == nothing_found
  expect best_by_brute_force(site, Grid { supplies: [supplies[at]], shares }) != nothing_found
}
