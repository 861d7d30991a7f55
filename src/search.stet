// Walks a grid of supply temperatures and shares of outdoor air for the best plan, or says why
// there's none. setting_search.stet finds the plans at each setting, ranking.stet compares them,
// and polishing.stet improves the winner.
import parallel
import ./circuit { Plan, Setting }
import ./coil { Obstacle }
import ./fresh_air { Share }
import ./polishing
import ./ranking { Candidate, Rank, best_candidate, is_as_good, keep_better }
import ./school { Room, School }
import ./setting_search { candidates_at, least_airflows }
import ./units { Celsius, Tenths }

// The settings to try: each of these supply temperatures with each of these shares.
pub data Grid { supplies: List<Celsius>, shares: List<Share> }

// Supply temperatures go up in tenths, from the chilled water's to one that needs no cooling.
pub fn Grid.full(site: School) -> Grid {
  claim result.shares == every_share()
  claim result.supplies.size
    > max(site.outdoor.temperature_c, site.comfort.max_c).units - site.coil.water_c.units
  claim every at, supply_c in result.supplies { supply_c.units == site.coil.water_c.units + at }

  warmest = max(site.outdoor.temperature_c, site.comfort.max_c)
  var supplies: List<Celsius> = [site.coil.water_c]
  for tenths in site.coil.water_c.units + 1..=warmest.units { supplies.push(Tenths.units(tenths)) }
  Grid { supplies, shares: every_share() }
}

pub fn Grid.at_supply(supply_c: Celsius) -> Grid {
  claim result.supplies == [supply_c] and result.shares == every_share()

  Grid { supplies: [supply_c], shares: every_share() }
}

fn every_share() -> List<Share> {
  claim result.size == 100 and every at, share in result { share == at + 1 }

  List.filled_by(100, at => Share(at + 1))
}

pub type Refusal =
  | duct_too_small(room: Text, needed_lps: Tenths)
  | no_setting(supply_c: Celsius, obstacle: Obstacle)
  | overheats(room: Text)

pub fn best_plan(site: School, grid: Grid) -> Plan {
  from site
  claim if succeeds {
    result.site == site and grid.supplies.has(result.setting.supply_c)
  }

  claim if succeeds {
    every room in result.state.rooms { not room.overheats() }
  }

  // No plan that's tried beats the answer, and the school is only refused if none of them would do.
  claim every supply_c in grid.supplies {
    every share in grid.shares {
      every tried in candidates_at(site, Setting { supply_c, share }) {
        if succeeds {
          not tried.rank.beats(Rank.of(result))
        } else {
          (fails :duct_too_small(_, _)) or (tried.rank.overheats and fails :overheats(_))
        }
      }
    }
  }

  claim (fails :duct_too_small(_, _)) == any room in site.rooms { is_duct_too_small(site, room) }
  claim if fails :duct_too_small(name, needed_lps) {
    any room in site.rooms {
      room.name == name
        and is_duct_too_small(site, room)
        and needed_lps == fresh_air.needed(site.pupil, room)
    }
  }

  for room in site.rooms {
    if fresh_air.least_airflow(site.pupil, room, 100) is none {
      fail Refusal.duct_too_small(room.name, fresh_air.needed(site.pupil, room))
    }
  }

  plan = if best_in_grid(site, grid) is some(best) {
    polishing.polish(site, best).plan
  } else {
    last_resort(site, grid)
  }

  if plan.state.rooms.find_where(room => room.overheats()) is some(at) {
    fail Refusal.overheats(site.rooms[at].name)
  }

  plan
}

// The duct can't carry the room's fresh air, even with nothing but outdoor air.
pub spec fn is_duct_too_small(site: School, room: Room) -> Bool {
  not fresh_air.is_enough(site.pupil, room, room.max_airflow_lps, 100)
}

// Tries the warmest supply with nothing but outdoor air. If no setting works, what stops this one
// is the reason that the engineer is given.
fn last_resort(site: School, grid: Grid) -> Plan {
  from site
  claim if succeeds {
    result.site == site and grid.supplies.has(result.setting.supply_c)
  } else {
    fails :no_setting(_, _)
  }

  supply_c = grid.supplies.last() else panic("a grid has a supply temperature")
  least =
    least_airflows(site, 100) else panic("the ducts are big enough for nothing but outdoor air")
  circuit.balance(site, Setting { supply_c, share: 100 }, least) catch obstacle {
    fail Refusal.no_setting(supply_c, obstacle)
  }
}

fn best_in_grid(site: School, grid: Grid) -> Candidate? {
  from site
  claim if result is some(best) {
    best.plan.site == site and grid.supplies.has(best.plan.setting.supply_c)
  }

  claim every supply_c in grid.supplies {
    every share in grid.shares {
      every tried in candidates_at(site, Setting { supply_c, share }) { is_as_good(result, tried) }
    }
  }

  var best: Candidate? = none
  found = parallel.map(grid.supplies, supply_c => best_at_supply(site, supply_c, grid.shares))
  for at, each_best in found {
    invariant every done in 0..at {
      if found[done] is some(candidate) { is_as_good(best, candidate) }
    }

    if each_best is some(candidate) { keep_better(edit best, candidate) }
  }

  best
}

fn best_at_supply(site: School, supply_c: Celsius, shares: [Share]) -> Candidate? {
  from site
  claim if result is some(best) {
    best.plan.site == site and best.plan.setting.supply_c == supply_c
  }

  claim every share in shares {
    every tried in candidates_at(site, Setting { supply_c, share }) { is_as_good(result, tried) }
  }

  var best: Candidate? = none
  for at, share in shares {
    invariant every done in 0..at {
      every tried in candidates_at(site, Setting { supply_c, share: shares[done] }) {
        is_as_good(best, tried)
      }
    }

    found = best_candidate(candidates_at(site, Setting { supply_c, share }))
    if found is some(candidate) { keep_better(edit best, candidate) }
  }

  best
}
