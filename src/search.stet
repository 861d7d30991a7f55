// Searches supply temperatures, shares of outdoor air and room airflows for the best plan.
import parallel
import ./air
import ./circuit { Plan, Setting }
import ./coil { Obstacle }
import ./comfort { Reading }
import ./fresh_air { Share }
import ./school { School }
import ./units { Airflow, Celsius, Tenths }
import ./zone { Zone }

// The settings to try: each of these supply temperatures with each of these shares.
pub data Grid { supplies: List<Celsius>, shares: List<Share> }

// Supply temperatures go up in tenths, from the chilled water's to one that needs no cooling.
pub fn Grid.full(site: School) -> Grid {
  warmest = max(site.outdoor.temperature_c, site.comfort.max_c)
  var supplies: List<Celsius> = [site.coil.water_c]
  for tenths in site.coil.water_c.units + 1..=warmest.units { supplies.push(Tenths.units(tenths)) }
  Grid { supplies, shares: every_share() }
}

pub fn Grid.at_supply(supply_c: Celsius) -> Grid {
  Grid { supplies: [supply_c], shares: every_share() }
}

fn every_share() -> List<Share> { List.filled_by(100, at => Share(at + 1)) }

// Plans are compared by these fields in order, and lower is better.
pub data Rank {
  overheats: Bool,
  rooms_missed: Int,
  distance: Int,
  reheat_w: F64,
  electricity_w: F64,
}

pub fn Rank.of(plan: Plan) -> Rank {
  distances = plan.state.rooms.map(room => plan.site.comfort.distance(Reading.of(room.air)))
  Rank {
    overheats: plan.state.rooms.any(room => room.overheats()),
    rooms_missed: distances.count(distance => distance > 0),
    distance: distances.sum(),
    reheat_w: plan.reheat_w().round(),  // A fraction of a watt shouldn't outweigh the chiller.
    electricity_w: plan.electricity_w(),
  }
}

pub fn Rank.beats(self, other: Rank) -> Bool {
  (@overheats, @rooms_missed, @distance, @reheat_w, @electricity_w)
    < (other.overheats, other.rooms_missed, other.distance, other.reheat_w, other.electricity_w)
}

// On a tie, the plan that came first stays.
fn keep_better(edit best: Plan?, take plan: Plan) {
  if best is some(held) and not Rank.of(plan).beats(Rank.of(held)) { return }
  best = plan
}

pub type Refusal =
  | duct_too_small(room: Text, needed_lps: Tenths)
  | no_setting(supply_c: Celsius, obstacle: Obstacle)
  | overheats(room: Text)

pub fn best_plan(site: School, grid: Grid) -> Plan {
  claim if succeeds { result.site == site }

  for room in site.rooms {
    if fresh_air.least_airflow(site.pupil, room, 100) is none {
      fail Refusal.duct_too_small(room.name, fresh_air.needed(site.pupil, room))
    }
  }

  var best: Plan? = none
  found = parallel.map(grid.supplies, supply_c => best_at_supply(site, supply_c, grid.shares))
  for each_best in found {
    if each_best is some(plan) { keep_better(edit best, plan) }
  }

  plan = best else last_resort(site, grid)
  for at, room in plan.state.rooms {
    if room.overheats() { fail Refusal.overheats(site.rooms[at].name) }
  }

  plan
}

// Tries the warmest supply with nothing but outdoor air. If no setting works, what stops this one
// is the reason that the engineer is given.
fn last_resort(site: School, grid: Grid) -> Plan {
  supply_c = grid.supplies.last() else panic("a grid has a supply temperature")
  plan = best_at_setting(site, Setting { supply_c, share: 100 }) catch obstacle {
    fail Refusal.no_setting(supply_c, obstacle)
  }

  plan else panic("the ducts are big enough for nothing but outdoor air")
}

fn best_at_supply(site: School, supply_c: Celsius, shares: [Share]) -> Plan? {
  claim if result is some(plan) { plan.site == site }

  var best: Plan? = none
  for share in shares {
    found = best_at_setting(site, Setting { supply_c, share }) catch _obstacle { continue }
    if found is some(plan) { keep_better(edit best, plan) }
  }

  best
}

// The rooms' airflows change the supply's moisture, which changes the airflows that suit them. That
// usually settles in two or three rounds, but it can also swing between two steps of a damper.
const max_rounds = 6

// Returns none if a duct is too small to bring its room's fresh air at this share. It fails if the
// coil can't hold the supply temperature even with the least air.
fn best_at_setting(site: School, setting: Setting) -> Plan? {
  claim if succeeds and result is some(plan) { plan.site == site }

  least = try least_airflows(site, setting.share)
  var latest = circuit.balance(site, setting, least)
  var best: Plan? = latest
  var airflows = wanted_airflows(site, setting.share, least, latest.state.supply)
  for _ in 0..max_rounds {
    if airflows == latest.airflows { break }
    latest = circuit.balance(site, setting, airflows) catch _obstacle {
      // The coil can't cope with all of that air, so the rooms get part of what they wanted.
      airflows = halfway(latest.airflows, airflows)
      continue
    }

    keep_better(edit best, latest)
    airflows = wanted_airflows(site, setting.share, least, latest.state.supply)
  }

  best
}

fn least_airflows(site: School, share: Share) -> List<Airflow>? {
  claim if result is some(airflows) { circuit.are_allowed(site, share, airflows) }

  var airflows = List<Airflow>()
  for room in site.rooms {
    airflows.push(try fresh_air.least_airflow(site.pupil, room, share))
  }

  airflows
}

fn wanted_airflows(site: School, share: Share, least: [Airflow], supply: air.Air) -> List<Airflow> {
  proved require circuit.are_allowed(site, share, least)
  claim circuit.are_allowed(site, share, result)

  List.filled_by(site.rooms.size, at => {
    room = site.rooms[at]
    Zone(site, room).best_airflow(supply, least[at], room.max_airflow_lps)
  })
}

fn halfway(from: [Airflow], to: [Airflow]) -> List<Airflow> {
  require from.size == to.size

  List.filled_by(from.size, at => Airflow((from[at] + to[at]) / 2))
}
