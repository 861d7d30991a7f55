// Improves the search's best plan, by small changes to its airflows at the same setting.
import ./circuit { Plan }
import ./damper { Choice }
import ./fresh_air
import ./ranking { Candidate, Harm }
import ./room_order { planning_order }
import ./school { School }
import ./units { Airflow }
import ./zone { Zone }

// Each trial solves the whole loop, so a limit keeps the time in step with the number of rooms.
// The more rooms there are, the less any one of them changes the supply.
const max_trials = 2000

// A room chooses its airflow for the supply as it stands, but another airflow may make the supply
// drier or damper. So this moves one damper at a time, and keeps each move that betters the plan.
// Air that helps in that way, or is the coil's last, goes to the first room that can take it. So
// each round ends by trading air between rooms, which leaves the total as it is.
pub fn polish(site: School, take start: Candidate) -> Candidate {
  proved require start.plan.site == site
  claim result.plan.site == site and result.plan.setting == start.plan.setting
  claim result.rank == start.rank or result.rank.beats(start.rank)
  claim every with_damper_moved(_, _, _, _) returned tried {
    if tried is some(moved) { not moved.rank.beats(result.rank) }
  }

  claim every with_air_traded(_, _, _, _) returned tried {
    if tried is some(traded) { not traded.rank.beats(result.rank) }
  }

  order = planning_order(site)
  var best = start, trials = 0
  loop {
    before = best.rank
    for at in order {
      var stride: Int = best.plan.airflows[at]
      while stride > 0 {
        for change in [stride, -stride] {
          if trials == max_trials { return best }
          trials += 1
          if with_damper_moved(site, best.plan, at, change) is some(moved)
              and moved.rank.beats(best.rank) {
            best = moved
          }
        }

        stride /= 2
      }
    }

    var litres: Int = best.plan.airflows.max() else panic("a school has a room")
    while litres > 0 {
      if trials == max_trials { return best }
      trials += 1
      if with_air_traded(site, best.plan, order, litres) is some(traded)
          and traded.rank.beats(best.rank) {
        best = traded
      } else {
        litres /= 2
      }
    }

    if best.rank == before { return best }
  }
}

// The move stops at the room's fresh air, or at its duct's size.
fn with_damper_moved(site: School, plan: Plan, at: Size, change: Int) -> Candidate? {
  from site
  proved require plan.site == site
  claim if result is some(moved) {
    moved.plan.site == site and moved.plan.setting == plan.setting
  }

  var airflows = plan.airflows
  airflows[at] = (airflows[at] + change).clamp(least_in(plan, at), site.rooms[at].max_airflow_lps)
  Candidate(circuit.balance(site, plan.setting, airflows) catch _obstacle { return none })
}

// Moves air from the room that can best spare it to the one that can best use it.
fn with_air_traded(site: School, plan: Plan, order: [Size], litres: Int) -> Candidate? {
  from site
  proved require plan.site == site
  claim if result is some(traded) {
    traded.plan.site == site and traded.plan.setting == plan.setting
  }

  giver = try best_room_for(plan, order, -litres)
  taker = try best_room_for(plan, order.filter(at => at != giver), litres)
  var airflows = plan.airflows
  airflows[giver] = plan.airflows[giver] - litres
  airflows[taker] = plan.airflows[taker] + litres
  Candidate(circuit.balance(site, plan.setting, airflows) catch _obstacle { return none })
}

// Of these rooms, returns the one in which a change of airflow would do most good, or least harm.
fn best_room_for(plan: Plan, rooms: [Size], change: Int) -> Size? {
  claim if result is some(at) { can_change(plan, at, change) }

  able = rooms.filter(at => can_change(plan, at, change))
  able[try able.find_min_by(at => harm_of_change(plan, at, change))]
}

fn can_change(plan: Plan, at: Size, change: Int) -> Bool {
  least_in(plan, at) <= plan.airflows[at] + change <= plan.site.rooms[at].max_airflow_lps
}

// This takes the supply as it stands.
fn harm_of_change(plan: Plan, at: Size, change: Int) -> Harm {
  zone = Zone(plan.site, plan.site.rooms[at])
  before = Choice.of(zone, plan.state.supply, plan.airflows[at])
  after = Choice.of(zone, plan.state.supply, plan.airflows[at] + change)
  Harm {
    overheats: Int(after.overheats) - Int(before.overheats),
    rooms_missed: Int(after.distance > 0) - Int(before.distance > 0),
    distance: after.distance - before.distance,
    reheat_w: after.reheat_w - before.reheat_w,
  }
}

fn least_in(plan: Plan, at: Size) -> Airflow {
  fresh_air.least_airflow(plan.site.pupil, plan.site.rooms[at], plan.setting.share)
    else panic("a plan's ducts carry its fresh air")
}
