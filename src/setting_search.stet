// Finds the plans that are worth trying at one supply temperature and share of outdoor air.
import ./air { Air }
import ./circuit { Plan, Setting }
import ./damper { Choices, Needs }
import ./fresh_air { Share }
import ./ranking { Candidate, best_candidate }
import ./rationing
import ./room_order { planning_order }
import ./school { Room, School }
import ./units { Airflow, total }
import ./zone { Zone }

// What stays the same while airflows are tried at one setting. `least` has the least airflow that
// brings each room its fresh air.
type SettingSearch { site: read School, setting: Setting, least: [Airflow] }
  claim circuit.are_allowed(@site, @setting.share, @least)

// The rooms' airflows change the supply's moisture, which changes the airflows that suit them. That
// usually settles in two or three rounds, but it can also swing between too much air and too
// little.
const max_rounds = 6

// Returns the plans that are tried at one setting. There are none if a duct is too small to bring
// its room's fresh air at this share, or there's no first plan.
pub fn candidates_at(site: School, setting: Setting) -> List<Candidate> {
  claim every tried in result { tried.plan.site == site and tried.plan.setting == setting }

  // No plan that works is left out.
  claim every circuit.balance(_, _, _) returned plan {
    any tried in result { identical(tried.plan, plan) }
  }

  claim result.is_empty()
    == not (least_airflows(site, setting.share) is some(airflows)
      and SettingSearch { site, setting, least: airflows }.first_plan() succeeds)

  least = least_airflows(site, setting.share) else return []
  search = SettingSearch { site, setting, least }
  var latest = search.first_plan() catch _obstacle { return [] }
  var plans: List<Candidate> = [Candidate(latest)]
  for _ in 0..max_rounds {
    rooms = search.room_choices(latest.state.supply)
    wanted = best_airflows(rooms)
    if wanted == latest.airflows { return plans }
    latest = circuit.balance(site, setting, wanted) catch _obstacle {
      plans += search.rationed_plans(rooms, latest, total(wanted))
      if best_candidate(plans) is some(best) { plans += search.bare_plans(best) }
      break
    }

    plans.push(Candidate(latest))
  }

  moistures = plans.map(tried => tried.plan.state.supply.moisture).sorted_by(moisture => moisture)
  plans + search.plans_between(moistures[0], moistures[moistures.size - 1])
}

// The least air is the easiest for the coil, unless the supply is warmer than outdoors. Then the
// rooms may need more air, and the fan's heat with it, to send it back warm enough.
fn SettingSearch.first_plan(self) -> Plan {
  claim if succeeds { result.site == @site and result.setting == @setting }
  claim if circuit.balance(@site, @setting, @least) succeeds {
    succeeds and result.airflows == @least
  }

  circuit.balance(@site, @setting, @least) catch obstacle {
    if @setting.supply_c <= @site.outdoor.temperature_c { fail obstacle }
    circuit.balance(@site, @setting, @site.rooms.map(room => room.max_airflow_lps))
  }
}

// In kg/kg. It's less than what one litre a second does to a classroom's moisture.
const moisture_precision = 1e-7

// Rooms that expect a damp supply ask for much air, which leaves the coil drier, and the other way
// around. This halves the gap until they get the supply that they expect, and returns each plan
// that works on the way. It starts at the dry end, since a coil that's too small even there ends
// it.
fn SettingSearch.plans_between(self, driest: F64, dampest: F64) -> List<Candidate> {
  from self
  claim every tried in result { tried.plan.site == @site and tried.plan.setting == @setting }
  claim every circuit.balance(_, _, _) returned plan {
    any tried in result { identical(tried.plan, plan) }
  }

  var plans = List<Candidate>(), low = driest, high = dampest, expected = driest
  while high - low > moisture_precision {
    supply = circuit.after_fan(@site, @setting.supply_c, expected)
    wanted = best_airflows(@room_choices(supply))
    plan = circuit.balance(@site, @setting, wanted) catch _obstacle {
      high = expected
      expected = (low + high) / 2.0
      continue
    }

    if plan.state.supply.moisture > expected { low = expected } else { high = expected }
    expected = (low + high) / 2.0
    plans.push(Candidate(plan))
  }

  plans
}

// The coil's limit is found to one part in this many. `bare_plans` sees to the last litres.
const limit_precision = 400

// The coil can cool the `fitted` plan's air, but not a total of `wanted` L/s. This halves the gap
// until it finds the coil's limit, and returns each plan that works on the way.
fn SettingSearch.rationed_plans(
  self,
  take first_choices: List<Choices>,
  fitted: Plan,
  wanted: Int,
) -> List<Candidate> {
  from self
  proved require are_all_allowed(@site, @setting.share, first_choices)
  claim every tried in result { tried.plan.site == @site and tried.plan.setting == @setting }
  claim every circuit.balance(_, _, _) returned plan {
    any tried in result { identical(tried.plan, plan) }
  }

  order = planning_order(@site)
  var plans = List<Candidate>(), rooms = first_choices
  var fits = fitted.airflow(), too_much = wanted
  while too_much - fits > max(fits / limit_precision, 1) {
    limit = (fits + too_much) / 2
    airflows = rationing.share_out(rooms, order, limit)
    plan = circuit.balance(@site, @setting, airflows) catch _obstacle {
      too_much = limit
      continue
    }

    fits = limit
    rooms = @room_choices(plan.state.supply)
    plans.push(Candidate(plan))
  }

  plans
}

// A bare plan can fall short because it changes the supply's moisture, and with it the rooms'
// needs. They're then worked out again, until this many plans have fallen short.
const max_setbacks = 6

// Rationing stops short of the coil's limit, and hands out spare air, which can cost the coil more
// than the same litres would elsewhere. So this gives rooms just what they need, to the litre:
// first to keep them all from overheating, and then to suit one more than the best plan so far, for
// as long as the coil can. It returns each plan that works on the way.
fn SettingSearch.bare_plans(self, start: Candidate) -> List<Candidate> {
  from self
  claim every tried in result { tried.plan.site == @site and tried.plan.setting == @setting }
  claim every circuit.balance(_, _, _) returned plan {
    any tried in result { identical(tried.plan, plan) }
  }

  order = planning_order(@site)
  var plans = List<Candidate>(), best = start.rank, supply = start.plan.state.supply, setbacks = 0
  while setbacks < max_setbacks {
    rooms = @room_needs(supply) else break
    suited = if best.overheats { 0 } else { rooms.size - best.rooms_missed + 1 }
    airflows = rationing.bare_airflows(rooms, order, suited) else break
    tried = Candidate(circuit.balance(@site, @setting, airflows) catch _obstacle { break })
    if tried.rank.beats(best) { best = tried.rank } else { setbacks += 1 }
    supply = tried.plan.state.supply
    plans.push(tried)
  }

  plans
}

fn SettingSearch.room_choices(self, supply: Air) -> List<Choices> {
  claim are_all_allowed(@site, @setting.share, result)

  List.filled_by(@site.rooms.size, at => {
    room = @site.rooms[at]
    damper.choices_for(Zone(@site, room), supply, @least[at], room.max_airflow_lps)
  })
}

fn SettingSearch.room_needs(self, supply: Air) -> List<Needs>? {
  claim if result is some(rooms) {
    rooms.size == @site.rooms.size and every at, room in @site.rooms {
      is_allowed(@site, room, @setting.share, rooms[at].not_overheating)
        and if rooms[at].comfortable is some(airflow) {
          is_allowed(@site, room, @setting.share, airflow)
        }
    }
  }

  var rooms = List<Needs>()
  for at, room in @site.rooms {
    rooms.push(try damper.needs_of(Zone(@site, room), supply, @least[at], room.max_airflow_lps))
  }

  rooms
}

fn best_airflows(rooms: [Choices]) -> List<Airflow> {
  rooms.map(choices => choices[choices.size - 1].airflow)
}

pub fn least_airflows(site: School, share: Share) -> List<Airflow>? {
  claim if result is some(airflows) { circuit.are_allowed(site, share, airflows) }
  claim if result is some(airflows) {
    every at, room in site.rooms {
      fresh_air.least_airflow(site.pupil, room, share) == airflows[at]
    }
  }

  claim if result is none {
    any room in site.rooms {
      not fresh_air.is_enough(site.pupil, room, room.max_airflow_lps, share)
    }
  }

  var airflows = List<Airflow>()
  for room in site.rooms {
    airflows.push(try fresh_air.least_airflow(site.pupil, room, share))
  }

  airflows
}

// The airflow fits the room's duct and brings its fresh air.
spec fn is_allowed(site: School, room: Room, share: Share, airflow: Airflow) -> Bool {
  airflow <= room.max_airflow_lps and fresh_air.is_enough(site.pupil, room, airflow, share)
}

spec fn are_all_allowed(site: School, share: Share, rooms: [Choices]) -> Bool {
  rooms.size == site.rooms.size and every at, room in site.rooms {
    every choice in rooms[at] { is_allowed(site, room, share, choice.airflow) }
  }
}
