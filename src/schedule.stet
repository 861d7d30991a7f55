// Plans each period of a day, at a supply temperature that's held or reset.
import parallel
import ./choosing { Trials }
import ./circuit { Plan }
import ./control { Control }
import ./day { Day, Period }
import ./ranking { Rank }
import ./school { School }
import ./search { Grid }
import ./units { Celsius }

// A plan for each of a day's periods. `held_c` is none if the supply is reset. If the search chose
// the temperature to hold, `if_reset` has the plans that resetting would give instead.
pub type Schedule {
  pub readonly day: read Day,
  pub readonly held_c: Celsius?,
  pub readonly plans: List<Plan>,
  pub readonly if_reset: List<Plan>?,
}
  claim @plans.size == @day.periods.size
  claim every at, plan in @plans { plan.site == @day.periods[at].site }
  claim every plan in @plans { @held_c is none or @held_c == plan.setting.supply_c }
  claim if @if_reset is some(others) { @held_c is not none and others.size == @day.periods.size }

pub type Refusal = no_plan(period: Text, reason: search.Refusal) | no_common_supply

pub fn best_schedule(school_day: Day, control: Control) -> Schedule {
  claim if succeeds {
    result.day == school_day and (result.held_c is none) == (control is :reset)
  }

  // Each plan is what --supply gives for that period alone, at the temperature that was chosen.
  claim if succeeds {
    every at, plan in result.plans {
      identical(plan, plan_at(school_day.periods[at].site, plan.setting.supply_c))
    }
  }

  spec tried = control.supplies(school_day)
  claim if succeeds and result.held_c is some(held_c) {
    choosing.best_held(survey(school_day, tried), tried.size) is some(best)
      and held_c == tried[best]
  }

  claim if succeeds and control is :reset {
    every at, best in choosing.best_for_each(survey(school_day, tried)) {
      result.plans[at].setting.supply_c == tried[best]
    }
  }

  // A day that's held at its best comes with just the plans that --reset gives, and no other does.
  claim if succeeds { (result.if_reset is not none) == (control is :hold_best) }
  claim if succeeds and control is :reset {
    identical(result.plans, reset_plans(school_day, tried, survey(school_day, tried)))
  }

  claim if succeeds and result.if_reset is some(others) {
    identical(others, reset_plans(school_day, tried, survey(school_day, tried)))
  }

  claim (fails :no_plan(_, _)) == (first_without_plan(school_day, tried) is not none)
  claim if fails :no_plan(name, _) {
    first_without_plan(school_day, tried) is some(at) and name == school_day.periods[at].name
  }

  claim if fails :no_common_supply {
    control is not :reset and choosing.best_held(survey(school_day, tried), tried.size) is none
  }

  supplies = control.supplies(school_day)
  if first_without_plan(school_day, supplies) is some(at) {
    period = school_day.periods[at]
    fail Refusal.no_plan(period.name, refusal_alone(period.site, control))
  }

  trials = survey(school_day, supplies)
  if control is :reset {
    plans = reset_plans(school_day, supplies, trials)
    return Schedule { day: school_day, held_c: none, plans, if_reset: none }
  }

  best = choosing.best_held(trials, supplies.size) else fail Refusal.no_common_supply
  plans = period_plans(school_day, List.filled(trials.size, supplies[best]))
  if_reset = if control is :hold_best { reset_plans(school_day, supplies, trials) } else { none }
  Schedule { day: school_day, held_c: supplies[best], plans, if_reset }
}

fn reset_plans(school_day: Day, supplies: [Celsius], trials: [Trials]) -> List<Plan> {
  from school_day
  proved require trials.size == school_day.periods.size

  period_plans(school_day, choosing.best_for_each(trials).map(best => supplies[best]))
}

// This stops at each period's first plan, so a duct that's too small is named without a long wait.
fn first_without_plan(school_day: Day, supplies: [Celsius]) -> Int? {
  claim if result is some(first) {
    0 <= first < school_day.periods.size and has_no_plan(school_day.periods[first], supplies)
  }

  claim every at, period in school_day.periods {
    if has_no_plan(period, supplies) { result is some(first) and first <= at }
  }

  parallel.find_where(school_day.periods, period => has_no_plan(period, supplies))
}

fn has_no_plan(period: Period, supplies: [Celsius]) -> Bool {
  claim result == every supply_c in supplies { plan_at(period.site, supply_c) is none }

  supplies.all(supply_c => plan_at(period.site, supply_c) is none)
}

// A big school's plans wouldn't all fit in memory, so this keeps just their ranks.
fn survey(school_day: Day, supplies: [Celsius]) -> List<Trials> {
  claim result.size == school_day.periods.size
  claim every at, period in school_day.periods { result[at] == trials_of(period, supplies) }

  parallel.map(school_day.periods, period => trials_of(period, supplies))
}

fn trials_of(period: Period, supplies: [Celsius]) -> Trials {
  claim result.hours == period.hours and result.ranks.size == supplies.size
  claim every at, supply_c in supplies { result.ranks[at] == rank_at(period.site, supply_c) }

  ranks = parallel.map(supplies, supply_c => rank_at(period.site, supply_c))
  Trials { hours: period.hours, ranks }
}

fn rank_at(site: School, supply_c: Celsius) -> Rank? {
  claim if plan_at(site, supply_c) is some(plan) { result == Rank.of(plan) } else { result is none }

  Rank.of(try plan_at(site, supply_c))
}

// Takes a temperature for each period.
fn period_plans(school_day: Day, chosen: [Celsius]) -> List<Plan> {
  from school_day
  proved require chosen.size == school_day.periods.size
  claim result.size == chosen.size
  claim every at, plan in result {
    plan.site == school_day.periods[at].site
      and plan.setting.supply_c == chosen[at]
      and identical(plan, plan_at(school_day.periods[at].site, chosen[at]))
  }

  parallel.filled_by(chosen.size, at => {
    plan_at(school_day.periods[at].site, chosen[at]) else panic("the survey found this plan")
  })
}

fn plan_at(site: School, supply_c: Celsius) -> Plan? {
  claim (result is not none) == search.best_plan(site, Grid.at_supply(supply_c)) succeeds
  claim if result is some(plan) {
    plan.site == site
      and plan.setting.supply_c == supply_c
      and identical(plan, search.best_plan(site, Grid.at_supply(supply_c)))
  }

  search.best_plan(site, Grid.at_supply(supply_c)) catch _refusal { return none }
}

// Returns what the engineer would be told if this period were the whole school.
fn refusal_alone(site: School, control: Control) -> search.Refusal {
  _ = search.best_plan(site, control.grid(site)) catch refusal { return refusal }
  panic("a grid's best plan is also the best at its own temperature, and each of those was tried")
}
