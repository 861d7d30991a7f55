// Plans each period of a day, at a supply temperature that's held or reset.
import parallel
import ./choosing { Trials }
import ./circuit { Plan }
import ./control { Control }
import ./day { Day, Period }
import ./ranking { Rank }
import ./school { School }
import ./search { Grid }
import ./units { Celsius }

// What came of each case of `Control`. If the search chose the temperature to hold, `reset_plans`
// are the ones that resetting would give instead.
pub type Supply =
  | hold_best(held_c: Celsius, reset_plans: List<Plan>)
  | hold(held_c: Celsius)
  | reset

pub spec fn Supply.control(self) -> Control {
  match self {
    :hold_best(_, _) => :hold_best
    :hold(held_c) => :hold(held_c)
    :reset => :reset
  }
}

// A plan for each of a day's periods.
pub type Schedule {
  pub readonly day: read Day,
  pub readonly supply: Supply,
  pub readonly plans: List<Plan>,
}
  claim are_plans_for(@day, @plans)
  claim if @supply is :hold_best(held_c, _) | :hold(held_c) {
    every plan in @plans { plan.setting.supply_c == held_c }
  }
  claim if @supply is :hold_best(_, others) { are_plans_for(@day, others) }

spec fn are_plans_for(school_day: Day, plans: [Plan]) -> Bool {
  plans.size == school_day.periods.size
    and every at, plan in plans { plan.site == school_day.periods[at].site }
}

// Returns the schedule that resetting would give, if the search chose this one's temperature.
pub fn Schedule.if_reset(self) -> Schedule? {
  claim if @supply is :hold_best(_, plans) {
    result is some(reset)
      and reset.day == @day
      and reset.supply is :reset
      and identical(reset.plans, plans)
  } else {
    result is none
  }

  :hold_best(_, plans) = @supply else return none
  Schedule { day: @day, supply: :reset, plans }
}

pub type Refusal = no_plan(period: Text, reason: search.Refusal) | no_common_supply

pub fn best_schedule(school_day: Day, control: Control) -> Schedule {
  claim if succeeds {
    result.day == school_day and result.supply.control() == control
  }

  // Each plan is what --supply gives for that period alone, at the temperature that was chosen.
  claim if succeeds {
    every at, plan in result.plans {
      identical(plan, plan_at(school_day.periods[at].site, plan.setting.supply_c))
    }
  }

  spec tried = control.supplies(school_day)
  claim if succeeds and result.supply is :hold_best(held_c, _) | :hold(held_c) {
    choosing.best_held(survey(school_day, tried), tried.size) is some(best)
      and held_c == tried[best]
  }

  claim if succeeds and control is :reset {
    every at, best in choosing.best_for_each(survey(school_day, tried)) {
      result.plans[at].setting.supply_c == tried[best]
    }
  }

  // A day that's held at its best comes with just the plans that --reset gives.
  claim if succeeds and control is :reset {
    identical(result.plans, reset_plans(school_day, tried, survey(school_day, tried)))
  }

  claim if succeeds and result.supply is :hold_best(_, others) {
    identical(others, reset_plans(school_day, tried, survey(school_day, tried)))
  }

  claim (fails :no_plan(_, _)) == (first_without_plan(school_day, tried) is not none)
  claim if fails :no_plan(name, _) {
    first_without_plan(school_day, tried) is some(at) and name == school_day.periods[at].name
  }

  claim if fails :no_common_supply {
    control is not :reset and choosing.best_held(survey(school_day, tried), tried.size) is none
  }

  supplies = control.supplies(school_day)
  if first_without_plan(school_day, supplies) is some(at) {
    period = school_day.periods[at]
    fail Refusal.no_plan(period.name, refusal_alone(period.site, control))
  }

  trials = survey(school_day, supplies)
  if control is :reset {
    plans = reset_plans(school_day, supplies, trials)
    return Schedule { day: school_day, supply: :reset, plans }
  }

  best = choosing.best_held(trials, supplies.size) else fail Refusal.no_common_supply
  held_c = supplies[best]
  plans = period_plans(school_day, List.filled(trials.size, held_c))
  supply: Supply = if control is :hold_best {
    :hold_best(held_c, reset_plans(school_day, supplies, trials))
  } else {
    :hold(held_c)
  }

  Schedule { day: school_day, supply, plans }
}

fn reset_plans(school_day: Day, supplies: [Celsius], trials: [Trials]) -> List<Plan> {
  from school_day
  proved require trials.size == school_day.periods.size

  period_plans(school_day, choosing.best_for_each(trials).map(best => supplies[best]))
}

// This stops at each period's first plan, so a duct that's too small is named without a long wait.
fn first_without_plan(school_day: Day, supplies: [Celsius]) -> Int? {
  claim if result is some(first) {
    0 <= first < school_day.periods.size and has_no_plan(school_day.periods[first], supplies)
  }

  claim every at, period in school_day.periods {
    if has_no_plan(period, supplies) { result is some(first) and first <= at }
  }

  parallel.find_where(school_day.periods, period => has_no_plan(period, supplies))
}

fn has_no_plan(period: Period, supplies: [Celsius]) -> Bool {
  claim result == every supply_c in supplies { plan_at(period.site, supply_c) is none }

  supplies.all(supply_c => plan_at(period.site, supply_c) is none)
}

// A big school's plans wouldn't all fit in memory, so this keeps just their ranks.
fn survey(school_day: Day, supplies: [Celsius]) -> List<Trials> {
  claim result.size == school_day.periods.size
  claim every at, period in school_day.periods { result[at] == trials_of(period, supplies) }

  parallel.map(school_day.periods, period => trials_of(period, supplies))
}

fn trials_of(period: Period, supplies: [Celsius]) -> Trials {
  claim result.hours == period.hours and result.ranks.size == supplies.size
  claim every at, supply_c in supplies { result.ranks[at] == rank_at(period.site, supply_c) }

  ranks = parallel.map(supplies, supply_c => rank_at(period.site, supply_c))
  Trials { hours: period.hours, ranks }
}

fn rank_at(site: School, supply_c: Celsius) -> Rank? {
  claim if plan_at(site, supply_c) is some(plan) { result == Rank.of(plan) } else { result is none }

  Rank.of(try plan_at(site, supply_c))
}

// Takes a temperature for each period.
fn period_plans(school_day: Day, chosen: [Celsius]) -> List<Plan> {
  from school_day
  proved require chosen.size == school_day.periods.size
  claim result.size == chosen.size
  claim every at, plan in result {
    plan.site == school_day.periods[at].site
      and plan.setting.supply_c == chosen[at]
      and identical(plan, plan_at(school_day.periods[at].site, chosen[at]))
  }

  parallel.filled_by(chosen.size, at => {
    plan_at(school_day.periods[at].site, chosen[at]) else panic("the survey found this plan")
  })
}

fn plan_at(site: School, supply_c: Celsius) -> Plan? {
  claim (result is not none) == search.best_plan(site, Grid.at_supply(supply_c)) succeeds
  claim if result is some(plan) {
    plan.site == site
      and plan.setting.supply_c == supply_c
      and identical(plan, search.best_plan(site, Grid.at_supply(supply_c)))
  }

  search.best_plan(site, Grid.at_supply(supply_c)) catch _refusal { return none }
}

// Returns what the engineer would be told if this period were the whole school.
fn refusal_alone(site: School, control: Control) -> search.Refusal {
  _ = search.best_plan(site, control.grid(site)) catch refusal { return refusal }
  panic("a grid's best plan is also the best at its own temperature, and each of those was tried")
}
