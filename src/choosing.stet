// Chooses a day's supply temperatures, given how each period fares at each one. A temperature is
// named by its position among those that were tried, with the coldest first.
import ./ranking { Rank }
import ./school { PeriodHours }

// One period's rank at each temperature, or none where it has no plan.
pub data Trials { hours: PeriodHours, ranks: List<Rank?> }
  where every tried in ranks { not (tried is some(rank) and rank.overheats) }

// Returns the temperature to hold all day, or none if some period has no plan at each one.
pub fn best_held(periods: [Trials], temperatures: Size) -> Size? {
  require every period in periods { period.ranks.size == temperatures }
  claim if result is some(best) { best < temperatures and can_hold(periods, best) }

  // No temperature gives a better day, and no colder one gives as good a day.
  claim every at in 0..temperatures {
    if can_hold(periods, at) {
      result is some(best) and (held_score(periods, best), best) <= (held_score(periods, at), at)
    }
  }

  best_temperature(List.filled_by(temperatures, at => held_rank(periods, at)))
}

// Returns the temperature that's best for each period alone.
pub fn best_for_each(periods: [Trials]) -> List<Size> {
  claim result.size == periods.size
  claim every index, period in periods { period.is_best_at(result[index]) }

  // Resetting never gives a worse day than holding.
  claim every at: Size {
    if can_hold(periods, at) { day_score(periods, result) <= held_score(periods, at) }
  }

  picks =
    periods.map(period => best_temperature(period.ranks) else panic("each period has some plan"))
  prove every at: Size {
    if can_hold(periods, at) { day_score(periods, picks) <= held_score(periods, at) }
  } by {
    best_periods_make_best_day(periods, picks, at)
  }

  picks
}

// Adds up the periods' ranks, each once for every tenth of an hour that it lasts.
fn held_rank(periods: [Trials], at: Size) -> Rank? {
  proved require every period in periods { at < period.ranks.size }
  claim (result is not none) == can_hold(periods, at)
  claim if result is some(rank) {
    not rank.overheats and score(rank) == held_score(periods, at)
  }

  var total = Rank {
    overheats: false,
    rooms_missed: 0,
    distance: 0,
    reheat_w: 0,
    electricity_mw: 0,
  }

  for period in periods {
    rank = try period.ranks[at]
    weight = period.hours.units
    total.rooms_missed += weight * rank.rooms_missed
    total.distance += weight * rank.distance
    total.reheat_w += weight * rank.reheat_w
    total.electricity_mw += weight * rank.electricity_mw
  }

  total
}

// On a tie, the coldest wins.
fn best_temperature(ranks: [Rank?]) -> Size? {
  claim if result is some(best) { best < ranks.size and ranks[best] is not none }
  claim every at in 0..ranks.size { is_preferred(ranks, result, at) }

  var best: Size? = none
  for at, tried in ranks {
    // The best so far is preferred to every temperature that the loop has passed.
    invariant every done in 0..at { is_preferred(ranks, best, done) }
    invariant if best is some(so_far) { so_far < at and ranks[so_far] is not none }

    rank = tried else continue
    if best is some(so_far) and ranks[so_far] is some(held) and not rank.beats(held) { continue }
    best = at
  }

  best
}

spec fn is_preferred(ranks: [Rank?], best: Size?, other: Int) -> Bool {
  some(some(rank)) = ranks.get(other) else return true
  best is some(at)
    and ranks.get(at) is some(some(held))
    and if other < at { held.beats(rank) } else { not rank.beats(held) }
}

// The claims compare these measures in order, and lower is better.
type Score = (Int, Int, Int, Int)

spec fn score(rank: Rank) -> Score {
  (rank.rooms_missed, rank.distance, rank.reheat_w, rank.electricity_mw)
}

pub spec fn Trials.has_plan(self, at: Int) -> Bool { @ranks.get(at) is some(some(_)) }

// This only means anything where the period has a plan.
spec fn Trials.score_at(self, at: Int) -> Score {
  if @ranks.get(at) is some(some(rank)) { score(rank) } else { (0, 0, 0, 0) }
}

spec fn Trials.is_best_at(self, best: Int) -> Bool {
  @has_plan(best) and every at in 0..@ranks.size {
    if @has_plan(at) { (@score_at(best), best) <= (@score_at(at), at) }
  }
}

pub spec fn can_hold(periods: [Trials], at: Int) -> Bool {
  every period in periods { period.has_plan(at) }
}

spec fn held_score(periods: [Trials], at: Int) -> Score {
  last = periods.last() else return (0, 0, 0, 0)
  with_period(held_score(periods[..periods.size - 1], at), last, at)
}

// The score of a day with a temperature for each period.
spec fn day_score(periods: [Trials], picks: [Size]) -> Score {
  last = periods.size - 1
  if not 0 <= last < picks.size { return (0, 0, 0, 0) }
  with_period(day_score(periods[..last], picks), periods[last], picks[last])
}

spec fn with_period(total: Score, period: Trials, at: Int) -> Score {
  (missed, distance, reheat, electricity) = period.score_at(at)
  tenths = period.hours.units
  (
    total.0 + tenths * missed,
    total.1 + tenths * distance,
    total.2 + tenths * reheat,
    total.3 + tenths * electricity,
  )
}

proof fn best_periods_make_best_day(periods: [Trials], picks: [Size], at: Int) {
  require periods.size <= picks.size
  require every index, period in periods { period.is_best_at(picks[index]) }
  claim if can_hold(periods, at) { day_score(periods, picks) <= held_score(periods, at) }

  if periods.size > 0 {
    best_periods_make_best_day(periods[..periods.size - 1], picks, at)
  }
}
