import ./coil { Coil }
import ./comfort { Comfort }
import ./samples { classroom, school_of }
import ./school { Outdoor, PeriodEntry, PeriodHours, Room, RoomChange }
import ./units { Tenths }

// Warm water and tight ducts leave few settings to try, which keeps the tests quick.
fn small_school() -> School {
  School {
    ..school_of([
      Room { ..classroom("Sunny", 1200), max_airflow_lps: 280 },
      Room { ..classroom("Shaded", 0), max_airflow_lps: 250, leak_lps: 20 },
    ]),
    outdoor: Outdoor { temperature_c: 27, humidity_percent: 75 },
    coil: Coil { rows: 4, face_area_m2: 0.8, water_lps: 2.5, water_c: 9 },
  }
}

fn with_heat(name: Str, heat_w: units.Watts) -> PeriodEntry {
  PeriodEntry { name, hours: 1, rooms: [RoomChange { name: "Sunny", heat_w }] }
}

fn crowded(name: Str) -> PeriodEntry {
  PeriodEntry { name, hours: 1, rooms: [RoomChange { name: "Shaded", pupils: 32 }] }
}

// A day's rooms missed, distance, reheating and electricity, each weighted by its period's length.
// They're in the order in which days are compared.
fn measures(periods: [Period], plans: [Plan]) -> List<Int> {
  var totals: List<Int> = [0, 0, 0, 0]
  for at, plan in plans {
    readings = plan.state.rooms.map(room => comfort.Reading.of(room.air))
    for _ in 0..periods[at].hours.units {
      totals[0] += readings.count(reading => not plan.site.comfort.faults(reading).is_empty())
      totals[1] += readings.sum(reading => plan.site.comfort.distance(reading))
      totals[2] += units.to_whole(plan.reheat_w())
      totals[3] += units.to_whole(1000.0 * plan.electricity_w())
    }
  }

  totals
}

// Does what an engineer would by hand: runs each period alone at each tenth, and adds them up.
fn best_by_hand(periods: [Period], warmest: Celsius) -> (List<Int>, Celsius) {
  var days = List<(List<Int>, Celsius)>()
  for tenths in 90..=warmest.units {
    supply_c = Celsius(Tenths.units(tenths))
    grid = Grid.at_supply(supply_c)
    plans = periods.map(period => search.best_plan(period.site, grid)) catch _ { continue }
    days.push((measures(periods, plans), supply_c))
  }

  days.min() else panic("some temperature suits these periods")
}

// Each run takes seconds, so these are coarse.
type HalfKilowatts = Int where 0 <= it <= 6

table Shower | hours: PeriodHours {
  brief      | 0.1
  shorter    | 2.5
  as_long    | 4
  longer     | 20
}

test "a day is held or reset just as it would be by hand" (sun: HalfKilowatts, shower: Shower) {
  set_time_limit(120s)
  site = small_school()
  rain = Outdoor { temperature_c: 24, humidity_percent: 98 }
  school_day = Day(site, [
    PeriodEntry { ..with_heat("Rain", 0), hours: shower.hours, outdoor: rain },
    PeriodEntry { ..with_heat("Sun", 500 * sun), hours: 4 },
  ])

  periods = school_day.periods
  (best, held_c) = best_by_hand(periods, 27)
  held = best_schedule(school_day, :hold_best)
  expect held.supply is :hold_best(supply_c, _) and supply_c == held_c
  expect measures(periods, held.plans) == best

  reset = best_schedule(school_day, :reset)
  expect reset.supply is :reset and measures(periods, reset.plans) <= best
  for at, plan in reset.plans {
    expect plan.setting.supply_c == best_by_hand(periods[at..at + 1], 27).1
  }
}

test "the first period with no plan is named, whatever its reason" {
  site = small_school()
  control = each(Control.hold_best, :hold(15), :reset)
  (fine, kiln) = (with_heat("Fine", 0), with_heat("Kiln", 90_000))
  expect best_schedule(Day(site, [fine, kiln, crowded("Exam")]), control) fails :no_plan(
    "Kiln",
    :overheats("Sunny"),
  )
  expect best_schedule(Day(site, [fine, crowded("Exam"), kiln]), control) fails :no_plan(
    "Exam",
    :duct_too_small("Shaded", 256),
  )
}

test "a duct only has to suit the pupils that the periods put in its room" {
  var site = small_school()
  site.rooms[1].pupils = 500
  quiet = PeriodEntry { name: "Quiet", hours: 1, rooms: [RoomChange { name: "Shaded", pupils: 5 }] }
  expect best_schedule(Day(site, [quiet]), :hold(15)) succeeds
}

test "periods with no temperature in common can be reset, but not held" {
  site = small_school()

  // The ducts allow so little return air that a chill morning can't have a supply above 11 °C.
  chill = Outdoor { temperature_c: 10, humidity_percent: 50 }
  school_day = Day(site, [
    PeriodEntry { name: "Chill", hours: 1, outdoor: chill },
    PeriodEntry { name: "Noon", hours: 1 },
  ])

  expect best_schedule(school_day, :hold_best) fails :no_common_supply
  expect best_schedule(school_day, :hold(10)) fails :no_plan("Noon", :no_setting(10, :too_weak))
  expect best_schedule(school_day, :hold(15)) fails :no_plan(
    "Chill",
    :no_setting(15, :needs_heating),
  )
  plans = best_schedule(school_day, :reset).plans
  expect plans[0].setting.supply_c < 11 < plans[1].setting.supply_c
}

test "a period's reason is the one that it gets alone, though the day tries warmer supplies" {
  site = small_school()
  frost = Outdoor { temperature_c: 0, humidity_percent: 50 }
  school_day =
    Day(site, [with_heat("Noon", 0), PeriodEntry { name: "Frost", hours: 1, outdoor: frost }])
  expect school_day.supplies().last() == 27
  expect best_schedule(school_day, :hold_best) fails :no_plan(
    "Frost",
    :no_setting(26, :needs_heating),
  )
}
