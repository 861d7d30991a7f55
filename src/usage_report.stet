// The tables of water and electricity, which both reports have.
part of report

// What a table covers. A moment gets a rate and a daily total, and a day just the total.
type Span = moment(read Plan) | whole_day(read Schedule)

// Water only condenses in the mixing box or a room if its air is saturated, which is rare.
fn water_table(span: Span) -> Text {
  var rows: List<List<Text>> = [
    span.cells("Drained from the coil", plan => litres_per_hour(plan.coil_water())),
  ]
  if span.any_plan(plan => plan.fog_water() > 0.0) {
    rows.push(span.cells("Drained from the mixing box", plan => litres_per_hour(plan.fog_water())))
  }

  if span.any_plan(plan => plan.room_water() > 0.0) {
    rows.push(span.cells("Condensed in the rooms", plan => litres_per_hour(plan.room_water())))
  }

  Table { headings: span.headings("Water", "L/h", "L/day"), rows }.text()
}

fn energy_table(span: Span) -> Text {
  Table {
    headings: span.headings("Electricity", "kW", "kWh/day"),
    rows: [
      span.cells("Chiller", plan => plan.chiller_w() / 1000.0),
      span.cells("Fan", plan => plan.fan_w() / 1000.0),
      span.cells("Reheat", plan => plan.reheat_w() / 1000.0),
      span.cells("Total", plan => total_kw(plan)),
    ],
  }.text() + "A day is {span.hours()} hours.\n"
}

fn Span.headings(self, subject: Str, hourly_unit: Str, daily_unit: Str) -> List<Text> {
  match self {
    :moment(_) => [subject, hourly_unit, daily_unit]
    :whole_day(_) => [subject, daily_unit]
  }
}

fn Span.cells(self, name: Str, per_hour: fn(Plan) -> F64) -> List<Text> {
  match self {
    :moment(plan) => [name, amount(per_hour(plan)), amount(per_hour(plan) * F64(@hours()))]
    :whole_day(found) => [name, "{day_total(found, per_hour)}"]
  }
}

fn Span.hours(self) -> Tenths {
  match self {
    :moment(plan) => plan.site.plant.hours_per_day
    :whole_day(found) => found.day.periods.sum(period => Tenths(period.hours))
  }
}

fn Span.any_plan(self, is_wanted: fn(Plan) -> Bool) -> Bool {
  match self {
    :moment(plan) => is_wanted(plan)
    :whole_day(found) => found.plans.any(is_wanted)
  }
}

fn day_total(found: Schedule, per_hour: fn(Plan) -> F64) -> Hundredths {
  var total = 0.0
  for at, period in found.day.periods { total += per_hour(found.plans[at]) * F64(period.hours) }
  Hundredths.units(units.to_whole(100.0 * total))
}

fn total_kw(plan: Plan) -> F64 { plan.electricity_w() / 1000.0 }
