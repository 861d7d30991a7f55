// The report of a whole day.
part of report

pub fn Report.of_day(found: Schedule) -> Report {
  claim result.is_comfortable == suits_every_period(found)

  // The text has each section once and nothing else, so the claims on them are about what's read.
  claim result.text
    == "{control_line(found)}{reset_line(found)}\n"
      + "{period_table(found).text()}\n"
      + "{comfort_list(found.day.site.comfort, day_miss_lines(found))}\n"
      + "{water_table(:whole_day(found))}\n"
      + energy_table(:whole_day(found))
      + period_sections(found)

  sections: List<Text> = [
    control_line(found) + reset_line(found),
    period_table(found).text(),
    comfort_list(found.day.site.comfort, day_miss_lines(found)),
    water_table(:whole_day(found)),
    energy_table(:whole_day(found)) + period_sections(found),
  ]
  Report { text: sections.join("\n"), is_comfortable: day_misses(found).is_empty() }
}

pub spec fn suits_every_period(found: Schedule) -> Bool {
  every plan in found.plans { suits_every_room(plan) }
}

fn control_line(found: Schedule) -> Text {
  match found.supply {
    :hold_best(held_c, _) | :hold(held_c) =>
      "Hold the supply at {held_c} °C off the coil all day.\n"
    :reset => "Reset the supply for each period.\n"
  }
}

// Returns the line that says what --reset would gain, or nothing if that isn't enough to mention.
fn reset_line(found: Schedule) -> Text {
  claim if found.if_reset() is some(reset) {
    result == comparison(Totals.of(reset), Totals.of(found))
  } else {
    result == ""
  }

  reset = found.if_reset() else return ""
  comparison(Totals.of(reset), Totals.of(found))
}

// A day's totals, as its report prints them.
data Totals { room_hours_missed: Tenths, kwh: Hundredths }

fn Totals.of(found: Schedule) -> Totals {
  Totals {
    room_hours_missed: day_misses(found).sum(room => hours_missed(found, room)),
    kwh: day_total(found, plan => total_kw(plan)),
  }
}

fn comparison(reset: Totals, held: Totals) -> Text {
  claim result.is_empty()
    == (reset.room_hours_missed >= held.room_hours_missed
      and 10 * reset.kwh.units >= 9 * held.kwh.units)

  misses_less = reset.room_hours_missed < held.room_hours_missed
  saves_much = reset.kwh * 10 < held.kwh * 9
  if not (misses_less or saves_much) { return "" }

  "With --reset: {reset.room_hours_missed} room-hours missed rather than "
    + "{held.room_hours_missed}, and {reset.kwh} kWh rather than {held.kwh}.\n"
}

fn period_table(found: Schedule) -> Table {
  Table {
    headings: [
      "Period", "Hours", "Supply °C", "Outdoor air %", "Air L/s", "Drains L/h", "Reheat W",
      "Total kW",
    ],
    rows: List.filled_by(found.plans.size, at => {
      plan = found.plans[at]
      [
        found.day.periods[at].name,
        "{found.day.periods[at].hours}",
        "{plan.setting.supply_c}",
        "{plan.setting.share}",
        "{plan.airflow()}",
        amount(litres_per_hour(plan.coil_water())),
        plan.reheat_w().to_fixed(0),
        amount(total_kw(plan)),
      ]
    }),
  }
}

fn day_miss_lines(found: Schedule) -> List<Text> {
  claim result.is_empty() == suits_every_period(found)
  claim result == day_misses(found).map(room => day_miss_line(found, room))

  day_misses(found).map(room => day_miss_line(found, room))
}

// Returns the positions of the rooms that are outside their range in any period.
fn day_misses(found: Schedule) -> List<Size> {
  claim every room in result { room < found.day.site.rooms.size }
  claim result.is_empty() == suits_every_period(found)
  claim every room in 0..found.day.site.rooms.size {
    result.has(room) == not is_suited_all_day(found, room)
  }

  // They're in the school's order, and none comes twice.
  claim every later in 0..result.size {
    every earlier in 0..later { result[earlier] < result[later] }
  }

  var missed = List<Size>()
  for room in 0..found.day.site.rooms.size {
    invariant every listed in missed { listed < room }
    invariant every done in 0..room { missed.has(done) == not is_suited_all_day(found, done) }

    if ever_misses(found, room) { missed.push(room) }
  }

  proof by_room_or_by_period(found)
  missed
}

proof fn by_room_or_by_period(found: Schedule) {
  claim suits_every_period(found)
    == every room in 0..found.day.site.rooms.size { is_suited_all_day(found, room) }

  prove every at, plan in found.plans {
    plan.state.rooms.size == found.day.periods[at].open_rooms.size
      and plan.site.comfort == found.day.site.comfort
  }

  prove every at, plan in found.plans {
    every place, room in found.day.periods[at].open_rooms {
      if is_suited_all_day(found, room) {
        plan.site.comfort.allows(Reading.of(plan.state.rooms[place].air))
      }
    }
  }
}

fn ever_misses(found: Schedule, room: Size) -> Bool {
  proved require room < found.day.site.rooms.size
  claim result == not is_suited_all_day(found, room)

  for at in 0..found.plans.size {
    if not faults_of(found, at, room).is_empty() { return true }
  }

  false
}

spec fn is_suited_all_day(found: Schedule, room: Int) -> Bool {
  every at in 0..found.plans.size { is_suited_in(found, at, room) }
}

// A room has no comfort range while it's shut.
spec fn is_suited_in(found: Schedule, period: Int, room: Int) -> Bool {
  0 <= period < found.plans.size and every place, open in found.day.periods[period].open_rooms {
    if open == room {
      found.plans[period].state.rooms.get(place) is some(state)
        and found.day.site.comfort.allows(Reading.of(state.air))
    }
  }
}

// `room` is a position in the whole school.
fn faults_of(found: Schedule, period: Size, room: Size) -> List<Fault> {
  proved require period < found.plans.size
  claim result.is_empty() == is_suited_in(found, period, room)

  place = found.day.periods[period].open_rooms.find(room) else return []
  plan = found.plans[period]
  plan.site.comfort.faults(Reading.of(plan.state.rooms[place].air))
}

fn day_miss_line(found: Schedule, room: Size) -> Text {
  claim result.starts_with("  {found.day.site.rooms[room].name}: ")

  var phrases = List<Text>()
  for at, period in found.day.periods {
    faults = faults_of(found, at, room)
    if not faults.is_empty() { phrases.push("{in_words(faults)} in {period.name}") }
  }

  "  {found.day.site.rooms[room].name}: {phrases.join("; ")} ({hours_missed(found, room)} hours)\n"
}

fn hours_missed(found: Schedule, room: Size) -> Tenths {
  var hours = Tenths(0)
  for at, period in found.day.periods {
    if not faults_of(found, at, room).is_empty() { hours += period.hours }
  }

  hours
}

fn period_sections(found: Schedule) -> Text {
  claim result.bytes == range_list(0, found.plans.size).flat_map(at => {
    period_section(found.day.site, found.day.periods[at], found.plans[at]).bytes
  })

  var text = ""
  for at, plan in found.plans {
    text.add(period_section(found.day.site, found.day.periods[at], plan))
  }

  text
}

fn period_section(whole: School, period: Period, plan: Plan) -> Text {
  // These are a single moment's tables, with their claims on fresh air, saturation and coil rows.
  claim result
    == "\n== {period.name} ==\n{supply_line(plan)}\n"
      + "{room_table(room_lines(plan)).text()}{shut_line(whole, period)}\n"
      + "{air_table(plan).text()}\n"
      + "{coil_table(plan.state.cooling.rows).text()}{chilled_water_line(plan)}"

  sections: List<Text> = [
    "\n== {period.name} ==",
    supply_line(plan),
    room_table(room_lines(plan)).text() + shut_line(whole, period),
    air_table(plan).text(),
    coil_table(plan.state.cooling.rows).text() + chilled_water_line(plan),
  ]
  sections.join("\n")
}

fn shut_line(whole: School, period: Period) -> Text {
  var names = List<Text>()
  for at, room in whole.rooms {
    if not period.open_rooms.has(at) { names.push(room.name) }
  }

  if names.is_empty() { "" } else { "Shut: {names.join(", ")}\n" }
}
