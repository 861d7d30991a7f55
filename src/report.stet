// Turns a plan into the text that the engineer reads.
import unicode
import ./air { Air }
import ./circuit { Plan }
import ./coil { Row }
import ./comfort { Comfort, Reading }
import ./fresh_air
import ./units { Airflow, Tenths, to_tenths }

pub data RoomLine {
  name: Text,
  reading: Reading,
  airflow_lps: Airflow,
  fresh_lps: Tenths,
  needed_lps: Tenths,
  reheat_w: F64,
}

pub fn room_lines(plan: Plan) -> List<RoomLine> {
  claim result.size == plan.site.rooms.size
  claim every at, room in plan.state.rooms {
    result[at].reading == Reading.of(room.air) and result[at].airflow_lps == plan.airflows[at]
  }

  // No room is shown with less fresh air than its pupils' allowance, or with more than it gets.
  claim every at, room in plan.site.rooms {
    result[at].name == room.name
      and result[at].fresh_lps.units >= room.pupils * plan.site.pupil.fresh_air_lps.units
      and result[at].fresh_lps >= result[at].needed_lps
      and result[at].fresh_lps.units * 10 <= result[at].airflow_lps * plan.setting.share
  }

  List.filled_by(plan.site.rooms.size, at => RoomLine {
    name: plan.site.rooms[at].name,
    reading: Reading.of(plan.state.rooms[at].air),
    airflow_lps: plan.airflows[at],
    fresh_lps: fresh_air.delivered(plan.airflows[at], plan.setting.share),
    needed_lps: fresh_air.needed(plan.site.pupil, plan.site.rooms[at]),
    reheat_w: plan.state.rooms[at].reheat_w,
  })
}

// Returns the positions of the rooms that are outside their range.
pub fn misses(range: Comfort, lines: [RoomLine]) -> List<Size> {
  claim every at in result { at < lines.size }
  claim every at, line in lines {
    result.count(listed => listed == at) == if range.allows(line.reading) { 0 } else { 1 }
  }

  var missed = List<Size>()
  for at, line in lines {
    if not range.faults(line.reading).is_empty() { missed.push(at) }
  }

  missed
}

pub data Report { text: Text, is_comfortable: Bool }

pub fn Report.of(plan: Plan) -> Report {
  lines = room_lines(plan)
  missed = misses(plan.site.comfort, lines)
  sections: List<Text> = [
    "Supply {plan.airflow()} L/s at {plan.setting.supply_c} °C off the coil, "
      + "with {plan.setting.share}% outdoor air.\n",
    room_table(lines),
    comfort_list(plan.site.comfort, lines, missed),
    air_table(plan),
    coil_table(plan),
    water_table(plan),
    energy_table(plan),
  ]
  Report { text: sections.join("\n"), is_comfortable: missed.is_empty() }
}

fn room_table(lines: [RoomLine]) -> Text {
  table_of(
    ["Room", "°C", "RH %", "Air L/s", "Fresh L/s", "Needs L/s", "Reheat W"],
    lines.map(line => [
      line.name,
      "{line.reading.temperature}",
      "{line.reading.humidity}",
      "{line.airflow_lps}",
      "{line.fresh_lps}",
      "{line.needed_lps}",
      line.reheat_w.to_fixed(0),
    ]),
  )
}

fn comfort_list(range: Comfort, lines: [RoomLine], missed: [Size]) -> Text {
  bounds = "{range.min_c} to {range.max_c} °C and "
    + "{range.min_humidity_percent} to {range.max_humidity_percent}% RH"
  if missed.is_empty() { return "Every room is within {bounds}.\n" }

  var text = "Rooms that miss {bounds}:\n"
  for at in missed {
    faults = range.faults(lines[at].reading).map(fault => fault.words)
    text.add("  {lines[at].name}: {faults.join(" and ")}\n")
  }

  text
}

fn air_table(plan: Plan) -> Text {
  table_of(
    ["Air", "°C", "RH %", "Dew point °C", "g/kg"],
    [
      air_cells("Outdoors", plan.site.outdoor.air()),
      air_cells("Return", plan.state.returned),
      air_cells("Mixed", plan.state.mixed.air),
      air_cells("Off the coil", plan.state.cooling.leaving),
      air_cells("After the fan", plan.state.supply),
    ],
  )
}

fn air_cells(place: Str, state: Air) -> List<Text> {
  reading = Reading.of(state)
  [
    place,
    "{reading.temperature}",
    "{reading.humidity}",
    "{to_tenths(state.dew_point())}",
    "{to_tenths(state.moisture * 1000.0)}",
  ]
}

fn coil_table(plan: Plan) -> Text {
  cooling = plan.state.cooling
  rows = List.filled_by(cooling.rows.size, at => row_cells(at + 1, cooling.rows[at]))
  table_of(["Coil row", "Runs", "Surface °C", "Air out °C", "RH %", "Drains L/h"], rows)
    + "Its water enters at {to_tenths(cooling.water_in)} °C, leaves at "
    + "{to_tenths(cooling.water_out)} °C and takes away {amount(plan.cooling_w() / 1000.0)} kW.\n"
}

fn row_cells(number: Int, row: Row) -> List<Text> {
  claim result.size == 6 and result[1] == if row.wetness is :dry { "dry" } else { "wet" }

  leaving = Reading.of(row.leaving)
  [
    "{number}",
    match row.wetness {
      :dry => "dry"
      :wet(_) => "wet"
    },
    "{to_tenths(row.surface_temperature)}",
    "{leaving.temperature}",
    "{leaving.humidity}",
    amount(litres_per_hour(row.drained())),
  ]
}

// Water only condenses in the mixing box or a room if its air is saturated, which is rare.
fn water_table(plan: Plan) -> Text {
  var rows: List<List<Text>> = [
    rate_cells(plan, "Drained from the coil", litres_per_hour(plan.coil_water())),
  ]
  if plan.fog_water() > 0.0 {
    rows.push(rate_cells(plan, "Drained from the mixing box", litres_per_hour(plan.fog_water())))
  }

  if plan.room_water() > 0.0 {
    rows.push(rate_cells(plan, "Condensed in the rooms", litres_per_hour(plan.room_water())))
  }

  table_of(["Water", "L/h", "L/day"], rows)
}

fn energy_table(plan: Plan) -> Text {
  table_of(
    ["Electricity", "kW", "kWh/day"],
    [
      rate_cells(plan, "Chiller", plan.chiller_w() / 1000.0),
      rate_cells(plan, "Fan", plan.fan_w() / 1000.0),
      rate_cells(plan, "Reheat", plan.reheat_w() / 1000.0),
      rate_cells(plan, "Total", plan.electricity_w() / 1000.0),
    ],
  ) + "A day is {plan.site.plant.hours_per_day} hours.\n"
}

fn rate_cells(plan: Plan, name: Str, per_hour: F64) -> List<Text> {
  [name, amount(per_hour), amount(per_hour * F64(plan.site.plant.hours_per_day))]
}

fn litres_per_hour(kg_per_s: F64) -> F64 { kg_per_s * 3600.0 }
fn amount(value: F64) -> Text { value.round_to(2).to_fixed(2) }

// The first column has names, and the others are aligned as numbers.
fn table_of(headings: List<Text>, rows: List<List<Text>>) -> Text {
  alignments = List.filled_by(headings.size, at => {
    if at == 0 { unicode.Align.left } else { unicode.Align.right }
  })

  unicode.format_table([headings] + rows, alignments)
}
