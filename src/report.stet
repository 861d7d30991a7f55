// Turns a plan into the text that the engineer reads.
part day_report, usage_report

import unicode
import ./air { Air }
import ./circuit { Plan }
import ./coil { Row }
import ./comfort { Comfort, Fault, Reading }
import ./day { Period }
import ./fresh_air
import ./schedule { Schedule }
import ./school { School }
import ./units { Airflow, Hundredths, Tenths, to_tenths }

pub data RoomLine {
  name: Text,
  reading: Reading,
  airflow_lps: Airflow,
  fresh_lps: Tenths,
  needed_lps: Tenths,
  reheat_w: F64,
}

pub fn room_lines(plan: Plan) -> List<RoomLine> {
  claim result.size == plan.site.rooms.size
  claim every at, room in plan.state.rooms {
    result[at].reading == Reading.of(room.air)
      and result[at].airflow_lps == plan.airflows[at]
      and identical(result[at].reheat_w, room.reheat_w)
  }

  // No room is shown with less fresh air than its pupils' allowance, or with more than it gets.
  claim every at, room in plan.site.rooms {
    result[at].name == room.name
      and result[at].fresh_lps.units >= room.pupils * plan.site.pupil.fresh_air_lps.units
      and result[at].fresh_lps >= result[at].needed_lps
      and result[at].needed_lps.units
        == room.pupils * plan.site.pupil.fresh_air_lps.units + room.extra_fresh_air_lps.units
      and result[at].fresh_lps.units * 10 <= result[at].airflow_lps * plan.setting.share
  }

  List.filled_by(plan.site.rooms.size, at => RoomLine {
    name: plan.site.rooms[at].name,
    reading: Reading.of(plan.state.rooms[at].air),
    airflow_lps: plan.airflows[at],
    fresh_lps: fresh_air.delivered(plan.airflows[at], plan.setting.share),
    needed_lps: fresh_air.needed(plan.site.pupil, plan.site.rooms[at]),
    reheat_w: plan.state.rooms[at].reheat_w,
  })
}

// Returns the positions of the rooms that are outside their range.
pub fn misses(range: Comfort, lines: [RoomLine]) -> List<Size> {
  claim every at in result { at < lines.size }
  claim result.is_empty() == every line in lines { range.allows(line.reading) }
  claim every at, line in lines {
    result.count(listed => listed == at) == if range.allows(line.reading) { 0 } else { 1 }
  }

  var missed = List<Size>()
  for at, line in lines {
    if not range.faults(line.reading).is_empty() { missed.push(at) }
  }

  missed
}

pub data Report { text: Text, is_comfortable: Bool }

pub fn Report.of(plan: Plan) -> Report {
  claim result.is_comfortable == suits_every_room(plan)

  // The text has each section once and nothing else, so the claims on them are about what's read.
  claim result.text
    == "{supply_line(plan)}\n"
      + "{room_table(room_lines(plan)).text()}\n"
      + "{comfort_list(plan.site.comfort, miss_lines(plan.site.comfort, room_lines(plan)))}\n"
      + "{air_table(plan).text()}\n"
      + "{coil_table(plan.state.cooling.rows).text()}{chilled_water_line(plan)}\n"
      + "{water_table(:moment(plan))}\n"
      + energy_table(:moment(plan))

  lines = room_lines(plan)
  prove every at, line in lines { line.reading == Reading.of(plan.state.rooms[at].air) }
  sections: List<Text> = [
    supply_line(plan),
    room_table(lines).text(),
    comfort_list(plan.site.comfort, miss_lines(plan.site.comfort, lines)),
    air_table(plan).text(),
    coil_table(plan.state.cooling.rows).text() + chilled_water_line(plan),
    water_table(:moment(plan)),
    energy_table(:moment(plan)),
  ]
  Report { text: sections.join("\n"), is_comfortable: misses(plan.site.comfort, lines).is_empty() }
}

pub spec fn suits_every_room(plan: Plan) -> Bool {
  every room in plan.state.rooms { plan.site.comfort.allows(Reading.of(room.air)) }
}

fn supply_line(plan: Plan) -> Text {
  "Supply {plan.airflow()} L/s at {plan.setting.supply_c} °C off the coil, "
    + "with {plan.setting.share}% outdoor air.\n"
}

fn room_table(lines: [RoomLine]) -> Table {
  claim result.rows.size == lines.size
  claim every at, line in lines {
    result.shows(at, "Room", line.name)
      and result.shows(at, "°C", "{line.reading.temperature}")
      and result.shows(at, "RH %", "{line.reading.humidity}")
      and result.shows(at, "Air L/s", "{line.airflow_lps}")
      and result.shows(at, "Fresh L/s", "{line.fresh_lps}")
      and result.shows(at, "Needs L/s", "{line.needed_lps}")
      and result.shows(at, "Reheat W", line.reheat_w.to_fixed(0))
  }

  Table {
    headings: ["Room", "°C", "RH %", "Air L/s", "Fresh L/s", "Needs L/s", "Reheat W"],
    rows: lines.map(line => [
      line.name,
      "{line.reading.temperature}",
      "{line.reading.humidity}",
      "{line.airflow_lps}",
      "{line.fresh_lps}",
      "{line.needed_lps}",
      line.reheat_w.to_fixed(0),
    ]),
  }
}

// Takes a line for each room that misses its range, at a moment or in a day.
fn comfort_list(range: Comfort, listed: [Text]) -> Text {
  claim if listed.is_empty() {
    result == "Every room is within {bounds(range)}.\n"
  } else {
    result.bytes == "Rooms that miss {bounds(range)}:\n".bytes + listed.flat_map(line => line.bytes)
  }

  if listed.is_empty() { return "Every room is within {bounds(range)}.\n" }

  var text = "Rooms that miss {bounds(range)}:\n"
  for line in listed { text.add(line) }
  text
}

fn bounds(range: Comfort) -> Text {
  "{range.min_c} to {range.max_c} °C and "
    + "{range.min_humidity_percent} to {range.max_humidity_percent}% RH"
}

fn miss_lines(range: Comfort, lines: [RoomLine]) -> List<Text> {
  claim result.is_empty() == every line in lines { range.allows(line.reading) }
  claim result == misses(range, lines).map(at => miss_line(range, lines[at]))

  misses(range, lines).map(at => miss_line(range, lines[at]))
}

fn miss_line(range: Comfort, line: RoomLine) -> Text {
  claim result.starts_with("  {line.name}: ")

  "  {line.name}: {in_words(range.faults(line.reading))}\n"
}

fn in_words(faults: [Fault]) -> Text { faults.map(fault => fault.words).join(" and ") }

fn air_table(plan: Plan) -> Table {
  claim result.rows.size == 5
    and result.shows(0, "RH %", "{Reading.of(plan.site.outdoor.air()).humidity}")
    and result.shows(1, "RH %", "{Reading.of(plan.state.returned).humidity}")
    and result.shows(2, "RH %", "{Reading.of(plan.state.mixed.air).humidity}")
    and result.shows(3, "RH %", "{Reading.of(plan.state.cooling.leaving).humidity}")
    and result.shows(4, "RH %", "{Reading.of(plan.state.supply).humidity}")

  Table {
    headings: ["Air", "°C", "RH %", "Dew point °C", "g/kg"],
    rows: [
      air_cells("Outdoors", plan.site.outdoor.air()),
      air_cells("Return", plan.state.returned),
      air_cells("Mixed", plan.state.mixed.air),
      air_cells("Off the coil", plan.state.cooling.leaving),
      air_cells("After the fan", plan.state.supply),
    ],
  }
}

fn air_cells(place: Str, state: Air) -> List<Text> {
  reading = Reading.of(state)
  [
    place,
    "{reading.temperature}",
    "{reading.humidity}",
    "{to_tenths(state.dew_point())}",
    "{to_tenths(state.moisture * 1000.0)}",
  ]
}

fn coil_table(rows: [Row]) -> Table {
  claim result.rows.size == rows.size
  claim every at, row in rows {
    result.shows(at, "Runs", if row.wetness is :dry { "dry" } else { "wet" })
      and result.shows(at, "RH %", "{Reading.of(row.leaving).humidity}")
  }

  Table {
    headings: ["Coil row", "Runs", "Surface °C", "Air out °C", "RH %", "Drains L/h"],
    rows: List.filled_by(rows.size, at => row_cells(at + 1, rows[at])),
  }
}

fn chilled_water_line(plan: Plan) -> Text {
  cooling = plan.state.cooling
  "Its water enters at {to_tenths(cooling.water_in)} °C, leaves at "
    + "{to_tenths(cooling.water_out)} °C and takes away {amount(plan.cooling_w() / 1000.0)} kW.\n"
}

fn row_cells(number: Int, row: Row) -> List<Text> {
  claim result.size == 6 and result[1] == if row.wetness is :dry { "dry" } else { "wet" }

  leaving = Reading.of(row.leaving)
  [
    "{number}",
    match row.wetness {
      :dry => "dry"
      :wet(_) => "wet"
    },
    "{to_tenths(row.surface_temperature)}",
    "{leaving.temperature}",
    "{leaving.humidity}",
    amount(litres_per_hour(row.drained())),
  ]
}

fn litres_per_hour(kg_per_s: F64) -> F64 { kg_per_s * 3600.0 }
fn amount(value: F64) -> Text { value.round_to(2).to_fixed(2) }

data Table { headings: List<Text>, rows: List<List<Text>> }

// Whether this row has this cell under this heading.
spec fn Table.shows(self, row: Int, heading: [u8], cell: [u8]) -> Bool {
  0 <= row < @rows.size
    and @rows[row].size == @headings.size
    and any column, name in @headings { name.bytes == heading and @rows[row][column].bytes == cell }
}

// The first column has names, and the others are aligned as numbers.
fn Table.text(self) -> Text {
  alignments = List.filled_by(@headings.size, at => {
    if at == 0 { unicode.Align.left } else { unicode.Align.right }
  })

  unicode.format_table([@headings] + @rows, alignments)
}
