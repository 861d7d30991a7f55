// Reads figures back from a report's text, as the engineer would.
import ./units { Hundredths, Tenths }

pub fn number(cell: Str) -> F64 { cell.to_float() else panic("the cell holds a number") }

// Returns the numbers on the line that starts with this label.
pub fn figures(text: Str, label: Str) -> List<F64> {
  lines = text.lines()
  line = lines.first_where(line => line.starts_with(label)) else panic("the label is printed")
  line.trim_prefix(label).words().map(word => number(word))
}

// Returns the cells of a table's rows. Only the first cell of a row can have spaces in it.
pub fn rows_of(lines: [Str], columns: Int) -> List<List<Text>> {
  lines.map(line => {
    words = line.words().map(word => "{word}")
    name_size = words.size - (columns - 1)
    [words[..name_size].join(" ")] + words[name_size..]
  })
}

// Returns a day's room-hours missed, added up from its list of misses, and its kWh.
pub fn day_totals(text: Str) -> (Tenths, Hundredths) {
  var room_hours = 0.0
  for line in text.lines() {
    if line.strip_suffix(" hours)") is some(start) and start.cut_last('(').1 is some(hours) {
      room_hours += number(hours)
    }
  }

  kwh = figures(text, "Total ")[0]
  (units.to_tenths(room_hours), Hundredths.units(units.to_whole(100.0 * kwh)))
}
