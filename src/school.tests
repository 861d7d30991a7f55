import ./samples { with_field }

const smallest = `
  {
    "outdoor": {"temperature_c": 31, "humidity_percent": 75},
    "pupil": {"fresh_air_lps": 7.5},
    "coil": {"rows": 6, "face_area_m2": 0.5, "water_lps": 1},
    "rooms": [{"name": "1A", "pupils": 30, "max_airflow_lps": 900}]
  }
  `

// Returns the message that this file is refused with.
fn refusal(source: Str) -> Text {
  _ = read(source) catch e { return "{e}" }
  "accepted"
}

// These return the message for the smallest school, with one thing changed or added.

fn field_refusal(field: Str, value: Str) -> Text { refusal(with_field(smallest, field, value)) }

fn name_refusal(name: Str) -> Text { field_refusal("name", "\"{name}\"") }

fn added_refusal(field: Str, before: Str) -> Text {
  refusal(smallest.replace("\"{before}\": ", "{field}, \"{before}\": "))
}

fn second_room_refusal(name: Str) -> Text {
  room = `{"pupils": 1, "max_airflow_lps": 90, "name": "` + name + `"}`
  refusal(smallest.replace("}]", "}, {room}]"))
}

fn periods_refusal(periods: Str) -> Text {
  refusal(smallest.replace("}]", `}], "periods": [` + periods + "]"))
}

fn changes_refusal(changes: Str) -> Text {
  periods_refusal(`{"name": "Rain", "hours": 1, "rooms": [` + changes + "]}")
}

// The school's own fields.

test "fields that are left out take their defaults" {
  school = read(smallest)
  expect school.pupil == Pupil { fresh_air_lps: 7.5, heat_w: 60, moisture_g_per_h: 55 }
  expect school.comfort.max_humidity_percent == 65
  expect school.rooms[0].max_reheat_w is none
}

test "a number that's out of range is refused, with its place" {
  expect field_refusal("humidity_percent", "100.1")
    == `"outdoor.humidity_percent": must be 0 to 100`
  expect field_refusal("humidity_percent", "0") == `"outdoor.humidity_percent": must be above 0`
  expect field_refusal("rows", "0") == `"coil.rows": must be 1 to 12`
  expect field_refusal("pupils", "-1") == `"rooms[0].pupils": must be 0 to 10000`
}

test "an allowance isn't rounded, and a misspelled field isn't skipped" {
  expect field_refusal("fresh_air_lps", "7.55")
    .starts_with(`"pupil.fresh_air_lps": must have at most 1 digit`)
  expect added_refusal(`"heat": 5`, before: "max_airflow_lps").ends_with("Did you mean heat_w?")
}

test "a comfort range can't be backward" {
  expect added_refusal(`"comfort": {"min_c": 27}`, before: "coil")
    == `"comfort": min_c is above max_c`
  expect added_refusal(`"comfort": {"max_humidity_percent": 40}`, before: "coil")
    == `"comfort": min_humidity_percent isn't below max_humidity_percent`
}

// Periods.

fn half_hours(count: Int) -> Text {
  List.filled_by(count, at => `{"hours": 0.5, "name": "P` + "{at}" + `"}`).join(", ")
}

test "a day has 1 to 48 periods" {
  expect periods_refusal(half_hours(each(1, 48))) == "accepted"
  expect periods_refusal(half_hours(each(0, 49))) == `"periods": must have 1 to 48 periods`
}

// The rest of the day takes 23.9 hours.
fn dawn_refusal(hours: Str) -> Text {
  periods_refusal(`{"name": "Dawn", "hours": ` + hours + `}, {"name": "Rest", "hours": 23.9}`)
}

test "hours are tenths above 0, and add up to at most 24" {
  expect dawn_refusal("0.1") == "accepted"
  expect dawn_refusal("0.2") == `"periods": must add up to at most 24 hours`
  expect dawn_refusal(each("0", "-1", "24.1"))
    == `"periods[0].hours": must be above 0, and at most 24`
  expect dawn_refusal("0.05").contains("must have at most 1 digit")
}

test "a period's outdoors is given whole" {
  message = periods_refusal(`{"name": "Rain", "hours": 1, "outdoor": {"temperature_c": 25}}`)
  expect message.contains("periods[0].outdoor") and message.contains("humidity_percent")
}

test "a period can change each of the school's rooms once" {
  expect changes_refusal(each("", `{"name": " 1a "}`)) == "accepted"
  expect changes_refusal(`{"name": "Gym"}`) == "in Rain, the school has no room named Gym"
  expect changes_refusal(`{"name": "1A", "pupils": 1}, {"name": "1a", "heat_w": 5}`)
    == "in Rain, 1a is listed twice"
}

test "a period can't change a room's duct, or go outside a field's range" {
  expect changes_refusal(`{"name": "1A", "max_airflow_lps": 5}`).ends_with("isn't allowed here")
  expect changes_refusal(`{"name": "1A", "pupils": -1}`)
    == `"periods[0].rooms[0].pupils": must be 0 to 10000`
}

test "shut is true or false, and only a period's rooms take it" {
  expect changes_refusal(`{"name": "1A", "shut": ` + each("true", "false") + "}") == "accepted"
  expect changes_refusal(`{"name": "1A", "shut": ` + each(`"yes"`, "1", "null") + "}")
    .starts_with(`"periods[0].rooms[0].shut": `)
  expect added_refusal(`"shut": ` + each("true", "false"), before: "max_airflow_lps")
    .contains("isn't allowed here")
}

// Names.

test "there's at least one room, and each has a name of its own" {
  expect refusal(smallest.replace(`{"name": "1A", "pupils": 30, "max_airflow_lps": 900}`, ""))
    == `"rooms": must have at least one room`
  expect name_refusal(each(" ", `1\nA`)) == `"rooms[0].name": must be printable, and not blank`
  expect second_room_refusal("1a") == "two rooms are named 1a"
}

fn second_period_refusal(name: Str) -> Text {
  periods_refusal(`{"name": "Rain", "hours": 1}, {"hours": 1, "name": "` + name + `"}`)
}

test "periods are named as rooms are" {
  expect second_period_refusal("1A") == "accepted"
  expect second_period_refusal("rain ") == "two periods are named rain "
  expect second_period_refusal(each(" ", `1\nA`))
    == `"periods[1].name": must be printable, and not blank`
}

test "a zero-width space doesn't make a name different, or stop it from being blank" {
  expect second_room_refusal(`1A\u200b`) == "two rooms are named 1A\u{200b}"
  expect name_refusal(each(`\u200b`, `\u200b \u2060`))
    == `"rooms[0].name": must be printable, and not blank`
}

// Some from each of Unicode's ranges of default-ignorable characters, apart from the marks of
// direction, which no name may have.
const invisibles = "\u{ad}\u{34f}\u{115f}\u{1160}\u{17b4}\u{180b}\u{180e}\u{200b}\u{200c}\u{200d}"
  + "\u{2060}\u{2064}\u{3164}\u{fe00}\u{fe0f}\u{feff}\u{ffa0}\u{fff0}\u{1bca0}\u{1d173}\u{e0001}"
  + "\u{e0100}\u{e0fff}"

// The accent is a character of its own, so that one can come between it and its letter.
const cafe: List<Text> = ["", " ", "C", "af", "e", "\u{301}", " ", "1", " "]

test "invisible characters never change whether names match or are blank" (picks: [u8; 9]) {
  chars = invisibles.char_list()
  marks = picks.map(pick => "{chars[Int(pick) % chars.size]}")
  for at in 0..cafe.size {
    marked = cafe[..at + 1].join("") + marks[at] + cafe[at + 1..].join("")
    named = with_field(smallest, "name", "\"{marked}\"")
    expect read(named).rooms[0].name == marked

    room = `{"name": "café 1", "pupils": 1, "max_airflow_lps": 90}`
    expect read(named.replace("}]", "}, {room}]")) fails NameError.repeated_room("café 1")

    periods = `{"name": "café 1", "hours": 1}, {"hours": 1, "name": "` + marked + `"}`
    expect periods_refusal(periods) == "two periods are named {marked}"

    change = `}], "periods": [{"name": "Rain", "hours": 1, "rooms": [{"name": "café 1"}]}]`
    expect read(named.replace("}]", change)) succeeds

    twice = change.replace(`1"}`, `1"}, {"name": "` + marked + `"}`)
    expect read(named.replace("}]", twice)) fails NameError.repeated_change("Rain", marked)
  }

  blank = marks.join(" ")
  expect name_refusal(blank) == `"rooms[0].name": must be printable, and not blank`
  expect periods_refusal(`{"hours": 1, "name": "` + blank + `"}`)
    == `"periods[0].name": must be printable, and not blank`
}

test "other look-alikes are different names" {
  // These have a Cyrillic A, a full-width A and a no-break space.
  other = each("1\u{410}", "1\u{ff21}", "1\u{a0}A")
  expect second_room_refusal(other) == "accepted"
}
