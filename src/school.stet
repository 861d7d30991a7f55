// What the engineer enters. README.md describes each field.
import json { Json }
import unicode
import ./air { Air }
import ./coil { Coil }
import ./comfort { Comfort }
import ./units { Airflow, Celsius, Hundredths, Percent, Tenths, Watts }

pub data School is Json {
  outdoor: Outdoor,
  pupil: Pupil,
  comfort: Comfort = Comfort {},
  coil: Coil,
  plant: Plant = Plant {},
  rooms: Rooms,
  periods: PeriodEntries? = none,
}

pub data Outdoor is Json { temperature_c: Celsius, humidity_percent: OutdoorHumidity }

pub fn Outdoor.air(self) -> Air {
  Air.at_humidity(F64(@temperature_c), F64(@humidity_percent) / 100.0)
}

// Air with no moisture at all has no dew point to report.
pub type OutdoorHumidity = Percent where it > 0, "must be above 0"

// What each pupil needs and gives off.
pub data Pupil is Json {
  fresh_air_lps: PerPupil,
  heat_w: PerPupil = 60,
  moisture_g_per_h: PerPupil = 55,
}

pub type PerPupil = Tenths where 0 <= it <= 1000

pub data Plant is Json {
  chiller_cop: ChillerCop = 5,  // the heat removed for each unit of electricity
  fan_w_per_lps: FanPower = 1.2,
  hours_per_day: Hours = 8,
}

pub type ChillerCop = Hundredths where 1 <= it <= 20
pub type FanPower = Hundredths where 0 <= it <= 10
pub type Hours = Tenths where 0 <= it <= 24

pub data Room is Json {
  name: Name,
  pupils: Pupils,
  max_airflow_lps: Airflow,
  heat_w: Watts = 0,  // from the sun, lights and equipment
  walls_w_per_k: Conductance = 0,
  leak_lps: ExtraAir = 0,  // outdoor air that gets in without crossing the coil
  extra_fresh_air_lps: ExtraAir = 0,
  max_reheat_w: Watts? = none,  // none is a reheater of any size
}

pub type Pupils = Int where 0 <= it <= 10_000
pub type Conductance = Int where 0 <= it <= 100_000
pub type ExtraAir = Tenths where 0 <= it <= 100_000

pub type Name = Text where is_name(it), "must be printable, and not blank"
pub type Rooms = List<Room> where not it.is_empty(), "must have at least one room"

fn is_name(name: Str) -> Bool {
  not name_key(name).is_empty() and not name.chars.any(c => c.is_unsafe_to_print())
}

// Names are the same if their keys are. Invisible characters go first, since one can hide a space
// from trimming, or part a letter from its accent.
pub fn name_key(name: Str) -> Text {
  var visible = ""
  for c in name.chars {
    if not unicode.is_default_ignorable(c) { visible.push_char(c) }
  }

  unicode.name_key(visible)
}

// A part of the day. What it leaves out comes from the school.
pub data PeriodEntry is Json {
  name: Name,
  hours: PeriodHours,
  outdoor: Outdoor? = none,
  rooms: List<RoomChange> = [],
}

pub spec fn PeriodEntry.lists_no_room_twice(self) -> Bool {
  every later in 0..@rooms.size {
    every earlier in 0..later {
      name_key(@rooms[earlier].name) != name_key(@rooms[later].name)
    }
  }
}

pub data RoomChange is Json {
  name: Name,
  pupils: Pupils? = none,
  heat_w: Watts? = none,
  leak_lps: ExtraAir? = none,
  shut: Bool = false,
}

pub type PeriodHours = Tenths where 0 < it <= 24, "must be above 0, and at most 24"

pub type PeriodEntries = List<PeriodEntry>
  where 1 <= it.size <= 48, "must have 1 to 48 periods",
    it.sum(period => period.hours.units) <= 240, "must add up to at most 24 hours"

pub type NameError =
  | repeated_room(name: Text)
  | repeated_period(name: Text)
  | unknown_room(period: Text, room: Text)
  | repeated_change(period: Text, room: Text)

pub NameError is Shown {
  fn text(self) -> Text {
    match self {
      :repeated_room(name) => "two rooms are named {name}"
      :repeated_period(name) => "two periods are named {name}"
      :unknown_room(period, room) => "in {period}, the school has no room named {room}"
      :repeated_change(period, room) => "in {period}, {room} is listed twice"
    }
  }
}

pub fn read(source: [u8]) -> School {
  claim if succeeds and result.periods is some(periods) {
    every period in periods { period.lists_no_room_twice() }
  }

  school = json.decode_strict<School>(source)
  var names = Set<Text>()
  for room in school.rooms {
    if not names.add(name_key(room.name)) { fail NameError.repeated_room(room.name) }
  }

  if school.periods is some(periods) { check_names(periods, names) }
  school
}

fn check_names(periods: [PeriodEntry], room_keys: Set<Text>) {
  claim if succeeds {
    every period in periods { period.lists_no_room_twice() }
  }

  var names = Set<Text>()
  for period in periods {
    if not names.add(name_key(period.name)) { fail NameError.repeated_period(period.name) }

    var changed = Set<Text>()
    for change in period.rooms {
      key = name_key(change.name)
      if not room_keys.has(key) { fail NameError.unknown_room(period.name, change.name) }
      if not changed.add(key) { fail NameError.repeated_change(period.name, change.name) }
    }
  }
}
