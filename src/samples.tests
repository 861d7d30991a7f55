// Schools, grids and drawn values for the tests of several modules.
import ./coil { Coil }
import ./fresh_air { Share }
import ./school { Outdoor, Pupil, Room, RoomChange, School }
import ./search { Grid }
import ./units { Celsius, Tenths }
import ./zone { Zone }

pub type Rows = Int where 3 <= it <= 8
pub type Heat = Int where 0 <= it <= 3000
pub type DampSupply = Tenths where 18 <= it <= 19.5

pub fn classroom(name: Str, heat_w: units.Watts) -> Room {
  Room { name, pupils: 30, heat_w, max_airflow_lps: 800 }
}

// A humid afternoon, with a coil that's big enough for two or three rooms.
pub fn school_of(rooms: school.Rooms) -> School {
  School {
    outdoor: Outdoor { temperature_c: 31, humidity_percent: 75 },
    pupil: Pupil { fresh_air_lps: 8 },
    coil: Coil { rows: 8, face_area_m2: 0.8, water_lps: 2.5 },
    rooms,
  }
}

pub fn two_rooms() -> School {
  school_of([classroom("Sunny", 5000), classroom("Shaded", 500)])
}

pub fn zone_of(room: Room) -> Zone { Zone(school_of([room]), room) }

pub fn shut(name: Str) -> RoomChange { RoomChange { name, pupils: 0, shut: true } }

// A whole degree and ten points of share apart, to keep the tests quick.
pub fn coarse_grid() -> Grid {
  Grid {
    supplies: List.filled_by(14, at => Celsius(10 + at)),
    shares: List.filled_by(10, at => Share(10 * at + 10)),
  }
}

// Returns the JSON with another value for the one field that has this name. The old value can't
// have a comma or a brace in it.
pub fn with_field(source: Str, field: Str, value: Str) -> Text {
  key = "\"{field}\": "
  if source.count(key) != 1 { panic("just one field has that name") }
  (before, some(rest)) = source.cut_text(key) else panic("the field is there")
  end = rest.bytes.find_where(byte => byte is ',' | '}') else panic("the value ends")
  "{before}{key}{value}{rest[end..]}"
}
