// Schools for the tests of several modules.
import ./coil { Coil }
import ./school { Outdoor, Pupil, Room, RoomChange, School }
import ./units
import ./zone { Zone }

pub fn classroom(name: Str, heat_w: units.Watts) -> Room {
  Room { name, pupils: 30, heat_w, max_airflow_lps: 800 }
}

// A humid afternoon, with a coil that's big enough for two or three rooms.
pub fn school_of(rooms: school.Rooms) -> School {
  School {
    outdoor: Outdoor { temperature_c: 31, humidity_percent: 75 },
    pupil: Pupil { fresh_air_lps: 8 },
    coil: Coil { rows: 8, face_area_m2: 0.8, water_lps: 2.5 },
    rooms,
  }
}

pub fn zone_of(room: Room) -> Zone { Zone(school_of([room]), room) }

pub fn shut(name: Str) -> RoomChange { RoomChange { name, pupils: 0, shut: true } }
