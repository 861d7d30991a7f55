// The rooms share one mix of outdoor and return air, so a room's fresh air is the outdoor share of
// its airflow. Leaks, and fresh air that other rooms left unused, don't count.
import ./school { Pupil, Room }
import ./units { Airflow, Tenths }

// The percentage of the supply that's outdoor air.
pub type Share = Int where 1 <= it <= 100

// Both sides are in hundredths of a litre a second, so nothing is rounded.
pub spec fn is_enough(pupil: Pupil, room: Room, airflow: Int, share: Int) -> Bool {
  airflow * share >= 10 * (room.pupils * pupil.fresh_air_lps.units + room.extra_fresh_air_lps.units)
}

pub fn needed(pupil: Pupil, room: Room) -> Tenths {
  Tenths(pupil.fresh_air_lps) * room.pupils + room.extra_fresh_air_lps
}

// This rounds down, so that it never promises air that the room doesn't get.
pub fn delivered(airflow: Airflow, share: Share) -> Tenths { Tenths.units(airflow * share / 10) }

// Returns the least airflow that gives the room its fresh air, or none if its duct is too small.
pub fn least_airflow(pupil: Pupil, room: Room, share: Share) -> Airflow? {
  claim (result is not none) == is_enough(pupil, room, room.max_airflow_lps, share)
  claim if result is some(airflow) {
    airflow <= room.max_airflow_lps and is_enough(pupil, room, airflow, share)
  }

  claim if result is some(airflow) {
    airflow == 1 or not is_enough(pupil, room, airflow - 1, share)
  }

  // Even an empty room gets a trickle of air, or nothing would settle its humidity.
  least = max((10 * needed(pupil, room).units).ceil_div(share), 1)
  if least <= room.max_airflow_lps { least } else { none }
}

test "the least airflow rounds up, and stops at the duct's size" {
  pupil = Pupil { fresh_air_lps: 7.5 }
  room = Room { name: "1A", pupils: 31, extra_fresh_air_lps: 20, max_airflow_lps: 900 }
  expect needed(pupil, room) == 252.5
  expect least_airflow(pupil, room, 100) == 253
  expect least_airflow(pupil, room, 29) == 871
  expect delivered(871, 29) == 252.5
  expect least_airflow(pupil, room, 28) is none
  expect least_airflow(pupil, Room { name: "Store", pupils: 0, max_airflow_lps: 50 }, 1) == 1
}
