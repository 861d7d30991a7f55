// A school day, in which each period is a school of its own.
import ./school { PeriodEntries, PeriodEntry, PeriodHours, Room, RoomChange, School, name_key }
import ./search { Grid }
import ./units { Celsius }

// `site` is the school as it is during this period, without the rooms that are shut. `open_rooms`
// has the position that each of its rooms has in the whole school.
pub data Period { name: Text, hours: PeriodHours, site: School, open_rooms: List<Size> }

pub type Day { pub readonly site: read School, pub readonly periods: List<Period> }
  claim not @periods.is_empty()
  claim every period in @periods {
    period.has_rooms_of(@site)
      and period.site.comfort == @site.comfort
      and period.site.coil == @site.coil
  }

// Each of the period's rooms is one of the school's. They're in its order, and none comes twice.
pub spec fn Period.has_rooms_of(self, whole: School) -> Bool {
  @open_rooms.size == @site.rooms.size
    and (every at, room in @open_rooms {
      room < whole.rooms.size and @site.rooms[at].name == whole.rooms[room].name
    })
    and every later in 0..@open_rooms.size {
      every earlier in 0..later { @open_rooms[earlier] < @open_rooms[later] }
    }
}

pub type ShutError = every_room(period: Text) | has_pupils(period: Text, room: Text)

pub ShutError is Shown {
  fn text(self) -> Text {
    match self {
      :every_room(period) => "in {period}, every room is shut"
      :has_pupils(period, room) =>
        "in {period}, {room} is shut but its pupils need fresh air: set its pupils to 0 or open it"
    }
  }
}

pub fn Day.new(site: School, entries: PeriodEntries) -> Day {
  from site
  proved require every entry in entries { entry.lists_no_room_twice() }
  claim succeeds == every entry in entries { Period(site, entry) succeeds }
  claim if succeeds { result.site == site and result.periods.size == entries.size }

  // Each period comes from the school and its own entry, and never from an earlier period.
  claim if succeeds {
    every at, entry in entries { result.periods[at] == Period(site, entry) }
  }

  Day { site, periods: entries.map(entry => Period(site, entry)) }
}

fn Period.new(site: School, entry: PeriodEntry) -> Period {
  proved require entry.lists_no_room_twice()
  claim if succeeds { result.name == entry.name and result.hours == entry.hours }
  claim if succeeds {
    result.site
        == School { ..site, outdoor: result.site.outdoor, rooms: result.site.rooms, periods: none }
      and result.site.outdoor == if entry.outdoor is some(outdoor) { outdoor } else { site.outdoor }
  }

  // The period has just the rooms that its entry doesn't shut, each with the entry's changes.
  claim if succeeds { result.has_rooms_of(site) }
  claim if succeeds {
    every at, room in site.rooms { result.open_rooms.has(at) == not shuts(entry.rooms, room) }
  }

  claim if succeeds {
    every at, room in result.open_rooms {
      is_changed_by(entry.rooms, site.rooms[room], result.site.rooms[at])
    }
  }

  // An entry that shuts nothing is never refused, and keeps every room in its place.
  claim if every change in entry.rooms { not change.shut } {
    succeeds
      and result.open_rooms.size == site.rooms.size
      and every at, room in result.open_rooms { room == at }
  }

  // No pupil is left in a room that gets no air.
  claim if succeeds {
    every at, room in site.rooms {
      result.open_rooms.has(at) or RoomInPeriod(room, entry).room.pupils == 0
    }
  }

  // It's only refused for one of these reasons.
  claim (fails :every_room(_)) == every room in site.rooms { shuts(entry.rooms, room) }
  claim if fails :every_room(period) { period == entry.name }
  claim if fails :has_pupils(period, name) {
    period == entry.name and any room in site.rooms {
      room.name == name and shuts(entry.rooms, room) and RoomInPeriod(room, entry).room.pupils > 0
    }
  }

  rooms = site.rooms.map(room => RoomInPeriod(room, entry))
  prove every at, room in site.rooms { rooms[at] == RoomInPeriod(room, entry) }
  var open_rooms = List<Size>()
  for at, now in rooms {
    invariant every done in 0..at { open_rooms.has(done) == not rooms[done].is_shut }

    if not now.is_shut { open_rooms.push(at) }
  }

  if open_rooms.is_empty() { fail ShutError.every_room(entry.name) }
  for now in rooms {
    if now.is_shut and now.room.pupils > 0 { fail ShutError.has_pupils(entry.name, now.room.name) }
  }

  during = School {
    ..site,
    outdoor: entry.outdoor else site.outdoor,
    rooms: open_rooms.map(at => rooms[at].room),
    periods: none,
  }

  Period { name: entry.name, hours: entry.hours, site: during, open_rooms }
}

// One of the school's rooms, as a period has it.
data RoomInPeriod { room: Room, is_shut: Bool }

fn RoomInPeriod.new(usual: Room, entry: PeriodEntry) -> RoomInPeriod {
  proved require entry.lists_no_room_twice()
  claim result.is_shut == shuts(entry.rooms, usual)
  claim is_changed_by(entry.rooms, usual, result.room)

  key = name_key(usual.name)
  change = entry.rooms.first_where(change => name_key(change.name) == key)
    else return RoomInPeriod { room: usual, is_shut: false }
  room = Room {
    ..usual,
    pupils: change.pupils else usual.pupils,
    heat_w: change.heat_w else usual.heat_w,
    leak_lps: change.leak_lps else usual.leak_lps,
  }

  RoomInPeriod { room, is_shut: change.shut }
}

// The room has just the values that a change in its name gives it, and is as it was if there's
// none.
spec fn is_changed_by(changes: [RoomChange], usual: Room, now: Room) -> Bool {
  if every change in changes { not names(change, usual) } { return now == usual }
  now == Room { ..usual, pupils: now.pupils, heat_w: now.heat_w, leak_lps: now.leak_lps }
    and any change in changes {
      names(change, usual)
        and now.pupils == (change.pupils else usual.pupils)
        and now.heat_w == (change.heat_w else usual.heat_w)
        and now.leak_lps == (change.leak_lps else usual.leak_lps)
    }
}

spec fn shuts(changes: [RoomChange], room: Room) -> Bool {
  any change in changes { names(change, room) and change.shut }
}

spec fn names(change: RoomChange, room: Room) -> Bool {
  name_key(change.name) == name_key(room.name)
}

// Every tenth from the chilled water's temperature to one at which no period needs cooling.
pub fn Day.supplies(self) -> List<Celsius> {
  claim not result.is_empty()
  claim every at, supply_c in result { supply_c.units == @site.coil.water_c.units + at }
  claim result[result.size - 1] >= @site.comfort.max_c
  claim every period in @periods { result[result.size - 1] >= period.site.outdoor.temperature_c }

  warmest =
    @periods.max_by(period => period.site.outdoor.temperature_c) else panic("a day has a period")
  Grid.full(warmest.site).supplies
}
