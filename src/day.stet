// A school day, in which each period is a school of its own.
import unicode
import ./school { PeriodEntries, PeriodEntry, PeriodHours, Room, RoomChange, School }
import ./search { Grid }
import ./units { Celsius }

// `site` is the school as it is during this period.
pub data Period { name: Text, hours: PeriodHours, site: School }

pub type Day { pub readonly site: read School, pub readonly periods: List<Period> }
  claim not @periods.is_empty()
  claim every period in @periods {
    period.site.rooms.size == @site.rooms.size
      and period.site.comfort == @site.comfort
      and period.site.coil == @site.coil
  }

pub fn Day.new(site: School, entries: PeriodEntries) -> Day {
  from site
  claim result.site == site and result.periods.size == entries.size

  // Each period comes from the school and its own entry, and never from an earlier period.
  claim every at, entry in entries {
    result.periods[at].name == entry.name
      and result.periods[at].hours == entry.hours
      and result.periods[at].site == school_during(site, entry)
  }

  periods = entries.map(entry => Period {
    name: entry.name,
    hours: entry.hours,
    site: school_during(site, entry),
  })

  Day { site, periods }
}

fn school_during(site: School, entry: PeriodEntry) -> School {
  claim result == School { ..site, outdoor: result.outdoor, rooms: result.rooms, periods: none }
  claim result.outdoor == if entry.outdoor is some(outdoor) { outdoor } else { site.outdoor }
  claim result.rooms.size == site.rooms.size
  claim every at, room in site.rooms { is_changed_by(entry.rooms, room, result.rooms[at]) }

  School {
    ..site,
    outdoor: entry.outdoor else site.outdoor,
    rooms: site.rooms.map(room => changed_room(room, entry.rooms)),
    periods: none,
  }
}

fn changed_room(room: Room, changes: [RoomChange]) -> Room {
  claim is_changed_by(changes, room, result)

  key = unicode.name_key(room.name)
  change = changes.first_where(change => unicode.name_key(change.name) == key) else return room
  Room {
    ..room,
    pupils: change.pupils else room.pupils,
    heat_w: change.heat_w else room.heat_w,
    leak_lps: change.leak_lps else room.leak_lps,
  }
}

// The room has just the values that a change in its name gives it, and is as it was if there's
// none.
spec fn is_changed_by(changes: [RoomChange], usual: Room, now: Room) -> Bool {
  if every change in changes { not names(change, usual) } { return now == usual }
  now == Room { ..usual, pupils: now.pupils, heat_w: now.heat_w, leak_lps: now.leak_lps }
    and any change in changes {
      names(change, usual)
        and now.pupils == (change.pupils else usual.pupils)
        and now.heat_w == (change.heat_w else usual.heat_w)
        and now.leak_lps == (change.leak_lps else usual.leak_lps)
    }
}

spec fn names(change: RoomChange, room: Room) -> Bool {
  unicode.name_key(change.name) == unicode.name_key(room.name)
}

// Every tenth from the chilled water's temperature to one at which no period needs cooling.
pub fn Day.supplies(self) -> List<Celsius> {
  claim not result.is_empty()
  claim every at, supply_c in result { supply_c.units == @site.coil.water_c.units + at }
  claim result[result.size - 1] >= @site.comfort.max_c
  claim every period in @periods { result[result.size - 1] >= period.site.outdoor.temperature_c }

  warmest =
    @periods.max_by(period => period.site.outdoor.temperature_c) else panic("a day has a period")
  Grid.full(warmest.site).supplies
}
