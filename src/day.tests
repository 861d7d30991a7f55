import ./samples { classroom, school_of, shut }
import ./school { Outdoor }

fn weather(name: Str, temperature_c: Celsius) -> PeriodEntry {
  PeriodEntry { name, hours: 1, outdoor: Outdoor { temperature_c, humidity_percent: 90 } }
}

test "what a period leaves out comes from the school, and not from the period before" {
  usual = Room { ..classroom("Café 1", 500), leak_lps: 20 }
  site = school_of([classroom("Hall", 900), usual])
  emptied = RoomChange { name: " CAFÉ 1 ", pupils: 0, heat_w: 0, leak_lps: 0 }
  periods = Day(site, [
    PeriodEntry { ..weather("Rain", 25), rooms: [emptied] },
    PeriodEntry { name: "Sun", hours: 2, rooms: [RoomChange { name: "café 1", heat_w: 4000 }] },
    PeriodEntry { name: "Usual", hours: 3 },
  ]).periods

  expect periods[0].site.outdoor == Outdoor { temperature_c: 25, humidity_percent: 90 }
  expect periods[0].site.rooms
    == [site.rooms[0], Room { ..usual, pupils: 0, heat_w: 0, leak_lps: 0 }]
  expect periods[1].site == school_of([site.rooms[0], Room { ..usual, heat_w: 4000 }])
  expect periods[2] == Period { name: "Usual", hours: 3, site, open_rooms: [0, 1] }
}

test "supplies go up to the warmest period's outdoors, or the top of the range" {
  site = school_of([classroom("1A", 0)])
  supplies = Day(site, [weather("A", 25), weather("B", 28.5), weather("C", 27)]).supplies()
  expect supplies.size == 219 and supplies.first() == 6.7 and supplies.last() == 28.5
  expect Day(site, [weather("A", 22)]).supplies().last() == 26
  expect Day(site, [weather("A", 22), PeriodEntry { name: "B", hours: 1 }]).supplies().last() == 31
}

test "a shut room is left out of its own period, and of no other" {
  site = school_of([classroom("1A", 100), classroom("Café", 200), classroom("Hall", 300)])
  periods = Day(site, [
    PeriodEntry {
      name: "Club",
      hours: 1,
      rooms: [RoomChange { name: "Hall", pupils: 5 }, shut(" CAFÉ ")],
    },
    PeriodEntry { name: "Usual", hours: 1 },
    PeriodEntry { name: "Open", hours: 1, rooms: [RoomChange { name: "Café", shut: false }] },
  ]).periods

  expect periods[0].site == school_of([site.rooms[0], Room { ..site.rooms[2], pupils: 5 }])
  expect periods[0].open_rooms == [0, 2]
  expect periods[1].site == site and periods[2].site == site
}

test "the first period that shuts every room is refused" {
  site = school_of([classroom("1A", 0), classroom("1B", 0)])
  night = PeriodEntry { name: "Night", hours: 1, rooms: [shut("1B"), shut("1A")] }
  expect Day(site, [
    weather("Rain", 25),
    night,
    PeriodEntry { ..night, name: "Dawn" },
  ]) fails :every_room("Night")
}

fn club(take change: RoomChange) -> PeriodEntries {
  [PeriodEntry { name: "Club", hours: 1, rooms: [change] }]
}

test "a room can only be shut if that period leaves no pupil in it" {
  store = Room { ..classroom("Store", 0), pupils: 0, extra_fresh_air_lps: 25 }
  site = school_of([classroom("Hall", 0), classroom("1A", 0), store])
  expect Day(site, club(RoomChange { name: "1a", shut: true })) fails :has_pupils("Club", "1A")
  expect Day(site, club(RoomChange { name: "Store", pupils: 1, shut: true })) fails :has_pupils(
    "Club",
    "Store",
  )
  expect Day(site, club(RoomChange { name: "1A", pupils: 0, shut: true })) succeeds
  expect Day(site, club(RoomChange { name: "Store", shut: true })) succeeds
}

test "a period changes or shuts its room, whichever of the names has an invisible character" {
  (in_school, in_period) = each(("1\u{ad}B", "1b"), ("1B", "\u{feff} 1B\u{200b}"))
  site = school_of([classroom("1A", 0), classroom(in_school, 0)])
  changed = Day(site, club(RoomChange { name: in_period, pupils: 7 })).periods[0]
  expect changed.site.rooms[1] == Room { ..site.rooms[1], pupils: 7 }
  expect Day(site, club(shut(in_period))).periods[0].open_rooms == [0]
}
