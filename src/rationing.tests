// Takes an airflow and a distance for each choice.
fn room_of(steps: [(Int, Int)]) -> Choices {
  steps.map(((airflow, distance)) => Choice { airflow, overheats: false, distance, reheat_w: 0.0 })
}

fn share_as_listed(rooms: [Choices], limit: Int) -> List<Airflow> {
  share_out(rooms, List.filled_by(rooms.size, at => Size(at)), limit)
}

test "a room is brought into its range before another is brought nearer to it" {
  rooms = [room_of([(100, 900), (150, 500), (200, 300)]), room_of([(100, 10), (200, 0)])]
  expect share_as_listed(rooms, 299) == [150, 100]
  expect share_as_listed(rooms, 300) == [100, 200]
  expect share_as_listed(rooms, 350) == [150, 200]
}

test "a room is kept from overheating before any other is served" {
  cooled = Choice { airflow: 200, overheats: false, distance: 1600, reheat_w: 0.0 }
  kiln: Choices = [Choice { ..cooled, airflow: 100, overheats: true, distance: 1800 }, cooled]
  expect share_as_listed([room_of([(100, 500), (110, 0)]), kiln], 300) == [100, 200]
}

test "the rest of the air goes where a litre gains most, even past a poor step" {
  steady = room_of([(100, 90), (110, 80), (120, 70)])
  uneven = room_of([(100, 90), (110, 89), (120, 50)])
  expect share_as_listed([steady, uneven], 220) == [100, 120]
  expect share_as_listed([steady, uneven], 230) == [110, 120]
}

test "among comfortable rooms, the air goes where it saves most reheating" {
  start = Choice { airflow: 100, overheats: false, distance: 0, reheat_w: 500.0 }
  saves_little: Choices = [start, Choice { ..start, airflow: 110, reheat_w: 490.0 }]
  saves_much: Choices = [start, Choice { ..start, airflow: 110, reheat_w: 300.0 }]
  expect share_as_listed([saves_little, saves_much], 210) == [100, 110]
  expect share_as_listed([saves_much, saves_little], 210) == [110, 100]
}

type Small = Int where 1 <= it <= 9
data Step { extra_lps: Small, gain: Small }

fn drawn_room(steps: [Step], can_be_comfortable: Bool) -> Choices {
  room_of(
    List.filled_by(
      steps.size + 1,
      at => (
        1 + steps[..at].sum(step => Int(step.extra_lps)),
        steps[at..].sum(step => Int(step.gain)) + if can_be_comfortable { 0 } else { 1 },
      ),
    )
  )
}

test "the limit is kept, and no other picks within it make more rooms comfortable" (
  drawn: [([Step; 3], Bool); 3],
) {
  rooms = drawn.map(((steps, can_be_comfortable)) => drawn_room(steps, can_be_comfortable))
  for limit in 0..=85 {
    var most_comfortable = 0
    for combination in 0..64 {
      picks = List.filled_by(3, at => rooms[at][combination / 4.pow(at) % 4])
      if picks.sum(pick => Int(pick.airflow)) <= limit {
        most_comfortable = max(most_comfortable, picks.count(pick => pick.distance == 0))
      }
    }

    airflows = share_as_listed(rooms, limit)
    spare = max(limit, 3) - airflows.sum(airflow => Int(airflow))
    var comfortable = 0
    for at, choices in rooms {
      comfortable += choices.count(
        choice => choice.airflow == airflows[at] and choice.distance == 0
      )

      // No air is left that a room could use.
      expect not choices.any(choice => 0 < choice.airflow - airflows[at] <= spare)
    }

    expect spare >= 0 and comfortable == most_comfortable
  }
}

test "of rooms that need about the same air, those that gain most are made comfortable" (
  drawn: [Step; 4],
) {
  // The last room gains least for its air, but is cheap enough to be served beside any others.
  rooms = drawn.map(step => room_of([(1, 1000 * step.gain), (1001 + step.extra_lps, 0)]))
  with_cheap = List.filled_by(5, at => if at < 4 { rooms[at] } else { room_of([(1, 1), (101, 0)]) })
  gains = drawn.map(step => Int(step.gain))[..].sorted()
  for served in 0..=4 {
    airflows = share_as_listed(with_cheap, 105 + 1009 * served)
    left = List.filled_by(4, at => if airflows[at] == 1 { Int(drawn[at].gain) } else { 0 })
    expect airflows[4] == 101 and left.sum() == gains[..4 - served].sum()
  }
}

test "bare airflows suit the rooms that need least extra, and give the others none" {
  rooms = [
    Needs { not_overheating: 180, comfortable: 200 },
    Needs { not_overheating: 7, comfortable: 40 },
    Needs { not_overheating: 5, comfortable: none },
    Needs { not_overheating: 300, comfortable: 300 },
  ]
  expect bare_airflows(rooms, [0, 1, 2, 3], each(0, 1)) == [180, 7, 5, 300]
  expect bare_airflows(rooms, [0, 1, 2, 3], 2) == [200, 7, 5, 300]
  expect bare_airflows(rooms, [0, 1, 2, 3], 3) == [200, 40, 5, 300]
  expect bare_airflows(rooms, [0, 1, 2, 3], 4) is none
}

test "a tie goes to the room that's first in the order, wherever it's listed" {
  alike = room_of([(100, 10), (200, 0)])
  expect share_out([alike, alike], [0, 1], 300) == [200, 100]
  expect share_out([alike, alike], [1, 0], 300) == [100, 200]

  needs = Needs { not_overheating: 100, comfortable: 200 }
  expect bare_airflows([needs, needs], [0, 1], 1) == [200, 100]
  expect bare_airflows([needs, needs], [1, 0], 1) == [100, 200]
}
