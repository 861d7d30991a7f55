fn rank(rooms_missed: Int, distance: Int, reheat_w: Int, electricity_mw: Int) -> Rank? {
  Rank { overheats: false, rooms_missed, distance, reheat_w, electricity_mw }
}

test "rooms come first, then nearness, then reheating, then electricity, then cold" {
  ranks: List<Rank?> = [
    rank(2, 1, 0, 0),
    rank(1, 9, 0, 0),
    rank(1, 8, 9, 0),
    rank(1, 8, 8, 9),
    rank(1, 8, 8, 8),
    rank(1, 8, 8, 8),
  ]
  count = each(1..=6)
  periods = [Trials { hours: 2, ranks: copy ranks[..count] }]
  expect best_held(periods, count) == min(count - 1, 4)
  expect best_for_each(periods)[0] == min(count - 1, 4)
}

test "each measure is weighted by its period's hours" {
  (once, twice) = each(
    (rank(1, 0, 0, 0), rank(2, 0, 0, 0)),
    (rank(0, 1, 0, 0), rank(0, 2, 0, 0)),
    (rank(0, 0, 1, 0), rank(0, 0, 2, 0)),
    (rank(0, 0, 0, 1), rank(0, 0, 0, 2)),
  )
  likes_warm = Trials { hours: 1, ranks: [twice, rank(0, 0, 0, 0)] }
  likes_cold = Trials { hours: each(2.0, 2.1), ranks: [rank(0, 0, 0, 0), once] }
  expect best_held([likes_warm, likes_cold], 2) == 0
  expect best_held([likes_warm, Trials { ..likes_cold, hours: 1.9 }], 2) == 1
}

test "a temperature that one period can't have is dropped for holding, but not for resetting" {
  long = Trials { hours: 9, ranks: [rank(0, 0, 0, 1), rank(3, 90, 0, 1)] }
  short = Trials { hours: 0.1, ranks: [none, rank(0, 0, 0, 1)] }
  expect best_held([long, short], 2) == 1
  expect best_for_each([long, short]) == [0, 1]
  expect best_held([Trials { ..long, ranks: [rank(0, 0, 0, 1), none] }, short], 2) is none
}
