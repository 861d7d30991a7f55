test "comfort comes first, then reheating, then electricity" {
  rank = Rank {
    overheats: false,
    rooms_missed: 1,
    distance: 5,
    reheat_w: 100,
    electricity_mw: 1000,
  }

  expect Rank { ..rank, rooms_missed: 0, distance: 9, reheat_w: 900, electricity_mw: 9000 }.beats(
    rank
  )

  expect Rank { ..rank, distance: 4, reheat_w: 900, electricity_mw: 9000 }.beats(rank)
  expect Rank { ..rank, reheat_w: 99, electricity_mw: 9000 }.beats(rank)
  expect Rank { ..rank, electricity_mw: 999 }.beats(rank)
  expect not rank.beats(rank)
  expect rank.beats(Rank { ..rank, overheats: true, rooms_missed: 0 })
}
