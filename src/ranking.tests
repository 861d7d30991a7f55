test "comfort comes first, then reheating, then electricity" {
  rank = Rank {
    overheats: false,
    rooms_missed: 1,
    distance: 5,
    reheat_w: 100,
    electricity_mw: 1000,
  }

  expect Rank { ..rank, rooms_missed: 0, distance: 9, reheat_w: 900, electricity_mw: 9000 }.beats(
    rank
  )

  expect Rank { ..rank, distance: 4, reheat_w: 900, electricity_mw: 9000 }.beats(rank)
  expect Rank { ..rank, reheat_w: 99, electricity_mw: 9000 }.beats(rank)
  expect Rank { ..rank, electricity_mw: 999 }.beats(rank)
  expect not rank.beats(rank)
  expect rank.beats(Rank { ..rank, overheats: true, rooms_missed: 0 })
}

// Returns a rank that's one worse than a perfect one wherever the harm is 1.
fn rank_after(harm: Harm) -> Rank {
  Rank {
    overheats: harm.overheats > 0,
    rooms_missed: harm.rooms_missed,
    distance: harm.distance,
    reheat_w: to_whole(harm.reheat_w),
    electricity_mw: 0,
  }
}

test "harms are in the order of the ranks that they lead to" {
  harmless = Harm { overheats: 0, rooms_missed: 0, distance: 0, reheat_w: 0.0 }
  harms = [
    harmless,
    Harm { ..harmless, overheats: 1 },
    Harm { ..harmless, rooms_missed: 1 },
    Harm { ..harmless, distance: 1 },
    Harm { ..harmless, reheat_w: 1.0 },
  ]
  for first in harms {
    for second in harms {
      expect (first < second) == rank_after(first).beats(rank_after(second))
    }
  }
}
