// The order in which the search takes rooms, so that the file's order never changes the plan.
import ./school { School }

// Returns the rooms' positions, in an order that doesn't depend on how they're listed. Whatever
// takes rooms in turn, or settles a tie between them, has to go by this. The hottest come first,
// since they can take more air without reheating it. A name only decides between alike rooms.
pub fn planning_order(site: School) -> List<Size> {
  claim result.size == site.rooms.size
  claim every at in 0..site.rooms.size { result.has(at) }

  List.filled_by(site.rooms.size, at => Size(at)).sorted_by(at => {
    room = site.rooms[at]
    (
      -room.heat_w,
      room.pupils,
      room.max_airflow_lps,
      room.walls_w_per_k,
      room.leak_lps,
      room.extra_fresh_air_lps,
      room.max_reheat_w else -1,
      room.name[..],
    )
  })
}
