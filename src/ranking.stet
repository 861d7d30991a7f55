// Decides which of two plans is better.
import ./circuit { Plan }
import ./comfort { Reading }
import ./units { to_whole }

// Plans are compared by these fields in order, and lower is better.
pub data Rank {
  overheats: Bool,
  rooms_missed: Int,
  distance: Int,
  reheat_w: Int,
  electricity_mw: Int,
}

// What a change in one room adds to a rank's fields. Harms are compared by their fields in order,
// so keep these in Rank's. Electricity is left out, since one room doesn't show it.
pub data Harm is Ordered { overheats: Int, rooms_missed: Int, distance: Int, reheat_w: F64 }

pub fn Rank.of(plan: Plan) -> Rank {
  claim result.overheats == any room in plan.state.rooms { room.air.temperature > 60.0 }
  claim result.rooms_missed
    == plan.state.rooms.count(room => not plan.site.comfort.allows(Reading.of(room.air)))
  claim result.distance
    == plan.state.rooms.sum(room => plan.site.comfort.distance(Reading.of(room.air)))
  claim if result.rooms_missed == 0 { result.distance == 0 }
  claim result.reheat_w == to_whole(units.add_up(plan.state.rooms.map(room => room.reheat_w)))
  claim result.electricity_mw
    == to_whole(1000.0 * (plan.chiller_w() + plan.fan_w() + plan.reheat_w()))

  distances = plan.state.rooms.map(room => plan.site.comfort.distance(Reading.of(room.air)))
  Rank {
    overheats: plan.state.rooms.any(room => room.overheats()),
    rooms_missed: distances.count(distance => distance > 0),
    distance: distances.sum(),
    reheat_w: to_whole(plan.reheat_w()),  // A fraction of a watt shouldn't outweigh the chiller.
    electricity_mw: to_whole(1000.0 * plan.electricity_w()),
  }
}

pub fn Rank.beats(self, other: Rank) -> Bool {
  // Nothing is worth more reheating unless it's comfort, and no saving is worth a room's comfort.
  claim if not @overheats
      and @rooms_missed <= other.rooms_missed
      and @distance <= other.distance
      and @reheat_w < other.reheat_w {
    result
  }

  claim if not @overheats and @rooms_missed < other.rooms_missed { result }
  claim if result and not other.overheats {
    @rooms_missed < other.rooms_missed or @distance < other.distance or @reheat_w <= other.reheat_w
  }

  (@overheats, @rooms_missed, @distance, @reheat_w, @electricity_mw)
    < (other.overheats, other.rooms_missed, other.distance, other.reheat_w, other.electricity_mw)
}

// A plan that the search has tried.
pub type Candidate { pub readonly plan: Plan, pub readonly rank: Rank }
  claim @rank == Rank.of(@plan)
  claim @rank.overheats == any room in @plan.state.rooms { room.overheats() }

pub fn Candidate.new(take plan: Plan) -> Candidate { Candidate { rank: Rank.of(plan), plan } }

// On a tie, the one that came first stays.
pub fn keep_better(edit best: Candidate?, take candidate: Candidate) {
  if best is some(held) and not candidate.rank.beats(held.rank) { return }
  best = candidate
}

pub fn best_candidate(take candidates: List<Candidate>) -> Candidate? {
  claim if result is some(best) {
    any tried in candidates { identical(tried, best) }
  }

  claim every tried in candidates { is_as_good(result, tried) }

  var best: Candidate? = none
  for tried in candidates { keep_better(edit best, tried) }
  best
}

pub spec fn is_as_good(best: Candidate?, tried: Candidate) -> Bool {
  best is some(held) and not tried.rank.beats(held.rank)
}
