// Shares out the air that the coil can cool, when the rooms want more than that. Ties are settled
// by `order`, which has each room's position once, and never by the positions themselves.
import ./damper { Choice, Choices, Needs }
import ./units { Airflow }

// Picks one of each room's choices, for a total of at most `limit` L/s. Each room gets at least its
// first choice, whatever the limit. The rest of the air goes to keep rooms from overheating, then
// to bring as many as possible into their range, and then wherever a litre does the most good.
pub fn share_out(rooms: [Choices], order: [Size], limit: Int) -> List<Airflow> {
  claim result.size == rooms.size
  claim every at, choices in rooms {
    any choice in choices { choice.airflow == result[at] }
  }

  var thrifty = Ration {
    rooms,
    order,
    picks: List.filled(rooms.size, Size(0)),
    spare: limit - rooms.sum(choices => Int(choices[0].airflow)),
  }

  thrifty.serve_cheapest_first(choice => not choice.overheats)

  // Both make as many rooms comfortable: one on the least air, and one for the most gain.
  var gainful = copy thrifty
  thrifty.serve_cheapest_first(choice => choice.distance == 0)
  gainful.serve_most_gainful(choice => choice.distance == 0)
  thrifty.spend_rest()
  gainful.spend_rest()

  ration = if gainful.shortfall() < thrifty.shortfall() { gainful } else { thrifty }
  List.filled_by(rooms.size, room => rooms[room][ration.picks[room]].airflow)
}

// Returns the least air that keeps every room from overheating and makes `suited` of them
// comfortable, or none if there aren't that many that can be.
pub fn bare_airflows(rooms: [Needs], order: [Size], suited: Size) -> List<Airflow>? {
  claim if result is some(airflows) {
    airflows.size == rooms.size and every at, needs in rooms {
      airflows[at] == needs.not_overheating or needs.comfortable == airflows[at]
    }
  }

  var extras = List<(Size, Airflow)>()
  for room in order {
    if rooms[room].comfortable is some(airflow) { extras.push((room, airflow)) }
  }

  if extras.size < suited { return none }
  extras.sort_by(((room, airflow)) => airflow - rooms[room].not_overheating)

  var airflows = rooms.map(needs => needs.not_overheating)
  for (room, airflow) in extras[..suited] { airflows[room] = airflow }
  airflows
}

// Which of its choices each room has so far, and the air that's left.
type Ration { rooms: [Choices], order: [Size], picks: List<Size>, spare: Int }

// A move to a later choice for one room. Its gain is in distance, and then in reheating.
data Upgrade { room: Size, pick: Size, extra_lps: Int, gain_per_lps: (F64, F64) }

fn gains_more(first: Upgrade, second: Upgrade) -> Bool { first.gain_per_lps > second.gain_per_lps }

fn Ration.upgrade(self, room: Size, pick: Size) -> Upgrade {
  from = @rooms[room][@picks[room]]
  to = @rooms[room][pick]
  extra_lps = to.airflow - from.airflow
  nearer = F64(from.distance - to.distance) / F64(extra_lps)
  saved_w = (from.reheat_w - to.reheat_w) / F64(extra_lps)
  Upgrade { room, pick, extra_lps, gain_per_lps: (nearer, saved_w) }
}

// Does nothing if there isn't enough air left.
fn Ration.grant(edit self, upgrade: Upgrade) {
  if upgrade.extra_lps > @spare { return }
  @spare -= upgrade.extra_lps
  @picks[upgrade.room] = upgrade.pick
}

// The rooms' distance from their range, and then their reheating.
fn Ration.shortfall(self) -> (Int, F64) {
  picked = @order.map(room => @rooms[room][@picks[room]])
  (picked.sum(choice => choice.distance), picked.sum(choice => choice.reheat_w))
}

// Each room's least move that would meet a goal, with the cheapest first.
fn Ration.upgrades_to(self, is_met: fn(Choice) -> Bool) -> List<Upgrade> {
  var upgrades = List<Upgrade>()
  for room in @order {
    if @rooms[room].find_where(is_met) is some(pick) and pick > @picks[room] {
      upgrades.push(@upgrade(room, pick))
    }
  }

  upgrades.sort_by(upgrade => upgrade.extra_lps)
  upgrades
}

fn Ration.serve_cheapest_first(edit self, is_met: fn(Choice) -> Bool) {
  for upgrade in @upgrades_to(is_met) { @grant(upgrade) }
}

// Serves as many rooms as serve_cheapest_first does. Air is set aside for the cheapest, and a room
// that gains more for each litre takes the place of the dearest of them, if the air goes that far.
fn Ration.serve_most_gainful(edit self, is_met: fn(Choice) -> Bool) {
  var upgrades = @upgrades_to(is_met), set_aside = List<Upgrade>(), free_lps = @spare
  for upgrade in upgrades {
    if upgrade.extra_lps > free_lps { break }
    free_lps -= upgrade.extra_lps
    set_aside.push(upgrade)
  }

  upgrades.sort_with(gains_more)
  for upgrade in upgrades {
    if set_aside.is_empty() { break }
    place = set_aside.find_where(held => held.room == upgrade.room) else (set_aside.size - 1)
    more_lps = upgrade.extra_lps - set_aside[place].extra_lps
    if more_lps > free_lps { continue }
    free_lps -= more_lps
    set_aside.remove(place)
    @grant(upgrade)
  }
}

fn Ration.spend_rest(edit self) {
  var waiting = Heap<Upgrade>()
  for room in @order {
    if @best_upgrade(room) is some(upgrade) { waiting.push(upgrade, gains_more) }
  }

  while waiting.pop(gains_more) is some(upgrade) {
    @grant(upgrade)
    if @best_upgrade(upgrade.room) is some(next) { waiting.push(next, gains_more) }
  }
}

// This looks past the room's next choice, since rounded readings make the gains uneven.
fn Ration.best_upgrade(self, room: Size) -> Upgrade? {
  var best: Upgrade? = none
  for pick in @picks[room] + 1..@rooms[room].size {
    upgrade = @upgrade(room, pick)
    if upgrade.extra_lps > @spare { break }
    if best is some(held) and gains_more(held, upgrade) { continue }
    best = upgrade
  }

  best
}
