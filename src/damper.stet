// Searches the airflows that one room's damper allows, on a supply that's taken as given.
//
// There are two searches, since they answer different questions. `choices_for` finds the airflows
// that suit the room better and better, in steps of 2%, for it to ask for the best or be rationed
// to another. A step can be more than the coil has left, so at the coil's limit `needs_of` finds
// the least air that will do, to the litre.
import ./air { Air }
import ./comfort { Reading }
import ./units { Airflow }
import ./zone { Zone }

// An airflow for a room, and how the room fares on it.
pub data Choice { airflow: Airflow, overheats: Bool, distance: Int, reheat_w: F64 }

pub fn Choice.of(zone: Zone, supply: Air, airflow: Airflow) -> Choice {
  claim result.airflow == airflow and result.distance >= 0 and result.reheat_w >= 0.0
  claim result.overheats == zone.condition(supply, airflow).overheats()
  claim (result.distance == 0)
    == zone.comfort.allows(Reading.of(zone.condition(supply, airflow).air))

  condition = zone.condition(supply, airflow)
  Choice {
    airflow,
    overheats: condition.overheats(),
    distance: zone.comfort.distance(Reading.of(condition.air)),
    reheat_w: condition.reheat_w,
  }
}

pub fn Choice.beats(self, other: Choice) -> Bool {
  claim if not @overheats and @distance <= other.distance and @reheat_w < other.reheat_w { result }
  claim if result and not other.overheats {
    @distance < other.distance or @reheat_w < other.reheat_w
  }

  (@overheats, @distance, @reheat_w) < (other.overheats, other.distance, other.reheat_w)
}

fn Choice.is_perfect(self) -> Bool { not @overheats and @distance == 0 and @reheat_w == 0.0 }

pub type Choices = List<Choice> where not it.is_empty()

// Returns rising airflows that each suit the room better than the one before. So the last brings it
// nearest to its range, and then has the least reheating.
pub fn choices_for(zone: Zone, supply: Air, least: Airflow, most: Airflow) -> Choices {
  require least <= most
  claim every choice in result { least <= choice.airflow <= most }
  claim every choice in result { identical(choice, Choice.of(zone, supply, choice.airflow)) }
  claim result[0].airflow == least
  claim every at in 1..result.size {
    result[at].airflow > result[at - 1].airflow and result[at].beats(result[at - 1])
  }

  // However big the duct, the airflows that suit the room better never fill a band that's 2% wide.
  claim every airflow in least..=most {
    is_as_good_as_near(zone, supply, result[result.size - 1], least, airflow)
  }

  // Every step is tried, since more air can make a room either drier or damper.
  var best = Choice.of(zone, supply, least), airflow = least
  var choices: List<Choice> = [best]
  while airflow < most and not best.is_perfect() {
    invariant choices.size > 0 and identical(best, choices[choices.size - 1])
    invariant least <= best.airflow <= airflow <= most
    invariant every at in 0..choices.size - 1 {
      best.beats(choices[at]) and not choices[at].is_perfect()
    }

    invariant every passed in least..min(airflow + step_from(airflow), most + 1) {
      is_as_good_as_near(zone, supply, best, least, passed)
    }

    airflow = min(airflow + step_from(airflow), most)
    choice = Choice.of(zone, supply, airflow)
    if choice.beats(best) {
      best = choice
      choices.push(choice)
    }
  }

  tuned = fine_tune(zone, supply, best, least, most)
  prove every passed in least..=most { is_as_good_as_near(zone, supply, best, least, passed) }
  prove every passed in least..=most { is_as_good_as_near(zone, supply, tuned, least, passed) }
  while choices.last() is some(last) and last.airflow >= tuned.airflow {
    invariant every at in 1..choices.size {
      choices[at].airflow > choices[at - 1].airflow and choices[at].beats(choices[at - 1])
    }

    invariant every choice in choices { choice.airflow >= tuned.airflow or tuned.beats(choice) }

    _ = choices.pop()
  }

  choices.push(tuned)
  choices
}

// `best` leaves nothing to improve, or is as good as some airflow that's at most 2% below this one.
spec fn is_as_good_as_near(
  zone: Zone,
  supply: Air,
  best: Choice,
  least: Airflow,
  airflow: Airflow,
) -> Bool {
  if not best.overheats and best.distance == 0 and best.reheat_w == 0.0 { return true }
  any near in least..=airflow {
    50 * (airflow - near) <= near and not Choice.of(zone, supply, near).beats(best)
  }
}

// A damper's step is 2% of the airflow itself, so a bigger duct doesn't make it coarser.
fn step_from(airflow: Airflow) -> Int { max(airflow / 50, 1) }

// Looks between the steps on either side of `start`, by halves. Of the airflows that are perfect,
// it takes the least.
fn fine_tune(zone: Zone, supply: Air, start: Choice, least: Airflow, most: Airflow) -> Choice {
  proved require least <= start.airflow <= most
    and identical(start, Choice.of(zone, supply, start.airflow))
  proved require start.distance >= 0 and start.reheat_w >= 0.0
  claim least <= result.airflow <= most
    and identical(result, Choice.of(zone, supply, result.airflow))
  claim result.improves_on(start)

  var best = start, stride = step_from(start.airflow)
  while stride > 1 {
    invariant least <= best.airflow <= most
      and identical(best, Choice.of(zone, supply, best.airflow))
    invariant best.distance >= 0 and best.reheat_w >= 0.0
    invariant best.improves_on(start)

    stride = stride.ceil_div(2)
    if best.airflow - stride >= least {
      less = Choice.of(zone, supply, best.airflow - stride)
      if less.beats(best) or less.is_perfect() {
        best = less
        continue
      }
    }

    if best.airflow + stride <= most {
      more = Choice.of(zone, supply, best.airflow + stride)
      if more.beats(best) { best = more }
    }
  }

  best
}

spec fn Choice.improves_on(self, start: Choice) -> Bool {
  identical(self, start) or @beats(start) or (@is_perfect() and @airflow < start.airflow)
}

// The least air that keeps a room from overheating, and the least that makes it comfortable.
pub data Needs { not_overheating: Airflow, comfortable: Airflow? }

// Returns none if the room overheats on both its least air and its most.
pub fn needs_of(zone: Zone, supply: Air, least: Airflow, most: Airflow) -> Needs? {
  require least <= most
  claim (result is not none)
    == (meets(zone, :not_overheating, supply, least) or meets(zone, :not_overheating, supply, most))
  claim if result is some(needs) {
    least <= needs.not_overheating <= most
      and just_meets(zone, :not_overheating, supply, least, needs.not_overheating)
  }

  claim if result is some(needs) and needs.comfortable is some(airflow) {
    least <= airflow <= most and just_meets(zone, :comfortable, supply, least, airflow)
  }

  not_overheating = try least_for(zone, :not_overheating, supply, least, most)
  Needs { not_overheating, comfortable: least_for_comfort(zone, supply, least, most) }
}

// A room can be just dry enough at the top of its range, and too damp on a litre more. So the steps
// start from the least air that keeps it from being too warm.
fn least_for_comfort(zone: Zone, supply: Air, least: Airflow, most: Airflow) -> Airflow? {
  proved require least <= most
  claim if result is some(airflow) {
    least <= airflow <= most and just_meets(zone, :comfortable, supply, least, airflow)
  }

  cool = try least_for(zone, :not_too_warm, supply, least, most)
  choices = choices_for(zone, supply, cool, most)
  step = try choices.first_where(choice => choice.distance == 0)
  least_for(zone, :comfortable, supply, cool, step.airflow)
}

// What an airflow is sought for. None of these is met while the room overheats.
type Goal = not_overheating | not_too_warm | comfortable

fn meets(zone: Zone, goal: Goal, supply: Air, airflow: Airflow) -> Bool {
  condition = zone.condition(supply, airflow)
  not condition.overheats() and match goal {
    :not_overheating => true
    :not_too_warm => Reading.of(condition.air).temperature <= zone.comfort.max_c
    :comfortable => zone.comfort.distance(Reading.of(condition.air)) == 0
  }
}

// This airflow meets the goal, and a litre less wouldn't, or isn't allowed.
spec fn just_meets(zone: Zone, goal: Goal, supply: Air, least: Airflow, airflow: Airflow) -> Bool {
  meets(zone, goal, supply, airflow)
    and (airflow <= least or not meets(zone, goal, supply, airflow - 1))
}

// Finds, by halves, the airflow at which the goal comes to be met.
fn least_for(zone: Zone, goal: Goal, supply: Air, least: Airflow, most: Airflow) -> Airflow? {
  proved require least <= most
  claim (result is not none)
    == (meets(zone, goal, supply, least) or meets(zone, goal, supply, most))
  claim if result is some(airflow) {
    least <= airflow <= most and just_meets(zone, goal, supply, least, airflow)
  }

  if meets(zone, goal, supply, least) { return least }
  if not meets(zone, goal, supply, most) { return none }

  var short = least, enough = most
  while enough - short > 1 {
    invariant meets(zone, goal, supply, enough) and not meets(zone, goal, supply, short)

    middle = Airflow((short + enough) / 2)
    if meets(zone, goal, supply, middle) { enough = middle } else { short = middle }
  }

  enough
}
