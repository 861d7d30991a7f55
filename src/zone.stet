// One room's balance of heat and moisture, with its reheater and its damper. Its air is well mixed.
import ./air { Air, Settled, kg_per_litre, latent_heat, specific_heat }
import ./comfort { Comfort, Reading }
import ./school { Room, School }
import ./units { Airflow, Watts }

// What a room gains before it's given any supply air.
pub type Zone {
  comfort: Comfort,
  max_reheat_w: Watts?,
  indoor_heat_w: F64,
  indoor_water_kg_per_s: F64,
  walls_w_per_k: F64,
  leak_kg_per_s: F64,
  outdoor: Air,
  saturated_at_max_c: F64,  // the most moisture that air holds at the top of the range
}

pub fn Zone.new(site: School, room: Room) -> Zone {
  pupils = F64(room.pupils)
  Zone {
    comfort: site.comfort,
    max_reheat_w: room.max_reheat_w,
    indoor_heat_w: F64(room.heat_w) + pupils * F64(site.pupil.heat_w),
    indoor_water_kg_per_s: pupils * F64(site.pupil.moisture_g_per_h) / 1000.0 / 3600.0,
    walls_w_per_k: F64(room.walls_w_per_k),
    leak_kg_per_s: F64(room.leak_lps) * kg_per_litre,
    outdoor: site.outdoor.air(),
    saturated_at_max_c: air.saturation_moisture(F64(site.comfort.max_c)),
  }
}

// The state that a room settles in. Water condenses in it only if its air is saturated.
pub data Condition { air: Air, reheat_w: F64, condensed_kg_per_s: F64 }

// Whether the room is too hot for the saturation formula to be trusted.
pub fn Condition.overheats(self) -> Bool { @air.temperature > F64(air.max_temperature) }

// The reheater gives the least heat that makes the room neither cold nor damp, but it never heats
// the room past the top of its range.
pub fn Zone.condition(self, supply: Air, airflow: Airflow) -> Condition {
  claim result.reheat_w >= 0.0
  claim if @max_reheat_w is some(limit) { result.reheat_w <= F64(limit) }

  supply_kg_per_s = F64(airflow) * kg_per_litre
  kg_per_s = supply_kg_per_s + @leak_kg_per_s
  water_kg_per_s =
    @indoor_water_kg_per_s + supply_kg_per_s * supply.moisture + @leak_kg_per_s * @outdoor.moisture
  moisture = water_kg_per_s / kg_per_s

  outdoor_w_per_k = @walls_w_per_k + @leak_kg_per_s * specific_heat
  w_per_k = supply_kg_per_s * specific_heat + outdoor_w_per_k
  gain_w = @indoor_heat_w + outdoor_w_per_k * (@outdoor.temperature - supply.temperature)
  unheated = supply.temperature + gain_w / w_per_k
  warming = kg_per_s * latent_heat / w_per_k

  // Air at the wanted temperature can only be saturated if that stops at the top of the range.
  wanted = @wanted_temperature(moisture)
  from_condensing = warming * max(moisture - @saturated_at_max_c, 0.0)
  var reheat_w = max(w_per_k * (wanted - unheated - from_condensing), 0.0)
  if @max_reheat_w is some(limit) { reheat_w = min(reheat_w, F64(limit)) }

  Settled { air: state, condensed } = air.settle(unheated + reheat_w / w_per_k, moisture, warming)
  Condition { air: state, reheat_w, condensed_kg_per_s: kg_per_s * condensed }
}

fn Zone.wanted_temperature(self, moisture: F64) -> F64 {
  dry_enough = air.temperature_for_humidity(moisture, F64(@comfort.max_humidity_percent) / 100.0)
  min(max(dry_enough, F64(@comfort.min_c)), F64(@comfort.max_c))
}

// An airflow for a room, and how the room fares on it.
pub data Choice { airflow: Airflow, overheats: Bool, distance: Int, reheat_w: F64 }

pub fn Choice.beats(self, other: Choice) -> Bool {
  claim if not @overheats and @distance <= other.distance and @reheat_w < other.reheat_w { result }
  claim if result and not other.overheats {
    @distance < other.distance or @reheat_w < other.reheat_w
  }

  (@overheats, @distance, @reheat_w) < (other.overheats, other.distance, other.reheat_w)
}

fn Choice.is_perfect(self) -> Bool { not @overheats and @distance == 0 and @reheat_w == 0.0 }

pub type Choices = List<Choice> where not it.is_empty()

// Returns rising airflows that each suit the room better than the one before. So the last brings it
// nearest to its range, and then has the least reheating.
pub fn Zone.choices(self, supply: Air, least: Airflow, most: Airflow) -> Choices {
  require least <= most
  claim every choice in result { least <= choice.airflow <= most }
  claim every choice in result { identical(choice, @choice(supply, choice.airflow)) }
  claim result[0].airflow == least
  claim every at in 1..result.size {
    result[at].airflow > result[at - 1].airflow and result[at].beats(result[at - 1])
  }

  // However big the duct, the airflows that suit the room better never fill a band that's 2% wide.
  claim every airflow in least..=most {
    @is_as_good_as_near(supply, result[result.size - 1], least, airflow)
  }

  // Every step is tried, since more air can make a room either drier or damper.
  var best = @choice(supply, least), airflow = least
  var choices: List<Choice> = [best]
  while airflow < most and not best.is_perfect() {
    invariant choices.size > 0 and identical(best, choices[choices.size - 1])
    invariant least <= best.airflow <= airflow <= most
    invariant every at in 0..choices.size - 1 {
      best.beats(choices[at]) and not choices[at].is_perfect()
    }

    invariant every passed in least..min(airflow + step_from(airflow), most + 1) {
      @is_as_good_as_near(supply, best, least, passed)
    }

    airflow = min(airflow + step_from(airflow), most)
    choice = @choice(supply, airflow)
    if choice.beats(best) {
      best = choice
      choices.push(choice)
    }
  }

  tuned = @fine_tune(supply, best, least, most)
  prove every passed in least..=most { @is_as_good_as_near(supply, best, least, passed) }
  prove every passed in least..=most { @is_as_good_as_near(supply, tuned, least, passed) }
  while choices.last() is some(last) and last.airflow >= tuned.airflow {
    invariant every at in 1..choices.size {
      choices[at].airflow > choices[at - 1].airflow and choices[at].beats(choices[at - 1])
    }

    invariant every choice in choices { choice.airflow >= tuned.airflow or tuned.beats(choice) }

    _ = choices.pop()
  }

  choices.push(tuned)
  choices
}

// `best` leaves nothing to improve, or is as good as some airflow that's at most 2% below this one.
spec fn Zone.is_as_good_as_near(
  self,
  supply: Air,
  best: Choice,
  least: Airflow,
  airflow: Airflow,
) -> Bool {
  if not best.overheats and best.distance == 0 and best.reheat_w == 0.0 { return true }
  any near in least..=airflow {
    50 * (airflow - near) <= near and not @choice(supply, near).beats(best)
  }
}

// A damper's step is 2% of the airflow itself, so a bigger duct doesn't make it coarser.
fn step_from(airflow: Airflow) -> Int { max(airflow / 50, 1) }

// Looks between the steps on either side of `start`, by halves. Of the airflows that are perfect,
// it takes the least.
fn Zone.fine_tune(self, supply: Air, start: Choice, least: Airflow, most: Airflow) -> Choice {
  proved require least <= start.airflow <= most and identical(start, @choice(supply, start.airflow))
  proved require start.distance >= 0 and start.reheat_w >= 0.0
  claim least <= result.airflow <= most and identical(result, @choice(supply, result.airflow))
  claim result.improves_on(start)

  var best = start, stride = step_from(start.airflow)
  while stride > 1 {
    invariant least <= best.airflow <= most and identical(best, @choice(supply, best.airflow))
    invariant best.distance >= 0 and best.reheat_w >= 0.0
    invariant best.improves_on(start)

    stride = stride.ceil_div(2)
    if best.airflow - stride >= least {
      less = @choice(supply, best.airflow - stride)
      if less.beats(best) or less.is_perfect() {
        best = less
        continue
      }
    }

    if best.airflow + stride <= most {
      more = @choice(supply, best.airflow + stride)
      if more.beats(best) { best = more }
    }
  }

  best
}

spec fn Choice.improves_on(self, start: Choice) -> Bool {
  identical(self, start) or @beats(start) or (@is_perfect() and @airflow < start.airflow)
}

// The least air that keeps a room from overheating, and the least that makes it comfortable.
pub data Needs { safe: Airflow, comfortable: Airflow? }

// Returns none if the room overheats on both its least air and its most.
pub fn Zone.needs(self, supply: Air, least: Airflow, most: Airflow) -> Needs? {
  require least <= most
  claim (result is not none) == (@meets(:safety, supply, least) or @meets(:safety, supply, most))
  claim if result is some(needs) {
    least <= needs.safe <= most and @just_meets(:safety, supply, least, needs.safe)
  }

  claim if result is some(needs) and needs.comfortable is some(airflow) {
    least <= airflow <= most and @just_meets(:comfort, supply, least, airflow)
  }

  safe = try @least_for(:safety, supply, least, most)
  Needs { safe, comfortable: @least_for_comfort(supply, least, most) }
}

// A room can be just dry enough at the top of its range, and too damp on a litre more. So the steps
// start from the least air that keeps it from being too warm.
fn Zone.least_for_comfort(self, supply: Air, least: Airflow, most: Airflow) -> Airflow? {
  proved require least <= most
  claim if result is some(airflow) {
    least <= airflow <= most and @just_meets(:comfort, supply, least, airflow)
  }

  cool = try @least_for(:coolness, supply, least, most)
  choices = @choices(supply, cool, most)
  step = try choices.first_where(choice => choice.distance == 0)
  @least_for(:comfort, supply, cool, step.airflow)
}

type Need = safety | coolness | comfort

fn Zone.meets(self, need: Need, supply: Air, airflow: Airflow) -> Bool {
  condition = @condition(supply, airflow)
  not condition.overheats() and match need {
    :safety => true
    :coolness => Reading.of(condition.air).temperature <= @comfort.max_c
    :comfort => @comfort.distance(Reading.of(condition.air)) == 0
  }
}

// This airflow meets the need, and a litre less wouldn't, or isn't allowed.
spec fn Zone.just_meets(self, need: Need, supply: Air, least: Airflow, airflow: Airflow) -> Bool {
  @meets(need, supply, airflow) and (airflow <= least or not @meets(need, supply, airflow - 1))
}

// Finds, by halves, the airflow at which the need comes to be met.
fn Zone.least_for(self, need: Need, supply: Air, least: Airflow, most: Airflow) -> Airflow? {
  proved require least <= most
  claim (result is not none) == (@meets(need, supply, least) or @meets(need, supply, most))
  claim if result is some(airflow) {
    least <= airflow <= most and @just_meets(need, supply, least, airflow)
  }

  if @meets(need, supply, least) { return least }
  if not @meets(need, supply, most) { return none }

  var short = least, enough = most
  while enough - short > 1 {
    invariant @meets(need, supply, enough) and not @meets(need, supply, short)

    middle = Airflow((short + enough) / 2)
    if @meets(need, supply, middle) { enough = middle } else { short = middle }
  }

  enough
}

pub fn Zone.choice(self, supply: Air, airflow: Airflow) -> Choice {
  claim result.airflow == airflow and result.distance >= 0 and result.reheat_w >= 0.0
  claim result.overheats == @condition(supply, airflow).overheats()
  claim (result.distance == 0) == @comfort.allows(Reading.of(@condition(supply, airflow).air))

  condition = @condition(supply, airflow)
  Choice {
    airflow,
    overheats: condition.overheats(),
    distance: @comfort.distance(Reading.of(condition.air)),
    reheat_w: condition.reheat_w,
  }
}
