// How the engineer asks for the supply temperature to be chosen, and so which ones are tried.
import ./day { Day }
import ./school { School }
import ./search { Grid }
import ./units { Celsius }

pub type Control = hold_best | hold(Celsius) | reset

// The settings to try for a school on its own. With no periods, resetting is the same as holding.
pub fn Control.grid(self, site: School) -> Grid {
  claim result == if self is :hold(supply_c) { Grid.at_supply(supply_c) } else { Grid.full(site) }

  match self {
    :hold(supply_c) => Grid.at_supply(supply_c)
    :hold_best | :reset => Grid.full(site)
  }
}

pub fn Control.supplies(self, school_day: Day) -> List<Celsius> {
  claim result == if self is :hold(supply_c) { [supply_c] } else { school_day.supplies() }

  match self {
    :hold(supply_c) => [supply_c]
    :hold_best | :reset => school_day.supplies()
  }
}
