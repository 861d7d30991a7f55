# Notes

## Open questions about the spec
- **Does the least reheating matter more than the least energy?** SPEC.md asks for the least
  reheating, so it does here. A plan may take in more outdoor air, and use more electricity in all,
  to save a little reheating. The example uses 15.6 kW with 22 W of reheating, and could be as
  comfortable on 15.4 kW with 646 W.
- **What if no plan suits every room?** The plan with the fewest rooms outside their range wins,
  and then the one whose rooms are nearest to it. Reheating only counts after that.
  When the coil is too small, this can leave one room much hotter so that another is just inside
  its range. The owner may prefer to spread the discomfort. It can also spend kilowatts of
  reheating to bring a damp room a tenth of a point nearer.
- **How is the coil controlled?** SPEC.md doesn't say. Here its water flow is steady, and a mixing
  valve sets the water's temperature. A coil with a throttling valve would have other rows wet.
- **Does a supply that's warmer than outdoors matter?** It can't dry tropical air, so it's searched
  less well. With such a `--supply`, a school can be refused, or have a room listed, though some
  airflows would do. The alternative is a search of its own for those supplies.
- **Is there a data sheet for the school's coil?** The conductances are typical ones, and decide
  which rows run wet and how dry the supply is. Nothing here can check them.

## Rules that must always hold
1. No room's fresh air is cut below its pupils' allowance.
2. Air is never reported above saturation.
3. Every coil row is labeled either wet or dry, only a wet row drains water, and a dry row leaves
   the air's moisture as it was.
4. Every room that misses its comfort range is listed once, and no other room is listed.
5. No heat or water appears or vanishes: what enters the school leaves it.
6. Of the plans that were tried, none is as comfortable as the reported one with less reheating.
7. The search never refuses a school for which it found a plan that keeps every room to 60 °C.
8. After a report, the exit code is 0 just when no room is listed.

## Other rules
- The supply temperature is the air's as it leaves the coil. The fan then warms it.
- Only the outdoor share of a room's supply counts as fresh air. Leaks don't.
- A room whose duct can't carry its fresh air, even with nothing but outdoor air, gets the whole
  school refused.
- An empty room still gets 1 L/s, and the supply always has at least 1% outdoor air.
- Airflows are whole litres a second, tried in steps of 2% and then to the litre around the best
  step. A room that can be comfortable with no reheating asks for the least air that does that.
- If the coil can't cool all the air that the rooms want, each gets its fresh air first. The rest
  goes to keep rooms under 60 °C, then to make as many rooms comfortable as it can, and then
  wherever a litre does the most good. Those rooms are the ones that need least air, or the ones
  that gain most for each litre, whichever leaves the school nearer to its range.
- A supply temperature is given up if the coil can't hold it with every room on its least air, at
  any share. One that's warmer than outdoors is also tried with every damper wide open.
- A room is judged by its readings as they're shown, to a tenth. The ends of the range are inside it.
- In how near a room is to its range, 1 °C counts as much as 5 points of humidity.
- Reheating is compared to the nearest watt. A tie goes to the plan that uses less electricity.
- A reheater gives the least heat that makes its room neither cold nor damp, and never heats it past
  the top of its range. Nothing adds moisture to a room that's too dry.
- Moisture that air can't hold condenses, in the coil, the mixing box or a room, and is reported as
  water.
- A plan that leaves a room above 60 °C, where the saturation formula isn't trusted, loses to any
  plan that doesn't. If every plan that was tried does, the school is refused.
- Room names have to differ by more than case or surrounding spaces. An unknown field is refused.
