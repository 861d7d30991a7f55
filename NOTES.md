# Notes

## Rules that must always hold
In a day, rules 1, 2, 3 and 5 hold in every period.

1. No room's fresh air is cut below the allowance of the pupils then in it. So only a room with
   no pupils can be shut.
2. Air is never reported above saturation.
3. Every coil row is labeled either wet or dry, only a wet row drains water, and a dry row leaves
   the air's moisture as it was.
4. Every room that misses its comfort range, in any period, is listed once, and no other room is.
   A room has no range while it's shut.
5. No heat or water appears or vanishes: what enters the school leaves it.
6. Of the plans that were tried, none is as comfortable as the reported one with less reheating.
   A held day is compared as a whole, with the other held days.
7. The search never refuses a school for which it found a plan that keeps every room to 60 °C.
   A held day needs such a plan for every period, at one temperature.
8. After a report, the exit code is 0 just when no room is listed.
9. No temperature that's tried gives a better held day than the reported one.
10. `--reset` never gives a worse day than holding any of those temperatures.
11. A shut room adds nothing to its period's air, water or electricity.
12. The line about `--reset` appears just when it's due, and its figures agree with the two reports.
13. At the coil's limit, air above fresh air goes first to keep rooms to 60 °C, and then to make
    rooms comfortable, down to the last litre.
14. The order in which the rooms are listed never changes the plan, or whether there is one.

## Other rules
- The plan with the fewest rooms missed wins, then the one nearest to the range, then the one with
  least reheating, and then least electricity. So one room can be left much hotter to bring another
  just inside, kilowatts can go on a tenth of a point, and saving reheat can cost more in all.
- The coil's water flow is steady, and a mixing valve sets the water's temperature.
- The supply temperature is the air's as it leaves the coil. The fan then warms it.
- Only the outdoor share of a room's supply counts as fresh air. Leaks don't.
- A room whose duct can't carry its fresh air, even with nothing but outdoor air, gets the whole
  school refused.
- An empty room that's open still gets 1 L/s, and the supply always has at least 1% outdoor air.
- Airflows are whole litres a second, tried in steps of 2% and then to the litre around the best
  step. A room that can be comfortable with no reheating asks for the least air that does that.
- At the coil's limit, the rooms that are made comfortable are the ones that need least air, or the
  ones that gain most for each litre, whichever leaves the school nearer to its range. What's left
  goes wherever a litre does the most good.
- A supply temperature is given up if the coil can't hold it with every room on its least air, at
  any share. One that's warmer than outdoors is also tried with every damper wide open.
- A room is judged by its readings as they're shown, to a tenth. The ends of the range are inside it.
- In how near a room is to its range, 1 °C counts as much as 5 points of humidity.
- Reheating is compared to the nearest watt. A tie goes to the plan that uses less electricity.
- A reheater gives the least heat that makes its room neither cold nor damp, and never heats it past
  the top of its range. Nothing adds moisture to a room that's too dry.
- Moisture that air can't hold condenses, in the coil, the mixing box or a room, and is reported as
  water.
- A plan that leaves a room above 60 °C, where the saturation formula isn't trusted, loses to any
  plan that doesn't. If every plan that was tried does, the school is refused.
- Where rooms differ only in name but get different air, their names decide which gets what.
- A refusal names the first room in the file that it applies to.
- An unknown field is refused.
- A day's rooms missed are counted in room-hours, so two rooms for an hour beat one for three.
- Each period's electricity is compared to the nearest milliwatt, as a single moment's is.
- A period may share a room's name.
- A period's `rooms` may be empty, and an entry may have just a name.
- The school's own outdoors only widens the temperatures tried if some period uses it.
- The reason given for a period with no plan is the one that it gets as a school of its own, with
  the same `--supply` if there's one.
- `--supply` with `--reset` is refused even for a school without periods.
- "Drains L/h" in the table of periods is the coil's water alone.
- A shut room's `heat_w` and `leak_lps` have no effect. The heat and damp that build up in it aren't
  carried into a later period.
- A period that shuts every room is refused for that, even if some of them have pupils.
