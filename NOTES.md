# Notes

## Rules that must always hold
In a day, rules 1 to 4 hold in every period.

1. No room's fresh air is cut below the allowance of the pupils then in it. So only a room with
   no pupils can be shut.
2. Air is never reported above saturation.
3. Every coil row is labeled either wet or dry, only a wet row drains water, and a dry row leaves
   the air's moisture as it was.
4. No heat or water appears or vanishes: what enters the school leaves it. A shut room adds nothing
   to its period's air, water or electricity.
5. Every room that misses its comfort range, in any period, is listed once, and no other room is.
   A room has no range while it's shut. After a report, the exit code is 0 just when none is listed.
6. Of the plans that were tried, none is as comfortable as the reported one with less reheating.
   A held day is compared as a whole: no temperature that's tried gives a better held day, and
   `--reset` never gives a worse day than holding any of them.
7. The search never refuses a school for which it found a plan that keeps every room to 60 °C.
   A held day needs such a plan for every period, at one temperature.
8. The line about `--reset` appears just when it's due, and its figures agree with the two reports.
9. At the coil's limit, air above fresh air goes first to keep rooms to 60 °C, and then to make
   rooms comfortable, down to the last litre.
10. The order in which the rooms are listed never changes the plan, or whether there is one.

## Other rules
These are the ones that neither SPEC.md nor README.md gives.

### The model
- The coil's water flow is steady, and a mixing valve sets the water's temperature.
- Only the outdoor share of a room's supply counts as fresh air. Leaks don't.
- A reheater gives the least heat that makes its room neither cold nor damp, and never heats it past
  the top of its range. Nothing adds moisture to a room that's too dry.
- Moisture that air can't hold condenses, in the coil, the mixing box or a room, and is reported as
  water. "Drains L/h" in the table of periods is the coil's water alone.
- A shut room's `heat_w` and `leak_lps` have no effect. The heat and damp that build up in it aren't
  carried into a later period.

### The search
- A room is judged by its readings as they're shown, to a tenth. The ends of the range are inside it.
- Electricity is compared to the nearest milliwatt, for a school alone and for each period.
- Airflows are whole litres a second. An empty room that's open still gets 1 L/s, and the supply
  always has at least 1% outdoor air.
- A room that can be comfortable with no reheating asks for the least air that does that.
- At the coil's limit, the rooms that are made comfortable are the ones that need least air, or the
  ones that gain most for each litre, whichever leaves the school nearer to its range. What's left
  goes wherever a litre does the most good.
- A supply temperature that's no warmer than outdoors is given up if the coil can't hold it with
  every room on its least air, at any share.
- Where rooms differ only in name but get different air, their names decide which gets what.

### Input and refusals
- An unknown field is refused.
- A period may share a room's name. Its `rooms` may be empty, and an entry may have just a name.
- `--supply` with `--reset` is refused, even for a school without periods.
- A refusal names the first room in the file that it applies to. A period that shuts every room is
  refused for that, even if some of them have pupils.
- The reason given for a period with no plan is the one that it gets as a school of its own, with
  the same `--supply` if there's one.
