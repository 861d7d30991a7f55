# dry-air

A classroom in the tropics can be cold and damp at once. dry-air is a command for a school's
facilities engineer, which finds the supply air that keeps the rooms comfortable with the least
reheating. The rooms share one cooling coil and one fan, and each has a damper and an electric
reheater.

## An example
Describe your school in a file, as [examples/school.json](examples/school.json) does for four rooms.
Then build the program and give it that file:

    stet build -o tmp/dry-air
    tmp/dry-air examples/school.json

The report of that run begins like this. It goes on to the air around the loop, each coil row (wet
or dry), the water drained and the electricity used.

    Supply 1173 L/s at 12.3 °C off the coil, with 100% outdoor air.

    Room         °C  RH %  Air L/s  Fresh L/s  Needs L/s  Reheat W
    1A west    26.0  46.5      538      538.0      180.0         0
    1B         26.0  50.1      315      315.0      200.0         0
    1C shaded  25.4  64.6      200      200.0      200.0         0
    Music      26.0  65.0      120      120.0      120.0        22

    Every room is within 23.0 to 26.0 °C and 40.0 to 65.0% RH.

This is a plan for you to set the plant by. Have the air leave the coil at 12.3 °C, before the fan
warms it, and take all of it from outdoors. Set each room's damper to its figure under "Air L/s".
Only Music then needs its reheater, for 22 W. The other columns show the temperature and humidity to
expect, and each room's fresh air beside what it needs. If the plan leaves any rooms outside the
comfort range, the last line above becomes a list of them, which says what's wrong in each.

To see what another supply temperature would cost, add an option such as `--supply 15`, which tries
just that one. The file can be `-` for standard input.

The program exits with 0 if every room is comfortable, 1 if some are listed as missing their range,
2 for bad input, 3 if no plan is found (it says why), and 4 if the output was lost.

On four cores, 4 rooms take about a second and 400 take 30. Ducts that are entered as ten times
their size can make it ten times as slow.

## Which plan wins
Every plan gives each room its fresh air. A plan that takes a room past 60 °C, where the saturation
formula isn't trusted, loses to any that doesn't, and the school is refused if they all do. For a
school without periods, the rest are compared in this order:

1. The plan in which the fewest rooms miss the comfort range wins.
2. Of those, the one whose rooms are nearest to the range in all wins. In this, 1 °C counts as much
   as 5 points of humidity.
3. Of those, the one with the least reheating wins, to the nearest watt.
4. Of those, the one that uses the least electricity wins.

So one room can be left much hotter to bring another just inside, kilowatts can go on a tenth of a
point, and saving reheat can cost more in all. An empty room that's open counts as much as a full
one, so it can be made comfortable at a full one's cost. If it shouldn't count, shut it or leave it
out. The order of the rooms in the file is only their order in the report, and never changes the
plan.

## The school's file
The file is JSON, like [examples/school.json](examples/school.json). A field with no default is
required. `lps` is litres a second. A value that's out of range is refused, with the range.

| In | Field | Default | Meaning |
|-|-|-|-|
| `outdoor` | `temperature_c`, `humidity_percent` | | The weather |
| `pupil` | `fresh_air_lps` | | Each pupil's allowance |
| | `heat_w`, `moisture_g_per_h` | 60, 55 | What each pupil gives off |
| `comfort` | `min_c`, `max_c` | 23, 26 | Every room's range |
| | `min_humidity_percent`, `max_humidity_percent` | 40, 65 | |
| `coil` | `rows`, `face_area_m2` | | Its size, with 1 to 12 rows |
| | `water_lps` | | The water that flows through it |
| | `water_c` | 6.7 | The water's temperature from the chiller |
| | `fin_w_per_k_m2` | 1300 | One row's air-side conductance for 1 m² of face, at 2.5 m/s |
| `plant` | `chiller_cop` | 5 | Heat removed for each unit of electricity |
| | `fan_w_per_lps` | 1.2 | The fan's power, which all ends up in the air |
| | `hours_per_day` | 8 | For the daily totals, if there are no periods |
| each of `rooms` | `name`, `pupils` | | Count the teacher as a pupil |
| | `max_airflow_lps` | | The most that its duct carries |
| | `heat_w` | 0 | Sun, lights and equipment |
| | `walls_w_per_k` | 0 | Conductance to outdoors |
| | `leak_lps` | 0 | Outdoor air that gets in by doors and louvres |
| | `extra_fresh_air_lps` | 0 | Needed on top of the pupils' allowance |
| | `max_reheat_w` | no limit | Its reheater's size, or 0 if it has none |
| each of `periods`, if any | `name`, `hours` | | 1 to 48 periods, in tenths of an hour, for at most 24 hours in all |
| | `outdoor` | the school's | Both of its fields |
| | `rooms` | no changes | Each has a room's `name`, and any of `pupils`, `heat_w`, `leak_lps` and `shut` |

No two rooms may have the same name, nor two periods, and none may be blank. Names are compared
without their case, surrounding spaces or Unicode's default-ignorable characters, such as a
zero-width space, but are printed as given. Other look-alikes are different names. A name with a
mark of direction, such as U+200E, is refused as unprintable, since it could reorder a line of the
report.

The model is a steady state at sea level, with well-mixed rooms. The coil's conductances are typical
ones, and haven't been compared with a real coil, so set `fin_w_per_k_m2` to match your data sheet.

## A whole day
A school with `periods`, like [examples/day.json](examples/day.json), is planned as a day. What a
period leaves out comes from the school, and never from an earlier period.

One supply temperature is held all day, and each period gets the plan that `--supply` would give it
alone. Every tenth is tried, from the chilled water's to the warmest period's outdoors, or the top
of the comfort range if that's higher. Of those at which every period has a plan, the winner has the
fewest rooms missed, then is nearest the range, then has least reheating, then least electricity,
and then is coldest. Each period counts by its hours, so misses are counted in room-hours, and two
rooms for an hour beat one for three. `--supply` holds the temperature that you give, and `--reset`
instead gives each period its own best. The report of `tmp/dry-air examples/day.json` begins:

    Hold the supply at 13.1 °C off the coil all day.

    Period        Hours  Supply °C  Outdoor air %  Air L/s  Drains L/h  Reheat W  Total kW
    Morning         3.0       13.1            100      839       37.92       117      9.26
    Rain            2.0       13.1            100      700       30.98       268      7.46
    Afternoon       2.0       13.1             96     1252       62.65        95     15.75
    Choir           1.0       13.1             96     1258       62.93         0     15.72
    After school    2.0       13.1             91      133        6.49        95      1.73

One short period can spoil a held day, by ruling out the temperatures that suit the rest. So with
neither option, a line comes directly under the first if `--reset` would miss fewer room-hours, or
use under nine tenths of the electricity, going by the totals as they're printed. The example has
no such line, but `tmp/dry-air test/reports/no_reheater.json` prints this one:

    With --reset: 0.0 room-hours missed rather than 1.5, and 27.05 kWh rather than 29.06.

The report goes on to one list of misses, the day's water and electricity, and each period's rooms,
air and coil rows. If the day has no plan, the message names the first period that has none, or
suggests `--reset` if each has one but no temperature suits them all.

Each period takes one to two times as long as the school alone. The example takes 5 to 10 seconds on
four cores, and 4 rooms in 48 periods take over two minutes.

### Shutting a room
A period can shut a room's damper, with an entry like `{"name": "1B", "pupils": 0, "shut": true}`.
The room gets no air and no reheating, and has no comfort range. The period is planned as it would
be in a school without that room, and the room is open again in the next one. In the example, only
Music is open after school. That takes 1.73 kW, where leaving the empty rooms open takes 10.41.

    Room     °C  RH %  Air L/s  Fresh L/s  Needs L/s  Reheat W
    Music  26.0  65.0      133      121.0      120.0        95
    Shut: 1A west, 1B, 1C shaded

Pupils always get their fresh air, so a shut room has to be empty: give it `"pupils": 0`, unless the
school gives it none. A period that shuts a room with pupils in it, or shuts every room, is bad
input, and is named. A shut room loses its `extra_fresh_air_lps` with no warning, so leave open one
that needs that air for fumes.

## How the search works
The search tries each supply temperature, a tenth of a degree apart, with each whole percentage of
outdoor air (src/search.stet). For each pair it chooses the rooms' airflows
(src/setting_search.stet), and solves the loop of return air, mixing, condensation and supply
(src/circuit.stet). If the coil can't cool all the air that the rooms want, it rations the air, to
the litre: first to keep rooms to 60 °C, and then to make as many comfortable as it can
(src/rationing.stet). Last, it moves the best plan's dampers one at a time, and trades air between
two rooms, while that helps (src/polishing.stet).

A better plan than the reported one can exist, even with fewer rooms missed.
- A room's airflow is tried in steps of 2%, and to the litre only around the best step. So a narrow
  band of better airflows elsewhere can be missed.
- More air to one room can dry the supply for the others. That's only tried on the best plan, one
  damper or one trade at a time, for at most 2,000 moves. So a plan that needs it at another
  setting, or needs several dampers moved at once, can be missed. It matters most with few rows and
  a warm `--supply`, or with many alike rooms.
- A supply that's warmer than outdoors is refused if it fails both on the least air and on the most,
  though some mix of the two might hold it. If only the most holds it, the plan can keep more air
  than suits a room.
- When air is rationed, two ways of picking the rooms to make comfortable are compared, and not all.
  Both count litres, though with return air a litre can cost the coil more in one room than another.

## What's proved, and what's only tested
`stet prove --thorough` checks the proofs, and `stet test --thorough --scripts` runs the tests.

### Proved
These rules are proved for every run that isn't stopped by one of the checks further down. In a day,
what's said of a plan and its tables holds for each period, at its own supply temperature.
- **Fresh air.** In every plan, each room gets at least its pupils' allowance, through a duct that's
  big enough. The figure under "Fresh L/s" is never below the allowance, or above what the room gets.
- **Saturation.** No air in the model has a higher vapor pressure than the saturation formula
  allows, and no figure under "RH %" is above 100. The formula itself is only tested, against
  published tables.
- **Coil rows.** The report has one line for each row, labeled either wet or dry. A dry row leaves
  the air's moisture as it was, to 1e-20 kg/kg. A wet row drains some water, which is just what the
  air lost in it.
- **Misses.** The report's list has one line for each room whose reading is outside the comfort
  range, and none for any other.
- **The least reheating, of the plans tried.** No plan that the search tries misses fewer rooms than
  the reported one, or is as comfortable with less reheating, to the nearest watt. Plans that take a
  room past 60 °C don't count, and are never reported. The search skips no tenth of a degree, and no
  whole percentage of outdoor air. A room picks the best of the airflows that it's offered, in steps
  of 2% or 1 L/s. That the search offers it its whole duct, and then uses its pick, is only tested.
- **Refusals.** A school is refused for a duct just when one can't carry its room's fresh air, and
  that room is named. Otherwise the search only refuses if it found no plan that keeps every room to
  60 °C. That doesn't prove that there is none, and the reason that it gives is only tested.
- **A plan's figures are its own.** Its rooms, mix and coil are worked out from its own airflows and
  setting, each from the air that the part before it gives. The formulas for them are only tested.
- **Periods.** Each period is the school with just that period's changes, so a room's allowance is
  for the pupils then in it. Its plan is the one that `--supply` gives that school alone.
- **Shut rooms.** The school that a period's plan is worked out for has just the rooms that the
  period doesn't shut, so a shut room adds nothing to the plan's air, water or electricity. No room
  is shut with a pupil in it. Shutting is only refused for that, or for shutting every room. A period
  that shuts nothing keeps every room, in its place.
- **A day's temperatures.** No tenth is skipped, none gives a better held day than the reported one,
  and no colder one gives as good a day. `--reset` gives each period its best, and never a worse day
  than holding any of those tenths. The search refuses a day for just two reasons. Either a period
  has no plan at any tenth, and the first such period is named, or the supply is held and no one
  tenth has a plan for every period.
- **A day's misses.** The list has one line for each room that misses its range in any period in
  which it's open, in the school's order, and none for any other.
- **The line about `--reset`.** It compares the held day with just the plans that `--reset` gives,
  and only if neither option was given. It's there just when those totals call for it. Adding up
  the totals, and that they match the two reports, is only tested.
- **The output.** Apart from help, all that's printed is the report of the plan or day that was
  found. Once it's written, the exit code is 0 if every room is always comfortable, and 1 if not.
  If a report or the help can't be written, it's 4.

In the printed report, the proofs cover the table of rooms, each "RH %", each "wet" or "dry", and
which rooms are listed. The rest is only tested: the lines that give the supply, every other figure
and table, the faults and hours on a listed room's line, the "Shut:" line, and lining up the columns.

### Checked on every run
The program checks that the coil reaches the supply temperature, that the loop closes, and that the
air's temperature, moisture and saturation pressure are numbers in a sane range. It stops with a
panic if one of these fails.

### Only tested
- Heat and water balance over the whole school, and a row is wet just when it's below the air's dew
  point.
- The plans tried include a good one, and a supply that's refused as too cold has no plan. Both are
  compared with brute force on schools of one or two rooms, with coils that are big enough and too
  small.
- The coil's last litres go to keep rooms to 60 °C, and then to make them comfortable. That's tried
  on drawn schools, with a coil that can only just do so.
- The rooms' order changes no bit of a plan. That's tried on drawn schools, with twin rooms.
- How far a room is outside its range is measured rightly. That decides between plans that miss as
  many rooms.
- The command line and the file are read rightly, and the water and electricity are worked out
  rightly.
- In a day, a refused period is given the right reason, and no temperature above the stated top is
  tried.
