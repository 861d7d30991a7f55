# Reviews

## 2027-01-08, of 0c67bcb
Two bugs. Both need `--supply` and a coil that's at its limit.

### What was tried
- 40,000 generated schools with `--supply`, ordinary and at the ends of every range. None panicked,
  showed air above saturation or had the wrong exit code. The ordinary ones' heat and water add up.
- 476 schools of 1 to 4 rooms, against a model and a search written apart from the program. The
  program never missed more rooms, and never used much more reheating for the same comfort.
- 10,000 schools of up to 12 rooms, each also with its rooms reversed, a smaller duct, warmer water,
  more fresh air or a reheater taken out. In 16 of those pairs the second did clearly better.
- 6,000 schools of 4 to 30 classrooms and an office, most on a small coil, in both orders. That
  found the bugs below. In 36 more without `--supply`, the order never changed the rooms missed.
- 446 days with shut rooms. Each period matched the school without those rooms, and the list of
  misses and the totals matched the periods.
- Odd names and numbers, repeated fields, a file cut short or given twice, and a full disk. All were
  answered or refused sensibly. 400 rooms took 51 s, and 4 rooms in 48 periods took 111 s.

### Bugs
NOTES.md says that when the coil can't cool all the air that's wanted, what's left after fresh air
"goes to keep rooms under 60 °C, then to make as many rooms comfortable as it can". Both inputs
have 31 °C and 75% outdoors, `"pupil": {"fresh_air_lps": 5}`, and classrooms named C0, C1 and so on,
each with `"pupils": 36, "max_airflow_lps": 900`.

**1. A school that has a plan is refused, unless its small room is listed first.**
- Input: `"coil": {"rows": 6, "face_area_m2": 2.05, "water_lps": 4.1}`, 20 classrooms with
  `"heat_w": 3000`, and last `{"name": "Office", "pupils": 1, "max_airflow_lps": 100, "heat_w": 300}`.
  Run it with `--supply 14`.
- Right answer: a report, and exit 1. The coil can cool 10 L/s more than the classrooms' fresh air,
  and that keeps Office at 44.2 °C. The program reports just this if Office is moved to the top.
- It did: exit 3, with "Office would pass 60 °C, which is too hot to work out its air". A day with
  that period is refused too.

**2. A room is listed as too warm, while the air that would suit it goes to rooms that miss anyway.**
- Input: `"coil": {"rows": 6, "face_area_m2": 1.41, "water_lps": 2.82}`, 12 classrooms with
  `"heat_w": 4000`, and last `{"name": "Office", "pupils": 0, "max_airflow_lps": 100, "heat_w": 200}`.
  Run it with `--supply 13`.
- Right answer: 12 rooms missed, with Office comfortable at 25.6 °C on 14 L/s. The program reports
  that if Office is moved to the top, with the same 2176 L/s in all.
- It did: 13 rooms missed, with Office at 27.5 °C on 12 L/s. C0 and C1 got 4 L/s more than their
  fresh air, and are still above 41 °C.

### For the owner to decide
README.md or NOTES.md allows each of these, but they could hurt a user.

1. **Can the order of the rooms be allowed to change the reheating tenfold?** README.md says that a
   plan which needs two dampers moved at once can be missed. With no options, this school gets
   2474 W of reheating and 214.59 kWh a day. With its rooms reversed it gets 248 W and 196.78 kWh.
   Both miss only R3, by the same amount, and nothing in the report hints at the better plan.

       {"outdoor": {"temperature_c": 33, "humidity_percent": 60}, "pupil": {"fresh_air_lps": 8},
        "coil": {"rows": 4, "face_area_m2": 3, "water_lps": 3}, "rooms": [
        {"name": "R0", "pupils": 36, "max_airflow_lps": 1000, "heat_w": 500, "walls_w_per_k": 50,
         "leak_lps": 100, "max_reheat_w": 0},
        {"name": "R1", "pupils": 0, "max_airflow_lps": 400, "heat_w": 500, "leak_lps": 20,
         "max_reheat_w": 0},
        {"name": "R2", "pupils": 40, "max_airflow_lps": 800, "heat_w": 5000, "leak_lps": 10,
         "max_reheat_w": 0, "extra_fresh_air_lps": 50},
        {"name": "R3", "pupils": 12, "max_airflow_lps": 600, "leak_lps": 10, "max_reheat_w": 0},
        {"name": "R4", "pupils": 40, "max_airflow_lps": 1500, "heat_w": 500},
        {"name": "R5", "pupils": 0, "max_airflow_lps": 1500, "heat_w": 3000, "walls_w_per_k": 300}]}

   The order also decided between exit 0 and exit 1, for three rooms on two rows with `--supply 18`.
2. **Should an empty room count as much as a full one?** Give examples/school.json a coil with
   `"face_area_m2": 0.3, "water_lps": 0.75`, and add
   `{"name": "Hall", "pupils": 0, "max_airflow_lps": 900, "heat_w": 1500}`. The empty Hall is the one
   room that's made comfortable, and the 36 pupils in 1A west sit at 34.4 °C. Without Hall they're at
   29.0 °C.
3. **Should `"shut": true` be enough by itself?** `{"name": "1B", "shut": true}` exits with 2 until
   `"pupils": 0` is added, which the ticket doesn't ask for. This is NOTES.md's open question.
4. **Should shutting a room that needs air for itself give a warning?** An empty lab with
   `"extra_fresh_air_lps": 100` and `"heat_w": 3000` can be shut for 8 hours, with exit 0. If that air
   is for fumes, nothing says that it's lost.

## 2027-01-08, of 7cc2c07
No new bug. The code is the same, so the two above still stand. That review mostly used `--supply`
on small schools, so this one looked at the full search, refusals, big schools and printed figures.

### What was tried
- 613 schools of 1 to 6 rooms with no options, with varied comfort ranges, chilled water and
  reheaters. None was refused, and a separately written model and random search never found a plan
  that missed fewer rooms. 105 of them, run as a day of one period, missed as many rooms as alone.
- Schools of up to 9 rooms on small coils, with `--supply`. That search found no plan for any of
  1,098 that were refused. In 3 of 1,003 others it missed one room fewer, by moving several dampers.
- 5,687 schools with `--supply`, each also with ten times the rooms and the coil. See question 2.
- 30,000 runs with odd fans, chillers, hours and weather, and supplies at or beside the water's or
  the outdoor temperature. None panicked or showed a dew point above its air's temperature. Each
  row's label fitted its surface and dew point, and the water, chiller, fan and daily figures agreed.
- Smaller reheaters, or none. A reheater aims at the exact edge of the range, though a room is
  judged to a tenth, so the example's Music gets 22 W where 20 would do. I didn't count that a bug.
- Links, pipes, a folder, closed input and output, a byte-order mark, UTF-16, the program's own
  report, and odd ways to write `--supply` and the allowance. None was rounded or misread.
- 400 rooms in 48 periods took 25 s and 22 MB with `--supply 13`, and weren't run without it. With no
  options, 30 rooms in 8 periods took 98 s, and 40 rooms took 7 s, or 73 s with the largest ducts.

### For the owner to decide
README.md allows both of these, but they could hurt a user.

1. **Should a held day say when one short period has spoiled it?** Give examples/day.json a coil with
   `"face_area_m2": 0.6, "water_lps": 1.5`. It holds 14.3 °C, suits every room and uses 94.85 kWh.
   Then add these 12 minutes, in which the coil can't hold a cold supply:

       {"name": "Assembly", "hours": 0.2, "outdoor": {"temperature_c": 33, "humidity_percent": 75},
        "rooms": [{"name": "1A west", "pupils": 180}, {"name": "1B", "pupils": 120}]}

   The day now holds 18.2 °C and uses 178.86 kWh, and its reheating goes from 3.81 to 64.70 kWh.
   Two rooms miss for 3.2 hours each, and all four still miss in Assembly. With `--reset` it uses
   97.86 kWh, and rooms miss only in Assembly. The report neither says that Assembly ruled out the
   colder supplies, nor suggests `--reset`.
2. **May a school have rooms listed just because it's bigger?** README.md says that a plan which
   needs two dampers moved at once can be missed, and a school with several alike rooms can need
   that. With `--supply 16`, this one is comfortable on 345, 795, 496 and 480 L/s:

       {"outdoor": {"temperature_c": 35, "humidity_percent": 50}, "pupil": {"fresh_air_lps": 7.5},
        "comfort": {"max_humidity_percent": 60},
        "coil": {"rows": 6, "face_area_m2": 2, "water_lps": 4}, "rooms": [
        {"name": "R0", "pupils": 40, "max_airflow_lps": 1200, "heat_w": 1000, "walls_w_per_k": 50,
         "max_reheat_w": 0},
        {"name": "R1", "pupils": 40, "max_airflow_lps": 800, "heat_w": 5000, "walls_w_per_k": 50},
        {"name": "R2", "pupils": 36, "max_airflow_lps": 500, "heat_w": 3000, "leak_lps": 20},
        {"name": "R3", "pupils": 36, "max_airflow_lps": 1200, "heat_w": 1000, "leak_lps": 20}]}

   List its rooms four times under new names, with `"face_area_m2": 8, "water_lps": 16`. The same
   airflows would suit all 16, but it exits with 1, and lists each R0 as too damp at 60.1%. With no
   options it's comfortable. 14 of the 5,687 schools missed a greater share of their rooms when
   they were ten times the size.
