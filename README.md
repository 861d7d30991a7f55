# dry-air

Finds the supply air that keeps a school's classrooms from being clammy with the least reheating.
The rooms share one cooling coil and one fan, and each has a damper and an electric reheater.

    stet build -o tmp/dry-air
    tmp/dry-air examples/school.json
    tmp/dry-air examples/school.json --supply 15

The first run tries each supply temperature, a tenth of a degree apart, with each whole percentage
of outdoor air. For each pair it chooses the rooms' airflows, and solves the loop of return air,
mixing, condensation and supply. `--supply` tries just one temperature, to show what it would cost.
The file can be `-` for standard input. On four cores, 4 rooms take 2 seconds and 400 take 45.

The report begins like this. It goes on to the air around the loop, each coil row (wet or dry), the
water drained and the electricity used.

    Supply 1180 L/s at 12.3 °C off the coil, with 100% outdoor air.

    Room         °C  RH %  Air L/s  Fresh L/s  Needs L/s  Reheat W
    1A west    26.0  46.5      540      540.0      180.0         0
    1B         25.9  50.4      320      320.0      200.0         0
    1C shaded  25.4  64.6      200      200.0      200.0         0
    Music      26.0  65.0      120      120.0      120.0        22

    Every room is within 23.0 to 26.0 °C and 40.0 to 65.0% RH.

It exits with 0 if every room is comfortable, 1 if some are listed as missing their range, 2 for bad
input, 3 if there's no plan at all (it says why), and 4 if the output was lost.

## The school's file
It's JSON, like [examples/school.json](examples/school.json). A field with no default is required.
`lps` is litres a second. A value that's out of range is refused, with the range.

| In | Field | Default | Meaning |
|-|-|-|-|
| `outdoor` | `temperature_c`, `humidity_percent` | | The weather |
| `pupil` | `fresh_air_lps` | | Each pupil's allowance |
| | `heat_w`, `moisture_g_per_h` | 60, 55 | What each pupil gives off |
| `comfort` | `min_c`, `max_c` | 23, 26 | Every room's range |
| | `min_humidity_percent`, `max_humidity_percent` | 40, 65 | |
| `coil` | `rows`, `face_area_m2` | | Its size, with 1 to 12 rows |
| | `water_lps` | | The water that flows through it |
| | `water_c` | 6.7 | The water's temperature from the chiller |
| | `fin_w_per_k_m2` | 1300 | One row's air-side conductance for 1 m² of face, at 2.5 m/s |
| `plant` | `chiller_cop` | 5 | Heat removed for each unit of electricity |
| | `fan_w_per_lps` | 1.2 | The fan's power, which all ends up in the air |
| | `hours_per_day` | 8 | For the daily totals |
| each of `rooms` | `name`, `pupils` | | Count the teacher as a pupil |
| | `max_airflow_lps` | | The most that its duct carries |
| | `heat_w` | 0 | Sun, lights and equipment |
| | `walls_w_per_k` | 0 | Conductance to outdoors |
| | `leak_lps` | 0 | Outdoor air that gets in by doors and louvres |
| | `extra_fresh_air_lps` | 0 | Needed on top of the pupils' allowance |
| | `max_reheat_w` | no limit | Its reheater's size, or 0 if it has none |

The model is a steady state at sea level, with well-mixed rooms. The coil's conductances are typical
ones, and haven't been compared with a real coil, so set `fin_w_per_k_m2` to match your data sheet.

## What's proved, and what's only tested
Proved, for every input:
- In every plan, each room gets at least its pupils' allowance of fresh air, through a duct that's
  big enough. The figure for its line of the report is never below the allowance, or above what the
  room gets.
- No air in the model holds more vapor than the saturation formula allows. The formula itself is
  only tested, against published tables.
- A plan has one result for each coil row, and each is labeled either wet or dry. A row is made wet
  only if it drains water.
- The list of misses has each room whose reading is outside the comfort range once, and no other.

Checked on every run: that no humidity in the report is above 100%, that the coil reaches the supply
temperature, and that the loop closes.

Only tested:
- That heat and water balance, and that a row is wet just when it's below the air's dew point.
- That the search finds the least reheating. It's compared with brute force on two-room schools. It
  works in steps, and chooses each room's airflow separately, so a slightly better plan may exist.
- Reading the file, and laying the figures out as text.
