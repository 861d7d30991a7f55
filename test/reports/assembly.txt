Hold the supply at 18.1 °C off the coil all day.
With --reset: 0.2 room-hours missed rather than 0.2, and 13.32 kWh rather than 18.46.

Period    Hours  Supply °C  Outdoor air %  Air L/s  Drains L/h  Reheat W  Total kW
Lessons     6.0       18.1             29      426        6.08       565      2.90
Assembly    0.2       18.1             84      597       19.35         0      5.26

Rooms that miss 23.0 to 26.0 °C and 40.0 to 65.0% RH:
  Music: too warm in Assembly (0.2 hours)

Water                  L/day
Drained from the coil  40.34

Electricity  kWh/day
Chiller        11.85
Fan             3.21
Reheat          3.39
Total          18.46
A day is 6.2 hours.

== Lessons ==
Supply 426 L/s at 18.1 °C off the coil, with 29% outdoor air.

Room     °C  RH %  Air L/s  Fresh L/s  Needs L/s  Reheat W
Music  26.0  65.0      426      123.5      120.0       565

Air              °C  RH %  Dew point °C  g/kg
Outdoors       31.0  75.0          26.0  21.4
Return         26.0  65.0          18.9  13.7
Mixed          27.5  69.2          21.3  15.9
Off the coil   18.1  97.2          17.6  12.6
After the fan  19.1  91.4          17.6  12.6

Coil row  Runs  Surface °C  Air out °C  RH %  Drains L/h
1          wet        20.5        25.1  78.0        0.48
2          wet        19.6        23.3  84.6        0.84
3          wet        18.6        21.8  89.5        1.06
4          wet        17.7        20.4  93.0        1.19
5          wet        16.8        19.2  95.4        1.25
6          wet        15.8        18.1  97.2        1.26
Its water enters at 13.7 °C, leaves at 19.2 °C and takes away 9.12 kW.

== Assembly ==
Supply 597 L/s at 18.1 °C off the coil, with 84% outdoor air.

Room     °C  RH %  Air L/s  Fresh L/s  Needs L/s  Reheat W
Music  29.3  59.3      597      501.4      500.0         0

Air              °C  RH %  Dew point °C  g/kg
Outdoors       31.0  75.0          26.0  21.4
Return         29.3  59.3          20.6  15.2
Mixed          30.7  72.7          25.3  20.4
Off the coil   18.1  99.1          18.0  12.9
After the fan  19.1  93.3          18.0  12.9

Coil row  Runs  Surface °C  Air out °C  RH %  Drains L/h
1          wet        23.0        28.4  79.9        2.07
2          wet        21.4        26.3  85.5        2.74
3          wet        19.6        24.3  90.0        3.25
4          wet        17.6        22.3  93.6        3.60
5          wet        15.3        20.3  96.6        3.81
6          wet        13.0        18.1  99.1        3.89
Its water enters at 6.8 °C, leaves at 20.3 °C and takes away 22.72 kW.
