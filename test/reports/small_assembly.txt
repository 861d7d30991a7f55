Hold the supply at 17.7 °C off the coil all day.

Period    Hours  Supply °C  Outdoor air %  Air L/s  Drains L/h  Reheat W  Total kW
Lessons     6.0       17.7             35      351        6.05        99      2.23
Assembly    0.2       17.7             76      593       18.53         0      5.13

Rooms that miss 23.0 to 26.0 °C and 40.0 to 65.0% RH:
  Music: too warm in Assembly (0.2 hours)

Water                  L/day
Drained from the coil  40.04

Electricity  kWh/day
Chiller        11.14
Fan             2.67
Reheat          0.59
Total          14.40
A day is 6.2 hours.

== Lessons ==
Supply 351 L/s at 17.7 °C off the coil, with 35% outdoor air.

Room     °C  RH %  Air L/s  Fresh L/s  Needs L/s  Reheat W
Music  26.0  65.0      351      122.8      120.0        99

Air              °C  RH %  Dew point °C  g/kg
Outdoors       31.0  75.0          26.0  21.4
Return         26.0  65.0          18.9  13.7
Mixed          27.8  69.9          21.8  16.4
Off the coil   17.7  97.9          17.4  12.4
After the fan  18.7  92.0          17.4  12.4

Coil row  Runs  Surface °C  Air out °C  RH %  Drains L/h
1          wet        20.4        25.2  79.1        0.72
2          wet        19.4        23.1  85.9        0.97
3          wet        18.4        21.5  90.7        1.09
4          wet        17.4        20.0  94.1        1.12
5          wet        16.5        18.8  96.3        1.11
6          wet        15.7        17.7  97.9        1.05
Its water enters at 13.9 °C, leaves at 19.0 °C and takes away 8.54 kW.

== Assembly ==
Supply 593 L/s at 17.7 °C off the coil, with 76% outdoor air.

Room     °C  RH %  Air L/s  Fresh L/s  Needs L/s  Reheat W
Music  28.2  61.1      593      450.6      450.0         0

Air              °C  RH %  Dew point °C  g/kg
Outdoors       31.0  75.0          26.0  21.4
Return         28.2  61.1          20.0  14.7
Mixed          30.3  72.2          24.8  19.8
Off the coil   17.7  99.0          17.5  12.5
After the fan  18.7  93.1          17.5  12.5

Coil row  Runs  Surface °C  Air out °C  RH %  Drains L/h
1          wet        22.5        28.0  79.5        1.99
2          wet        20.9        25.9  85.3        2.64
3          wet        19.1        23.9  89.8        3.12
4          wet        17.1        21.9  93.4        3.45
5          wet        15.0        19.8  96.4        3.64
6          wet        12.7        17.7  99.0        3.70
Its water enters at 6.7 °C, leaves at 19.9 °C and takes away 22.08 kW.
