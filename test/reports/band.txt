Hold the supply at 12.7 °C off the coil all day.

Period   Hours  Supply °C  Outdoor air %  Air L/s  Drains L/h  Reheat W  Total kW
Lessons    5.5       12.7             91      463       21.92         0      5.53
Band       2.0       12.7             97      124        6.22         0      1.54

Every room is within 23.0 to 26.0 °C and 40.0 to 65.0% RH.

Water                   L/day
Drained from the coil  133.02

Electricity  kWh/day
Chiller        30.13
Fan             3.35
Reheat          0.00
Total          33.48
A day is 7.5 hours.

== Lessons ==
Supply 463 L/s at 12.7 °C off the coil, with 91% outdoor air.

Room     °C  RH %  Air L/s  Fresh L/s  Needs L/s  Reheat W
2A     26.0  49.7      331      301.2      170.0         0
Music  25.4  65.0      132      120.1      120.0         0

Air              °C   RH %  Dew point °C  g/kg
Outdoors       30.0   78.0          25.7  21.0
Return         25.9   54.0          15.8  11.2
Mixed          29.6   76.5          25.0  20.1
Off the coil   12.7  100.0          12.7   9.1
After the fan  13.7   93.8          12.7   9.1

Coil row  Runs  Surface °C  Air out °C   RH %  Drains L/h
1          wet        15.2        22.0   91.5        9.92
2          wet        13.1        17.3   98.2        6.10
3          wet        11.9        14.4  100.0        3.70
4          wet        11.1        12.7  100.0        2.21
Its water enters at 10.4 °C, leaves at 13.3 °C and takes away 24.87 kW.

== Band ==
Supply 124 L/s at 12.7 °C off the coil, with 97% outdoor air.

Room     °C  RH %  Air L/s  Fresh L/s  Needs L/s  Reheat W
Music  26.0  63.6      124      120.2      120.0         0
Shut: 2A

Air              °C   RH %  Dew point °C  g/kg
Outdoors       30.0   78.0          25.7  21.0
Return         26.0   63.6          18.6  13.4
Mixed          29.9   77.7          25.6  20.7
Off the coil   12.7  100.0          12.7   9.1
After the fan  13.7   93.8          12.7   9.1

Coil row  Runs  Surface °C  Air out °C   RH %  Drains L/h
1          wet        14.1        18.4   97.7        4.17
2          wet        13.0        14.5  100.0        1.42
3          wet        12.6        13.2  100.0        0.47
4          wet        12.5        12.7  100.0        0.16
Its water enters at 12.5 °C, leaves at 13.3 °C and takes away 6.94 kW.
