Hold the supply at 16.0 °C off the coil all day.

Period     Hours  Supply °C  Outdoor air %  Air L/s  Drains L/h  Reheat W  Total kW
Rain         2.5       16.0             87      446       14.45       790      4.33
Recess       0.5       16.0             40      769       14.75      1534      7.01
Afternoon    4.0       16.0             72      724       20.11       164      6.45

Rooms that miss 23.0 to 26.0 °C and 40.0 to 65.0% RH:
  West: too warm in Recess; too warm in Afternoon (4.5 hours)
  Shaded: too damp in Recess (0.5 hours)

Water                   L/day
Drained from the coil  123.95

Electricity  kWh/day
Chiller        31.47
Fan             5.27
Reheat          3.40
Total          40.15
A day is 7.0 hours.

== Rain ==
Supply 446 L/s at 16.0 °C off the coil, with 87% outdoor air.

Room      °C  RH %  Air L/s  Fresh L/s  Needs L/s  Reheat W
West    26.0  64.3      207      180.0      180.0         0
Shaded  26.0  65.0      239      207.9      150.0       790

Air              °C   RH %  Dew point °C  g/kg
Outdoors       25.0   98.0          24.7  19.6
Return         26.0   64.7          18.8  13.6
Mixed          25.1   93.5          24.0  18.8
Off the coil   16.0  100.0          16.0  11.3
After the fan  17.0   94.0          16.0  11.3

Coil row  Runs  Surface °C  Air out °C   RH %  Drains L/h
1          wet        18.7        22.0   97.8        5.08
2          wet        17.5        19.8   99.6        3.51
3          wet        16.7        18.3  100.0        2.41
4          wet        16.1        17.2  100.0        1.63
5          wet        15.7        16.5  100.0        1.09
6          wet        15.5        16.0  100.0        0.73
Its water enters at 15.2 °C, leaves at 17.6 °C and takes away 15.04 kW.

== Recess ==
Supply 769 L/s at 16.0 °C off the coil, with 40% outdoor air.

Room      °C  RH %  Air L/s  Fresh L/s  Needs L/s  Reheat W
West    28.4  50.5      450      180.0      180.0         0
Shaded  26.0  67.0      319      127.6       50.0      1534

Air              °C  RH %  Dew point °C  g/kg
Outdoors       32.0  65.0          24.6  19.5
Return         27.4  56.9          18.1  13.0
Mixed          29.2  61.2          21.0  15.6
Off the coil   16.0  98.5          15.8  11.2
After the fan  17.0  92.6          15.8  11.2

Coil row  Runs  Surface °C  Air out °C  RH %  Drains L/h
1          wet        18.9        24.9  75.1        2.69
2          wet        17.7        21.8  84.8        2.97
3          wet        16.8        19.7  91.1        2.81
4          wet        15.9        18.1  94.9        2.48
5          wet        15.3        16.9  97.2        2.09
6          wet        14.8        16.0  98.5        1.72
Its water enters at 14.0 °C, leaves at 17.6 °C and takes away 22.76 kW.

== Afternoon ==
Supply 724 L/s at 16.0 °C off the coil, with 72% outdoor air.

Room      °C  RH %  Air L/s  Fresh L/s  Needs L/s  Reheat W
West    28.4  50.5      446      321.1      180.0         0
Shaded  26.0  65.0      278      200.1      200.0       164

Air              °C  RH %  Dew point °C  g/kg
Outdoors       32.0  65.0          24.6  19.5
Return         27.5  55.7          17.9  12.8
Mixed          30.7  63.3          23.0  17.7
Off the coil   16.0  99.0          15.8  11.2
After the fan  17.0  93.0          15.8  11.2

Coil row  Runs  Surface °C  Air out °C  RH %  Drains L/h
1          wet        19.7        26.0  77.0        4.43
2          wet        18.2        22.6  86.4        4.26
3          wet        17.0        20.2  92.3        3.74
4          wet        16.0        18.4  95.9        3.13
5          wet        15.3        17.0  97.9        2.53
6          wet        14.6        16.0  99.0        2.02
Its water enters at 13.8 °C, leaves at 18.1 °C and takes away 27.10 kW.
