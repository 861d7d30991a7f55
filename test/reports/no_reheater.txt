Hold the supply at 12.6 °C off the coil all day.
With --reset: 0.0 room-hours missed rather than 1.5, and 27.05 kWh rather than 29.06.

Period     Hours  Supply °C  Outdoor air %  Air L/s  Drains L/h  Reheat W  Total kW
Rain         5.0       12.6            100      330       15.04         0      3.49
Afternoon    1.5       12.6             87      680       27.46         0      7.74

Rooms that miss 23.0 to 26.0 °C and 40.0 to 65.0% RH:
  West: too warm in Afternoon (1.5 hours)

Water                   L/day
Drained from the coil  116.38

Electricity  kWh/day
Chiller        25.86
Fan             3.20
Reheat          0.00
Total          29.06
A day is 6.5 hours.

== Rain ==
Supply 330 L/s at 12.6 °C off the coil, with 100% outdoor air.

Room      °C  RH %  Air L/s  Fresh L/s  Needs L/s  Reheat W
West    24.8  59.4      180      180.0      180.0         0
Shaded  23.3  64.9      150      150.0      150.0         0

Air              °C   RH %  Dew point °C  g/kg
Outdoors       25.0   98.0          24.7  19.6
Return         24.1   61.9          16.4  11.6
Mixed          25.0   98.0          24.7  19.6
Off the coil   12.6  100.0          12.6   9.1
After the fan  13.6   93.8          12.6   9.1

Coil row  Runs  Surface °C  Air out °C   RH %  Drains L/h
1          wet        15.9        20.4  100.0        6.59
2          wet        14.3        17.3  100.0        3.83
3          wet        13.3        15.2  100.0        2.19
4          wet        12.7        13.9  100.0        1.26
5          wet        12.4        13.1  100.0        0.73
6          wet        12.2        12.6  100.0        0.43
Its water enters at 12.0 °C, leaves at 14.4 °C and takes away 15.48 kW.

== Afternoon ==
Supply 680 L/s at 12.6 °C off the coil, with 87% outdoor air.

Room      °C  RH %  Air L/s  Fresh L/s  Needs L/s  Reheat W
West    26.5  46.6      450      391.5      180.0         0
Shaded  24.1  65.0      230      200.1      200.0         0

Air              °C  RH %  Dew point °C  g/kg
Outdoors       32.0  65.0          24.6  19.5
Return         25.7  52.4          15.3  10.8
Mixed          31.2  64.2          23.6  18.4
Off the coil   12.6  99.9          12.6   9.1
After the fan  13.6  93.7          12.6   9.1

Coil row  Runs  Surface °C  Air out °C  RH %  Drains L/h
1          wet        17.7        25.3  78.6        7.41
2          wet        15.6        21.0  88.3        6.23
3          wet        14.0        17.9  94.2        4.96
4          wet        12.7        15.6  97.5        3.82
5          wet        11.7        13.9  99.1        2.89
6          wet        11.0        12.6  99.9        2.15
Its water enters at 10.0 °C, leaves at 15.5 °C and takes away 34.61 kW.
