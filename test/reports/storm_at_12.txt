Hold the supply at 12.0 °C off the coil all day.

Period   Hours  Supply °C  Outdoor air %  Air L/s  Drains L/h  Reheat W  Total kW
Morning    4.0       12.0            100      723       22.94         0      7.26
Storm      1.5       12.0            100      735       81.62         0     16.20

Rooms that miss 23.0 to 26.0 °C and 40.0 to 65.0% RH:
  Shaded: too cold in Morning; too cold and too damp in Storm (5.5 hours)
  Porch: too damp in Storm (1.5 hours)

Water                    L/day
Drained from the coil   214.22
Condensed in the rooms    0.42

Electricity  kWh/day
Chiller        48.52
Fan             4.79
Reheat          0.00
Total          53.32
A day is 5.5 hours.

== Morning ==
Supply 723 L/s at 12.0 °C off the coil, with 100% outdoor air.

Room      °C  RH %  Air L/s  Fresh L/s  Needs L/s  Reheat W
Sunny   26.0  44.7      548      548.0      150.0         0
Shaded  22.7  65.0      150      150.0      150.0         0
Porch   26.0  41.5       25       25.0       20.0         0

Air              °C  RH %  Dew point °C  g/kg
Outdoors       30.0  60.0          21.4  16.0
Return         25.3  48.3          13.6   9.7
Mixed          30.0  60.0          21.4  16.0
Off the coil   12.0  99.4          11.9   8.7
After the fan  13.0  93.2          11.9   8.7

Coil row  Runs  Surface °C  Air out °C  RH %  Drains L/h
1          wet        15.3        23.1  76.8        7.54
2          wet        13.8        18.7  87.6        5.57
3          wet        12.7        15.9  93.8        3.95
4          wet        11.9        14.0  97.0        2.74
5          wet        11.4        12.8  98.6        1.87
6          wet        11.1        12.0  99.4        1.27
Its water enters at 10.7 °C, leaves at 13.8 °C and takes away 31.94 kW.

== Storm ==
Supply 735 L/s at 12.0 °C off the coil, with 100% outdoor air.

Room      °C   RH %  Air L/s  Fresh L/s  Needs L/s  Reheat W
Sunny   26.0   44.9      548      548.0      150.0         0
Shaded  22.7   65.3      150      150.0      150.0         0
Porch   25.9  100.0       37       37.0       20.0         0

Air              °C   RH %  Dew point °C  g/kg
Outdoors       34.0  100.0          34.0  34.4
Return         25.4   51.5          14.6  10.4
Mixed          34.0  100.0          34.0  34.4
Off the coil   12.0  100.0          12.0   8.7
After the fan  13.0   93.8          12.0   8.7

Coil row  Runs  Surface °C  Air out °C   RH %  Drains L/h
1          wet        19.9        28.4  100.0       30.80
2          wet        16.3        23.5  100.0       20.47
3          wet        13.7        19.4  100.0       13.21
4          wet        11.9        16.2  100.0        8.41
5          wet        10.7        13.7  100.0        5.34
6          wet         9.9        12.0  100.0        3.40
Its water enters at 8.9 °C, leaves at 16.3 °C and takes away 76.57 kW.
