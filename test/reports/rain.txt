Hold the supply at 13.0 °C off the coil all day.

Period     Hours  Supply °C  Outdoor air %  Air L/s  Drains L/h  Reheat W  Total kW
Rain         2.5       13.0            100      330       14.69       212      3.62
Afternoon    4.0       13.0             87      678       26.77         0      7.56

Every room is within 23.0 to 26.0 °C and 40.0 to 65.0% RH.

Water                   L/day
Drained from the coil  143.82

Electricity  kWh/day
Chiller        34.52
Fan             4.24
Reheat          0.53
Total          39.30
A day is 6.5 hours.

== Rain ==
Supply 330 L/s at 13.0 °C off the coil, with 100% outdoor air.

Room      °C  RH %  Air L/s  Fresh L/s  Needs L/s  Reheat W
West    25.1  59.8      180      180.0      180.0         0
Shaded  25.4  65.0      150      150.0      150.0       212

Air              °C   RH %  Dew point °C  g/kg
Outdoors       25.0   98.0          24.7  19.6
Return         25.2   62.2          17.4  12.4
Mixed          25.0   98.0          24.7  19.6
Off the coil   13.0  100.0          13.0   9.3
After the fan  14.0   93.8          13.0   9.3

Coil row  Runs  Surface °C  Air out °C   RH %  Drains L/h
1          wet        16.2        20.5  100.0        6.40
2          wet        14.6        17.5  100.0        3.75
3          wet        13.7        15.5  100.0        2.15
4          wet        13.1        14.3  100.0        1.24
5          wet        12.8        13.5  100.0        0.73
6          wet        12.6        13.0  100.0        0.43
Its water enters at 12.4 °C, leaves at 14.8 °C and takes away 15.07 kW.

== Afternoon ==
Supply 678 L/s at 13.0 °C off the coil, with 87% outdoor air.

Room      °C  RH %  Air L/s  Fresh L/s  Needs L/s  Reheat W
West    26.0  49.1      448      389.7      180.0         0
Shaded  24.5  64.7      230      200.1      200.0         0

Air              °C  RH %  Dew point °C  g/kg
Outdoors       32.0  65.0          24.6  19.5
Return         25.5  54.2          15.6  11.0
Mixed          31.2  64.4          23.7  18.4
Off the coil   13.0  99.8          13.0   9.3
After the fan  14.0  93.7          13.0   9.3

Coil row  Runs  Surface °C  Air out °C  RH %  Drains L/h
1          wet        18.0        25.4  78.7        7.16
2          wet        15.9        21.2  88.3        6.05
3          wet        14.3        18.2  94.1        4.84
4          wet        13.1        15.9  97.4        3.75
5          wet        12.1        14.3  99.0        2.84
6          wet        11.4        13.0  99.8        2.13
Its water enters at 10.4 °C, leaves at 15.8 °C and takes away 33.73 kW.
