Reset the supply for each period.

Period     Hours  Supply °C  Outdoor air %  Air L/s  Drains L/h  Reheat W  Total kW
Rain         2.5       14.0            100      330       13.78       171      3.37
Afternoon    4.0       12.8             87      671       26.80         0      7.56

Every room is within 23.0 to 26.0 °C and 40.0 to 65.0% RH.

Water                   L/day
Drained from the coil  141.67

Electricity  kWh/day
Chiller        34.02
Fan             4.21
Reheat          0.43
Total          38.66
A day is 6.5 hours.

== Rain ==
Supply 330 L/s at 14.0 °C off the coil, with 100% outdoor air.

Room      °C  RH %  Air L/s  Fresh L/s  Needs L/s  Reheat W
West    25.6  60.7      180      180.0      180.0         0
Shaded  26.0  65.0      150      150.0      150.0       171

Air              °C   RH %  Dew point °C  g/kg
Outdoors       25.0   98.0          24.7  19.6
Return         25.8   62.7          18.2  13.0
Mixed          25.0   98.0          24.7  19.6
Off the coil   14.0  100.0          14.0  10.0
After the fan  15.0   93.9          14.0  10.0

Coil row  Runs  Surface °C  Air out °C   RH %  Drains L/h
1          wet        17.0        20.9  100.0        5.91
2          wet        15.5        18.1  100.0        3.51
3          wet        14.7        16.3  100.0        2.04
4          wet        14.1        15.2  100.0        1.19
5          wet        13.8        14.4  100.0        0.70
6          wet        13.6        14.0  100.0        0.42
Its water enters at 13.4 °C, leaves at 15.7 °C and takes away 14.04 kW.

== Afternoon ==
Supply 671 L/s at 12.8 °C off the coil, with 87% outdoor air.

Room      °C  RH %  Air L/s  Fresh L/s  Needs L/s  Reheat W
West    26.0  48.7      441      383.6      180.0         0
Shaded  24.3  64.9      230      200.1      200.0         0

Air              °C  RH %  Dew point °C  g/kg
Outdoors       32.0  65.0          24.6  19.5
Return         25.5  53.9          15.4  10.9
Mixed          31.1  64.4          23.6  18.4
Off the coil   12.8  99.8          12.8   9.2
After the fan  13.8  93.7          12.8   9.2

Coil row  Runs  Surface °C  Air out °C  RH %  Drains L/h
1          wet        17.8        25.3  78.8        7.25
2          wet        15.8        21.1  88.4        6.09
3          wet        14.1        18.0  94.2        4.84
4          wet        12.9        15.7  97.5        3.72
5          wet        11.9        14.1  99.1        2.81
6          wet        11.2        12.8  99.8        2.09
Its water enters at 10.3 °C, leaves at 15.6 °C and takes away 33.76 kW.
