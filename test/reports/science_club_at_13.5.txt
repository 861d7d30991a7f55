Hold the supply at 13.5 °C off the coil all day.

Period        Hours  Supply °C  Outdoor air %  Air L/s  Drains L/h  Reheat W  Total kW
Early           1.0       13.5             91      133        6.13         0      1.54
Lessons         4.5       13.5            100      662       32.43         0      7.99
Science club    1.5       13.5            100      308       15.09         0      3.72

Rooms that miss 23.0 to 26.0 °C and 40.0 to 65.0% RH:
  Lab: too damp in Lessons; too damp in Science club (6.0 hours)

Water                   L/day
Drained from the coil  174.71

Electricity  kWh/day
Chiller        38.76
Fan             4.29
Reheat          0.00
Total          43.05
A day is 7.0 hours.

== Early ==
Supply 133 L/s at 13.5 °C off the coil, with 91% outdoor air.

Room     °C  RH %  Air L/s  Fresh L/s  Needs L/s  Reheat W
Music  26.0  64.5      133      121.0      120.0         0
Shut: 2A, Lab

Air              °C   RH %  Dew point °C  g/kg
Outdoors       30.0   78.0          25.7  21.0
Return         26.0   64.5          18.8  13.6
Mixed          29.6   77.2          25.2  20.3
Off the coil   13.5  100.0          13.5   9.6
After the fan  14.5   93.9          13.5   9.6

Coil row  Runs  Surface °C  Air out °C   RH %  Drains L/h
1          wet        14.8        19.1   96.4        4.02
2          wet        13.8        15.3   99.8        1.43
3          wet        13.4        14.0  100.0        0.51
4          wet        13.3        13.5  100.0        0.18
Its water enters at 13.2 °C, leaves at 14.1 °C and takes away 6.90 kW.

== Lessons ==
Supply 662 L/s at 13.5 °C off the coil, with 100% outdoor air.

Room     °C  RH %  Air L/s  Fresh L/s  Needs L/s  Reheat W
2A     26.0  51.7      354      354.0      170.0         0
Lab    25.4  69.8      175      175.0      175.0         0
Music  26.0  64.5      133      133.0      120.0         0

Air              °C   RH %  Dew point °C  g/kg
Outdoors       30.0   78.0          25.7  21.0
Return         25.9   58.9          17.2  12.3
Mixed          30.0   78.0          25.7  21.0
Off the coil   13.5  100.0          13.5   9.6
After the fan  14.5   93.9          13.5   9.6

Coil row  Runs  Surface °C  Air out °C   RH %  Drains L/h
1          wet        16.3        23.4   90.8       12.95
2          wet        13.9        18.8   97.7        9.06
3          wet        12.2        15.7  100.0        6.23
4          wet        11.0        13.5  100.0        4.20
Its water enters at 9.6 °C, leaves at 13.9 °C and takes away 35.96 kW.

== Science club ==
Supply 308 L/s at 13.5 °C off the coil, with 100% outdoor air.

Room     °C  RH %  Air L/s  Fresh L/s  Needs L/s  Reheat W
Lab    25.4  69.8      175      175.0      175.0         0
Music  26.0  64.5      133      133.0      120.0         0
Shut: 2A

Air              °C   RH %  Dew point °C  g/kg
Outdoors       30.0   78.0          25.7  21.0
Return         25.6   67.5          19.2  13.9
Mixed          30.0   78.0          25.7  21.0
Off the coil   13.5  100.0          13.5   9.6
After the fan  14.5   93.9          13.5   9.6

Coil row  Runs  Surface °C  Air out °C   RH %  Drains L/h
1          wet        15.7        21.5   93.9        7.75
2          wet        14.0        17.1   99.3        4.09
3          wet        13.1        14.7  100.0        2.15
4          wet        12.6        13.5  100.0        1.10
Its water enters at 12.3 °C, leaves at 14.2 °C and takes away 16.73 kW.
