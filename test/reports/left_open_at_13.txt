Hold the supply at 13.0 °C off the coil all day.

Period  Hours  Supply °C  Outdoor air %  Air L/s  Drains L/h  Reheat W  Total kW
Recess    0.4       13.0             91      334       15.51         0      3.92

Every room is within 23.0 to 26.0 °C and 40.0 to 65.0% RH.

Water                  L/day
Drained from the coil   6.20

Electricity  kWh/day
Chiller         1.41
Fan             0.16
Reheat          0.00
Total           1.57
A day is 0.4 hours.

== Recess ==
Supply 334 L/s at 13.0 °C off the coil, with 91% outdoor air.

Room     °C  RH %  Air L/s  Fresh L/s  Needs L/s  Reheat W
2A     26.0  44.5      202      183.8        0.0         0
Music  25.7  64.7      132      120.1      120.0         0

Air              °C   RH %  Dew point °C  g/kg
Outdoors       30.0   78.0          25.7  21.0
Return         25.9   52.4          15.4  10.9
Mixed          29.6   76.3          25.0  20.1
Off the coil   13.0  100.0          13.0   9.3
After the fan  14.0   93.8          13.0   9.3

Coil row  Runs  Surface °C  Air out °C   RH %  Drains L/h
1          wet        15.2        21.3   92.6        7.78
2          wet        13.5        16.7   98.6        4.24
3          wet        12.5        14.3  100.0        2.28
4          wet        12.0        13.0  100.0        1.21
Its water enters at 11.6 °C, leaves at 13.7 °C and takes away 17.60 kW.
