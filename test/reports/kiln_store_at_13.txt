Hold the supply at 13.0 °C off the coil all day.

Period     Hours  Supply °C  Outdoor air %  Air L/s  Drains L/h  Reheat W  Total kW
Rehearsal    3.0       13.0             95      127        6.19         0      1.54

Every room is within 23.0 to 26.0 °C and 40.0 to 65.0% RH.

Water                  L/day
Drained from the coil  18.57

Electricity  kWh/day
Chiller         4.15
Fan             0.46
Reheat          0.00
Total           4.61
A day is 3.0 hours.

== Rehearsal ==
Supply 127 L/s at 13.0 °C off the coil, with 95% outdoor air.

Room     °C  RH %  Air L/s  Fresh L/s  Needs L/s  Reheat W
Music  26.0  63.9      127      120.6      120.0         0
Shut: Kiln store

Air              °C   RH %  Dew point °C  g/kg
Outdoors       30.0   78.0          25.7  21.0
Return         26.0   63.9          18.7  13.5
Mixed          29.8   77.5          25.4  20.6
Off the coil   13.0  100.0          13.0   9.3
After the fan  14.0   93.8          13.0   9.3

Coil row  Runs  Surface °C  Air out °C   RH %  Drains L/h
1          wet        14.3        18.7   97.2        4.11
2          wet        13.3        14.8  100.0        1.42
3          wet        12.9        13.5  100.0        0.49
4          wet        12.8        13.0  100.0        0.16
Its water enters at 12.8 °C, leaves at 13.6 °C and takes away 6.92 kW.
