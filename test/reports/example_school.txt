Supply 1173 L/s at 12.3 °C off the coil, with 100% outdoor air.

Room         °C  RH %  Air L/s  Fresh L/s  Needs L/s  Reheat W
1A west    26.0  46.5      538      538.0      180.0         0
1B         26.0  50.1      315      315.0      200.0         0
1C shaded  25.4  64.6      200      200.0      200.0         0
Music      26.0  65.0      120      120.0      120.0        22

Every room is within 23.0 to 26.0 °C and 40.0 to 65.0% RH.

Air              °C   RH %  Dew point °C  g/kg
Outdoors       31.0   75.0          26.0  21.4
Return         25.9   52.3          15.4  10.9
Mixed          31.0   75.0          26.0  21.4
Off the coil   12.3  100.0          12.3   8.9
After the fan  13.3   93.8          12.3   8.9

Coil row  Runs  Surface °C  Air out °C   RH %  Drains L/h
1          wet        18.0        25.0   87.5       19.70
2          wet        15.6        20.7   94.9       14.97
3          wet        13.8        17.5   98.8       10.98
4          wet        12.4        15.2  100.0        7.97
5          wet        11.5        13.6  100.0        5.67
6          wet        10.8        12.3  100.0        3.91
Its water enters at 9.9 °C, leaves at 15.5 °C and takes away 70.87 kW.

Water                    L/h   L/day
Drained from the coil  63.20  505.60

Electricity     kW  kWh/day
Chiller      14.17   113.39
Fan           1.41    11.26
Reheat        0.02     0.18
Total        15.60   124.83
A day is 8.0 hours.
