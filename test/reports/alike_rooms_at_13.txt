Supply 1405 L/s at 13.0 °C off the coil, with 95% outdoor air.

Room    °C  RH %  Air L/s  Fresh L/s  Needs L/s  Reheat W
3C    32.5  35.4      254      241.3      240.0         0
3A    26.0  49.1      391      371.4      240.0         0
3E    32.6  35.3      253      240.3      240.0         0
3B    32.5  35.4      254      241.3      240.0         0
3D    32.6  35.3      253      240.3      240.0         0

Rooms that miss 23.0 to 26.0 °C and 40.0 to 65.0% RH:
  3C: too warm and too dry
  3E: too warm and too dry
  3B: too warm and too dry
  3D: too warm and too dry

Air              °C   RH %  Dew point °C  g/kg
Outdoors       31.0   75.0          26.0  21.4
Return         30.8   38.6          15.1  10.7
Mixed          31.0   73.2          25.6  20.8
Off the coil   13.0  100.0          13.0   9.3
After the fan  14.0   93.8          13.0   9.3

Coil row  Runs  Surface °C  Air out °C   RH %  Drains L/h
1          wet        17.4        25.8   84.3       19.59
2          wet        14.8        21.5   92.2       16.69
3          wet        12.5        18.0   97.4       13.68
4          wet        10.6        15.2  100.0       11.03
5          wet         9.1        13.0  100.0        8.90
Its water enters at 6.7 °C, leaves at 14.3 °C and takes away 79.62 kW.

Water                    L/h   L/day
Drained from the coil  69.89  559.08

Electricity     kW  kWh/day
Chiller      15.92   127.39
Fan           1.69    13.49
Reheat        0.00     0.00
Total        17.61   140.88
A day is 8.0 hours.
