Supply 990 L/s at 13.0 °C off the coil, with 100% outdoor air.

Room       °C  RH %  Air L/s  Fresh L/s  Needs L/s  Reheat W
华文 1A  22.3  56.9      794      794.0      240.0         0
Lab      22.6  60.0      196      196.0      195.5       309

Every room is within 22.0 to 25.5 °C and 35.0 to 60.0% RH.

Air              °C  RH %  Dew point °C  g/kg
Outdoors       34.0  35.0          16.4  11.6
Return         22.4  57.6          13.6   9.7
Mixed          34.0  35.0          16.4  11.6
Off the coil   13.0  97.6          12.6   9.1
After the fan  14.3  89.7          12.6   9.1

Coil row  Runs  Surface °C  Air out °C  RH %  Drains L/h
1          dry        18.6        28.2  48.7        0.00
2          dry        16.8        23.9  62.9        0.00
3          wet        15.5        20.7  74.7        1.00
4          wet        14.5        18.4  83.3        1.76
5          wet        13.6        16.6  89.3        2.08
6          wet        12.8        15.1  93.3        2.13
7          wet        12.0        14.0  95.9        2.03
8          wet        11.4        13.0  97.6        1.87
Its water enters at 10.3 °C, leaves at 16.9 °C and takes away 33.12 kW.

Water                    L/h  L/day
Drained from the coil  10.87  70.69

Electricity    kW  kWh/day
Chiller      7.89    51.26
Fan          1.58    10.30
Reheat       0.31     2.01
Total        9.78    63.57
A day is 6.5 hours.
