Supply 618 L/s at 12.0 °C off the coil, with 72% outdoor air.

Room       °C   RH %  Air L/s  Fresh L/s  Needs L/s  Reheat W
1A       23.0   64.7      146      105.1      105.0         0
Canteen  26.0  100.0      472      339.8      210.0         0

Rooms that miss 23.0 to 26.0 °C and 40.0 to 65.0% RH:
  Canteen: too damp

Air              °C   RH %  Dew point °C  g/kg
Outdoors       34.0  100.0          34.0  34.4
Return         25.3   93.1          24.1  19.0
Mixed          31.7  100.0          31.7  30.0
Off the coil   12.0  100.0          12.0   8.7
After the fan  13.0   93.8          12.0   8.7

Coil row  Runs  Surface °C  Air out °C   RH %  Drains L/h
1          wet        18.2        26.0  100.0       23.32
2          wet        15.3        21.3  100.0       14.40
3          wet        13.3        17.7  100.0        8.74
4          wet        12.0        15.0  100.0        5.29
5          wet        11.2        13.2  100.0        3.22
6          wet        10.7        12.0  100.0        1.98
Its water enters at 10.1 °C, leaves at 15.3 °C and takes away 54.52 kW.

Water                          L/h   L/day
Drained from the coil        56.95  455.59
Drained from the mixing box   0.14    1.16
Condensed in the rooms        0.10    0.82

Electricity     kW  kWh/day
Chiller      10.90    87.24
Fan           0.74     5.93
Reheat        0.00     0.00
Total        11.65    93.17
A day is 8.0 hours.
