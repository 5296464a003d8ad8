From 19 Dey 1405, 09:00 to Nowruz 1500.
It has 110 balls, and needs 100.

month  days  leap  name
    1    31     -  Farvardin
    2    31     -  Ordibehesht
    3    31     -  Khordad
    4    31     -  Tir
    5    31     -  Mordad
    6    31     -  Shahrivar
    7    30     -  Mehr
    8    30     -  Aban
    9    30     -  Azar
   10    30     -  Dey
   11    30     -  Bahman
   12    29    30  Esfand
Days in a year: 365, or 366 in a leap year
Leap years: 1408 1412 1416 1420 1424 1428 1432 1436 1441 ... 1498

rail          holds  starts with
minute            9            0
10-minute         5            0
hour             23            9
day        up to 30           18
month            11            9
year              9            5
10-year           9            0
100-year          9            4
1000-year         9            1

The lift drops a ball every 1m, and leaves the tray 12s before. After a long carry it
holds the next ball back, and then catches up. Each date is the first with such a carry.

carry to the                 balls  takes  lift held  gates open after
10-minute rail                   9  12.6s          -  2.5s
hour rail                       14  16.1s          -  2.5s 9.3s
day rail                        37  32.2s          -  2.5s 9.3s 13.3s
month rail on 1405-11-01        66  54.2s          -  2.5s 9.3s 13.3s 29.9s
month rail on 1406-02-01        67  54.9s          -  2.5s 9.3s 13.3s 29.9s
year rail on 1406-01-01         76  59.5s       0.2s  2.5s 9.3s 13.3s 29.9s 50s
year rail on 1409-01-01         77  60.2s       0.9s  2.5s 9.3s 13.3s 29.9s 50.7s
10-year rail on 1410-01-01      85  65.8s       6.5s  2.5s 9.3s 13.3s 29.9s 50s 58.2s
10-year rail on 1450-01-01      86  66.5s       7.2s  2.5s 9.3s 13.3s 29.9s 50.7s 58.9s
100-year rail on 1500-01-01     94  72.1s      12.8s  2.5s 9.3s 13.3s 29.9s 50s 58.2s 65s
