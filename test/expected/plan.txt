From 19 Dey 1405, 09:00 to Nowruz 1500.
It has 110 balls, and needs 100.

rail          holds  starts with
minute            9            0
10-minute         5            0
hour             23            9
day        up to 30           18
month            11            9
year              9            5
10-year           9            0
100-year          9            4
1000-year         9            1
