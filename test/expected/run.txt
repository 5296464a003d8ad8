1410-01-01 00:00:00.000  the lift drops ball 93
1410-01-01 00:00:01.500  ball 93 tips the minute rail
1410-01-01 00:00:02.500  the minute rail's gate opens for 9 balls
1410-01-01 00:00:04.000  ball 93 tips the 10-minute rail
1410-01-01 00:00:06.500  ball 93 tips the hour rail
1410-01-01 00:00:09.000  ball 93 tips the day rail
1410-01-01 00:00:09.300  the 10-minute rail's gate opens for 5 balls
1410-01-01 00:00:11.500  ball 93 tips the month rail
1410-01-01 00:00:13.300  the hour rail's gate opens for 23 balls
1410-01-01 00:00:14.000  ball 93 tips the year rail
1410-01-01 00:00:16.500  ball 93 stops on the 10-year rail
1410-01-01 00:00:29.900  the day rail's gate opens for 28 balls
1410-01-01 00:00:50.000  the month rail's gate opens for 11 balls
1410-01-01 00:00:53.500  the cam has turned to Farvardin, 31 days
1410-01-01 00:00:54.500  the lift takes ball 73 from the tray
1410-01-01 00:00:58.200  the year rail's gate opens for 9 balls
1410-01-01 00:01:05.800  the carry has finished
1410-01-01 00:01:06.500  the lift drops ball 73, 6.5s late
1410-01-01 00:01:08.000  ball 73 stops on the minute rail

1 Farvardin 1410, 00:01:10. Nowruz mobarak!
The balls have settled, and the rails read 1410-01-01 00:01.

     lift │ waiting
   minute │  73   .   .   .   .   .   .   .   .
10-minute │   .   .   .   .   .
     hour │   .   .   .   .   .   .   .   .   .   .   .   .   .   .   .
          │   .   .   .   .   .   .   .   .
      day │   .   .   .   .   .   .   .   .   .   .   .   .   .   .   .
          │   .   .   .   .   .   .   .   .   .   .   .   .   .   .   .
    month │   .   .   .   .   .   .   .   .   .   .   .
     year │   .   .   .   .   .   .   .   .   .
  10-year │  93   .   .   .   .   .   .   .   .
 100-year │ 106 107 108 109   .   .   .   .   .
1000-year │ 110   .   .   .   .   .   .   .   .
      cam │ Farvardin, 31 days
    chute │
     tray │  36  84  31  39  23  61   8  18  74  16  55  40  37   3  28
          │  56  81  12  66  26  70  99  51  65  79  48  24  41  15  27
          │  62  49  19  94  64  89  71  96  87  97  10  44  80  95  54
          │  47  68  88  85   5   7  32  45  17  33  20  11  77 100  35
          │  72  59  83  78   6   9  53  29  14   4  91  75  60  69  22
          │  86  42  43  98  50  82  21  25  34  58   2  30  52  92  76
          │  63   1  13  38  67  57  90  46 105 104 103 102 101
