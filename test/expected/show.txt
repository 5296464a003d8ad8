1 Farvardin 1410, 00:00:13. Nowruz mobarak!
The balls haven't settled.

     lift │ waiting
   minute │   .   .   .   .   .   .   .   .   .
10-minute │   .   .   .   .   .
          ↻ tipped, gate shut
     hour │  33  17  45  32   7   5  85  88  68  47  54  95  80  44  10
          │  97  87  96  71  89  64  94  19
          ↻ tipped, gate shut
      day │  25  21  82  50  98  43  42  86  22  69  60  75  91   4  14
          │  29  53   9   6  78  83  59  72  35 100  77  11  20
          ↻ tipped, gate shut
    month │  38  13   1  63  76  92  52  30   2  58  34
          ↘ (93) rolling
     year │ 101 102 103 104 105  46  90  57  67
  10-year │   .   .   .   .   .   .   .   .   .
 100-year │ 106 107 108 109   .   .   .   .   .
1000-year │ 110   .   .   .   .   .   .   .   .
      cam │ Esfand, 29 days
    chute │  41  15  27  62  49
     tray │  73  36  84  31  39  23  61   8  18  74  16  55  40  37   3
          │  28  56  81  12  66  26  70  99  51  65  79  48  24
