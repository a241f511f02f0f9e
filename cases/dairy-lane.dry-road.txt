Dairy Lane
Levels and lengths are in ft, flows in cfs, speeds in ft/s.

Recommended: 1 x 6 x 3 ft box
It's the smallest option that spares the fields and lets fish pass.
In the 100-year flood, water crosses the road.
In the 100-year flood, which is only a check, Hayfield is flooded.

Recommended for a dry road: 1 x 6 x 3 ft box
It's ranked 1, and its headwater stays 0.79 below the road.
In the 100-year flood, water crosses the road.
In the 100-year flood, which is only a check, Hayfield is flooded.

Options, each at its worst in the design floods:
Rank  Option               Area  Headwater  Outlet speed  Road        Fish     Flooded fields
   1  1 x 6 x 3 ft box    18.00     103.91          4.48  dry         pass     none
   2  1 x 36 in concrete   7.07     105.01          7.67  overtopped  blocked  none

1. 1 x 6 x 3 ft box
Flow        Total   Pipes    Road  Tailwater   Inlet  Outlet  Governs  Profile      Outlet speed
25-year    80.700  80.700   0.000     103.41  102.95  103.91  outlet   full                 4.48
10-year    45.100  45.100   0.000     102.55  102.00  102.76  outlet   subcritical          2.95
100-year  151.900  89.846  62.054     104.62  103.17  105.24  outlet   full                 4.99
low flow    3.010   3.010   0.000     100.57  100.38  100.60  outlet   subcritical          0.88

Field     Ground  25-year  10-year  100-year
Hayfield  105.15  103.96   102.82   105.29 flooded

Low flow  Least depth  Top speed  Drop  Fish
   3.010         0.50       1.01  0.00  pass

2. 1 x 36 in concrete
Flow        Total   Pipes     Road  Tailwater   Inlet  Outlet  Governs  Profile      Outlet speed
25-year    80.700  54.219   26.481     103.41  104.43  105.01  outlet   full                 7.67
10-year    45.100  45.100    0.000     102.55  103.72  103.82  outlet   subcritical          7.05
100-year  151.900  40.201  111.699     104.62  103.39  105.50  outlet   full                 5.69
low flow    3.010   3.010    0.000     100.57  100.81  100.89  outlet   subcritical          3.20

Field     Ground  25-year  10-year  100-year
Hayfield  105.15  105.02   103.84   105.54 flooded

Low flow  Least depth  Top speed  Drop  Fish
   3.010         0.57       3.20  0.00  too fast
