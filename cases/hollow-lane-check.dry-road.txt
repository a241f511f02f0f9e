Hollow Lane
Levels and lengths are in ft, flows in cfs, speeds in ft/s.

Recommended: 1 x 16 x 2 ft box
It's the smallest option that spares the fields and lets fish pass.
In the 50-year flood, water stands above the road.

Recommended for a dry road: 1 x 16 x 2 ft box
It's ranked 1, and its headwater stays 1.45 below the road.
In the 50-year flood, water stands above the road.

Options, each at its worst in the design floods:
Rank  Option              Area  Headwater  Outlet speed  Road  Fish  Flooded fields
   1  1 x 16 x 2 ft box  32.00     101.75          3.56  dry   pass  none

1. 1 x 16 x 2 ft box
Flow        Total    Pipes   Road  Tailwater   Inlet  Outlet  Governs  Profile      Outlet speed
10-year   100.200  100.200  0.000     101.46  101.42  101.75  outlet   subcritical          3.56
50-year   150.200  150.200  0.000     101.86  101.97  102.39  outlet   full                 4.69
low flow    3.000    3.000  0.000     100.18   99.86  100.18  outlet   subcritical          0.39

Field     Ground  10-year  50-year
Bank top  106.00  102.91   103.70

Low flow  Least depth  Top speed  Drop  Fish
   3.000         0.48       0.39  0.13  pass
