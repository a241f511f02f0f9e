Hollow Lane
Levels and lengths are in ft, flows in cfs, speeds in ft/s.

Recommended: 1 x 8 x 2 ft box
It's the smallest option that spares the fields and lets fish pass.
In the 25-year flood, water crosses the road.

No recommendation for a dry road.

Options, each at its worst in the design floods:
Rank  Option             Area  Headwater  Outlet speed  Road        Fish  Flooded fields
   1  1 x 8 x 2 ft box  16.00     103.46          7.86  overtopped  pass  none
   2  2 x 8 x 2 ft box  32.00     102.40          4.70  overtopped  pass  none

1. 1 x 8 x 2 ft box
Flow        Total    Pipes    Road  Tailwater   Inlet  Outlet  Governs  Profile      Outlet speed
25-year   150.300  125.735  24.565     101.86  103.46  103.36  inlet    full                 7.86
low flow    3.060    3.060   0.000     100.18   99.96  100.20  outlet   subcritical          0.80

Field     Ground  25-year
Bank top  106.00  103.70

Low flow  Least depth  Top speed  Drop  Fish
   3.060         0.48       0.80  0.12  pass

2. 2 x 8 x 2 ft box
Flow        Total    Pipes   Road  Tailwater   Inlet  Outlet  Governs  Profile      Outlet speed
25-year   150.300  150.300  0.000     101.86  101.97  102.40  outlet   full                 4.70
low flow    3.060    3.060  0.000     100.18   99.86  100.18  outlet   subcritical          0.40

Field     Ground  25-year
Bank top  106.00  103.70

Low flow  Least depth  Top speed  Drop  Fish
   3.060         0.48       0.40  0.13  pass
