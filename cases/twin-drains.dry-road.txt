Twin Drains
Levels and lengths are in ft, flows in cfs, speeds in ft/s.

Recommended: 1 x 3 x 3 ft box
It's the smallest option that spares the fields and lets fish pass.
In the 25-year flood, water crosses the road.

Recommended for a dry road: 1 x 6 x 3 ft box
It's ranked 2, and its headwater stays 0.65 below the road.

Options, each at its worst in the design floods:
Rank  Option             Area  Headwater  Outlet speed  Road        Fish  Flooded fields
   1  1 x 3 x 3 ft box   9.00     104.94          7.41  overtopped  pass  none
   2  1 x 6 x 3 ft box  18.00     104.05          4.72  dry         pass  none
   3  2 x 3 x 3 ft box  18.00     104.08          4.72  dry         pass  none

1. 1 x 3 x 3 ft box
Flow       Total   Pipes    Road  Tailwater   Inlet  Outlet  Governs  Profile      Outlet speed
25-year   85.000  66.702  18.298     103.50  104.41  104.94  outlet   full                 7.41
low flow   5.060   5.060   0.000     100.77  100.77  100.92  outlet   subcritical          2.18

Field     Ground  25-year
Hayfield  105.50  104.96

Low flow  Least depth  Top speed  Drop  Fish
   5.060         0.72       2.34  0.00  pass

2. 1 x 6 x 3 ft box
Flow       Total   Pipes   Road  Tailwater   Inlet  Outlet  Governs  Profile      Outlet speed
25-year   85.000  85.000  0.000     103.50  103.05  104.05  outlet   full                 4.72
low flow   5.060   5.060  0.000     100.77  100.51  100.81  outlet   subcritical          1.09

Field     Ground  25-year
Hayfield  105.50  104.10

Low flow  Least depth  Top speed  Drop  Fish
   5.060         0.70       1.21  0.00  pass

3. 2 x 3 x 3 ft box
Flow       Total   Pipes   Road  Tailwater   Inlet  Outlet  Governs  Profile      Outlet speed
25-year   85.000  85.000  0.000     103.50  103.05  104.08  outlet   full                 4.72
low flow   5.060   5.060  0.000     100.77  100.51  100.81  outlet   subcritical          1.09

Field     Ground  25-year
Hayfield  105.50  104.13

Low flow  Least depth  Top speed  Drop  Fish
   5.060         0.70       1.21  0.00  pass
