Orchard Track
Levels and lengths are in m, flows in m3/s, speeds in m/s.

Recommended: 1 x 900 mm concrete sunk 20%
It's the smallest option that spares the fields, lets fish pass and loses no gravel.
In the 25-year flood, water crosses the road.
In the 100-year flood, water crosses the road.

Recommended for a dry road: 1 x 1200 mm concrete sunk 20%
It's ranked 2, and its headwater stays 0.24 below the road.
In the 100-year flood, water crosses the road.

Options, each at its worst in the design floods:
Rank  Option                         Area  Headwater  Outlet speed  Road        Fish  Gravel  Flooded fields
   1  1 x 900 mm concrete sunk 20%   0.64      31.94          2.26  overtopped  pass  stays   none
   2  1 x 1200 mm concrete sunk 20%  1.13      31.64          1.72  dry         pass  stays   none

1. 1 x 900 mm concrete sunk 20%
Inverts are 30.32 at the inlet and 30.30 at the outlet, under 0.18 of gravel.
Flow      Total  Pipes   Road  Tailwater  Inlet  Outlet  Governs  Profile      Outlet speed
25-year   1.600  1.231  0.369      31.35  31.65   31.94  outlet   full                 2.26
100-year  3.274  0.964  2.310      31.72  31.38   32.08  outlet   full                 1.77
low flow  0.100  0.100  0.000      30.67  30.68   30.74  outlet   subcritical          0.64

Field     Ground  25-year  100-year
Hayfield   32.10  31.94    32.09

Low flow  Least depth  Top speed  Drop  Fish
   0.100         0.19       0.64  0.00  pass

Flood     Top speed  Gravel
25-year        2.33  stays
100-year       2.33  stays

2. 1 x 1200 mm concrete sunk 20%
Inverts are 30.26 at the inlet and 30.24 at the outlet, under 0.24 of gravel.
Flow      Total  Pipes   Road  Tailwater  Inlet  Outlet  Governs  Profile      Outlet speed
25-year   1.600  1.600  0.000      31.35  31.47   31.64  outlet   subcritical          1.72
100-year  3.274  1.698  1.576      31.72  31.52   32.03  outlet   full                 1.75
low flow  0.100  0.100  0.000      30.67  30.65   30.72  outlet   subcritical          0.49

Field     Ground  25-year  100-year
Hayfield   32.10  31.65    32.04

Low flow  Least depth  Top speed  Drop  Fish
   0.100         0.19       0.49  0.00  pass

Flood     Top speed  Gravel
25-year        1.72  stays
100-year       2.05  stays
