Low lane
Levels and lengths are in m, flows in m3/s, speeds in m/s.

Recommended: 1 x 900 mm concrete
It's the smallest option that spares the fields and lets fish pass.
In the 25-year flood, water crosses the road.

No recommendation for a dry road.

Options, each at its worst in the design floods:
Rank  Option               Area  Headwater  Outlet speed  Road        Fish  Flooded fields
   1  1 x 900 mm concrete  0.64      31.68          2.57  overtopped  pass  none

1. 1 x 900 mm concrete
Flow      Total  Pipes   Road  Tailwater  Inlet  Outlet  Governs  Profile  Outlet speed
25-year   4.000  1.634  2.366      31.09  31.41   31.68  outlet   full             2.57
low flow  0.100  0.100  0.000      30.13  30.19   30.22  outlet   jump             0.80

Field    Ground  25-year
Pasture   32.00  31.72

Low flow  Least depth  Top speed  Drop  Fish
   0.100         0.17       1.18  0.00  pass
