Pool Lane
Levels and lengths are in ft, flows in cfs, speeds in ft/s.

Recommended: 1 x 8 x 4 ft box
It's the smallest option that spares the fields and lets fish pass.

Options, each at its worst in the design floods:
Rank  Option             Area  Headwater  Outlet speed  Road  Fish  Flooded fields
   1  1 x 8 x 4 ft box  32.00     104.18          5.93  dry   pass  none

1. 1 x 8 x 4 ft box
Flow        Total    Pipes   Road  Tailwater   Inlet  Outlet  Governs  Profile      Outlet speed
25-year   170.100  170.100  0.000     103.39  103.70  104.18  outlet   subcritical          5.93
low flow    3.020    3.020  0.000     100.49  100.05  100.50  outlet   subcritical          0.55

Field   Ground  25-year
Oats    105.90  105.62
Barley  106.80  106.57

Low flow  Least depth  Top speed  Drop  Fish
   3.020         0.69       0.55  0.00  pass
