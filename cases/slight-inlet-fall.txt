Miller Lane over Alder Creek
Levels and lengths are in ft, flows in cfs, speeds in ft/s.

Recommended: 2 x 60 in concrete
It's the smallest option that spares the fields and lets fish pass.

Options, each at its worst in the design floods:
Rank  Option               Area  Headwater  Outlet speed  Road  Fish     Flooded fields
   1  2 x 60 in concrete  39.27     104.08          4.93  dry   pass     none
   2  1 x 60 in concrete  19.63     105.99          9.85  dry   blocked  none

1. 2 x 60 in concrete
Flow        Total    Pipes   Road  Tailwater   Inlet  Outlet  Governs  Profile      Outlet speed
25-year   160.000  160.000  0.000     103.45  103.48  104.08  outlet   subcritical          4.93
low flow    5.000    5.000  0.000     100.55  100.36  100.58  outlet   subcritical          0.97
low flow   10.000   10.000  0.000     100.83  100.61  100.89  outlet   subcritical          1.34

Field              Ground  25-year
Miller's hayfield  106.20  104.47
North orchard      106.90  106.10

Low flow  Least depth  Top speed  Drop  Fish
   5.000         0.74       1.38  0.09  pass
  10.000         1.02       1.74  0.00  pass

2. 1 x 60 in concrete
Flow        Total    Pipes   Road  Tailwater   Inlet  Outlet  Governs  Profile      Outlet speed
25-year   160.000  160.000  0.000     103.45  105.80  105.99  outlet   jump                 9.85
low flow    5.000    5.000  0.000     100.55  100.61  100.71  outlet   subcritical          1.94
low flow   10.000   10.000  0.000     100.83  100.96  101.10  outlet   subcritical          2.68

Field              Ground  25-year
Miller's hayfield  106.20  106.00
North orchard      106.90  106.30

Low flow  Least depth  Top speed  Drop  Fish
   5.000         0.71       2.92  0.00  pass
  10.000         0.97       3.73  0.00  too fast
