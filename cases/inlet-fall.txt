Miller Lane over Alder Creek
Levels and lengths are in ft, flows in cfs, speeds in ft/s.

No recommendation: every option blocks fish.

Options, each at its worst in the design floods:
Rank  Option               Area  Headwater  Outlet speed  Road  Fish     Flooded fields
   1  1 x 60 in concrete  19.63     105.99          9.85  dry   blocked  none
   2  2 x 60 in concrete  39.27     104.08          4.93  dry   blocked  none

1. 1 x 60 in concrete
Flow        Total    Pipes   Road  Tailwater   Inlet  Outlet  Governs  Profile      Outlet speed
25-year   160.000  160.000  0.000     103.45  105.80  105.99  outlet   jump                 9.85
low flow    5.000    5.000  0.000     100.55  100.61  100.71  outlet   subcritical          1.94
low flow   10.000   10.000  0.000     100.83  100.96  101.10  outlet   subcritical          2.68

Field              Ground  25-year
Miller's hayfield  106.20  106.01
North orchard      106.90  106.57

Low flow  Least depth  Top speed  Drop  Fish
   5.000         0.71       2.92  0.36  too fast, inlet drop too high
  10.000         0.97       3.73  0.13  too fast

2. 2 x 60 in concrete
Flow        Total    Pipes   Road  Tailwater   Inlet  Outlet  Governs  Profile      Outlet speed
25-year   160.000  160.000  0.000     103.45  103.48  104.08  outlet   subcritical          4.93
low flow    5.000    5.000  0.000     100.55  100.36  100.58  outlet   subcritical          0.97
low flow   10.000   10.000  0.000     100.83  100.61  100.89  outlet   subcritical          1.34

Field              Ground  25-year
Miller's hayfield  106.20  104.76
North orchard      106.90  106.50

Low flow  Least depth  Top speed  Drop  Fish
   5.000         0.74       1.38  0.49  inlet drop too high
  10.000         1.02       1.74  0.34  inlet drop too high
