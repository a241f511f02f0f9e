Miller Lane over Alder Creek
Levels and lengths are in ft, flows in cfs, speeds in ft/s.

Recommended: 3 x 36 in concrete
It's the smallest option that spares the fields and lets fish pass.

Options, each at its worst in the design floods:
Rank  Option               Area  Headwater  Outlet speed  Road        Fish     Flooded fields
   1  3 x 36 in concrete  21.21     105.02          7.55  dry         pass     none
   2  2 x 36 in concrete  14.14     106.98         11.32  dry         pass     Miller's hayfield, North orchard
   3  1 x 36 in concrete   7.07     107.60         12.28  overtopped  blocked  Miller's hayfield, North orchard

Left out: 6 in drain is too deep below the stream's bed.
Left out: 30 in concrete is too deep below the stream's bed.

1. 3 x 36 in concrete
Flow        Total    Pipes   Road  Tailwater   Inlet  Outlet  Governs  Profile      Outlet speed
25-year   160.000  160.000  0.000     103.45  103.87  105.02  outlet   full                 7.55
low flow    3.000    3.000  0.000     100.40  100.01  100.41  outlet   subcritical          0.48
low flow   12.000   12.000  0.000     100.92  100.44  100.96  outlet   subcritical          1.11

Field              Ground  25-year
Miller's hayfield  106.20  105.06
North orchard      106.90  105.93

Low flow  Least depth  Top speed  Drop  Fish
   3.000         0.80       0.66  0.00  pass
  12.000         1.32       1.34  0.00  pass

2. 2 x 36 in concrete
Flow        Total    Pipes   Road  Tailwater   Inlet  Outlet  Governs  Profile      Outlet speed
25-year   160.000  160.000  0.000     103.45  106.70  106.98  outlet   full                11.32
low flow    3.000    3.000  0.000     100.40  100.10  100.42  outlet   subcritical          0.73
low flow   12.000   12.000  0.000     100.92  100.64  101.01  outlet   subcritical          1.67

Field              Ground  25-year
Miller's hayfield  106.20  106.98 flooded
North orchard      106.90  107.02 flooded

Low flow  Least depth  Top speed  Drop  Fish
   3.000         0.80       0.99  0.00  pass
  12.000         1.31       2.02  0.00  pass

3. 1 x 36 in concrete
Flow        Total   Pipes    Road  Tailwater   Inlet  Outlet  Governs  Profile      Outlet speed
25-year   160.000  86.794  73.206     103.45  107.60  107.60  inlet    full                12.28
low flow    3.000   3.000   0.000     100.40  100.32  100.49  outlet   subcritical          1.45
low flow   12.000  12.000   0.000     100.92  101.13  101.29  outlet   subcritical          3.34

Field              Ground  25-year
Miller's hayfield  106.20  107.61 flooded
North orchard      106.90  107.63 flooded

Low flow  Least depth  Top speed  Drop  Fish
   3.000         0.79       2.01  0.00  pass
  12.000         1.29       4.14  0.00  too fast
