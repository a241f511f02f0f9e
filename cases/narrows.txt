Miller Lane over Alder Creek
Levels and lengths are in ft, flows in cfs, speeds in ft/s.

Recommended: 1 x 6 x 4 ft box
It's the smallest option that spares the fields and lets fish pass.

Options, each at its worst in the design floods:
Rank  Option               Area  Headwater  Outlet speed  Road        Fish     Flooded fields
   1  1 x 6 x 4 ft box    24.00     104.61          6.92  dry         pass     none
   2  2 x 36 in concrete  14.14     106.98         11.32  dry         pass     Hayfield
   3  3 x 36 in concrete  21.21     105.02          7.55  dry         pass     Hayfield
   4  1 x 36 in concrete   7.07     107.61         12.08  overtopped  blocked  Hayfield

1. 1 x 6 x 4 ft box
Flow        Total    Pipes   Road  Tailwater   Inlet  Outlet  Governs  Profile      Outlet speed
25-year   160.000  160.000  0.000     103.45  104.35  104.61  outlet   subcritical          6.92
low flow    3.000    3.000  0.000     100.40  100.09  100.42  outlet   subcritical          0.62
low flow   12.000   12.000  0.000     100.92  100.57  100.99  outlet   subcritical          1.52

Field     Ground  25-year
Hayfield  104.90  104.85

Low flow  Least depth  Top speed  Drop  Fish
   3.000         0.60       0.83  0.00  pass
  12.000         1.12       1.79  0.00  pass

2. 2 x 36 in concrete
Flow        Total    Pipes   Road  Tailwater   Inlet  Outlet  Governs  Profile      Outlet speed
25-year   160.000  160.000  0.000     103.45  106.90  106.98  outlet   full                11.32
low flow    3.000    3.000  0.000     100.40  100.30  100.45  outlet   subcritical          0.99
low flow   12.000   12.000  0.000     100.92  100.84  101.06  outlet   subcritical          2.01

Field     Ground  25-year
Hayfield  104.90  106.98 flooded

Low flow  Least depth  Top speed  Drop  Fish
   3.000         0.60       1.51  0.00  pass
  12.000         1.11       2.53  0.00  pass

3. 3 x 36 in concrete
Flow        Total    Pipes   Road  Tailwater   Inlet  Outlet  Governs  Profile      Outlet speed
25-year   160.000  160.000  0.000     103.45  104.07  105.02  outlet   full                 7.55
low flow    3.000    3.000  0.000     100.40  100.21  100.42  outlet   subcritical          0.66
low flow   12.000   12.000  0.000     100.92  100.64  100.98  outlet   subcritical          1.34

Field     Ground  25-year
Hayfield  104.90  105.11 flooded

Low flow  Least depth  Top speed  Drop  Fish
   3.000         0.60       1.00  0.00  pass
  12.000         1.11       1.67  0.00  pass

4. 1 x 36 in concrete
Flow        Total   Pipes    Road  Tailwater   Inlet  Outlet  Governs  Profile  Outlet speed
25-year   160.000  85.392  74.608     103.45  107.61  107.47  inlet    full            12.08
low flow    3.000   3.000   0.000     100.40  100.52  100.62  outlet   jump             1.98
low flow   12.000  12.000   0.000     100.92  101.33  101.49  outlet   jump             4.01

Field     Ground  25-year
Hayfield  104.90  107.61 flooded

Low flow  Least depth  Top speed  Drop  Fish
   3.000         0.53       3.60  0.00  too fast
  12.000         1.03       5.61  0.00  too fast
