Alder Beck
Levels and lengths are in m, flows in m3/s, speeds in m/s.

No recommendation: every option that spares the fields and lets fish pass loses its gravel.

Options, each at its worst in the design floods:
Rank  Option                         Area  Headwater  Outlet speed  Road  Fish     Gravel      Flooded fields
   1  1 x 1500 mm concrete sunk 30%  1.77      31.63          2.12  dry   pass     washes out  none
   2  1 x 1500 mm concrete           1.77      31.67          3.27  dry   blocked  none        none

1. 1 x 1500 mm concrete sunk 30%
Inverts are 30.21 at the inlet and 30.03 at the outlet, under 0.45 of gravel.
Flow      Total  Pipes   Road  Tailwater  Inlet  Outlet  Governs  Profile      Outlet speed
25-year   1.904  1.904  0.000      31.10  31.56   31.63  outlet   subcritical          2.12
low flow  0.140  0.140  0.000      30.63  30.81   30.84  outlet   subcritical          0.67

Field     Ground  25-year
Hayfield   32.19  31.65

Low flow  Least depth  Top speed  Drop  Fish
   0.140         0.14       0.72  0.00  pass

Flood    Top speed  Gravel
25-year       2.12  washes out

2. 1 x 1500 mm concrete
Flow      Total  Pipes   Road  Tailwater  Inlet  Outlet  Governs  Profile        Outlet speed
25-year   1.904  1.904  0.000      31.10  31.67   31.64  inlet    supercritical          3.27
low flow  0.140  0.140  0.000      30.63  30.90   30.80  inlet    supercritical          1.85

Field     Ground  25-year
Hayfield   32.19  31.69

Low flow  Least depth  Top speed  Drop  Fish
   0.140         0.13       1.85  0.00  too fast
