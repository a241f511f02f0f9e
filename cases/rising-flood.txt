Low Lane
Levels and lengths are in ft, flows in cfs, speeds in ft/s.

No recommendation: every option that spares the fields and lets fish pass loses its gravel.

Options, each at its worst in the design floods:
Rank  Option                      Area  Headwater  Outlet speed  Road        Fish  Gravel      Flooded fields
   1  1 x 5 x 3 ft box sunk 30%  15.00     104.54          3.08  overtopped  pass  washes out  none

1. 1 x 5 x 3 ft box sunk 30%
Inverts are 99.18 at the inlet and 99.10 at the outlet, under 0.90 of gravel.
Flow        Total   Pipes    Road  Tailwater   Inlet  Outlet  Governs  Profile      Outlet speed
25-year   110.500  32.301  78.199     104.21  101.83  104.54  outlet   full                 3.08
low flow    3.040   3.040   0.000     100.65  100.43  100.71  outlet   subcritical          0.94

Low flow  Least depth  Top speed  Drop  Fish
   3.040         0.61       1.00  0.00  pass

Flood    Top speed  Gravel
25-year       5.00  washes out
