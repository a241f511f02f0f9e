Fen Lane
Levels and lengths are in ft, flows in cfs, speeds in ft/s.

No recommendation: every option floods a field.

Options, each at its worst in the design floods:
Rank  Option             Area  Headwater  Outlet speed  Road  Fish  Flooded fields
   1  1 x 8 x 4 ft box  32.00     105.33          6.26  dry   pass  Wheat
   2  2 x 8 x 4 ft box  64.00     104.64          3.13  dry   pass  Wheat

1. 1 x 8 x 4 ft box
Flow        Total    Pipes   Road  Tailwater   Inlet  Outlet  Governs  Profile      Outlet speed
25-year   200.200  200.200  0.000     104.41  104.36  105.33  outlet   full                 6.26
low flow    5.030    5.030  0.000     100.50  100.35  100.54  outlet   subcritical          1.27

Field  Ground  25-year
Wheat  104.20  105.33 flooded

Low flow  Least depth  Top speed  Drop  Fish
   5.030         0.50       1.27  0.00  pass

2. 2 x 8 x 4 ft box
Flow        Total    Pipes   Road  Tailwater   Inlet  Outlet  Governs  Profile      Outlet speed
25-year   200.200  200.200  0.000     104.41  102.70  104.64  outlet   full                 3.13
low flow    5.030    5.030  0.000     100.50  100.22  100.51  outlet   subcritical          0.63

Field  Ground  25-year
Wheat  104.20  104.64 flooded

Low flow  Least depth  Top speed  Drop  Fish
   5.030         0.50       0.63  0.00  pass
