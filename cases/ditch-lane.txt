Ditch Lane
Levels and lengths are in ft, flows in cfs, speeds in ft/s.

Recommended: 1 x 8 x 4 ft box sunk 20%
It's the smallest option that spares the fields, lets fish pass and loses no gravel.

Options, each at its worst in the design floods:
Rank  Option                      Area  Headwater  Outlet speed  Road  Fish  Gravel  Flooded fields
   1  1 x 8 x 4 ft box sunk 20%  32.00     103.24          4.87  dry   pass  stays   none

1. 1 x 8 x 4 ft box sunk 20%
Inverts are 99.32 at the inlet and 99.20 at the outlet, under 0.80 of gravel.
Flow        Total    Pipes   Road  Tailwater   Inlet  Outlet  Governs  Profile      Outlet speed
25-year   100.000  100.000  0.000     102.57  102.84  103.24  outlet   subcritical          4.87
low flow    4.020    4.020  0.000     100.47  100.42  100.58  outlet   subcritical          1.07

Field  Ground  25-year
Beets  104.50  103.71

Low flow  Least depth  Top speed  Drop  Fish
   4.020         0.43       1.17  0.00  pass

Flood    Top speed  Gravel
25-year       4.87  stays
