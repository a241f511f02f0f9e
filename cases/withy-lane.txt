Withy Lane
Levels and lengths are in ft, flows in cfs, speeds in ft/s.

Recommended: 1 x 5 x 3 ft box sunk 30%
It's the smallest option that spares the fields, lets fish pass and loses no gravel.
In the 100-year flood, water crosses the road.
In the 100-year flood, which is only a check, the gravel washes out.
In the 50-year flood, water crosses the road.
In the 50-year flood, which is only a check, the gravel washes out.

Options, each at its worst in the design floods:
Rank  Option                      Area  Headwater  Outlet speed  Road  Fish  Gravel  Flooded fields
   1  1 x 5 x 3 ft box sunk 30%  15.00     102.57          2.93  dry   pass  stays   none

1. 1 x 5 x 3 ft box sunk 30%
Inverts are 99.18 at the inlet and 99.10 at the outlet, under 0.90 of gravel.
Flow        Total   Pipes    Road  Tailwater   Inlet  Outlet  Governs  Profile      Outlet speed
100-year  110.500  32.301  78.199     104.21  101.83  104.54  outlet   full                 3.08
10-year    30.800  30.800   0.000     102.27  101.77  102.57  outlet   full                 2.93
50-year    70.200  47.026  23.174     103.40  102.35  104.10  outlet   full                 4.48
low flow    3.040   3.040   0.000     100.65  100.43  100.71  outlet   subcritical          0.94

Low flow  Least depth  Top speed  Drop  Fish
   3.040         0.61       1.00  0.00  pass

Flood     Top speed  Gravel
100-year       5.00  washes out
10-year        2.93  stays
50-year        5.00  washes out
