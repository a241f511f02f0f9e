Low Lane
Levels and lengths are in ft, flows in cfs, speeds in ft/s.

Recommended: 1 x 5 x 3 ft box sunk 30%
It's the smallest option that spares the fields, lets fish pass and loses no gravel.
In the 100-year flood, water crosses the road.
In the 100-year flood, which is only a check, Hayfield is flooded.

Options, each at its worst in the design floods:
Rank  Option                      Area  Headwater  Outlet speed  Road  Fish  Gravel  Flooded fields
   1  1 x 5 x 3 ft box sunk 30%  15.00     103.10          3.82  dry   pass  stays   none

Left out: 5 x 3 ft box is too tall to have its cover under the road.
Left out: 5 x 3 ft box sunk 29% is too tall to have its cover under the road.
Left out: 16 x 2 ft box is too wide for the trench.
Left out: 16 x 2 ft box sunk 29% is too wide for the trench.
Left out: 16 x 2 ft box sunk 30% is too wide for the trench.

1. 1 x 5 x 3 ft box sunk 30%
Inverts are 99.18 at the inlet and 99.10 at the outlet, under 0.90 of gravel.
Flow        Total   Pipes    Road  Tailwater   Inlet  Outlet  Governs  Profile      Outlet speed
10-year    40.100  40.100   0.000     102.59  102.11  103.10  outlet   full                 3.82
100-year  110.500  31.321  79.179     104.21  101.79  104.52  outlet   full                 2.98
low flow    3.040   3.040   0.000     100.65  100.43  100.71  outlet   subcritical          0.94

Field     Ground  10-year  100-year
Hayfield  104.00  103.14   104.58 flooded

Low flow  Least depth  Top speed  Drop  Fish
   3.040         0.61       1.00  0.00  pass

Flood     Top speed  Gravel
10-year        3.82  stays
100-year       4.94  stays
