Steep Brook
Levels and lengths are in ft, flows in cfs, speeds in ft/s.

Recommended: 1 x 60 in concrete sunk 20%
It's the smallest option that spares the fields, lets fish pass and loses no gravel.
In the 100-year flood, which is only a check, Hayfield is flooded.
In the 100-year flood, which is only a check, the gravel washes out.

Recommended for a dry road: 1 x 60 in concrete sunk 20%
It's ranked 1, and its headwater stays 4.76 below the road.
In the 100-year flood, which is only a check, Hayfield is flooded.
In the 100-year flood, which is only a check, the gravel washes out.

Options, each at its worst in the design floods:
Rank  Option                        Area  Headwater  Outlet speed  Road  Fish  Gravel  Flooded fields
   1  1 x 60 in concrete sunk 20%  19.63     103.84          7.12  dry   pass  stays   none
   2  1 x 60 in concrete sunk 40%  19.63     103.92          7.17  dry   pass  stays   none

1. 1 x 60 in concrete sunk 20%
Inverts are 99.60 at the inlet and 99.00 at the outlet, under 1.00 of gravel.
Flow        Total    Pipes   Road  Tailwater   Inlet  Outlet  Governs  Profile      Outlet speed
25-year    70.000   70.000  0.000     102.07  103.58  103.84  outlet   subcritical          7.12
100-year  116.100  116.100  0.000     102.66  105.01  105.19  outlet   subcritical          9.20
low flow    5.000    5.000  0.000     100.48  101.10  101.21  outlet   subcritical          2.40

Field     Ground  25-year  100-year
Hayfield  105.00  103.92   105.23 flooded

Low flow  Least depth  Top speed  Drop  Fish
   5.000         0.47       2.49  0.00  pass

Flood     Top speed  Gravel
25-year        7.12  stays
100-year       9.20  washes out

2. 1 x 60 in concrete sunk 40%
Inverts are 98.60 at the inlet and 98.00 at the outlet, under 2.00 of gravel.
Flow        Total    Pipes   Road  Tailwater   Inlet  Outlet  Governs  Profile      Outlet speed
25-year    70.000   70.000  0.000     102.07  103.71  103.92  outlet   subcritical          7.17
100-year  116.100  116.100  0.000     102.66  106.13  106.17  outlet   partly full          9.90
low flow    5.000    5.000  0.000     100.48  101.05  101.16  outlet   subcritical          2.08

Field     Ground  25-year  100-year
Hayfield  105.00  103.99   106.18 flooded

Low flow  Least depth  Top speed  Drop  Fish
   5.000         0.44       2.31  0.00  pass

Flood     Top speed  Gravel
25-year        7.17  stays
100-year       9.90  washes out
