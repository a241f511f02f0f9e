Mill Race
Levels and lengths are in ft, flows in cfs, speeds in ft/s.

Recommended: 2 x 48 in corrugated sunk 25%
It's the smallest option that spares the fields, lets fish pass and loses no gravel.

Options, each at its worst in the design floods:
Rank  Option                          Area  Headwater  Outlet speed  Road  Fish  Gravel      Flooded fields
   1  2 x 48 in corrugated sunk 25%  25.13     103.13          3.16  dry   pass  stays       none
   2  1 x 48 in corrugated sunk 25%  12.57     104.47          6.31  dry   pass  washes out  none
   3  1 x 6 x 5 ft box sunk 25%      30.00     103.17          3.78  dry   pass  washes out  none

1. 2 x 48 in corrugated sunk 25%
Inverts are 99.24 at the inlet and 99.00 at the outlet, under 1.00 of gravel.
Flow       Total   Pipes   Road  Tailwater   Inlet  Outlet  Governs  Profile      Outlet speed
25-year   60.900  60.900  0.000     102.68  102.17  103.13  outlet   subcritical          3.16
low flow   4.700   4.700  0.000     100.68  100.59  100.80  outlet   subcritical          0.92

Field     Ground  25-year
Hayfield  105.24  103.25

Low flow  Least depth  Top speed  Drop  Fish
   4.700         0.52       1.21  0.00  pass

Flood    Top speed  Gravel
25-year       3.18  stays

2. 1 x 48 in corrugated sunk 25%
Inverts are 99.24 at the inlet and 99.00 at the outlet, under 1.00 of gravel.
Flow       Total   Pipes   Road  Tailwater   Inlet  Outlet  Governs  Profile      Outlet speed
25-year   60.900  60.900  0.000     102.68  103.50  104.47  outlet   partly full          6.31
low flow   4.700   4.700  0.000     100.68  100.79  100.99  outlet   subcritical          1.83

Field     Ground  25-year
Hayfield  105.24  104.49

Low flow  Least depth  Top speed  Drop  Fish
   4.700         0.67       1.87  0.00  pass

Flood    Top speed  Gravel
25-year       6.31  washes out

3. 1 x 6 x 5 ft box sunk 25%
Inverts are 98.99 at the inlet and 98.75 at the outlet, under 1.25 of gravel.
Flow       Total   Pipes   Road  Tailwater   Inlet  Outlet  Governs  Profile      Outlet speed
25-year   60.900  60.900  0.000     102.68  102.58  103.17  outlet   subcritical          3.78
low flow   4.700   4.700  0.000     100.68  100.64  100.83  outlet   subcritical          1.15

Field     Ground  25-year
Hayfield  105.24  103.28

Low flow  Least depth  Top speed  Drop  Fish
   4.700         0.55       1.43  0.00  pass

Flood    Top speed  Gravel
25-year       3.90  washes out
