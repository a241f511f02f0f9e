Flat Drain
Levels and lengths are in ft, flows in cfs, speeds in ft/s.

Recommended: 1 x 48 in concrete
It's the smallest option that spares the fields, lets fish pass and loses no gravel.

Options, each at its worst in the design floods:
Rank  Option                        Area  Headwater  Outlet speed  Road  Fish  Gravel      Flooded fields
   1  1 x 48 in concrete           12.57     102.10          1.89  dry   pass  none        none
   2  1 x 48 in concrete sunk 10%  12.57     102.26          2.36  dry   pass  stays       none
   3  1 x 48 in concrete sunk 50%  12.57     102.60          2.73  dry   pass  stays       Hayfield
   4  1 x 36 in concrete sunk 10%   7.07     102.44          3.13  dry   pass  washes out  none
   5  1 x 36 in concrete sunk 50%   7.07     104.49          4.85  dry   pass  washes out  Hayfield

Left out: 36 in concrete is too deep below the stream's bed.

1. 1 x 48 in concrete
Flow       Total   Pipes   Road  Tailwater   Inlet  Outlet  Governs  Profile      Outlet speed
25-year   17.140  17.140  0.000     102.01  101.01  102.10  outlet   subcritical          1.89
low flow   1.310   1.310  0.000     100.49   99.78  100.49  outlet   subcritical          0.42

Field     Ground  25-year
Hayfield  102.55  102.14

Low flow  Least depth  Top speed  Drop  Fish
   1.310         1.15       0.44  0.00  pass

2. 1 x 48 in concrete sunk 10%
Inverts are 99.64 at the inlet and 99.60 at the outlet, under 0.40 of gravel.
Flow       Total   Pipes   Road  Tailwater   Inlet  Outlet  Governs  Profile      Outlet speed
25-year   17.140  17.140  0.000     102.01  101.49  102.26  outlet   subcritical          2.36
low flow   1.310   1.310  0.000     100.49  100.33  100.62  outlet   subcritical          0.92

Field     Ground  25-year
Hayfield  102.55  102.29

Low flow  Least depth  Top speed  Drop  Fish
   1.310         0.49       0.92  0.00  pass

Flood    Top speed  Gravel
25-year       2.36  stays

3. 1 x 48 in concrete sunk 50%
Inverts are 98.04 at the inlet and 98.00 at the outlet, under 2.00 of gravel.
Flow       Total   Pipes   Road  Tailwater   Inlet  Outlet  Governs  Profile      Outlet speed
25-year   17.140  17.140  0.000     102.01  101.38  102.60  outlet   full                 2.73
low flow   1.310   1.310  0.000     100.49  100.26  100.59  outlet   subcritical          0.68

Field     Ground  25-year
Hayfield  102.55  102.62 flooded

Low flow  Least depth  Top speed  Drop  Fish
   1.310         0.49       0.68  0.00  pass

Flood    Top speed  Gravel
25-year       2.73  stays

4. 1 x 36 in concrete sunk 10%
Inverts are 99.74 at the inlet and 99.70 at the outlet, under 0.30 of gravel.
Flow       Total   Pipes   Road  Tailwater   Inlet  Outlet  Governs  Profile      Outlet speed
25-year   17.140  17.140  0.000     102.01  101.75  102.44  outlet   subcritical          3.13
low flow   1.310   1.310  0.000     100.49  100.39  100.67  outlet   subcritical          1.18

Field     Ground  25-year
Hayfield  102.55  102.46

Low flow  Least depth  Top speed  Drop  Fish
   1.310         0.49       1.18  0.00  pass

Flood    Top speed  Gravel
25-year       3.13  washes out

5. 1 x 36 in concrete sunk 50%
Inverts are 98.54 at the inlet and 98.50 at the outlet, under 1.50 of gravel.
Flow       Total   Pipes   Road  Tailwater   Inlet  Outlet  Governs  Profile      Outlet speed
25-year   17.140  17.140  0.000     102.01  101.97  104.49  outlet   full                 4.85
low flow   1.310   1.310  0.000     100.49  100.31  100.65  outlet   subcritical          0.91

Field     Ground  25-year
Hayfield  102.55  104.49 flooded

Low flow  Least depth  Top speed  Drop  Fish
   1.310         0.49       0.91  0.00  pass

Flood    Top speed  Gravel
25-year       4.85  washes out
