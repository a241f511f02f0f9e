Short Survey
Levels and lengths are in ft, flows in cfs, speeds in ft/s.

Recommended: 1 x 5 x 3 ft box
It's the smallest option that spares the fields and lets fish pass.

Options, each at its worst in the design floods:
Rank  Option             Area  Headwater  Outlet speed  Road  Fish  Flooded fields
   1  1 x 5 x 3 ft box  15.00     104.39          6.00  dry   pass  none

Warning: water rises above an end of the survey at 0 ft downstream. Walls were assumed there, which can overstate the levels.
Warning: water rises above an end of the survey at 0, 200 ft upstream. Walls were assumed there, which can overstate the levels.

1. 1 x 5 x 3 ft box
Flow       Total   Pipes   Road  Tailwater   Inlet  Outlet  Governs  Profile      Outlet speed
25-year   90.000  90.000  0.000     103.49  103.59  104.39  outlet   full                 6.00
low flow   4.040   4.040  0.000     100.61  100.50  100.67  outlet   subcritical          1.32

Field     Ground  25-year
Hayfield  106.50  104.44

Low flow  Least depth  Top speed  Drop  Fish
   4.040         0.54       1.49  0.00  pass
