Drowned Lane
Levels and lengths are in ft, flows in cfs, speeds in ft/s.

Recommended: 1 x 4 x 2 ft box
It's the smallest option that spares the fields and lets fish pass.

Options, each at its worst in the design floods:
Rank  Option            Area  Headwater  Outlet speed  Road  Fish  Flooded fields
   1  1 x 4 x 2 ft box  8.00     104.11          5.64  dry   pass  none

1. 1 x 4 x 2 ft box
Flow       Total   Pipes   Road  Tailwater   Inlet  Outlet  Governs  Profile      Outlet speed
25-year   45.100  45.100  0.000     103.25  102.72  104.11  outlet   full                 5.64
low flow   4.070   4.070  0.000     100.93  100.49  100.96  outlet   subcritical          0.99

Low flow  Least depth  Top speed  Drop  Fish
   4.070         0.93       1.09  0.00  pass

Profile in the 25-year flood:
From inlet   Level  Depth  Speed
      0.00  102.00   2.00   5.64
      4.00  101.99   2.00   5.64
      8.00  101.98   2.00   5.64
     12.00  101.97   2.00   5.64
     16.00  101.96   2.00   5.64
     20.00  101.95   2.00   5.64
     24.00  101.94   2.00   5.64
     28.00  101.93   2.00   5.64
     32.00  101.92   2.00   5.64
     36.00  101.91   2.00   5.64
     40.00  101.90   2.00   5.64

Profile at a low flow of 4.07:
From inlet   Level  Depth  Speed
      0.00  100.93   0.93   1.09
      4.00  100.93   0.94   1.08
      8.00  100.93   0.95   1.07
     12.00  100.93   0.96   1.06
     16.00  100.93   0.97   1.05
     20.00  100.93   0.98   1.04
     24.00  100.93   0.99   1.03
     28.00  100.93   1.00   1.02
     32.00  100.93   1.01   1.01
     36.00  100.93   1.02   1.00
     40.00  100.93   1.03   0.99
