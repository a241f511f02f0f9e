Sedge Lane
Levels and lengths are in ft, flows in cfs, speeds in ft/s.

No recommendation: every option blocks fish.

Options, each at its worst in the design floods:
Rank  Option             Area  Headwater  Outlet speed  Road  Fish     Flooded fields
   1  1 x 6 x 4 ft box  24.00     103.59          4.05  dry   blocked  none

1. 1 x 6 x 4 ft box
Flow       Total   Pipes   Road  Tailwater   Inlet  Outlet  Governs  Profile      Outlet speed
25-year   80.100  80.100  0.000     103.20  102.82  103.59  outlet   subcritical          4.05
low flow   4.000   4.000  0.000     100.61  100.36  100.64  outlet   subcritical          0.94

Low flow  Least depth  Top speed  Drop  Fish
   4.000         0.61       1.09  0.37  inlet drop too high
