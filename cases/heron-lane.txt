Heron Lane
Levels and lengths are in ft, flows in cfs, speeds in ft/s.

No recommendation: every option that spares the fields blocks fish.

Options, each at its worst in the design floods:
Rank  Option               Area  Headwater  Outlet speed  Road        Fish     Flooded fields
   1  1 x 36 in concrete   7.07     107.16         11.10  overtopped  pass     Hayfield
   2  1 x 8 x 4 ft box    32.00     103.50          3.32  dry         blocked  none

1. 1 x 36 in concrete
Flow       Total   Pipes   Road  Tailwater   Inlet  Outlet  Governs  Profile      Outlet speed
25-year   82.000  78.462  3.538     103.24  107.16  106.58  inlet    full                11.10
low flow   2.100   2.100  0.000     100.42  100.85  100.92  outlet   subcritical          3.16

Field     Ground  25-year
Hayfield  105.08  107.16 flooded

Low flow  Least depth  Top speed  Drop  Fish
   2.100         0.45       3.16  0.18  pass

2. 1 x 8 x 4 ft box
Flow       Total   Pipes   Road  Tailwater   Inlet  Outlet  Governs  Profile      Outlet speed
25-year   82.000  82.000  0.000     103.24  102.60  103.50  outlet   subcritical          3.32
low flow   2.100   2.100  0.000     100.42  100.44  100.48  outlet   subcritical          0.98

Field     Ground  25-year
Hayfield  105.08  103.56

Low flow  Least depth  Top speed  Drop  Fish
   2.100         0.19       1.40  0.00  too shallow
