Ford Lane
Levels and lengths are in ft, flows in cfs, speeds in ft/s.

No recommendation: every option floods a field and blocks fish.

No recommendation for a dry road.

Options, each at its worst in the design floods:
Rank  Option              Area  Headwater  Outlet speed  Road        Fish     Flooded fields
   1  1 x 24 in concrete  3.14     104.09          5.49  overtopped  blocked  Hayfield

1. 1 x 24 in concrete
Flow       Total   Pipes    Road  Tailwater   Inlet  Outlet  Governs  Profile      Outlet speed
25-year   70.400  17.243  53.157     103.19  102.62  104.09  outlet   full                 5.49
low flow   5.000   5.000   0.000     100.77  101.18  101.29  outlet   subcritical          4.35

Field     Ground  25-year
Hayfield  103.70  104.12 flooded

Low flow  Least depth  Top speed  Drop  Fish
   5.000         0.79       4.35  0.02  too fast
