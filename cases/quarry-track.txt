Quarry Track
Levels and lengths are in ft, flows in cfs, speeds in ft/s.

Recommended: 1 x 5 x 3 ft box
It's the smallest option that spares the fields and lets fish pass.

Options, each at its worst in the design floods:
Rank  Option              Area  Headwater  Outlet speed  Road  Fish  Flooded fields
   1  1 x 5 x 3 ft box   15.00     104.45         11.96  dry   pass  none
   2  1 x 48 in mitered  12.57     106.30         12.92  dry   pass  Hayfield

1. 1 x 5 x 3 ft box
Flow       Total   Pipes   Road  Tailwater   Inlet  Outlet  Governs  Profile        Outlet speed
10-year   45.500  45.500  0.000     101.27  103.02  102.35  inlet    supercritical         10.00
25-year   95.700  95.700  0.000     101.92  104.45  103.78  inlet    supercritical         11.96
low flow   4.550   4.550  0.000     100.33  101.28  100.65  inlet    supercritical          4.96

Field     Ground  10-year  25-year
Hayfield  105.80  103.12   104.48

Low flow  Least depth  Top speed  Drop  Fish
   4.550         0.18       4.96  0.00  pass

2. 1 x 48 in mitered
Flow       Total   Pipes   Road  Tailwater   Inlet  Outlet  Governs  Profile        Outlet speed
10-year   45.500  45.500  0.000     101.27  103.86  103.50  inlet    supercritical         10.88
25-year   95.700  95.700  0.000     101.92  106.30  105.58  inlet    supercritical         12.92
low flow   4.550   4.550  0.000     100.33  101.69  101.11  inlet    supercritical          6.69

Field     Ground  10-year  25-year
Hayfield  105.80  103.87   106.30 flooded

Low flow  Least depth  Top speed  Drop  Fish
   4.550         0.41       6.69  0.08  pass
