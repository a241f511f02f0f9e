Miller Lane over Alder Creek
Levels and lengths are in ft, flows in cfs, speeds in ft/s.

Recommended: 3 x 36 in concrete
It's the smallest option that spares the fields and lets fish pass.
In the 100-year flood, water crosses the road.
In the 100-year flood, which is only a check, Miller's hayfield is flooded.
In the 100-year flood, which is only a check, North orchard is flooded.

Options, each at its worst in the design floods:
Rank  Option                 Area  Headwater  Outlet speed  Road        Fish     Flooded fields
   1  3 x 36 in concrete    21.21     105.02          7.55  dry         pass     none
   2  1 x 6 x 4 ft box      24.00     104.61          6.92  dry         pass     none
   3  2 x 48 in corrugated  25.13     104.85          6.44  dry         pass     none
   4  3 x 48 in corrugated  37.70     104.06          4.30  dry         pass     none
   5  2 x 60 in concrete    39.27     104.08          4.93  dry         pass     none
   6  2 x 6 x 4 ft box      48.00     103.74          3.46  dry         pass     none
   7  2 x 36 in concrete    14.14     106.98         11.32  dry         pass     Miller's hayfield, North orchard
   8  1 x 60 in concrete    19.63     105.99          9.86  dry         blocked  none
   9  1 x 36 in concrete     7.07     107.61         12.08  overtopped  blocked  Miller's hayfield, North orchard
  10  1 x 48 in corrugated  12.57     107.32         10.63  overtopped  blocked  Miller's hayfield, North orchard

Left out: 84 in corrugated is too tall to have its cover under the road.
