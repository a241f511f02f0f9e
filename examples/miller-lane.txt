Miller Lane over Alder Creek
Levels and lengths are in ft, flows in cfs, speeds in ft/s.

Recommended: 3 x 36 in concrete
It's the smallest option that spares the fields and lets fish pass.
In the 100-year flood, water crosses the road.
In the 100-year flood, which is only a check, Miller's hayfield is flooded.
In the 100-year flood, which is only a check, North orchard is flooded.

Options, each at its worst in the design floods:
Rank  Option                 Area  Headwater  Outlet speed  Road        Fish     Flooded fields
   1  3 x 36 in concrete    21.21     105.02          7.55  dry         pass     none
   2  1 x 6 x 4 ft box      24.00     104.61          6.92  dry         pass     none
   3  2 x 48 in corrugated  25.13     104.85          6.44  dry         pass     none
   4  3 x 48 in corrugated  37.70     104.06          4.29  dry         pass     none
   5  2 x 60 in concrete    39.27     104.08          4.93  dry         pass     none
   6  2 x 6 x 4 ft box      48.00     103.74          3.46  dry         pass     none
   7  2 x 36 in concrete    14.14     106.98         11.32  dry         pass     Miller's hayfield, North orchard
   8  1 x 60 in concrete    19.63     105.99          9.85  dry         blocked  none
   9  1 x 36 in concrete     7.07     107.61         12.08  overtopped  blocked  Miller's hayfield, North orchard
  10  1 x 48 in corrugated  12.57     107.32         10.63  overtopped  blocked  Miller's hayfield, North orchard

Left out: 84 in corrugated is too tall to have its cover under the road.

1. 3 x 36 in concrete
Flow        Total    Pipes    Road  Tailwater   Inlet  Outlet  Governs  Profile      Outlet speed
10-year   110.000  110.000   0.000     103.04  102.89  103.78  outlet   full                 5.19
25-year   160.000  160.000   0.000     103.45  104.07  105.02  outlet   full                 7.55
100-year  270.000  236.375  33.625     103.94  106.75  107.36  outlet   full                11.15
low flow    3.000    3.000   0.000     100.40  100.21  100.42  outlet   subcritical          0.66
low flow   12.000   12.000   0.000     100.92  100.64  100.98  outlet   subcritical          1.34

Field              Ground  10-year  25-year  100-year
Miller's hayfield  106.20  104.01   105.06   107.37 flooded
North orchard      106.90  105.45   105.93   107.44 flooded

Low flow  Least depth  Top speed  Drop  Fish
   3.000         0.60       1.00  0.00  pass
  12.000         1.11       1.67  0.00  pass

2. 1 x 6 x 4 ft box
Flow        Total    Pipes   Road  Tailwater   Inlet  Outlet  Governs  Profile      Outlet speed
10-year   110.000  110.000  0.000     103.04  103.31  103.73  outlet   subcritical          5.33
25-year   160.000  160.000  0.000     103.45  104.35  104.61  outlet   subcritical          6.92
100-year  270.000  261.342  8.658     103.94  107.15  106.83  inlet    full                10.89
low flow    3.000    3.000  0.000     100.40  100.09  100.42  outlet   subcritical          0.62
low flow   12.000   12.000  0.000     100.92  100.57  100.99  outlet   subcritical          1.52

Field              Ground  10-year  25-year  100-year
Miller's hayfield  106.20  103.98   104.70   107.16 flooded
North orchard      106.90  105.45   105.91   107.25 flooded

Low flow  Least depth  Top speed  Drop  Fish
   3.000         0.60       0.83  0.00  pass
  12.000         1.12       1.79  0.00  pass

3. 2 x 48 in corrugated
Flow        Total    Pipes    Road  Tailwater   Inlet  Outlet  Governs  Profile      Outlet speed
10-year   110.000  110.000   0.000     103.04  103.08  103.77  outlet   subcritical          4.79
25-year   160.000  160.000   0.000     103.45  104.03  104.85  outlet   partly full          6.44
100-year  270.000  246.407  23.593     103.94  106.19  107.28  outlet   full                 9.80
low flow    3.000    3.000   0.000     100.40  100.26  100.46  outlet   subcritical          0.84
low flow   12.000   12.000   0.000     100.92  100.75  101.05  outlet   subcritical          1.66

Field              Ground  10-year  25-year  100-year
Miller's hayfield  106.20  104.01   104.90   107.29 flooded
North orchard      106.90  105.45   105.92   107.37 flooded

Low flow  Least depth  Top speed  Drop  Fish
   3.000         0.63       1.19  0.00  pass
  12.000         1.16       1.98  0.00  pass

4. 3 x 48 in corrugated
Flow        Total    Pipes   Road  Tailwater   Inlet  Outlet  Governs  Profile      Outlet speed
10-year   110.000  110.000  0.000     103.04  102.35  103.37  outlet   subcritical          3.19
25-year   160.000  160.000  0.000     103.45  103.01  104.06  outlet   subcritical          4.29
100-year  270.000  270.000  0.000     103.94  104.44  105.72  outlet   full                 7.16
low flow    3.000    3.000  0.000     100.40  100.17  100.43  outlet   subcritical          0.56
low flow   12.000   12.000  0.000     100.92  100.57  100.98  outlet   subcritical          1.11

Field              Ground  10-year  25-year  100-year
Miller's hayfield  106.20  103.79   104.35   105.77
North orchard      106.90  105.43   105.90   106.46

Low flow  Least depth  Top speed  Drop  Fish
   3.000         0.61       0.82  0.00  pass
  12.000         1.14       1.36  0.00  pass

5. 2 x 60 in concrete
Flow        Total    Pipes   Road  Tailwater   Inlet  Outlet  Governs  Profile      Outlet speed
10-year   110.000  110.000  0.000     103.04  102.73  103.42  outlet   subcritical          3.82
25-year   160.000  160.000  0.000     103.45  103.48  104.08  outlet   subcritical          4.93
100-year  270.000  270.000  0.000     103.94  105.05  105.36  outlet   subcritical          7.46
low flow    3.000    3.000  0.000     100.40  100.23  100.43  outlet   subcritical          0.74
low flow   12.000   12.000  0.000     100.92  100.69  100.99  outlet   subcritical          1.45

Field              Ground  10-year  25-year  100-year
Miller's hayfield  106.20  103.81   104.36   105.43
North orchard      106.90  105.44   105.90   106.45

Low flow  Least depth  Top speed  Drop  Fish
   3.000         0.60       1.13  0.00  pass
  12.000         1.11       1.85  0.00  pass

6. 2 x 6 x 4 ft box
Flow        Total    Pipes   Road  Tailwater   Inlet  Outlet  Governs  Profile      Outlet speed
10-year   110.000  110.000  0.000     103.04  101.98  103.21  outlet   subcritical          2.67
25-year   160.000  160.000  0.000     103.45  102.62  103.74  outlet   subcritical          3.46
100-year  270.000  270.000  0.000     103.94  103.84  104.71  outlet   full                 5.63
low flow    3.000    3.000  0.000     100.40   99.98  100.40  outlet   subcritical          0.31
low flow   12.000   12.000  0.000     100.92  100.28  100.94  outlet   subcritical          0.76

Field              Ground  10-year  25-year  100-year
Miller's hayfield  106.20  103.72   104.23   104.93
North orchard      106.90  105.43   105.90   106.45

Low flow  Least depth  Top speed  Drop  Fish
   3.000         0.60       0.42  0.00  pass
  12.000         1.12       0.89  0.00  pass

7. 2 x 36 in concrete
Flow        Total    Pipes     Road  Tailwater   Inlet  Outlet  Governs  Profile      Outlet speed
10-year   110.000  110.000    0.000     103.04  104.21  104.70  outlet   full                 7.78
25-year   160.000  160.000    0.000     103.45  106.90  106.98  outlet   full                11.32
100-year  270.000  166.565  103.435     103.94  107.33  107.76  outlet   full                11.78
low flow    3.000    3.000    0.000     100.40  100.30  100.45  outlet   subcritical          0.99
low flow   12.000   12.000    0.000     100.92  100.84  101.06  outlet   subcritical          2.01

Field              Ground  10-year  25-year         100-year
Miller's hayfield  106.20  104.73   106.98 flooded  107.77 flooded
North orchard      106.90  105.53   107.02 flooded  107.81 flooded

Low flow  Least depth  Top speed  Drop  Fish
   3.000         0.60       1.51  0.00  pass
  12.000         1.11       2.53  0.00  pass

8. 1 x 60 in concrete
Flow        Total    Pipes    Road  Tailwater   Inlet  Outlet  Governs  Profile      Outlet speed
10-year   110.000  110.000   0.000     103.04  104.34  104.61  outlet   subcritical          7.65
25-year   160.000  160.000   0.000     103.45  105.80  105.99  outlet   jump                 9.85
100-year  270.000  206.675  63.325     103.94  107.55  107.17  inlet    subcritical         11.42
low flow    3.000    3.000   0.000     100.40  100.42  100.51  outlet   subcritical          1.48
low flow   12.000   12.000   0.000     100.92  101.07  101.22  outlet   subcritical          2.90

Field              Ground  10-year  25-year  100-year
Miller's hayfield  106.20  104.65   106.00   107.56 flooded
North orchard      106.90  105.51   106.20   107.61 flooded

Low flow  Least depth  Top speed  Drop  Fish
   3.000         0.58       2.36  0.00  pass
  12.000         1.06       3.96  0.00  too fast

9. 1 x 36 in concrete
Flow        Total   Pipes     Road  Tailwater   Inlet  Outlet  Governs  Profile  Outlet speed
10-year   110.000  83.142   26.858     103.04  107.31  106.84  inlet    full            11.76
25-year   160.000  85.392   74.608     103.45  107.61  107.47  inlet    full            12.08
100-year  270.000  87.032  182.968     103.94  107.84  108.11  outlet   full            12.31
low flow    3.000   3.000    0.000     100.40  100.52  100.62  outlet   jump             1.98
low flow   12.000  12.000    0.000     100.92  101.33  101.49  outlet   jump             4.01

Field              Ground  10-year         25-year         100-year
Miller's hayfield  106.20  107.31 flooded  107.61 flooded  108.12 flooded
North orchard      106.90  107.32 flooded  107.63 flooded  108.15 flooded

Low flow  Least depth  Top speed  Drop  Fish
   3.000         0.53       3.60  0.00  too fast
  12.000         1.03       5.61  0.00  too fast

10. 1 x 48 in corrugated
Flow        Total    Pipes     Road  Tailwater   Inlet  Outlet  Governs  Profile      Outlet speed
10-year   110.000  110.000    0.000     103.04  105.45  105.88  outlet   partly full          9.58
25-year   160.000  131.969   28.031     103.45  106.73  107.32  outlet   partly full         10.63
100-year  270.000  134.267  135.733     103.94  106.88  107.91  outlet   full                10.68
low flow    3.000    3.000    0.000     100.40  100.46  100.59  outlet   subcritical          1.67
low flow   12.000   12.000    0.000     100.92  101.17  101.37  outlet   subcritical          3.32

Field              Ground  10-year  25-year         100-year
Miller's hayfield  106.20  105.89   107.32 flooded  107.92 flooded
North orchard      106.90  106.01   107.35 flooded  107.96 flooded

Low flow  Least depth  Top speed  Drop  Fish
   3.000         0.70       2.05  0.00  pass
  12.000         1.31       3.36  0.00  too fast
