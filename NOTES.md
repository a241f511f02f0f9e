# Notes

## Open questions about the spec
None.

## Rules that must always hold
1. An option that fails my fish limits at any low flow, in the pipe or in the drop at either end, is
   never recommended.
2. An option that floods one of my fields in a design flood is never recommended. A field that's
   lower than the headwater of a design flood always counts as flooded.
3. The recommendation is the smallest option that rules 1, 2 and 8 allow, and there is one whenever
   such an option exists.
4. At each flow, the higher of the inlet and outlet water levels governs, and the report says which.
5. Every option is a whole number of catalog pipes that fit under my road, bare or sunk by one of my
   percents. No bare one is too deep, with more than a fifth of its rise below the bed. None that
   fits is left out, unless it's bare and either it is too deep or I require gravel. No other pipe
   is called too deep.
6. No water is lost or invented: what goes through the pipes and over the road adds up to the flow,
   and both are driven by the same water level.
7. A mistake in my site file is refused and pointed out, and never turned into a design.
8. An option whose gravel washes out as a design flood rises is never recommended.
9. A road is never called dry if a design flood crosses it, or puts the headwater or the stream at
   the inlet above it. The recommendation for a dry road is the smallest option that keeps it dry
   and that rules 1, 2 and 8 allow, and there is one whenever such an option exists.
10. A flood's headwater is never below the water at a surveyed section downstream.

## Other rules
### Options
- An option's pipes lie at one level, and share the flow equally, even a low flow.
- A pipe needs its cover at the higher of its two ends. For a sunk pipe, that's at the higher bed.
- Water that's exactly level with a field spares it, a value that's exactly at a fish limit passes,
  and a pipe that exactly fits is kept. Levels and speeds are compared before they're rounded for
  the report.

### The water
- Where the ground is upright at a bank's offset, the bank is its top. A crack with no width isn't
  the bed.
- Water above an end of a surveyed section is held by an assumed wall, and the report warns of it.
- If the inlet and outlet levels are equal, the inlet governs.
- In a steep pipe whose backwater dies out before the inlet, the outlet level counts friction at the
  critical depth for the rest of the way. In a pipe that's only just steep, that level can sink by a
  few centimeters as the flow rises.
- A long, rough pipe carries its most just before it fills, and then needs far more head for any more.
  If the road takes the rest of a flood first, the outlet level is the road's level for that rest.
- Only floods wash gravel out. On its way up, a flood has a flood's tailwater at every flow, even one
  that's also listed for fish.
- A flood that washes the gravel out is still worked out with the gravel in place.

### The report
- If nothing is recommended, the options are still ranked. Gravel is only given as the reason if some
  option spares the fields and passes fish.
- The `Drop` column has the greater of the two ends' drops. `drop too high` means the outlet's, and
  `inlet drop too high` comes after any other reasons.
- A pipe that's left out gets one reason: too tall, or else too wide, or else too deep. If that
  leaves no option, the report says that no pipe fits under the road, whatever the reasons.
- `Left out:` lines are in the catalog's order, and each pipe's are bare first, then by rising
  percent. If gravel is required, bare pipes get none.

### The site file
- When a site is refused because every pipe is too deep, pipes that don't fit count too. The message
  names `trench.inlet_invert` if they all are too deep at the inlet, and else `trench.outlet_invert`.
  With gravel, the beds are checked against `trench.length` before that.
- The trench's inverts must be given, and differ by less than its length, even if gravel is required.
- A field that's above its survey is accepted.
- The road's, the trench's and the pipes' dimensions and elevations have at most 6 decimal places.
- Names can't be blank, have control characters, or repeat within a list.
