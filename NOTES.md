# Notes

## Open questions about the spec
None.

## Rules that must always hold
1. An option that fails my fish limits is never recommended.
2. An option that floods one of my fields in a design flood is never recommended.
3. The recommendation is the smallest option that does neither and loses no gravel in a design
   flood, and there is one whenever such an option exists.
4. At each flow, the higher of the inlet and outlet water levels governs, and the report says which.
5. Every option is a whole number of catalog pipes that fit under my road, bare or sunk by one of my
   percents. None that fits is left out, unless it's bare and either too deep or I require gravel.
6. No water is lost or invented: what goes through the pipes and over the road adds up to the flow,
   and both are driven by the same water level.
7. A mistake in my site file is refused and pointed out, and never turned into a design.
8. No bare option has more than a fifth of its rise below the bed, and no pipe is left out as too
   deep unless it's bare and it is.
9. An option with a drop above my limit, at either end and any low flow, is never recommended.
10. A field that's lower than the headwater of a design flood is never counted as spared.
11. An option whose gravel washes out as a design flood rises is never recommended.
12. Without `gravel`, no pipe is sunk, and the report says nothing of gravel.
13. The option that's recommended for a dry road is never overtopped by a design flood.
    Rules 1, 2, 9 and 11 hold for it too. It's the smallest such option, and there is one whenever
    such an option exists.
14. `--dry-road` only adds its paragraph. The rest of the report and the exit code are the same with
    it and without it.
15. A flood's headwater is never below the water at a surveyed section downstream.
16. A road is never called dry with the headwater or the stream at the inlet above it.

## Other rules
- The smallest option has the least total opening area, gravel included. A tie goes to fewer pipes,
  then to the pipe that the catalog lists first, then to bare, and then to the lower percent. Prices
  aren't considered.
- Options that pass fish rank above all that don't. Next comes not washing out in a design flood,
  then the number of fields that are flooded in one, and then size.
- If no option spares the fields, passes fish and keeps its gravel, nothing is recommended. The
  options are still ranked. Gravel is only given as the reason if some option does the other two.
- An option doesn't mix pipes. Its pipes are alike, lie at one level, and share the flow equally, even
  a low flow.
- Water over the road only rules an option out for a dry road. A low road can spare the fields by
  acting as a spillway, so the recommendation says when a flood overtops it.
- The fields must be spared in every flood that isn't marked `check_only`.
- The fish limits are a least depth and a greatest speed anywhere in the pipe, and a greatest drop at
  either end, at each low flow that the user lists.
- In a flood, low ground behind a bank or a levee carries water as soon as the water is higher than
  it, even if the bank is higher still.
- Where the ground is upright at a bank's offset, the bank is its top. A crack with no width isn't
  the bed.
- A field that's above its survey is accepted.
- Water that's exactly level with a field spares it, a value that's exactly at a fish limit passes,
  gravel stays at exactly its `max_speed`, and a pipe that exactly fits is kept. Levels and speeds
  are compared before they're rounded for the report.
- Only floods wash gravel out. On its way up, a flood passes through every smaller flow with a
  flood's tailwater, even a flow that's also listed for fish.
- A flood that washes the gravel out is still worked out with the gravel in place.
- If the inlet and outlet levels are equal, the inlet governs.
- The higher level governs in a steep pipe too. Where its backwater dies out before the inlet, the
  outlet level counts friction at the critical depth for the rest of the way. In a pipe that's only
  just steep, that level can sink by a few centimeters as the flow rises.
- The contraction just inside the entrance isn't modeled.
- A long, rough pipe carries its most just before it fills, and then needs far more head for any more.
  If the road takes the rest of a flood first, the outlet level is the road's level for that rest.
- The `Drop` column has the greater of the two ends' drops. `drop too high` means the outlet's, and
  `inlet drop too high` comes after any other reasons.
- A pipe needs its cover at the higher of its two ends. For a sunk pipe, that's at the higher bed.
- A pipe that's left out gets one reason: too tall, or else too wide, or else too deep. If that
  leaves no option, the report says that no pipe fits under the road, whatever the reasons.
- `Left out:` lines are in the catalog's order, and each pipe's are bare first, then by rising
  percent. If gravel is required, bare pipes get none.
- If every pipe of the catalog is too deep when bare, even those that don't fit, the site is refused,
  unless gravel is required. That names `trench.inlet_invert` if they all are at the inlet, and else
  `trench.outlet_invert`.
- With gravel, the beds at the two ends must differ by less than `trench.length`. That's checked
  before whether the pipes are too deep.
- If gravel is required, the trench's inverts aren't used, but they must still be given and differ by
  less than the length.
- Water above an end of a surveyed section is held by an assumed wall, and the report warns of it.
- The road's, the trench's and the pipes' dimensions and elevations have at most 6 decimal places.
- Names can't be blank, have control characters, or repeat within a list.
- The road must be above the stream's bed at both ends of the pipes.
