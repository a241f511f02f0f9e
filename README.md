# culvert

Solves the water level behind a road culvert, and picks the smallest pipe that spares the fields and
lets fish pass. It tries each pipe of your catalog, in each number that fits under the road, at every
flood and low flow, and ranks the options. If the site has `gravel`, pipes that are sunk and filled
with it are ranked with the bare ones.

    stet build -o tmp/culvert
    tmp/culvert examples/miller-lane.json
    tmp/culvert --profiles examples/miller-lane.json    # also prints the water along each pipe
    tmp/culvert --dry-road examples/miller-lane.json    # also says what would keep the road dry

It exits with 0 if it recommends an option, 1 if none will do, 2 for a mistake in the site file or
the command line, and 3 if the report couldn't be written (141 if its reader went away). Give `-` to
read standard input.

[The example's report](examples/miller-lane.txt) has the recommendation, the ranking, and then each
option at every flow:

    1. 3 x 36 in concrete
    Flow        Total    Pipes    Road  Tailwater   Inlet  Outlet  Governs  Profile      Outlet speed
    10-year   110.000  110.000   0.000     103.04  102.89  103.78  outlet   full                 5.19
    25-year   160.000  160.000   0.000     103.45  104.07  105.02  outlet   full                 7.55

`Inlet` and `Outlet` are the levels behind the road that each end of the pipes needs, and the higher
one governs. Below that come the water level at each field, and what fish meet at each low flow.

## A dry road

A flood *overtops* the road if water crosses it, or if the level that a field at distance 0 would get
is above it. Exactly level is dry. So a ditch that's too narrow for the flood can overtop the road,
whatever the pipes. If none of it is worked out to cross, the report says that `water stands above
the road`. The ranking's `Road` column is `dry` if no design flood overtops it.

The recommended option may let a design flood overtop the road. With `--dry-road`, a second
paragraph recommends the smallest option, bare or sunk, that doesn't:

    Recommended for a dry road: 1 x 1200 mm concrete sunk 20%
    It's ranked 2, and its headwater stays 0.24 below the road.
    In the 100-year flood, water crosses the road.

That option must still spare the fields, let fish pass and keep its gravel, so a smaller one that the
ranking shows as `dry` may be passed over. A check flood may overtop the road. The distance is from the
road down to the option's highest headwater in the design floods. If no option will do, the paragraph
is `No recommendation for a dry road.` The rest of the report and the exit code don't change.

## The site file

It's JSON. Start from [the example](examples/miller-lane.json), whose numbers are only illustrations.
Everything is required unless it's marked optional, and a name that isn't listed here is refused.

| Name | What it holds |
|-|-|
| `name` | The report's title. |
| `units` | `us` for feet and cfs, or `si` for meters and m³/s. Pipe sizes are in feet or meters too. |
| `stream.downstream`, `stream.upstream` | Cross-sections, going away from the culvert. Each has a `distance` from that end of the pipes (the first is at 0), `points` as `[offset, elevation]` from left to right, and Manning's n as `roughness`. The optional `flood_plain` has the offsets `left_bank` and `right_bank`, and the `roughness` beyond them. Give it wherever water leaves the channel, even for a bar, or the level just above that ground is overstated. |
| `stream.slope` | The stream's slope past the farthest section downstream. |
| `road` | Its `elevation`, and the `overflow_length` that water can cross. The optional `weir_coefficient` is 2.6 in feet and 1.435 in meters unless you give it. It may be from 0.1 to 5 in feet, and to 2 in meters. |
| `trench` | The pipes' `length`, `inlet_invert` and `outlet_invert`. The `width` that the pipes must fit in, the `spacing` between their walls, and the `min_cover` above them. The optional `max_pipes`. |
| `floods` | Each has a `name` and a `flow`. One with `"check_only": true` is reported, but the fields needn't be spared in it. The others are the design floods. |
| `fields` | Each has a `name`, a `distance` upstream that's within the sections, and the `elevation` of its lowest ground. |
| `fish` | The `low_flows` to check, the `min_depth` and `max_speed` anywhere in a pipe, and the `max_drop` at either end of it. |
| `catalog` | Each pipe has a `name`, a `wall` thickness, a `roughness`, an `opening` and an `inlet`. |
| `opening` | `{"shape": "circle", "diameter": 3}` or `{"shape": "box", "span": 6, "rise": 4}`. |
| `inlet` | The equation's `form` (1 or 2), `k`, `m`, `c`, `y` and `entrance_loss`, from the tables of the FHWA's HDS-5. Add `"mitered": true` for an end that's cut to the slope. |
| `gravel` | Optional. The `percents` of its rise to sink each pipe by, which are different whole numbers from 10 to 50. The gravel's `roughness`, and the `max_speed` that it can stand. With `"required": true`, bare pipes aren't tried. |

The stream's *bed* is the lowest ground from bank to bank, so a ditch beyond a bank isn't the bed.
Without `flood_plain`, the banks are the section's ends.

A bare pipe is left out as *too deep* if more than a fifth of its rise is below the stream's bed, at
either end, and the site is refused if every pipe is, unless gravel is required. A bare pipe that's
kept counts as clear of sediment, though up to a fifth of its rise may be below the bed.

## Sunk pipes

    "gravel": {"percents": [20, 40], "roughness": 0.04, "max_speed": 8}

With that, each pipe is also tried with 20% and with 40% of its rise below the stream's bed at both
ends, whatever the trench's inverts, and filled to the bed with gravel. It needs its cover where it
lies, and its area is that of the whole pipe. The beds at the two ends must differ by less than
`trench.length`. [Steep Brook](cases/steep-brook.json) is such a site, and this is
[its report](cases/steep-brook.txt).

A pipe slows as the tailwater drowns it or the road, so it can be fastest before a flood's peak. A
flood's `Top speed` is the greatest anywhere in the pipe, at any flow up to its own, each with its own
tailwater. Outlet speeds and profiles are those of the full flow. The gravel *washes out* if the top
speed is above its `max_speed`. In a design flood that rules the option out, and in a check flood
it's only reported.

- **You must choose `max_speed` for your stone.** Nothing here works it out from the stone's size.
  Leave a margin, since the contraction just inside the entrance isn't modeled.
- **The gravel has no low-flow channel.** It's flat across, and runs straight from bed to bed, so a
  low flow spreads over its whole width.

## The method

- **The stream** is traced by the standard step method, with friction as its only loss. It starts at
  the normal depth far downstream to find the tailwater, and at the headwater to reach the fields.
  In a flood it's never taken to be below its critical depth, which is cautious for the fields. For
  fish, a steep stream below the outlet runs at its shallower normal depth, so no drop is hidden.
  Water that spreads over a bar or a terrace is taken to carry at least what it did below it.
  In a flood, low ground behind a bank carries water even before the bank is topped, which lowers the
  levels. So end a section at the top of a bank that holds. At low flows, ground beyond a bank counts
  as no lower than that bank, so that fish are judged by the channel.
- **A flood's tailwater** is the highest of the levels at the surveyed sections downstream, since the
  pond can't drain lower than the stream beyond a narrow outlet. A low flow's is the outlet's own.
- **The ground between two sections is a guess,** since no survey says what lies there. The two ends,
  the two banks and the bed's first and last lowest points each run straight to their match in the
  next section. Other ground is matched by its share of the ground's length between those marks, and
  roughness changes evenly. So survey closely wherever the stream changes. Tailwaters and fields'
  levels on that ground are usually found to within 0.001, in feet or meters. Where the stream is at
  the very edge of its critical depth, one can be off by about 0.01.
- **A field's level** is the stream's level there or the flood's headwater, whichever is higher, in
  check floods too. The current dips at a narrows, but the slack water on a field doesn't.
- **Inlet control** follows the equations of HDS-5.
- **Outlet control** traces the backwater through the pipe, open or full, and adds the losses at the
  exit and the entrance. The stream's own speed earns no credit at either end.
- **In a steep pipe,** fast water is traced down from the inlet, and a jump stands where the momentum
  balances. The contraction just inside a submerged entrance isn't modeled, so a short pipe that's
  under a high headwater can have a faster outlet than is reported.
- **In a sunk pipe,** only the opening above the gravel carries water, and depths are measured from
  the gravel. Inlet control uses the pipe's coefficients, with that opening's area and height and the
  gravel's slope. At each depth, the roughness of the gravel and the wall together is Horton's: the
  mean of n^1.5 over the wetted perimeter, to the power 2/3.
- **A flood's top speed** is searched for. Flows are tried 4% apart wherever the pipe is near its
  fastest, and then down to 0.01% apart around each peak. It's usually found to within 0.002, in feet
  or meters a second, and was within 0.01 on every site that was tried. A burst that both starts and
  ends between two of those flows could be missed. With gravel, a run can take several seconds, and
  longer if the sections downstream are very unlike.
- **A drop** at the outlet is from the water in the pipe to the tailwater. At the inlet, it's from the
  level of the low flow's critical depth, in the first section upstream, to the headwater. Neither is
  ever below 0.
- **The road** is a level weir, which a high tailwater holds back by Villemonte's formula. A flood is
  divided so that the pipes and the road have the same headwater.

## Limits

The report gives no warning of these.

- **A field at a narrows above the pond can be spared below the water just downstream of it,** since
  it gets the level of the current there. Enter it at a distance just below the narrows too.
- **Gravel is judged without the jet inside a drowned entrance,** which can be faster than its
  `Top speed`.
- **Low ground behind a bank lowers a flood's levels,** even if the bank would keep the water out.
- **A bare pipe counts as clear of sediment,** so some of its depth for fish may be below the bed.
- **A scour pool at the outlet counts as the bed,** so a pipe can be kept that's far below the bed just
  past the pool.
- **A fall in the stream past the outlet isn't held to the fish limits,** however close it is.

## What's proved, and what's tested

The proofs are about which numbers are used and what's decided from them. That the formulas give the
true levels, depths, speeds and areas is only tested, and so is finding the stream's bed.

**Proved,** for every run that ends with a design. The rules are numbered as in [NOTES.md](NOTES.md).

*What's recommended*
- The recommended option meets the fish limits at every low flow, at each point of its profile and
  in the drop at each end. No design flood puts the water above a field (rules 1 and 2).
- If it's sunk, no design flood is faster than the gravel's `max_speed` at any point of its profile.
  Nor is any smaller flood, or the fastest flow that was found on the way up to either (rule 8).
  Finding that flow is only tested.
- If any option does all that, one is recommended, and no such option has less area (rule 3).
- An option counts as keeping the road dry just if, in every design flood, no water crosses the road,
  and neither the headwater nor the stream at the inlet is above it (rule 9).
- The option that's recommended for a dry road keeps it dry, and does all that a recommended option
  must. If there's any such option, one is recommended, and no such option has less area or ranks
  higher (rule 9).
- The ranking goes by fish, then washing out in a design flood, the number of flooded fields, area,
  the number of pipes, the catalog's order, and last bare before sunk and the lower percent.

*Which options are tried*
- Every option is a whole number of one catalog pipe that fits the trench's width and has its cover
  under the road. It's sunk by one of your percents, or else it's bare and gravel isn't required.
  Every such number up to `max_pipes` is an option, once, unless the pipe is bare and too deep
  (rule 5). That a sunk pipe's exact fit is kept is only tested.
- No bare option has more than a fifth of its rise below the bed, and only a pipe that has more is
  left out as too deep (rule 5). That exactly a fifth is kept is only tested.
- Without `gravel`, no option is sunk. That its report says nothing of gravel is only tested.

*The water*
- An option's area, levels and profiles come from its own pipe and count, at each of the site's
  flows, with the tailwater of that same flow. At a low flow, that's the tailwater for fish, which
  can be shallower in a steep stream.
- A bare pipe's water runs on the trench's inverts, and a sunk pipe's on the bed at both ends. The
  gravel's depth and slope are only tested.
- The headwater is the higher of the inlet and outlet levels, and the end with that level is the one
  that governs (rule 4).
- A flood's headwater is never below the water at a surveyed section downstream (rule 10). That
  rests on friction never adding energy, which is checked at each step of a profile. Tracing the
  water at those sections is only tested.
- A field's level is that flood's backwater at the field, or its headwater if that's higher. So a
  field that's lower than the headwater of a design flood is never counted as spared (rule 2).
- The flows through the pipes and over the road are never negative, and add up to the whole flow. If
  any crosses the road, the pipes get just enough to raise the water to where the road can take the
  rest (rule 6). That the reported headwater is that same level is only tested.

*Which sites are refused* (rule 7)
- A site is never designed if:
  - a field is beyond the survey,
  - the road is at or below the bed at either end,
  - every pipe is too deep, and gravel isn't required,
  - it's in meters, with a weir coefficient above 2, or
  - it has gravel, and the beds differ by the length or more. Comparing those is only tested.
- These checks refuse no other site.

The proofs don't show that every run ends, or that none stops with a panic.

**Checked as the site file is read:** its form, each number's range, the names and the order of the
sections. A mistyped number that still describes a possible site can't be noticed, such as a field
that's too high.

**Only tested:**
- The formulas for the stream, its bed, the pipes, their areas and the road: against exact solutions,
  hand calculations and plain models, and on generated sites, for the same answer in feet and meters.
  They haven't been compared with HY-8, HEC-RAS or a real culvert.
- That the ground between two sections follows its rule, and that surveying it changes no level by
  more than 0.003, on generated streams.
- That a flood's top speed is the greatest on its way up, against trying many flows one by one.
- That a profile's points include the shallowest and the fastest water in the pipe.
- That the reported headwater is the level that the road's flow needs, to 0.001, on generated
  crossings.
- The report's text and the exit codes. On generated sites, the printed report is read back and
  checked against rules 1 to 4, 8 and 9 and the depth in rule 5, and its flows are added up.
- The rank and the distance that `--dry-road` prints, and that it only adds its paragraph.
