# culvert

A culvert is the pipe that carries a stream under a road. If it's too small, floods back up onto the
fields above it. If its water is too fast or too shallow, fish can't swim through.

This command helps a county engineer choose a new one. You describe the stream, the road, the floods,
the fields and a catalog of pipes in a site file. It tries each pipe, in each number that fits under
the road, and recommends the smallest option that spares the fields and lets fish pass.

## Words that it uses

- The **headwater** is the level of the pond that forms behind the road.
- The **tailwater** is the level of the stream below the road, which the pipes empty into.
- An **invert** is the level of the bottom of a pipe's inside, at its inlet or its outlet. A pipe's
  **rise** is its inside height.
- A **design flood** is one that the fields must be spared in. A **check flood** is only reported.
- A **low flow** is a flow at which fish must be able to pass.
- The stream's **bed** is the lowest ground from bank to bank, so a ditch beyond a bank isn't the bed.
- An **option** is some number of one pipe, side by side. It's **bare** if it lies on the inverts that
  you give, and **sunk** if it's set into the bed and partly filled with gravel.

## Running it

Build it with the Stet toolchain, and run it on [the example](examples/miller-lane.json):

    stet build -o tmp/culvert
    tmp/culvert examples/miller-lane.json

[The report](examples/miller-lane.txt) begins like this:

    Miller Lane over Alder Creek
    Levels and lengths are in ft, flows in cfs, speeds in ft/s.

    Recommended: 3 x 36 in concrete
    It's the smallest option that spares the fields and lets fish pass.
    In the 100-year flood, water crosses the road.
    In the 100-year flood, which is only a check, Miller's hayfield is flooded.
    In the 100-year flood, which is only a check, North orchard is flooded.

    Options, each at its worst in the design floods:
    Rank  Option                 Area  Headwater  Outlet speed  Road        Fish     Flooded fields
       1  3 x 36 in concrete    21.21     105.02          7.55  dry         pass     none
       2  1 x 6 x 4 ft box      24.00     104.61          6.92  dry         pass     none
       3  2 x 48 in corrugated  25.13     104.85          6.44  dry         pass     none
       4  3 x 48 in corrugated  37.70     104.06          4.29  dry         pass     none
       5  2 x 60 in concrete    39.27     104.08          4.93  dry         pass     none
       6  2 x 6 x 4 ft box      48.00     103.74          3.46  dry         pass     none
       7  2 x 36 in concrete    14.14     106.98         11.32  dry         pass     Miller's hayfield, North orchard
       8  1 x 60 in concrete    19.63     105.99          9.85  dry         blocked  none
       9  1 x 36 in concrete     7.07     107.61         12.08  overtopped  blocked  Miller's hayfield, North orchard
      10  1 x 48 in corrugated  12.57     107.32         10.63  overtopped  blocked  Miller's hayfield, North orchard

    Left out: 84 in corrugated is too tall to have its cover under the road.

    1. 3 x 36 in concrete
    Flow        Total    Pipes    Road  Tailwater   Inlet  Outlet  Governs  Profile      Outlet speed
    10-year   110.000  110.000   0.000     103.04  102.89  103.78  outlet   full                 5.19
    25-year   160.000  160.000   0.000     103.45  104.07  105.02  outlet   full                 7.55
    100-year  270.000  236.375  33.625     103.94  106.75  107.36  outlet   full                11.15
    low flow    3.000    3.000   0.000     100.40  100.21  100.42  outlet   subcritical          0.66
    low flow   12.000   12.000   0.000     100.92  100.64  100.98  outlet   subcritical          1.34

    Field              Ground  10-year  25-year  100-year
    Miller's hayfield  106.20  104.01   105.06   107.37 flooded
    North orchard      106.90  105.45   105.93   107.44 flooded

    Low flow  Least depth  Top speed  Drop  Fish
       3.000         0.60       1.00  0.00  pass
      12.000         1.11       1.67  0.00  pass

The recommendation comes first, with the floods that still get over the road or onto a field. The
smallest option is the one whose openings have the least total area. Prices aren't considered. The
four options that are smaller here all flood a field or block fish.

The ranking puts the options that pass fish first. After that it prefers, in this order, losing no
gravel, fewer flooded fields, less area, fewer pipes, the pipe that the catalog lists first, a bare
pipe to a sunk one, and one that's sunk less.

Each option then has its own tables. `Inlet` and `Outlet` are the headwaters that the two ends of the
pipes need, and the higher one governs. Below that come the water level at each field, and what fish
meet at each low flow.

Add `--profiles` to print the water along each pipe too. Give `-` in place of the file to read
standard input.

The command exits with 0 if it recommends an option, and 1 if none will do. It exits with 2 for a
mistake in the site file or the command line, and 3 if the report couldn't be written (or 141 if its
reader went away).

## The site file

A site file is JSON. Start from the example, whose numbers are only illustrations. Everything is
required unless it's marked optional, and a name that isn't listed here is refused.

| Name | What it holds |
|-|-|
| `name` | This is the report's title. |
| `units` | Give `us` for feet and cubic feet a second (cfs), or `si` for meters and m³/s. Pipe sizes are in feet or meters too. |
| `stream.downstream`, `stream.upstream` | These are the surveyed cross-sections, going away from the culvert. Each has a `distance` from that end of the pipes (the first is at 0), `points` as `[offset, elevation]` from left to right, and Manning's n as `roughness`. The optional `flood_plain` has the offsets `left_bank` and `right_bank`, and the `roughness` beyond them. Give it wherever water leaves the channel, even for a bar, or the level just above that ground is overstated. |
| `stream.slope` | This is the stream's slope past the farthest section downstream. |
| `road` | Give its `elevation`, and the `overflow_length` that water can cross. The optional `weir_coefficient` is 2.6 in feet and 1.435 in meters unless you give it. It may be from 0.1 to 5 in feet, and to 2 in meters. |
| `trench` | Give the pipes' `length`, `inlet_invert` and `outlet_invert`, the `width` that they must fit in, the `spacing` between their walls, and the `min_cover` above them. The optional `max_pipes` limits their number. |
| `floods` | Each has a `name` and a `flow`. One with `"check_only": true` is a check flood, and the others are the design floods. |
| `fields` | Each has a `name`, a `distance` upstream that's within the sections, and the `elevation` of its lowest ground. |
| `fish` | Give the `low_flows` to check, the `min_depth` and `max_speed` anywhere in a pipe, and the `max_drop` at either end of it. |
| `catalog` | Each pipe has a `name`, a `wall` thickness, a `roughness`, an `opening` and an `inlet`. |
| `opening` | It looks like `{"shape": "circle", "diameter": 3}` or `{"shape": "box", "span": 6, "rise": 4}`. |
| `inlet` | Give the equation's `form` (1 or 2), `k`, `m`, `c`, `y` and `entrance_loss`, from the tables of the Federal Highway Administration's culvert manual, HDS-5. Add `"mitered": true` for an end that's cut to the slope. |
| `gravel` | This is optional. Give the `percents` of its rise to sink each pipe by, which are different whole numbers from 10 to 50. Also give the gravel's `roughness`, and the `max_speed` that it can stand. With `"required": true`, bare pipes aren't tried. |

A section without `flood_plain` has its banks at its ends.

A bare pipe is left out as *too deep* if more than a fifth of its rise is below the stream's bed, at
either end. The site is refused if every pipe is too deep, unless gravel is required.

## Sunk pipes

To rank sunk pipes with the bare ones, add a line like this to the site file:

    "gravel": {"percents": [20, 40], "roughness": 0.04, "max_speed": 8}

With that, each pipe is also tried with 20% and with 40% of its rise below the stream's bed at both
ends, whatever the trench's inverts, and filled to the bed with gravel. It needs its cover where it
lies, and its area is that of the whole pipe. The beds at the two ends must differ by less than
`trench.length`. [Steep Brook](cases/steep-brook.json) is such a site, and this is
[its report](cases/steep-brook.txt).

A pipe slows as the tailwater drowns it or the road, so it can be fastest before a flood's peak. A
flood's `Top speed` is the greatest anywhere in the pipe, at any flow up to its own, each with its own
tailwater. Outlet speeds and profiles are those of the full flow. The gravel *washes out* if the top
speed is above its `max_speed`. In a design flood that rules the option out, and in a check flood
it's only reported.

## Keeping the road dry

The recommended option may let a design flood over the road, since a low road can spare the fields by
acting as a spillway. With `--dry-road`, a second paragraph recommends the smallest option, bare or
sunk, that doesn't. [Orchard Track](cases/orchard-track.json) is a site where the two differ:

    tmp/culvert --dry-road cases/orchard-track.json

Its report begins like this:

    Orchard Track
    Levels and lengths are in m, flows in m3/s, speeds in m/s.

    Recommended: 1 x 900 mm concrete sunk 20%
    It's the smallest option that spares the fields, lets fish pass and loses no gravel.
    In the 25-year flood, water crosses the road.
    In the 100-year flood, water crosses the road.

    Recommended for a dry road: 1 x 1200 mm concrete sunk 20%
    It's ranked 2, and its headwater stays 0.24 below the road.
    In the 100-year flood, water crosses the road.

That option must still spare the fields, let fish pass and keep its gravel, so a smaller one that the
ranking shows as `dry` may be passed over. The distance is from the road down to the option's highest
headwater in the design floods. If no option will do, the paragraph is
`No recommendation for a dry road.` The rest of the report and the exit code don't change.

A flood *overtops* the road if water crosses it, or if the level that a field at distance 0 would get
is above it. Water that's exactly level with the road leaves it dry. A ditch that's too narrow for the
flood can overtop the road, whatever the pipes. If none of the flood is worked out to cross, the
report says that `water stands above the road`. The ranking's `Road` column is `dry` if no design
flood overtops it, though a check flood may.

## The method

The *critical depth* is the one at which a flow has the least energy. Deeper water is slow
(subcritical), and shallower water is fast (supercritical). The *normal depth* is the one that a flow
settles at on an even slope.

- **The stream** is traced by the standard step method, with friction as its only loss. It starts at
  the normal depth far downstream to find the tailwater, and at the headwater to reach the fields.
  In a flood it's never taken to be below its critical depth, which is cautious for the fields. For
  fish, a steep stream below the outlet runs at its shallower normal depth, so no drop is hidden.
  Water that spreads over a bar or a terrace is taken to carry at least what it did below it. At low
  flows, ground beyond a bank counts as no lower than that bank, so that fish are judged by the
  channel.
- **A flood's tailwater** is the highest of the levels at the surveyed sections downstream, since the
  pond can't drain lower than the stream beyond a narrow outlet. A low flow's is the outlet's own.
- **The ground between two sections** is filled in from both. The two ends, the two banks and the
  bed's first and last lowest points each run straight to their match in the next section. Other
  ground is matched by its share of the ground's length between those marks, and roughness changes
  evenly.
- **A field's level** is the stream's level there or the flood's headwater, whichever is higher, in
  check floods too. The current dips at a narrows, but the slack water on a field doesn't.
- **Inlet control** follows the equations of HDS-5.
- **Outlet control** traces the backwater through the pipe, open or full, and adds the losses at the
  exit and the entrance. The stream's own speed earns no credit at either end.
- **In a steep pipe,** fast water is traced down from the inlet, and a jump stands where the momentum
  balances.
- **In a sunk pipe,** only the opening above the gravel carries water, and depths are measured from
  the gravel. Inlet control uses the pipe's coefficients, with that opening's area and height and the
  gravel's slope. At each depth, the roughness of the gravel and the wall together is Horton's: the
  mean of n^1.5 over the wetted perimeter, to the power 2/3.
- **A flood's top speed** is searched for. Flows are tried 4% apart wherever the pipe is near its
  fastest, and then down to 0.01% apart around each peak.
- **A drop** at the outlet is from the water in the pipe to the tailwater. At the inlet, it's from the
  level of the low flow's critical depth, in the first section upstream, to the headwater. Neither is
  ever below 0.
- **The road** is a level weir, which a high tailwater holds back by Villemonte's formula. A flood is
  divided so that the pipes and the road have the same headwater.

## Limits

The report gives no warning of these.

- **The ground between two sections is a guess,** since no survey says what lies there. So survey
  closely wherever the stream changes. Tailwaters and fields' levels on that ground are usually found
  to within 0.001, in feet or meters. Where the stream is at the very edge of its critical depth, one
  can be off by about 0.01.
- **Low ground behind a bank lowers a flood's levels.** It carries water as soon as the water is higher
  than it, even if the bank would keep the water out. So end a section at the top of a bank that holds.
- **A field at a narrows above the pond can be spared below the water just downstream of it,** since
  it gets the level of the current there. Enter it at a distance just below the narrows too.
- **The jet just inside a drowned entrance isn't modeled.** A short pipe under a high headwater can
  have a faster outlet than is reported, and gravel can meet faster water than its `Top speed`. So
  leave a margin in the gravel's `max_speed`.
- **You must choose `max_speed` for your stone.** Nothing here works it out from the stone's size.
- **The search for a top speed can miss a burst** that both starts and ends between two of the flows
  that it tries. It's usually right to within 0.002, in feet or meters a second, and was within 0.01 on
  every site that was tried. With gravel, a run can take several seconds, and longer if the sections
  downstream are very unlike.
- **The gravel has no low-flow channel.** It's flat across, and runs straight from bed to bed, so a
  low flow spreads over its whole width.
- **A bare pipe counts as clear of sediment,** though up to a fifth of its rise may be below the bed.
  So some of its depth for fish may be below the bed too.
- **A scour pool at the outlet counts as the bed,** so a pipe can be kept that's far below the bed just
  past the pool.
- **A fall in the stream past the outlet isn't held to the fish limits,** however close it is.
- **A mistyped number can't be noticed if it still describes a possible site,** such as a field that's
  too high.

## What's proved, and what's tested

A proof covers every site, and a test covers only those that it tries. The proofs here are about which
numbers are used and what's decided from them. That the formulas give the true levels, depths, speeds
and areas is only tested, and so is finding the stream's bed. To check both, run `stet prove` and
`stet test --scripts`.

### Proved

These hold for every run that ends with a design. The proofs don't show that every run ends, or that
none stops with a panic. The rules are numbered as in [NOTES.md](NOTES.md).

*What's recommended*
- The recommended option meets the fish limits at every low flow, at each point of its profile and
  in the drop at each end. No design flood puts the water above a field (rules 1 and 2).
- If it's sunk, no design flood is faster than the gravel's `max_speed` at any point of its profile.
  Nor is any smaller flood, or the fastest flow that was found on the way up to either (rule 8).
  Finding that flow is only tested.
- If any option does all that, one is recommended, and no such option has less area (rule 3).
- An option counts as keeping the road dry just if, in every design flood, no water crosses the road,
  and neither the headwater nor the stream at the inlet is above it (rule 9).
- The option that's recommended for a dry road keeps it dry, and does all that a recommended option
  must. If there's any such option, one is recommended, and no such option has less area or ranks
  higher (rule 9).
- The options are ranked in the order that *Running it* gives.

*Which options are tried*
- Every option is a whole number of one catalog pipe that fits the trench's width and has its cover
  under the road. It's sunk by one of your percents, or else it's bare and gravel isn't required.
  Every such number up to `max_pipes` is an option, once, unless the pipe is bare and too deep
  (rule 5). That a sunk pipe's exact fit is kept is only tested.
- No bare option has more than a fifth of its rise below the bed, and only a pipe that has more is
  left out as too deep (rule 5). That exactly a fifth is kept is only tested.
- Without `gravel`, no option is sunk. That its report says nothing of gravel is only tested.

*The water*
- An option's area, levels and profiles come from its own pipe and count, at each of the site's
  flows, with the tailwater of that same flow. At a low flow, that's the tailwater for fish, which
  can be shallower in a steep stream.
- A bare pipe's water runs on the trench's inverts, and a sunk pipe's on the bed at both ends. The
  gravel's depth and slope are only tested.
- The headwater is the higher of the inlet and outlet levels, and the end with that level is the one
  that governs (rule 4).
- A flood's headwater is never below the water at a surveyed section downstream (rule 10). That
  rests on friction never adding energy, which is checked at each step of a profile. Tracing the
  water at those sections is only tested.
- A field's level is that flood's backwater at the field, or its headwater if that's higher. So a
  field that's lower than the headwater of a design flood is never counted as spared (rule 2).
- The flows through the pipes and over the road are never negative, and add up to the whole flow. If
  any crosses the road, the pipes get just enough to raise the water to where the road can take the
  rest (rule 6). That the reported headwater is that same level is only tested.

*Which sites are refused* (rule 7)
- A site is never designed if:
  - a field is beyond the survey,
  - the road is at or below the bed at either end,
  - every pipe is too deep, and gravel isn't required,
  - it's in meters, with a weir coefficient above 2, or
  - it has gravel, and the beds differ by the length or more. Comparing those is only tested.
- These checks refuse no other site.

The site file's form, each number's range, the names and the order of the sections are checked as the
file is read.

### Only tested

- The formulas for the stream, its bed, the pipes, their areas and the road are tested against exact
  solutions, hand calculations and plain models. Generated sites must also get the same answer in feet
  and in meters. The formulas haven't been compared with the programs HY-8 and HEC-RAS, or with a real
  culvert.
- The ground between two sections follows its rule, and on generated streams, surveying it changes no
  level by more than 0.003.
- A flood's top speed is the greatest on its way up. That's tested against trying many flows one by one.
- A profile's points include the shallowest and the fastest water in the pipe.
- On generated crossings, the reported headwater is the level that the road's flow needs, to 0.001.
- The report's text and the exit codes are tested on the sites in [cases/](cases). On generated sites,
  the printed report is read back and checked against rules 1 to 4, 8 and 9 and the depth in rule 5,
  and its flows are added up.
- `--dry-road` prints the right rank and distance, and only adds its paragraph.
