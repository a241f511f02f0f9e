# Reviews

Bugs 1 to 4 below have been fixed, and questions 2 and 5 settled. The other questions are under
*Limits* in README.md.

## 2027-01-09, of ac3faf2

Two bugs, which both recommend a pipe that shouldn't be built, with no warning.

### Bug 1: the pond behind the road can be lower than the stream below the road

Here a ditch that's 6 ft wide at the outlet opens into a wide, slow drain 20 ft farther on.

```json
{"name": "Fen Lane", "units": "us",
 "stream": {"slope": 0.0002,
  "downstream": [
   {"distance": 0, "points": [[0, 107], [4, 100], [10, 100], [14, 107]], "roughness": 0.035},
   {"distance": 20, "points": [[0, 107], [14, 100], [39, 100], [53, 107]], "roughness": 0.035}],
  "upstream": [
   {"distance": 0, "points": [[0, 107], [14, 100], [39, 100], [53, 107]], "roughness": 0.035}]},
 "road": {"elevation": 106, "overflow_length": 60},
 "trench": {"length": 30, "inlet_invert": 100, "outlet_invert": 100,
  "width": 24, "spacing": 1, "min_cover": 1},
 "floods": [{"name": "25-year", "flow": 200}],
 "fields": [{"name": "Wheat", "distance": 0, "elevation": 104.2}],
 "fish": {"low_flows": [5], "min_depth": 0.3, "max_speed": 3, "max_drop": 0.25},
 "catalog": [{"name": "8 x 4 ft box", "opening": {"shape": "box", "span": 8, "rise": 4},
  "wall": 0.6, "roughness": 0.013,
  "inlet": {"form": 1, "k": 0.026, "m": 1, "c": 0.0347, "y": 0.81, "entrance_loss": 0.4}}]}
```

**Right:** `No recommendation: every option floods a field.` By Manning's formula, the drain stands
at 104.41 in this flood. It has the same shape above the road, and water doesn't run uphill, so it
stands higher than 104.41 there, whatever the pipes. Wheat, at 104.20, is flooded (rule 2).

**The program** recommends `2 x 8 x 4 ft box` and exits with 0. It puts the headwater and Wheat's
water at 104.08, which is 0.33 below the drain that they flow into. Give the first section downstream
the second one's points, and it says 104.64 and recommends nothing. So choking the outlet seems to
save the field.

`--dry-road` is wrong in the same way (rule 13). With no fields, the road at 104.35, a `min_cover` of
0.5 and a `rise` of 3, it recommends two boxes whose "headwater stays 0.10 below the road". That
road is lower than the drain below it.

### Bug 2: a ditch beside the stream is taken for its bed

In examples/miller-lane.json, add a roadside ditch to the flood plain, well outside the marked banks.
The channel's bed stays at 100.2 upstream and 100 downstream.

- In `stream.downstream[0]`, put `[40, 103.5], [45, 98.5], [50, 103.3]` after `[30, 103.6]`.
- In `stream.upstream[0]`, put `[60, 104], [65, 98.7], [70, 103.8]` after `[40, 104.4]`.

Then set `inlet_invert` to 98.4 and `outlet_invert` to 98.2, which are 1.8 below the channel's bed.

**Right:** the site is refused, as it is without the ditch, since every pipe is too deep (rule 8).

**The program** recommends `1 x 60 in concrete`, with 36% of its rise below the channel's bed, and
exits with 0.

Sunk pipes are misplaced too. Keep the ditch and the example's own inverts, and add
`"gravel": {"percents": [20], "roughness": 0.04, "max_speed": 8, "required": true}`. The program
recommends `2 x 48 in corrugated sunk 20%` with inverts of 97.90 and 97.70. That's 58% below the
channel's bed, with the gravel 1.5 below it. At 20% they're 99.40 and 99.20, as it says without the
ditch. NOTES.md lets low ground carry water, but nothing says that it moves the stream's bed.

### For the owner to decide

These follow README.md or NOTES.md, but could hurt a user.

1. **A field at a narrows above the pond is spared below the water next to it.** Add this section
   upstream in the example: `{"distance": 720, "points": [[0, 112], [2, 103], [8, 103], [10, 112]],
   "roughness": 0.04}`. Lower North orchard to 106.2. At a distance of 720 it's spared, with water at
   106.13, and a pipe is recommended. At 700, which is downstream, it's flooded to 106.55. Should a
   field's level be at least that of all the water between it and the road?
2. **Levels between unlike sections can be too low.** I gave 625 drawn streams 30 times as many
   sections, evenly shaped between the old ones. On one in ten, some field's water rose by 0.26 ft or
   more, and on the worst, a steep one, by 1.6 ft. Should the report warn of unlike neighbors?
3. **Gravel is judged without the jet inside a drowned entrance.** In cases/steep-brook.json, take no
   fields, a `length` of 20, a 25-year flow of 150, a `min_depth` of 0.3 and a gravel `max_speed` of
   12. The pipe that's sunk 20% is recommended at 11.23 ft/s, under 5.78 ft of headwater. A jet that
   fills 70% of its height would run at about 14. Should the report mark such a flood?
4. **Two that you've settled before.** Low ground behind a bank lowers the levels: with the second
   point of the example's last two sections at 102.4 and 104, the orchard's 10-year level falls from
   105.45 to 104.86. And a bare pipe counts as clear of sediment: the example's recommended pipes
   have 0.60 of water for fish, who need 0.5, but 0.4 of it is below the bed.

### What else I tried, and found nothing in

- About 80 odd files and command lines: cut short, doubled, nested, other encodings, repeated names,
  odd numbers and text, the report piped back in, and a full or closed output.
- 6,000 drawn sites, and 4,000 with three numbers mistyped: no panic, no NaN and no slow run.
- 1,500 sites against a separate model of the pipes and the road, bare and sunk. The levels, depths
  and speeds agreed to about 0.03 ft or ft/s, beyond the report's rounding.
- 90 rising floods on each of 1,500 sites. While the tailwater rose, the headwater never fell by more
  than a centimeter, which NOTES.md allows.
- `--dry-road` on 1,000 sites: its pick, rank and distance match the ranking, and nothing else changes.
- Sections of 5,000 points took 6 s, and 1,056 options took 8 s.

## 2027-01-09, a second review, of 1aa60e7

The code hasn't changed, so bugs 1 and 2 are still open. This review looked mostly at the stream
above the road, and found two more. Both recommend a pipe with no warning.

### Bug 3: a deeper channel at one section lowers the water more than a deeper channel throughout

The channel is 3 ft deep at the road, and 5 ft deep 1,000 ft upstream. The two sections are otherwise
alike, and Barley is the flood plain at the upper one.

```json
{"name": "Meadow Lane", "units": "us",
 "stream": {"slope": 0.004,
  "downstream": [
   {"distance": 0, "roughness": 0.04,
    "points": [[0, 108], [0, 103], [150, 103], [153, 100], [159, 100], [162, 103], [312, 103], [312, 108]],
    "flood_plain": {"left_bank": 150, "right_bank": 162, "roughness": 0.05}}],
  "upstream": [
   {"distance": 0, "roughness": 0.04,
    "points": [[0, 108], [0, 103], [150, 103], [153, 100], [159, 100], [162, 103], [312, 103], [312, 108]],
    "flood_plain": {"left_bank": 150, "right_bank": 162, "roughness": 0.05}},
   {"distance": 1000, "roughness": 0.04,
    "points": [[0, 112], [0, 107], [150, 107], [153, 102], [159, 102], [162, 107], [312, 107], [312, 112]],
    "flood_plain": {"left_bank": 150, "right_bank": 162, "roughness": 0.05}}]},
 "road": {"elevation": 107, "overflow_length": 60},
 "trench": {"length": 30, "inlet_invert": 99.8, "outlet_invert": 99.8,
  "width": 20, "spacing": 1, "min_cover": 1},
 "floods": [{"name": "25-year", "flow": 250}],
 "fields": [{"name": "Barley", "distance": 1000, "elevation": 107}],
 "fish": {"low_flows": [3], "min_depth": 0.3, "max_speed": 3, "max_drop": 0.25},
 "catalog": [{"name": "8 x 4 ft box", "opening": {"shape": "box", "span": 8, "rise": 4},
  "wall": 0.6, "roughness": 0.013,
  "inlet": {"form": 1, "k": 0.026, "m": 1, "c": 0.0347, "y": 0.81, "entrance_loss": 0.4}}]}
```

**Right:** `No recommendation: every option floods a field.` By Manning's formula, even the 5 ft
channel holds only 197 cfs at the valley's slope of 0.004, so 250 cfs spills onto Barley (rule 2).
With 99 sections evenly shaped between the two, the program itself says 107.20.

**The program** recommends `1 x 8 x 4 ft box` and exits with 0, with Barley's water at 106.72. Change
the two 100s in `upstream[0]` to 98, so that the channel is 5 ft deep all the way, and the water
*rises* to 107.19 and floods Barley. So filling in the channel seems to save the field.

It shows in examples/miller-lane.json too. Put a hole that's 2 ft wide in the bed of `upstream[1]`:
`[116, 101.4], [117, 98.4], [118, 101.4]` after `[114, 101.4]`. With `1 x 6 x 4 ft box`, the orchard's
25-year level falls from 105.91 to 105.52. With such a hole in all three sections, it's 105.95.

The first review's second question, on unlike sections, may be the same fault. README.md warns that
friction is approximate between very unlike sections. But these differ no more than a pool and a
riffle do, and the answer is lower than either shape gives by itself (107.40 and 107.19).

### Bug 4: the road is called dry while the stream stands above it at the inlet

A narrow ditch comes to a low lane, and the stream below the lane is wide.

```json
{"name": "Hollow Lane", "units": "us",
 "stream": {"slope": 0.004,
  "downstream": [
   {"distance": 0, "points": [[0, 106], [6, 100], [26, 100], [32, 106]], "roughness": 0.035}],
  "upstream": [
   {"distance": 0, "points": [[0, 106], [2, 100], [5, 100], [7, 106]], "roughness": 0.035},
   {"distance": 50, "points": [[0, 106.2], [2, 100.2], [5, 100.2], [7, 106.2]], "roughness": 0.035}]},
 "road": {"elevation": 103, "overflow_length": 30},
 "trench": {"length": 24, "inlet_invert": 99.7, "outlet_invert": 99.7,
  "width": 20, "spacing": 0, "min_cover": 0.5},
 "floods": [{"name": "25-year", "flow": 150}],
 "fields": [{"name": "Bank top", "distance": 0, "elevation": 106}],
 "fish": {"low_flows": [3], "min_depth": 0.3, "max_speed": 3, "max_drop": 0.25},
 "catalog": [{"name": "8 x 2 ft box", "opening": {"shape": "box", "span": 8, "rise": 2},
  "wall": 0.6, "roughness": 0.013,
  "inlet": {"form": 1, "k": 0.026, "m": 1, "c": 0.0347, "y": 0.81, "entrance_loss": 0.4}}]}
```

**Right,** with `--dry-road`: `No recommendation for a dry road.`, or at least a warning. With its
water at the road's level, the ditch at the inlet passes at most 105 cfs. So 150 cfs reaches the
pipes higher than the road, whatever their size (rule 13).

**The program** recommends `2 x 8 x 2 ft box` for a dry road, says that "its headwater stays 0.61
below the road", and ranks it as `dry`. The same report puts the water at the inlet, at Bank top, at
103.69, which is 0.69 above the road. This takes pipes that are much wider than the ditch. It didn't
arise on 300 drawn sites with higher roads.

### For the owner to decide

These follow README.md or NOTES.md, but could hurt a user.

5. **Gravel can wash out while a design flood rises, and still be said to stay.** Only the peak is
   judged, and the pipe slows once the road is drowned. In cases/sunk-under-low-lane.json, take no
   fields, one flood of 110.5 and a gravel `max_speed` of 3.5. A pipe is recommended that "loses no
   gravel", at 2.98 ft/s. But that flood passes through 55 cfs, which runs at 4.90. Should gravel be
   judged at every flow up to the peak?
6. **A scour pool at the outlet counts as the bed.** An undersized culvert often leaves one. In the
   example, copy `downstream[0]` to a distance of 15, lower the original's two 100s to 98, and set
   `outlet_invert` to 97.6. `3 x 36 in concrete` is recommended, with 80% of its outlet below the bed
   that's 15 ft on, and counts as clear of sediment. Should the bed be the one past the pool?
7. **A fall just past the outlet passes fish.** In the example, copy `downstream[0]` to a distance of
   2, and again to 3 with its ground 4 ft lower. Lower the last section by 4 ft too. `2 x 48 in
   corrugated` is recommended, with a drop of at most 0.01, though the survey has a 4 ft fall within
   3 ft of it. Should a fall in the survey get a warning?

### What else I tried, and found nothing in

- 800 even streams with flood plains, against a separate model of the backwater. The tailwater and the
  fields' levels agreed to about 0.01 ft on all but three. Those were 0.04 lower, and 0.10 and 0.25
  higher, each at a field within 50 ft of the road.
- 400 sites with their sections mirrored, their offsets moved by millions, points added along their
  ground, hills added at their ends, or their datum moved, even below 0. No number changed beyond its
  last digit. Mirroring only some sections moved a field's level by at most 0.09 ft.
- 40 rising floods on each of 300 sites. A field's level fell by more than 0.01 ft on just one, by
  0.22 at the inlet.
- 2,091 site files, each with one value of the wrong kind or size, or a name missing, repeated or
  unknown. None was wrongly accepted. A site can come through a link or a named pipe.
- 20 sections of 500 points, with 330 options, took 18 s. Twice the sections and fields, with 523
  options and 8 floods, took 87 s. That's far larger than a farm lane needs.
