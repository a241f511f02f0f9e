// The options for a site: each pipe of the catalog, bare or sunk, in each number that fits under
// the road.
import ./conduit { Conduit }
import ./gravel { Percent }
import ./pipe { Count, Pipe }
import ./quantities { Measure }
import ./site { Site }

// `pipe` is a position in the catalog. It's bare unless it's `sunk`.
pub data Layout { pipe: Size, count: Count, sunk: Percent? = none }

// One of its pipes, as that's laid.
pub fn Layout.conduit(self, site: Site) -> Conduit {
  // The water in a bare pipe runs on the trench's inverts, and in a sunk one on the stream's bed.
  claim if @sunk is none {
    result.inlet_floor == F64(site.trench.inlet_invert)
      and result.outlet_floor == F64(site.trench.outlet_invert)
      and identical(result.slope, site.trench.slope())
      and result.bore.fill is none
  } else {
    result.inlet_floor == site.stream.upstream[0].bed()
      and result.outlet_floor == site.stream.downstream[0].bed()
      and result.bore.fill?.roughness == site.gravel?.roughness
  }

  // Whichever it is, it's that pipe of the catalog, at the trench's length.
  claim result.bore.opening == site.catalog[@pipe].opening
    and identical(result.inlet, site.catalog[@pipe].inlet)
    and result.wall_roughness == site.catalog[@pipe].roughness
    and result.length == F64(site.trench.length)

  pipe = site.catalog[@pipe]
  percent = @sunk else return Conduit.bare(pipe, site.trench)
  Conduit.sunk(pipe, percent, site.sunk_gravel().roughness, F64(site.trench.length), site.beds())
}

// A pipe is tried sunk by each of the gravel's percents, and bare unless gravel is required.
pub spec fn is_tried(site: Site, sunk: Percent?) -> Bool {
  gravel = site.gravel else return sunk is none
  if sunk is some(percent) { gravel.percents.has(percent) } else { not gravel.required }
}

// Bare comes first, and then the rising percents.
pub fn sinkings(site: Site) -> List<Percent?> {
  claim every sunk: Percent? { result.has(sunk) == is_tried(site, sunk) }
  claim every later in 0..result.size {
    every earlier in 0..later { (result[earlier] else 0) < (result[later] else 0) }
  }

  gravel = site.gravel else return [none]
  var tried: List<Percent?> = if gravel.required { [] } else { [none] }
  for percent in gravel.percents.sorted() { tried.push(percent) }
  tried
}

// A percent of a Measure needs two more places.
type FineMeasure = Decimal(8)

// This many of the pipe lie side by side in the trench, with cover above both of their ends.
pub spec fn fits(site: Site, pipe: Pipe, sunk: Percent?, count: Int) -> Bool {
  (span, rise) = match pipe.opening {
    :circle(circle) => (circle.diameter, circle.diameter)
    :box(box) => (box.span, box.rise)
  }

  trench = site.trench
  outer_span = span.units + 2 * pipe.wall.units
  height = rise.units + pipe.wall.units + trench.min_cover.units
  highest_invert = site.road.elevation.units - height
  has_cover = if sunk is some(percent) {
    highest_bed = F64(FineMeasure.units(100 * highest_invert + percent * rise.units))
    site.stream.upstream[0].bed() <= highest_bed and site.stream.downstream[0].bed() <= highest_bed
  } else {
    trench.inlet_invert.units <= highest_invert and trench.outlet_invert.units <= highest_invert
  }

  count >= 1
    and count <= (trench.max_pipes else count)
    and count * outer_span + (count - 1) * trench.spacing.units <= trench.width.units
    and has_cover
}

// The largest number of this pipe that fits, which may be 0.
pub fn most_that_fit(site: Site, pipe: Pipe, sunk: Percent?) -> Int {
  claim result >= 0
  claim every count: Int { fits(site, pipe, sunk, count) == (1 <= count <= result) }

  if is_too_tall(site, pipe, sunk) { return 0 }
  pitch = pipe.opening.span() + pipe.wall * 2 + site.trench.spacing
  side_by_side = (site.trench.width + site.trench.spacing).units / pitch.units
  min(side_by_side, site.trench.max_pipes else side_by_side)
}

pub fn is_too_tall(site: Site, pipe: Pipe, sunk: Percent?) -> Bool {
  rise = pipe.opening.rise()
  highest_invert: Measure = site.road.elevation - site.trench.min_cover - pipe.wall - rise
  percent =
    sunk else return max(site.trench.inlet_invert, site.trench.outlet_invert) > highest_invert

  // The limit is exact until it's rounded as the beds were when they were read, so that an exact
  // fit is kept.
  highest_bed = F64(FineMeasure.units(100 * highest_invert.units + percent * rise.units))
  beds = site.beds()
  beds.inlet > highest_bed or beds.outlet > highest_bed
}

pub spec fn is_listed_before(a: Layout, b: Layout) -> Bool {
  if a.pipe != b.pipe { return a.pipe < b.pipe }
  if a.sunk != b.sunk { return (a.sunk else 0) < (b.sunk else 0) }
  a.count < b.count
}

pub spec fn is_tried_and_fits(site: Site, layout: Layout) -> Bool {
  layout.pipe < site.catalog.size
    and is_tried(site, layout.sunk)
    and fits(site, site.catalog[layout.pipe], layout.sunk, layout.count)
}

// Lists the layouts in the catalog's order.
pub fn all_that_fit(site: Site) -> List<Layout> {
  claim every layout in result { is_tried_and_fits(site, layout) }
  claim every layout: Layout {
    if is_tried_and_fits(site, layout) { result.has(layout) }
  }

  claim every later in 0..result.size {
    every earlier in 0..later { is_listed_before(result[earlier], result[later]) }
  }

  var layouts = List<Layout>()
  for pipe in 0..site.catalog.size { layouts.append(layouts_of(site, pipe)) }
  layouts
}

fn layouts_of(site: Site, pipe: Size) -> List<Layout> {
  require pipe < site.catalog.size

  claim every layout in result { layout.pipe == pipe and is_tried_and_fits(site, layout) }
  claim every layout: Layout {
    if layout.pipe == pipe and is_tried_and_fits(site, layout) { result.has(layout) }
  }

  claim every later in 0..result.size {
    every earlier in 0..later { is_listed_before(result[earlier], result[later]) }
  }

  var layouts = List<Layout>()
  tried = sinkings(site)
  for at, sunk in tried {
    invariant every layout in layouts { tried[..at].has(layout.sunk) }
    invariant every layout: Layout {
      if layout.pipe == pipe and tried[..at].has(layout.sunk) and is_tried_and_fits(site, layout) {
        layouts.has(layout)
      }
    }

    layouts.append(counts_of(pipe, sunk, most_that_fit(site, site.catalog[pipe], sunk)))
  }

  layouts
}

fn counts_of(pipe: Size, sunk: Percent?, most: Size) -> List<Layout> {
  claim every layout in result {
    layout.pipe == pipe and layout.sunk == sunk and layout.count <= most
  }

  claim every layout: Layout {
    if layout.pipe == pipe and layout.sunk == sunk and layout.count <= most {
      result[layout.count - 1] == layout
    }
  }

  List.filled_by(most, i => Layout { pipe, count: i + 1, sunk })
}
