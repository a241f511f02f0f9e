// The options for a site: each pipe of the catalog, bare or sunk, in each number that fits under
// the road.
import ./conduit { Conduit }
import ./gravel { Percent }
import ./pipe { Count, Pipe }
import ./quantities { Measure }
import ./site { Site }

// `pipe` is a position in the catalog. It's bare unless it's `sunk`.
pub data Layout { pipe: Size, count: Count, sunk: Percent? = none }

// One of its pipes, as that's laid.
pub fn Layout.conduit(self, site: Site) -> Conduit {
  // The water in a bare pipe runs on the trench's inverts, and in a sunk one on the stream's bed.
  claim if @sunk is none {
    result.inlet_floor == F64(site.trench.inlet_invert)
      and result.outlet_floor == F64(site.trench.outlet_invert)
      and identical(result.slope, site.trench.slope())
      and result.bore.fill is none
  } else {
    result.inlet_floor == site.stream.upstream[0].bed()
      and result.outlet_floor == site.stream.downstream[0].bed()
      and result.bore.fill?.roughness == site.gravel?.roughness
  }

  // Whichever it is, it's that pipe of the catalog, at the trench's length.
  claim result.bore.opening == site.catalog[@pipe].opening
    and identical(result.inlet, site.catalog[@pipe].inlet)
    and result.wall_roughness == site.catalog[@pipe].roughness
    and result.length == F64(site.trench.length)

  pipe = site.catalog[@pipe]
  percent = @sunk else return Conduit.bare(pipe, site.trench)
  Conduit.sunk(pipe, percent, site.sunk_gravel().roughness, F64(site.trench.length), site.beds())
}

// A pipe is tried sunk by each of the gravel's percents, and bare unless gravel is required.
pub spec fn is_tried(site: Site, sunk: Percent?) -> Bool {
  gravel = site.gravel else return sunk is none
  if sunk is some(percent) { gravel.percents.has(percent) } else { not gravel.required }
}

// Bare comes first, and then the rising percents.
fn sinkings(site: Site) -> List<Percent?> {
  claim every sunk: Percent? { result.has(sunk) == is_tried(site, sunk) }
  claim every later in 0..result.size {
    every earlier in 0..later { (result[earlier] else 0) < (result[later] else 0) }
  }

  gravel = site.gravel else return [none]
  var tried: List<Percent?> = if gravel.required { [] } else { [none] }
  for percent in gravel.percents.sorted() { tried.push(percent) }
  tried
}

// A percent of a Measure needs two more places.
type PercentOfMeasure = Decimal(8)

// This many of the pipe lie side by side in the trench, with cover above both of their ends.
pub spec fn fits(site: Site, pipe: Pipe, sunk: Percent?, count: Int) -> Bool {
  (span, rise) = match pipe.opening {
    :circle(circle) => (circle.diameter, circle.diameter)
    :box(box) => (box.span, box.rise)
  }

  trench = site.trench
  outer_span = span.units + 2 * pipe.wall.units
  height = rise.units + pipe.wall.units + trench.min_cover.units
  highest_invert = site.road.elevation.units - height
  has_cover = if sunk is some(percent) {
    highest_bed = F64(PercentOfMeasure.units(100 * highest_invert + percent * rise.units))
    site.stream.upstream[0].bed() <= highest_bed and site.stream.downstream[0].bed() <= highest_bed
  } else {
    trench.inlet_invert.units <= highest_invert and trench.outlet_invert.units <= highest_invert
  }

  count >= 1
    and count <= (trench.max_pipes else count)
    and count * outer_span + (count - 1) * trench.spacing.units <= trench.width.units
    and has_cover
}

// The largest number of this pipe that fits, which may be 0.
fn most_that_fit(site: Site, pipe: Pipe, sunk: Percent?) -> Int {
  claim result >= 0
  claim every count: Int { fits(site, pipe, sunk, count) == (1 <= count <= result) }

  if is_too_tall(site, pipe, sunk) { return 0 }
  pitch = pipe.opening.span() + pipe.wall * 2 + site.trench.spacing
  side_by_side = (site.trench.width + site.trench.spacing).units / pitch.units
  min(side_by_side, site.trench.max_pipes else side_by_side)
}

fn is_too_tall(site: Site, pipe: Pipe, sunk: Percent?) -> Bool {
  rise = pipe.opening.rise()
  highest_invert: Measure = site.road.elevation - site.trench.min_cover - pipe.wall - rise
  percent =
    sunk else return max(site.trench.inlet_invert, site.trench.outlet_invert) > highest_invert

  // The limit is exact until it's rounded as the beds were when they were read, so that an exact
  // fit is kept.
  highest_bed = F64(PercentOfMeasure.units(100 * highest_invert.units + percent * rise.units))
  beds = site.beds()
  beds.inlet > highest_bed or beds.outlet > highest_bed
}

pub table Exclusion | label: Str {
  too_tall          | "too tall to have its cover under the road"
  too_wide          | "too wide for the trench"
  too_deep          | "too deep below the stream's bed"
}

// The first reason that a pipe is no option in any number, when it's bare or sunk by this much.
fn why_left_out(site: Site, pipe: Pipe, sunk: Percent?) -> Exclusion? {
  spec is_bare_and_deep = sunk is none and site.is_too_deep(pipe)
  claim (result is none) == (fits(site, pipe, sunk, 1) and not is_bare_and_deep)
  claim if result == :too_deep { is_bare_and_deep }

  if is_too_tall(site, pipe, sunk) { return :too_tall }
  if most_that_fit(site, pipe, sunk) == 0 { return :too_wide }
  if sunk is none and site.is_too_deep(pipe) { :too_deep } else { none }
}

// `pipe` is a position in the catalog.
pub data LeftOut { pipe: Size, sunk: Percent?, reason: Exclusion }

// What's tried but has no layout, in the catalog's order.
pub fn left_out_of(site: Site) -> List<LeftOut> {
  var left_out = List<LeftOut>()
  for at, pipe in site.catalog {
    for sunk in sinkings(site) {
      if why_left_out(site, pipe, sunk) is some(reason) {
        left_out.push(LeftOut { pipe: at, sunk, reason })
      }
    }
  }

  left_out
}

pub spec fn is_listed_before(a: Layout, b: Layout) -> Bool {
  if a.pipe != b.pipe { return a.pipe < b.pipe }
  if a.sunk != b.sunk { return (a.sunk else 0) < (b.sunk else 0) }
  a.count < b.count
}

// It's tried, it fits, and it isn't bare and too deep.
pub spec fn can_be_laid(site: Site, layout: Layout) -> Bool {
  opaque

  layout.pipe < site.catalog.size
    and is_tried(site, layout.sunk)
    and fits(site, site.catalog[layout.pipe], layout.sunk, layout.count)
    and (layout.sunk is not none or not site.is_too_deep(site.catalog[layout.pipe]))
}

// At neither end is more than a fifth of a bare pipe's rise below the bed, beyond a float's
// rounding.
pub spec fn is_sunk_or_mostly_above_bed(site: Site, layout: Layout) -> Bool {
  opaque

  if layout.sunk is not none { return true }
  pipe = site.catalog.get(layout.pipe) else return false
  most = F64(pipe.opening.rise()) / 5.0 + 1e-9
  site.stream.upstream[0].bed() <= F64(site.trench.inlet_invert) + most
    and site.stream.downstream[0].bed() <= F64(site.trench.outlet_invert) + most
}

// Lists the layouts in the catalog's order.
pub fn layouts_for(site: Site) -> List<Layout> {
  claim every layout in result {
    can_be_laid(site, layout) and is_sunk_or_mostly_above_bed(site, layout)
  }

  claim every layout in result {
    if layout.sunk is none { not site.requires_gravel() } else { site.gravel is not none }
  }

  claim every layout: Layout {
    if can_be_laid(site, layout) { result.has(layout) }
  }

  claim every later in 0..result.size {
    every earlier in 0..later { is_listed_before(result[earlier], result[later]) }
  }

  var layouts = List<Layout>()
  for pipe in 0..site.catalog.size { layouts.append(layouts_of(site, pipe)) }
  layouts
}

fn layouts_of(site: Site, pipe: Size) -> List<Layout> {
  require pipe < site.catalog.size

  claim every layout in result { layout.pipe == pipe and can_be_laid(site, layout) }
  claim every layout in result { is_sunk_or_mostly_above_bed(site, layout) }
  claim every layout: Layout {
    if layout.pipe == pipe and can_be_laid(site, layout) { result.has(layout) }
  }

  claim every later in 0..result.size {
    every earlier in 0..later { is_listed_before(result[earlier], result[later]) }
  }

  var layouts = List<Layout>()
  tried = sinkings(site)
  for at, sunk in tried {
    invariant every layout in layouts { tried[..at].has(layout.sunk) }
    invariant every layout: Layout {
      if layout.pipe == pipe and tried[..at].has(layout.sunk) and can_be_laid(site, layout) {
        layouts.has(layout)
      }
    }

    if why_left_out(site, site.catalog[pipe], sunk) is none {
      layouts.append(counts_of(pipe, sunk, most_that_fit(site, site.catalog[pipe], sunk)))
    }
  }

  layouts
}

fn counts_of(pipe: Size, sunk: Percent?, most: Size) -> List<Layout> {
  claim every layout in result {
    layout.pipe == pipe and layout.sunk == sunk and layout.count <= most
  }

  claim every layout: Layout {
    if layout.pipe == pipe and layout.sunk == sunk and layout.count <= most {
      result[layout.count - 1] == layout
    }
  }

  List.filled_by(most, i => Layout { pipe, count: i + 1, sunk })
}
