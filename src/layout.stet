// The options for a site: each pipe of the catalog, in each number that fits under the road.
import ./pipe { Count, Pipe, Trench }
import ./quantities { Measure }
import ./road { Road }

// `pipe` is a position in the catalog.
pub data Layout { pipe: Size, count: Count }

// This many of the pipe lie side by side in the trench, with cover above both of their ends.
pub spec fn fits(pipe: Pipe, count: Int, trench: Trench, road: Road) -> Bool {
  (span, rise) = match pipe.opening {
    :circle(circle) => (circle.diameter, circle.diameter)
    :box(box) => (box.span, box.rise)
  }

  outer_span = span.units + 2 * pipe.wall.units
  height = rise.units + pipe.wall.units + trench.min_cover.units
  count >= 1
    and count <= (trench.max_pipes else count)
    and count * outer_span + (count - 1) * trench.spacing.units <= trench.width.units
    and trench.inlet_invert.units + height <= road.elevation.units
    and trench.outlet_invert.units + height <= road.elevation.units
}

// The largest number of this pipe that fits, which may be 0.
pub fn most_that_fit(pipe: Pipe, trench: Trench, road: Road) -> Int {
  claim result >= 0
  claim every count: Int { fits(pipe, count, trench, road) == (1 <= count <= result) }

  if is_too_tall(pipe, trench, road) { return 0 }
  pitch = pipe.opening.span() + pipe.wall * 2 + trench.spacing
  side_by_side = (trench.width + trench.spacing).units / pitch.units
  min(side_by_side, trench.max_pipes else side_by_side)
}

pub fn is_too_tall(pipe: Pipe, trench: Trench, road: Road) -> Bool {
  top: Measure = max(trench.inlet_invert, trench.outlet_invert) + pipe.opening.rise() + pipe.wall
  top + trench.min_cover > road.elevation
}

pub spec fn is_listed_before(a: Layout, b: Layout) -> Bool {
  a.pipe < b.pipe or (a.pipe == b.pipe and a.count < b.count)
}

// Lists the layouts in the catalog's order.
pub fn all_that_fit(catalog: [Pipe], trench: Trench, road: Road) -> List<Layout> {
  claim every layout in result {
    layout.pipe < catalog.size and fits(catalog[layout.pipe], layout.count, trench, road)
  }

  claim every layout: Layout {
    if layout.pipe < catalog.size and fits(catalog[layout.pipe], layout.count, trench, road) {
      result.has(layout)
    }
  }

  claim every later in 0..result.size {
    every earlier in 0..later { is_listed_before(result[earlier], result[later]) }
  }

  var layouts = List<Layout>()
  for at, pipe in catalog {
    layouts.append(counts_of(at, most_that_fit(pipe, trench, road)))
  }

  layouts
}

fn counts_of(pipe: Size, most: Size) -> List<Layout> {
  claim every layout in result { layout.pipe == pipe and layout.count <= most }
  claim every layout: Layout {
    if layout.pipe == pipe and layout.count <= most { result[layout.count - 1] == layout }
  }

  List.filled_by(most, i => Layout { pipe, count: i + 1 })
}
